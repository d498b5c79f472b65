pub fn clip(recording: Str, from: Position, to: Position) -> Clip {
  Clip { recording, span: Span { from, to } }
}

fn backing(rank: Rank, part: Clip) -> Take {
  Take { riddim: "riddim", song: none, track: "bass", rank, clip: part }
}

fn own(rank: Rank, part: Clip) -> Take { Take { ..backing(rank, part), song: "song" } }

fn punched(base: Take, clips: [Clip]) -> Take {
  Take { ..base, punch_ins: clips.map(part => PunchIn { id: part.recording, clip: part }) }
}

// Draws the bass track, with a recording's name for each sample, a dot for silence, and a bar
// between segments.
fn draw(takes: [Take], from: Position, to: Position) -> Text {
  assemble(takes, "bass", Span { from, to })
    .map(segment => {
      Source { take_index, punch_in_index } =
        segment.source else return ".".repeat(segment.span.size())
      chosen = takes[take_index]
      heard = if punch_in_index is some(index) { chosen.punch_ins[index].clip } else { chosen.clip }
      heard.recording.repeat(segment.span.size())
    })
    .join("|")
}

test "gaps are silent, and other tracks aren't heard" {
  drums = Take { ..backing(9, clip("d", 0, 8)), track: "drums" }
  expect draw([], 0, 3) == "..."
  expect draw([backing(1, clip("a", 1, 3)), drums, backing(2, clip("b", 4, 6))], 0, 8)
    == ".|aa|.|bb|.."
}

test "the highest rank is heard, in whatever order the takes come" {
  takes = [backing(2, clip("b", 2, 4)), backing(3, clip("c", 3, 5)), backing(1, clip("a", 0, 7))]
  expect draw(takes, 0, 7) == "aa|b|cc|aa"
  expect draw(takes.reversed(), 0, 7) == "aa|b|cc|aa"
  expect draw(takes, 4, 6) == "c|a"
}

test "a buried take doesn't split the one above it" {
  expect draw([backing(1, clip("a", 1, 2)), backing(2, clip("b", 0, 4))], 0, 4) == "bbbb"
}

test "a song's lowest take lies over the backing's highest" {
  expect draw([own(1, clip("s", 1, 3)), backing(max_rank, clip("a", 0, 4))], 0, 4) == "a|ss|a"
}

test "a later punch-in replaces an earlier one, and both are hidden with their take" {
  fixed = punched(backing(1, clip("a", 0, 8)), [clip("p", 1, 5), clip("q", 2, 3)])
  expect draw([fixed], 0, 8) == "a|p|q|pp|aaa"
  expect draw([fixed, backing(2, clip("b", 0, 4))], 0, 8) == "bbbb|p|aaa"
}

test "a take can end where the timeline does" {
  last = backing(1, clip("z", timeline_end - 1, timeline_end))
  expect draw([last], timeline_end - 3, timeline_end) == "..|z"
}
