// Takes on a timeline, and which of them is heard at each sample.

// That's over 24 hours at 48 kHz.
pub const timeline_end = 1 << 32
pub const max_rank = 1_000_000_000
pub const max_punch_ins = 100

// A count of samples from the start of a riddim.
pub type Position = Int where 0 <= it <= timeline_end
pub type Rank = Int where 1 <= it <= max_rank

const track_letters = ascii_set("abcdefghijklmnopqrstuvwxyz0123456789-_")

// A track is known by its name alone, so there's only one way to spell each.
pub type TrackName = Text
  where 1 <= it.size <= 64 and it.skip(0, track_letters) == it.size,
    "must be 1 to 64 of a-z, 0-9, - and _"

// The samples from `from` up to but not including `to`.
pub data Span { from: Position, to: Position } where from < to

pub fn Span.size(self) -> Size { @to - @from }
pub fn Span.contains(self, inner: Span) -> Bool { @from <= inner.from and inner.to <= @to }

// The part between two ends, which default to the span's own. It's none if it would be empty, or
// would reach outside.
pub fn Span.part(self, from: Position?, to: Position?) -> Span? {
  (first, upto) = (from else @from, to else @to)
  if @from <= first < upto <= @to { Span { from: first, to: upto } } else { none }
}

// A part of a recording, in the place where it was recorded.
pub data Clip { recording: Text, span: Span }

pub data PunchIn { id: Text, clip: Clip }

// A clip that's been chosen for a track, in a song or else in the riddim's backing. Its punch-ins
// are in the order that they were marked.
pub data Take {
  riddim: Text,
  song: Text?,
  track: TrackName,
  rank: Rank,
  clip: Clip,
  punch_ins: List<PunchIn> = [],
}
  where punch_ins.size <= max_punch_ins,
    every punch_in in punch_ins { clip.span.contains(punch_in.clip.span) }

// The id of the song that it was chosen for, or else of the riddim.
pub fn Take.layer_id(self) -> Str { @song else @riddim }

// The recordings that it and its punch-ins use.
pub fn Take.recordings(self) -> List<Text> {
  claim every id: Text { result.has(id) == @draws_on(id) }

  @punch_ins.map(punch_in => punch_in.clip.recording) + [@clip.recording]
}

pub spec fn Take.draws_on(self, recording: Str) -> Bool {
  @clip.recording == recording or @punch_ins.any(punch_in => punch_in.clip.recording == recording)
}

// An index into a list of takes, and into that take's punch-ins if one of those is heard.
pub data Source { take_index: Size, punch_in_index: Size? }

// A run of samples that have one source, or are silent if that's none.
pub data Segment { span: Span, source: Source? }

// Splits `window` of a track into segments.
pub fn assemble(takes: [Take], track: Str, window: Span) -> List<Segment> {
  claim fills(result, window.from, window.to)
  claim every segment in result {
    every at in segment.span.from..segment.span.to { is_heard(segment.source, takes, track, at) }
  }

  stack = stack_of(takes, track)
  spans = stack.map(index => takes[index].clip.span)
  var segments = List<Segment>(), from = window.from
  while from < window.to {
    invariant every segment in segments {
      every at in segment.span.from..segment.span.to { is_heard(segment.source, takes, track, at) }
    }

    top = topmost(spans, Span { from, to: window.to })
    segment = match top.index {
      some(index) => first_segment_of(takes, stack[index], top.span)
      none => Segment { span: top.span, source: none }
    }

    from = segment.span.to
    segments.push(segment)
  }

  segments
}

// The indexes of a track's takes, from the lowest ranked to the highest.
fn stack_of(takes: [Take], track: Str) -> List<Size> {
  claim every index in result { index < takes.size and takes[index].track == track }
  claim every index in 0..takes.size {
    if takes[index].track == track { result.has(index) }
  }

  claim every upper in 0..result.size {
    every lower in 0..upper { not outranks(takes[result[lower]], takes[result[upper]]) }
  }

  List
    .filled_by(takes.size, index => Size(index))
    .filter(index => takes[index].track == track)
    .sorted_by(index => (takes[index].song is not none, takes[index].rank))
}

// The start of `window` in one take, up to where a punch-in begins or ends.
fn first_segment_of(takes: [Take], take_index: Size, window: Span) -> Segment {
  top = topmost(takes[take_index].punch_ins.map(punch_in => punch_in.clip.span), window)
  Segment { span: top.span, source: Source { take_index, punch_in_index: top.index } }
}

data Topmost { index: Size?, span: Span }

// Finds the last of `spans` that covers the first sample of `window`, if any does, and how much of
// the window passes before that answer changes.
fn topmost(spans: [Span], window: Span) -> Topmost {
  claim result.span.from == window.from and result.span.to <= window.to
  claim if result.index is some(top) { top < spans.size and spans[top].contains(result.span) }
  claim every index in 0..spans.size {
    (result.index is some(top) and index <= top)
      or spans[index].to <= result.span.from
      or result.span.to <= spans[index].from
  }

  from = window.from
  var to = window.to
  for index, span in reverse spans {
    // Nothing above this span touches what's left of the window.
    invariant every above in index..spans.size {
      spans[above].to <= from or to <= spans[above].from
    }

    if span.from > from {
      to = min(to, span.from)
    } else if span.to > from {
      return Topmost { index, span: Span { from, to: min(to, span.to) } }
    }
  }

  Topmost { index: none, span: Span { from, to } }
}

// ## What the claims mean
// These are written from the spec, and share nothing with the code above.

// The segments run from `from` to `to`, in order, with no gap and no overlap.
pub spec fn fills(segments: [Segment], from: Int, to: Int) -> Bool {
  if segments.size == 0 { return from == to }
  segments[0].span.from == from
    and segments[segments.size - 1].span.to == to
    and every i in 1..segments.size { segments[i - 1].span.to == segments[i].span.from }
}

// Sample `at` of the track should come from `source`.
pub spec fn is_heard(source: Source?, takes: [Take], track: Str, at: Int) -> Bool {
  match source {
    none => every other in takes { not plays(other, track, at) }
    some(Source { take_index, punch_in_index }) => take_index < takes.size
      and plays(takes[take_index], track, at)
      and (every other in takes {
        not (plays(other, track, at) and outranks(other, takes[take_index]))
      })
      and is_latest_at(punch_in_index, takes[take_index].punch_ins, at)
  }
}

// That take covers sample `at`, and nothing on its track outranks it there.
pub spec fn is_on_top(takes: [Take], index: Int, at: Int) -> Bool {
  chosen = takes.get(index) else return false
  covers(chosen.clip, at) and every other in takes {
    not (plays(other, chosen.track, at) and outranks(other, chosen))
  }
}

spec fn covers(clip: Clip, at: Int) -> Bool { clip.span.from <= at < clip.span.to }

pub spec fn plays(chosen: Take, track: Str, at: Int) -> Bool {
  chosen.track == track and covers(chosen.clip, at)
}

// A song's takes lie over all of the backing. Otherwise the higher rank wins.
pub spec fn outranks(a: Take, b: Take) -> Bool {
  if (a.song is none) == (b.song is none) { a.rank > b.rank } else { b.song is none }
}

// `index` is the latest punch-in that covers sample `at`, or is none if none does.
spec fn is_latest_at(index: Size?, punch_ins: [PunchIn], at: Int) -> Bool {
  match index {
    none => every punch_in in punch_ins { not covers(punch_in.clip, at) }
    some(latest) => latest < punch_ins.size
      and covers(punch_ins[latest].clip, at)
      and every later in latest + 1..punch_ins.size { not covers(punch_ins[later].clip, at) }
  }
}
