// These tests break each rule in `State.rules` on purpose. The routes never do, so nothing else
// would notice if a rule were weakened or removed.
import ./arrangement
import ./source_list

const mono = Format { sample_rate: 48_000, encoding: :s16le }

// Four samples, from 2 to 6.
fn recording_in(riddim: Str, samples: Str = "aabbccdd") -> Recording {
  Recording {
    riddim,
    name: "raw",
    span: Span { from: 2, to: 6 },
    size: samples.size,
    sha256: "hash of {samples}",
    uploaded_at: Moment.epoch(),
  }
}

fn vocal(recording: Str, from: timeline.Position = 2) -> Take {
  Take {
    riddim: "stalag",
    song: "alarm",
    track: "vocal",
    rank: 1,
    clip: Clip { recording, span: Span { from, to: 6 } },
  }
}

fn punched(recording: Str) -> Take {
  Take { ..vocal("used"), punch_ins: [timeline.PunchIn { id: "fix", clip: vocal(recording).clip }] }
}

// One track, which is `samples` of a recording from its second sample on.
fn master(recording: Str, samples: timeline.Position = 3) -> Delivery {
  source = arrangement.Origin {
    take_id: "deleted",
    punch_in_id: none,
    recording_id: recording,
    sha256: recording_in("stalag").sha256,
    offset: 1,
  }

  entry = source_list.Entry { from: 0, to: samples, source }
  Delivery {
    song: "bam",
    song_name: "Bam Bam",
    name: "Master",
    delivered_at: Moment.epoch(),
    version: "first",
    format: mono,
    samples,
    tracks: Frozen.of([delivery.Track { name: "vocal", entries: [entry] }]),
  }
}

fn studio() -> State {
  var state = State {}
  state.riddims.insert("stalag", Riddim { name: "Stalag", format: mono })
  state.recordings.insert("spare", recording_in("stalag"))
  state.riddims.insert("answer", Riddim { name: "Answer", format: mono })
  state.songs.insert("alarm", Song { riddim: "stalag", name: "Ring the Alarm" })
  state.recordings.insert("used", recording_in("stalag"))
  state.recordings.insert("punched", recording_in("stalag"))
  state.takes.insert("lead", punched("punched"))
  state.songs.insert("bam", Song { riddim: "stalag", name: "Bam Bam" })
  state.recordings.insert("delivered", recording_in("stalag"))
  state.deliveries.insert("master", master("delivered"))
  state
}

// The name of the rule that this edit of `studio` breaks, if any.
fn broken_by(make_edit: fn(edit State), role: Role = :engineer) -> Text? {
  before = studio()
  var after = copy before, tx = saved_state.fake_tx("tubby", Moment.epoch(), role.level)
  make_edit(edit after)
  saved_state.run_rules(before, after, edit tx)
  tx.broken_rule.map(failure => "{failure.text()}")
}

test "a riddim's format never changes" {
  faster = Riddim { name: "Stalag", format: Format { ..mono, sample_rate: 96_000 } }
  expect broken_by(state => state.riddims.put("stalag", faster))
    == "a riddim's format never changes"
}

test "a recording never changes" {
  replaced = recording_in("stalag", "wwxxyyzz")
  moved = Recording { ..recording_in("stalag"), span: Span { from: 3, to: 7 } }
  changed = each(replaced, moved)
  expect broken_by(state => state.recordings.put("spare", changed)) == "a recording never changes"
}

test "a file is loose only while no recording holds it" {
  rule = "a file is loose only while no recording holds it"
  expect broken_by(state => state.loose_files.put("spare", Moment.epoch())) == rule
  expect broken_by(state => state.recordings.remove("spare")) == rule
}

test "a file is marked deleted just when its recording is" {
  rule = "a file is marked deleted just when its recording is"
  id = each("spare", "an upload")
  expect broken_by(state => state.deleted_files.put(id, Moment.epoch())) == rule

  unmarked = broken_by(state => {
    state.delete_recording("spare", Moment.epoch())
    state.deleted_files.remove("spare")
  })

  expect unmarked == rule
}

test "a recording's file has each sample of its span" {
  expect broken_by(state => state.recordings.insert("new", recording_in("stalag"))) is none
  bad = each(recording_in("stalag", "aabbcc"), recording_in("nowhere"))
  expect broken_by(state => state.recordings.insert("new", bad))
    == "a recording's file has each sample of its span"
}

test "a song stays on its riddim" {
  (id, riddim) = each(("alarm", "answer"), ("new", "nowhere"))
  expect broken_by(state => state.songs.put(id, Song { riddim, name: "Bam Bam" }))
    == "a song stays on its riddim"
}

test "only an empty riddim is deleted" {
  expect broken_by(state => state.riddims.remove("answer")) is none
  expect broken_by(state => state.riddims.remove("stalag")) == "only an empty riddim is deleted"
}

test "a take lies within recordings of its riddim" {
  expect broken_by(state => state.takes.put("lead", vocal("spare", from: 3))) is none
  bad = each(vocal("nothing"), punched("nothing"), vocal("used", from: 1), Take {
    ..vocal("used"),
    riddim: "answer",
    song: none,
  })

  expect broken_by(state => state.takes.put("lead", bad))
    == "a take lies within recordings of its riddim"
}

test "only an unused recording is deleted" {
  expect broken_by(state => state.delete_recording("spare", Moment.epoch())) is none
  id = each("used", "punched", "delivered")
  expect broken_by(state => state.delete_recording(id, Moment.epoch()))
    == "only an unused recording is deleted"
}

test "a take stays in its song or its backing" {
  (id, bad) = each(
    ("lead", Take { ..vocal("used"), song: none }),
    ("new", Take { ..vocal("used"), song: "nothing" }),
  )
  expect broken_by(state => state.takes.put(id, bad)) == "a take stays in its song or its backing"
}

test "a song's takes are deleted with it" {
  expect broken_by(state => state.songs.remove("alarm")) == "a song's takes are deleted with it"
}

test "a delivery never changes" {
  expect broken_by(state => state.deliveries.remove("master")) is none
  changed = each(master("spare"), Delivery { ..master("delivered"), name: "Dub" })
  expect broken_by(state => state.deliveries.put("master", changed)) == "a delivery never changes"
}

test "a song outlasts its deliveries" {
  rule = "a song outlasts its deliveries"
  stray = Delivery { ..master("spare"), song: "nothing" }
  expect broken_by(state => state.deliveries.insert("new", stray)) == rule
  expect broken_by(state => state.songs.remove("bam")) == rule
}

test "a delivery's sources lie within their recordings" {
  expect broken_by(state => state.deliveries.insert("new", master("spare"))) is none
  bad = each(master("nothing"), master("spare", samples: 4), master("other"))
  broken = broken_by(state => {
    state.recordings.insert("other", recording_in("stalag", "wwxxyyzz"))
    state.deliveries.insert("new", bad)
  })

  expect broken == "a delivery's sources lie within their recordings"
}

test "only an engineer changes anything" {
  changed = each(0..5)
  broken = broken_by(
    state => match changed {
      0 => state.riddims.remove("answer")
      1 => state.delete_recording("spare", Moment.epoch())
      2 => state.songs.insert("new", Song { riddim: "stalag", name: "Bam Bam" })
      3 => state.deliveries.remove("master")
      else => state.takes.remove("lead")
    },
    role: each(Role.guest, Role.producer),
  )

  expect broken == "only an engineer changes anything"
}
