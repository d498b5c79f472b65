// The rules that every change to the stored data has to follow. Each is checked as a change is
// saved, and a change that breaks one saves nothing. They differ in how they're proved:
//
// - `keeps_rule`, with `proved require` on its answer, also proves that no route can break the
//   rule, whatever rows are stored. Use that if you can.
// - `guard_rule` only checks. It's for a rule that can't be proved like that, and its comment says
//   why. If it holds whenever the stored rows are valid, a `proved require` beside it says so.
//
// `tx.skips_proof` is only true in state.tests, which breaks each rule on purpose, and package.stet
// forbids a route to set it. `keeps_rule` allows for that by itself, and any other proof needs the
// `if`.
part of state

pub State is saved_state.Stored {
  keeps_members = true

  fn rules(before: State, after: State, edit tx: Tx) {
    only_engineers_change_anything(before, after, edit tx)

    formats_never_change(before, after, edit tx)
    only_empty_riddims_are_deleted(before, after, edit tx)

    recordings_never_change(before, after, edit tx)
    loose_files_have_no_recording(before, after, edit tx)
    deleted_marks_follow_recordings(before, after, edit tx)
    files_fill_their_spans(before, after, edit tx)
    only_unused_recordings_are_deleted(before, after, edit tx)

    songs_stay_on_their_riddims(before, after, edit tx)
    takes_lie_within_recordings(before, after, edit tx)
    takes_stay_in_their_layers(before, after, edit tx)
    takes_go_with_their_songs(before, after, edit tx)

    deliveries_never_change(before, after, edit tx)
    songs_outlast_their_deliveries(before, after, edit tx)
    sources_lie_within_recordings(before, after, edit tx)

    // These are only proved, and never run.
    if not tx.skips_proof {
      proved require if before.has_every_sample() { after.has_every_sample() }
      proved require if before.files_fit_spans() { after.files_fit_spans() }
      proved require if before.takes_have_songs() { after.takes_have_songs() }
      proved require after.edits_one_layer_of(before)
    }
  }
}

// ## Who may make a change

// This isn't proved, since a proof can't tell from a route's caller what role its change has.
fn only_engineers_change_anything(before: State, after: State, edit tx: Tx) {
  // A new table won't compile until it's listed here. The two tables of files are left out, since
  // the server tidies those by itself.
  State { riddims, recordings, songs, takes, deliveries, loose_files: _, deleted_files: _ } = after
  is_unchanged = riddims.all_changes(before.riddims, (_, _, _) => false)
    and recordings.all_changes(before.recordings, (_, _, _) => false)
    and songs.all_changes(before.songs, (_, _, _) => false)
    and takes.all_changes(before.takes, (_, _, _) => false)
    and deliveries.all_changes(before.deliveries, (_, _, _) => false)
  holds = is_unchanged or tx.role >= Role.engineer.level

  tx.guard_rule("only an engineer changes anything", holds)
}

// ## Riddims

fn formats_never_change(before: State, after: State, edit tx: Tx) {
  holds = after.riddims.all_changes(before.riddims, (_, was, now) => {
    was is none or now is none or was?.format == now?.format
  })

  kept = tx.keeps_rule("a riddim's format never changes", holds)
  proved require kept
}

fn only_empty_riddims_are_deleted(before: State, after: State, edit tx: Tx) {
  holds = after.riddims.all_changes(before.riddims, (id, _, now) => {
    now is not none
      or (after.songs.count_by(it => it.riddim, id) == 0
        and after.recordings.count_by(it => it.riddim, id) == 0)
  })

  kept = tx.keeps_rule("only an empty riddim is deleted", holds)
  proved require kept
}

// ## Recordings and their files

fn recordings_never_change(before: State, after: State, edit tx: Tx) {
  holds = after.recordings.all_changes(before.recordings, (_, was, now) => {
    was is none or now is none or was == now
  })

  kept = tx.keeps_rule("a recording never changes", holds)
  proved require kept
}

fn loose_files_have_no_recording(before: State, after: State, edit tx: Tx) {
  State { recordings, loose_files, .. } = after
  holds = recordings.all_changes(before.recordings, (id, _, now) => {
    loose_files.has(id) == (now is none)
  })
    and loose_files.all_changes(before.loose_files, (id, _, now) => {
      now is none or not recordings.has(id)
    })

  kept = tx.keeps_rule("a file is loose only while no recording holds it", holds)
  proved require kept
}

fn deleted_marks_follow_recordings(before: State, after: State, edit tx: Tx) {
  State { recordings, deleted_files, .. } = after
  holds = recordings.all_changes(before.recordings, (id, _, now) => {
    now is not none or deleted_files.has(id)
  })
    and deleted_files.all_changes(before.deleted_files, (id, _, now) => {
      now is none or (before.recordings.has(id) and not recordings.has(id))
    })

  kept = tx.keeps_rule("a file is marked deleted just when its recording is", holds)
  proved require kept
}

fn files_fill_their_spans(before: State, after: State, edit tx: Tx) {
  holds = after.recordings.all_changes(before.recordings, (_, _, now) => {
    recording = now else return true
    after.riddims.get(recording.riddim) is some(riddim)
      and recording.size == recording.span.size() * riddim.format.sample_size()
  })

  kept = tx.keeps_rule("a recording's file has each sample of its span", holds)
  proved require kept
}

fn only_unused_recordings_are_deleted(before: State, after: State, edit tx: Tx) {
  holds = after.recordings.all_changes(before.recordings, (id, _, now) => {
    now is not none
      or (after.takes.count_by(it => it.recording, id) == 0
        and after.deliveries.count_by(it => it.recording, id) == 0)
  })

  kept = tx.keeps_rule("only an unused recording is deleted", holds)
  proved require kept
}

// ## Songs and takes

fn songs_stay_on_their_riddims(before: State, after: State, edit tx: Tx) {
  holds = after.songs.all_changes(before.songs, (_, was, now) => {
    song = now else return true
    after.riddims.has(song.riddim) and (was is none or was?.riddim == song.riddim)
  })

  kept = tx.keeps_rule("a song stays on its riddim", holds)
  proved require kept
}

// A take that's only given a new rank keeps this just if it did already, so the proof assumes that.
fn takes_lie_within_recordings(before: State, after: State, edit tx: Tx) {
  holds = after.takes.all_changes(before.takes, (_, _, now) => {
    chosen = now else return true
    after.supplies(chosen.riddim, chosen.clip)
      and chosen.punch_ins.all(punch_in => after.supplies(chosen.riddim, punch_in.clip))
  })

  tx.guard_rule("a take lies within recordings of its riddim", holds)
  if not tx.skips_proof {
    proved require if before.has_every_sample() { holds }
  }
}

fn takes_stay_in_their_layers(before: State, after: State, edit tx: Tx) {
  holds = after.takes.all_changes(before.takes, (_, was, now) => {
    chosen = now else return true
    if was is some(earlier) {
      return (earlier.riddim, earlier.song) == (chosen.riddim, chosen.song)
    }

    song = chosen.song else return true
    after.songs.get(song)?.riddim == chosen.riddim
  })

  kept = tx.keeps_rule("a take stays in its song or its backing", holds)
  proved require kept
}

fn takes_go_with_their_songs(before: State, after: State, edit tx: Tx) {
  holds = after.songs.all_changes(before.songs, (id, _, now) => {
    now is not none or after.takes.count_by(it => it.song, id) == 0
  })

  kept = tx.keeps_rule("a song's takes are deleted with it", holds)
  proved require kept
}

// Whether a recording of this riddim has every sample of the clip.
fn State.supplies(self, riddim: Str, clip: Clip) -> Bool {
  @recordings.get(clip.recording) is some(recording)
    and recording.riddim == riddim
    and recording.span.contains(clip.span)
}

// ## Deliveries

fn deliveries_never_change(before: State, after: State, edit tx: Tx) {
  holds = after.deliveries.all_changes(before.deliveries, (_, was, now) => {
    was is none or now is none or was == now
  })

  kept = tx.keeps_rule("a delivery never changes", holds)
  proved require kept
}

fn songs_outlast_their_deliveries(before: State, after: State, edit tx: Tx) {
  State { songs, deliveries, .. } = after
  holds = deliveries.all_new_values(before.deliveries, it => it.song, id => songs.has(id))
    and songs.all_changes(before.songs, (id, _, now) => {
      now is not none or deliveries.count_by(it => it.song, id) == 0
    })

  kept = tx.keeps_rule("a song outlasts its deliveries", holds)
  proved require kept
}

// The sources are worked out from takes that are already stored, so the proof assumes that those
// are valid.
fn sources_lie_within_recordings(before: State, after: State, edit tx: Tx) {
  holds = after.deliveries.all_changes(before.deliveries, (_, _, now) => {
    delivery = now else return true
    delivery.tracks.all(track => track.entries.all(entry => after.supplies_entry(entry)))
  })

  tx.guard_rule("a delivery's sources lie within their recordings", holds)
  if not tx.skips_proof {
    proved require if before.is_valid() { holds }
    proved require if before.keeps_delivered_samples() and holds { after.keeps_delivered_samples() }
  }
}

// Whether the entry is silent, or the recording that it names has all of its samples.
fn State.supplies_entry(self, entry: Entry) -> Bool {
  claim result == entry.is_stored_in(self)

  source = entry.source else return true
  @recordings.get(source.recording_id) is some(recording)
    and recording.sha256 == source.sha256
    and source.offset + entry.to - entry.from <= recording.span.size()
}

// ## What the proofs mean

// All of the takes that were added, changed or removed are in one song, or in one backing. The
// claims on each route say which takes it may touch, and this also covers routes to come.
spec fn State.edits_one_layer_of(self, before: State) -> Bool {
  every one: Text, other: Text {
    if @edited_take(before, one) is some(a) and @edited_take(before, other) is some(b) {
      a.song == b.song and (a.song is not none or a.riddim == b.riddim)
    }
  }
}

spec fn State.edited_take(self, before: State, id: Text) -> Take? {
  (was, now) = (before.takes.row(id), @takes.row(id))
  if was == now { none } else { now else was }
}

// The harm that the rules are there to prevent is a take whose samples have gone. This says that
// there's none, without relying on an index. A new store has it, and every change keeps it.
spec fn State.has_every_sample(self) -> Bool {
  every id: Text {
    if @takes.row(id) is some(chosen) {
      @stores(chosen.riddim, chosen.clip)
        and every punch_in in chosen.punch_ins { @stores(chosen.riddim, punch_in.clip) }
    }
  }
}

spec fn State.stores(self, riddim: Str, clip: Clip) -> Bool {
  @recordings.row(clip.recording) is some(recording)
    and recording.riddim == riddim
    and recording.span.from <= clip.span.from
    and clip.span.to <= recording.span.to
}

// Nor has any delivery lost its samples.
spec fn State.keeps_delivered_samples(self) -> Bool {
  every id: Text {
    if @deliveries.row(id) is some(delivery) {
      every track in delivery.tracks {
        every entry in track.entries { entry.is_stored_in(self) }
      }
    }
  }
}

// Each recording's file is as long as its span, in its riddim's format.
spec fn State.files_fit_spans(self) -> Bool {
  every id: Text {
    if @recordings.row(id) is some(recording) {
      @riddims.row(recording.riddim) is some(riddim)
        and recording.size
          == (recording.span.to - recording.span.from) * riddim.format.sample_size()
    }
  }
}

// A song's takes are on that song's riddim.
spec fn State.takes_have_songs(self) -> Bool {
  every id: Text {
    if @takes.row(id) is some(chosen) and chosen.song is some(song) {
      @songs.row(song)?.riddim == chosen.riddim
    }
  }
}

// What a download relies on. `State.rules` shows that every change keeps each part of it.
pub spec fn State.is_valid(self) -> Bool {
  @has_every_sample() and @files_fit_spans() and @takes_have_songs() and @keeps_delivered_samples()
}

pub proof fn new_state_is_valid() { claim State {}.is_valid() }
