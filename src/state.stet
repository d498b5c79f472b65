// The stored data, and the rules that every change to it has to follow.
import server/saved_state { Tx }
import server/store { InMemory, Table }
import ./access { Role }
import ./delivery { Delivery }
import ./samples { Format }
import ./source_list { Entry }
import ./timeline { Clip, Span, Take }

pub type Name = Text where not it.is_blank() and it.char_count() <= 200

// Everything that's recorded for a riddim or its songs shares one timeline and one format, so no
// sample ever has to be converted.
pub data Riddim { name: Name, format: Format }

// A raw file of `size` bytes, and the part of its riddim's timeline that it fills.
pub data Recording {
  riddim: Text,
  name: Name,
  span: Span,
  size: Size,
  sha256: Text,
  uploaded_at: Moment,
}

// What a repeat of its upload would have in common with it.
pub fn Recording.upload_key(self) -> (Text, Text, Text, Int) {
  (@riddim, @sha256, @name, @span.from)
}

pub data RecordingIndexes {
  riddim: store.Index<Text>,
  upload: store.Index<(Text, Text, Text, Int)>,
}

pub RecordingIndexes is store.Indexes<Text, Recording> {
  fn add_keys(edit self, _id: Text, recording: Recording) {
    @riddim.add(recording.riddim)
    @upload.add_unique(recording.upload_key())
  }
}

pub data Song { riddim: Text, name: Name }
pub data SongIndexes { riddim: store.Index<Text> }

pub SongIndexes is store.Indexes<Text, Song> {
  fn add_keys(edit self, _id: Text, song: Song) { @riddim.add(song.riddim) }
}

// Where takes are chosen: a riddim's backing, or one song. Each case holds an id.
pub type Layer = backing(Text) | song(Text)

pub spec fn was_chosen_in(chosen: Take, layer: Layer) -> Bool {
  match layer {
    :backing(id) => chosen.song is none and chosen.riddim == id
    :song(id) => chosen.song == id
  }
}

pub data TakeIndexes {
  backing: store.Index<Text>,
  song: store.Index<Text>,
  recording: store.Index<Text>,
  rank: store.Index<(Text, Text, Int)>,  // by layer, track and rank
  clips: store.Index<Text>,              // counts each layer's takes and punch-ins
}

pub TakeIndexes is store.Indexes<Text, Take> {
  fn add_keys(edit self, _id: Text, chosen: Take) {
    claim every key: Text {
      @backing.has(key)
        == ((old @backing).has(key) or (chosen.song is none and key == chosen.riddim))
    }

    claim every key: Text {
      @song.has(key) == ((old @song).has(key) or chosen.song == key)
    }

    claim every key: Text {
      @recording.has(key)
        == ((old @recording).has(key)
          or key == chosen.clip.recording
          or chosen.punch_ins.any(punch_in => punch_in.clip.recording == key))
    }

    if chosen.song is some(song) { @song.add(song) } else { @backing.add(chosen.riddim) }
    @rank.add_unique((chosen.layer_id(), chosen.track, chosen.rank))
    @clips.add_amount(chosen.layer_id(), 1 + chosen.punch_ins.size)
    @recording.add(chosen.clip.recording)
    for punch_in in chosen.punch_ins { @recording.add(punch_in.clip.recording) }
  }
}

pub data DeliveryIndexes { song: store.Index<Text>, recording: store.Index<Text> }

pub DeliveryIndexes is store.Indexes<Text, Delivery> {
  fn add_keys(edit self, _id: Text, delivery: Delivery) {
    claim every key: Text {
      @song.has(key) == ((old @song).has(key) or key == delivery.song)
    }

    claim every key: Text {
      @recording.has(key) == ((old @recording).has(key) or delivery.draws_on(key))
    }

    @song.add(delivery.song)
    for id in delivery.recordings() { @recording.add(id) }
  }
}

pub type State {
  pub riddims: Table<Text, Riddim> = Table(),
  pub recordings: Table<Text, Recording, InMemory, RecordingIndexes> = Table(),
  pub songs: Table<Text, Song, InMemory, SongIndexes> = Table(),
  pub takes: Table<Text, Take, InMemory, TakeIndexes> = Table(),
  pub deliveries: Table<Text, Delivery, InMemory, DeliveryIndexes> = Table(),
  pub loose_files: Table<Text, Moment> = Table(),    // each file that has a FileMark
  pub deleted_files: Table<Text, Moment> = Table(),  // those whose mark is :deleted
}

pub State is store.Tables

// The id of a layer's riddim, or none if there's no such layer.
pub fn State.riddim_of(self, layer: Layer) -> Text? {
  match layer {
    :backing(id) => if @riddims.has(id) { id } else { none }
    :song(id) => @songs.get(id)?.riddim
  }
}

// The takes that were chosen in this layer itself. A song's don't include its backing's.
pub fn State.takes_in(self, layer: Layer) -> store.Iter<Text, Take, InMemory, store.ByIndex<Text>> {
  from self
  claim not result.has_started

  match layer {
    :backing(id) => @takes.all_with_key(it => it.backing, id)
    :song(id) => @takes.all_with_key(it => it.song, id)
  }
}

pub fn State.delete_takes(edit self, ids: [Text]) {
  claim every key: Text {
    @takes.row(key) == if ids.has(key) { none } else { (old @takes).row(key) }
  }

  for id in ids { @takes.remove(id) }
}

// Why no recording holds a file: its upload hasn't been saved, or its recording has been deleted.
// "Loose" is the store's word for a file that has either mark. Renaming its table would rewrite the
// data, so other code goes by the marks.
pub type FileMark = arriving | deleted

pub fn State.mark_of(self, id: Str) -> FileMark? {
  if not @loose_files.has(id) { return none }
  if @deleted_files.has(id) { :deleted } else { :arriving }
}

pub fn State.arriving_files(self) -> List<Text> {
  @loose_files.all().keys().filter(id => @mark_of(id) == :arriving)
}

pub fn State.mark_arriving(edit self, id: Str, now: Moment) { @loose_files.insert(id, now) }

pub fn State.unmark_file(edit self, id: Str) {
  @loose_files.remove(id)
  @deleted_files.remove(id)
}

// This marks its file deleted, for sample_files/removal.stet to remove once the change is saved.
pub fn State.delete_recording(edit self, id: Str, now: Moment) {
  @recordings.remove(id)
  @loose_files.put(id, now)
  @deleted_files.put(id, now)
}

// Whether a recording of this riddim has every sample of the clip.
fn State.supplies(self, riddim: Str, clip: Clip) -> Bool {
  @recordings.get(clip.recording) is some(recording)
    and recording.riddim == riddim
    and recording.span.contains(clip.span)
}

// Whether the entry is silent, or the recording that it names has all of its samples.
fn State.supplies_entry(self, entry: Entry) -> Bool {
  claim result == entry.is_stored_in(self)

  source = entry.source else return true
  @recordings.get(source.recording_id) is some(recording)
    and recording.sha256 == source.sha256
    and source.offset + entry.to - entry.from <= recording.span.size()
}

pub const database = saved_state.Database<State>.new()

pub State is saved_state.Stored {
  keeps_members = true

  fn rules(before: State, after: State, edit tx: Tx) {
    // A new table won't compile until it's listed here.
    State { riddims, recordings, songs, takes, deliveries, loose_files, deleted_files } = after

    // The two lists of files are left out, since the server tidies those by itself.
    is_unchanged = riddims.all_changes(before.riddims, (_, _, _) => false)
      and recordings.all_changes(before.recordings, (_, _, _) => false)
      and songs.all_changes(before.songs, (_, _, _) => false)
      and takes.all_changes(before.takes, (_, _, _) => false)
      and deliveries.all_changes(before.deliveries, (_, _, _) => false)
    tx.guard_rule(
      "only an engineer changes anything",
      is_unchanged or tx.role >= Role.engineer.level,
    )

    format_is_fixed = riddims.all_changes(before.riddims, (_, was, now) => {
      was is none or now is none or was?.format == now?.format
    })

    kept_format = tx.keeps_rule("a riddim's format never changes", format_is_fixed)
    proved require kept_format

    is_untouched = recordings.all_changes(before.recordings, (_, was, now) => {
      was is none or now is none or was == now
    })

    kept_untouched = tx.keeps_rule("a recording never changes", is_untouched)
    proved require kept_untouched

    is_held = recordings.all_changes(
      before.recordings,
      (id, _, now) => loose_files.has(id) == (now is none),
    )
      and loose_files.all_changes(
        before.loose_files,
        (id, _, now) => now is none or not recordings.has(id),
      )

    kept_held = tx.keeps_rule("a file is loose only while no recording holds it", is_held)
    proved require kept_held

    was_deleted = recordings.all_changes(
      before.recordings,
      (id, _, now) => now is not none or deleted_files.has(id),
    )
      and deleted_files.all_changes(
        before.deleted_files,
        (id, _, now) => now is none or (before.recordings.has(id) and not recordings.has(id)),
      )

    kept_deleted = tx.keeps_rule("a file is marked deleted just when its recording is", was_deleted)
    proved require kept_deleted

    fills_its_span = recordings.all_changes(before.recordings, (_, _, now) => {
      recording = now else return true
      riddims.get(recording.riddim) is some(riddim)
        and recording.size == recording.span.size() * riddim.format.sample_size()
    })

    kept_span = tx.keeps_rule("a recording's file has each sample of its span", fills_its_span)
    proved require kept_span

    has_riddim = songs.all_changes(before.songs, (_, was, now) => {
      song = now else return true
      riddims.has(song.riddim) and (was is none or was?.riddim == song.riddim)
    })

    kept_has_riddim = tx.keeps_rule("a song stays on its riddim", has_riddim)
    proved require kept_has_riddim

    riddim_is_empty = riddims.all_changes(before.riddims, (id, _, now) => {
      now is not none
        or (songs.count_by(it => it.riddim, id) == 0
          and recordings.count_by(it => it.riddim, id) == 0)
    })

    kept_riddim = tx.keeps_rule("only an empty riddim is deleted", riddim_is_empty)
    proved require kept_riddim

    is_supplied = takes.all_changes(before.takes, (_, _, now) => {
      chosen = now else return true
      after.supplies(chosen.riddim, chosen.clip)
        and chosen.punch_ins.all(punch_in => after.supplies(chosen.riddim, punch_in.clip))
    })

    tx.guard_rule("a take lies within recordings of its riddim", is_supplied)

    is_unused = recordings.all_changes(before.recordings, (id, _, now) => {
      now is not none
        or (takes.count_by(it => it.recording, id) == 0
          and deliveries.count_by(it => it.recording, id) == 0)
    })

    kept_unused = tx.keeps_rule("only an unused recording is deleted", is_unused)
    proved require kept_unused

    has_layer = takes.all_changes(before.takes, (_, was, now) => {
      chosen = now else return true
      if was is some(earlier) {
        return (earlier.riddim, earlier.song) == (chosen.riddim, chosen.song)
      }

      song = chosen.song else return true
      songs.get(song)?.riddim == chosen.riddim
    })

    kept_layer = tx.keeps_rule("a take stays in its song or its backing", has_layer)
    proved require kept_layer

    song_is_empty = songs.all_changes(before.songs, (id, _, now) => {
      now is not none or takes.count_by(it => it.song, id) == 0
    })

    kept_song = tx.keeps_rule("a song's takes are deleted with it", song_is_empty)
    proved require kept_song

    is_as_delivered = deliveries.all_changes(before.deliveries, (_, was, now) => {
      was is none or now is none or was == now
    })

    kept_as_delivered = tx.keeps_rule("a delivery never changes", is_as_delivered)
    proved require kept_as_delivered

    has_song = deliveries.all_new_values(before.deliveries, it => it.song, id => songs.has(id))
      and songs.all_changes(before.songs, (id, _, now) => {
        now is not none or deliveries.count_by(it => it.song, id) == 0
      })

    kept_has_song = tx.keeps_rule("a song outlasts its deliveries", has_song)
    proved require kept_has_song

    has_sources = deliveries.all_changes(before.deliveries, (_, _, now) => {
      delivery = now else return true
      delivery.tracks.all(track => track.entries.all(entry => after.supplies_entry(entry)))
    })

    tx.guard_rule("a delivery's sources lie within their recordings", has_sources)

    if not tx.skips_proof {
      proved require if before.has_every_sample() { after.has_every_sample() }
      proved require if before.has_every_sample() { is_supplied }
      proved require if before.files_fit_spans() { after.files_fit_spans() }
      proved require if before.takes_have_songs() { after.takes_have_songs() }
      proved require if before.keeps_delivered_samples() and has_sources {
        after.keeps_delivered_samples()
      }

      proved require if before.is_valid() { has_sources }
      proved require after.edits_one_layer_of(before)
    }
  }
}

// All of the takes that were added, changed or removed are in one song, or in one backing. The
// claims on each route say which takes it may touch, and this also covers routes to come.
spec fn State.edits_one_layer_of(self, before: State) -> Bool {
  every one: Text, other: Text {
    if @edited_take(before, one) is some(a) and @edited_take(before, other) is some(b) {
      a.song == b.song and (a.song is not none or a.riddim == b.riddim)
    }
  }
}

spec fn State.edited_take(self, before: State, id: Text) -> Take? {
  (was, now) = (before.takes.row(id), @takes.row(id))
  if was == now { none } else { now else was }
}

// The harm that the rules are there to prevent is a take whose samples have gone. This says that
// there's none, without relying on an index. A new store has it, and every change keeps it.
spec fn State.has_every_sample(self) -> Bool {
  every id: Text {
    if @takes.row(id) is some(chosen) {
      @stores(chosen.riddim, chosen.clip)
        and every punch_in in chosen.punch_ins { @stores(chosen.riddim, punch_in.clip) }
    }
  }
}

spec fn State.stores(self, riddim: Str, clip: Clip) -> Bool {
  @recordings.row(clip.recording) is some(recording)
    and recording.riddim == riddim
    and recording.span.from <= clip.span.from
    and clip.span.to <= recording.span.to
}

// Nor has any delivery lost its samples.
spec fn State.keeps_delivered_samples(self) -> Bool {
  every id: Text {
    if @deliveries.row(id) is some(delivery) {
      every track in delivery.tracks {
        every entry in track.entries { entry.is_stored_in(self) }
      }
    }
  }
}

// Each recording's file is as long as its span, in its riddim's format.
spec fn State.files_fit_spans(self) -> Bool {
  every id: Text {
    if @recordings.row(id) is some(recording) {
      @riddims.row(recording.riddim) is some(riddim)
        and recording.size
          == (recording.span.to - recording.span.from) * riddim.format.sample_size()
    }
  }
}

// A song's takes are on that song's riddim.
spec fn State.takes_have_songs(self) -> Bool {
  every id: Text {
    if @takes.row(id) is some(chosen) and chosen.song is some(song) {
      @songs.row(song)?.riddim == chosen.riddim
    }
  }
}

// What a download relies on. `State.rules` shows that every change keeps each part of it.
pub spec fn State.is_valid(self) -> Bool {
  @has_every_sample() and @files_fit_spans() and @takes_have_songs() and @keeps_delivered_samples()
}

pub proof fn new_state_is_valid() { claim State {}.is_valid() }
