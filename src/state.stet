// The stored data. state_rules.stet has the rules that every change to it has to follow.
part state_rules

import server/saved_state { Tx }
import server/store { InMemory, Table }
import ./access { Role }
import ./delivery { Delivery }
import ./samples { Format }
import ./source_list { Entry }
import ./timeline { Clip, Span, Take }

pub type Name = Text where not it.is_blank() and it.char_count() <= 200

// Everything that's recorded for a riddim or its songs shares one timeline and one format, so no
// sample ever has to be converted.
pub data Riddim { name: Name, format: Format }

// A raw file of `size` bytes, and the part of its riddim's timeline that it fills.
pub data Recording {
  riddim: Text,
  name: Name,
  span: Span,
  size: Size,
  sha256: Text,
  uploaded_at: Moment,
}

// What a repeat of its upload would have in common with it.
pub fn Recording.upload_key(self) -> (Text, Text, Text, Int) {
  (@riddim, @sha256, @name, @span.from)
}

pub data RecordingIndexes {
  riddim: store.Index<Text>,
  upload: store.Index<(Text, Text, Text, Int)>,
}

pub RecordingIndexes is store.Indexes<Text, Recording> {
  fn add_keys(edit self, _id: Text, recording: Recording) {
    @riddim.add(recording.riddim)
    @upload.add_unique(recording.upload_key())
  }
}

pub data Song { riddim: Text, name: Name }
pub data SongIndexes { riddim: store.Index<Text> }

pub SongIndexes is store.Indexes<Text, Song> {
  fn add_keys(edit self, _id: Text, song: Song) { @riddim.add(song.riddim) }
}

// Where takes are chosen: a riddim's backing, or one song. Each case holds an id.
pub type Layer = backing(Text) | song(Text)

pub spec fn was_chosen_in(chosen: Take, layer: Layer) -> Bool {
  match layer {
    :backing(id) => chosen.song is none and chosen.riddim == id
    :song(id) => chosen.song == id
  }
}

pub data TakeIndexes {
  backing: store.Index<Text>,
  song: store.Index<Text>,
  recording: store.Index<Text>,
  rank: store.Index<(Text, Text, Int)>,  // by layer, track and rank
  clips: store.Index<Text>,              // counts each layer's takes and punch-ins
}

pub TakeIndexes is store.Indexes<Text, Take> {
  fn add_keys(edit self, _id: Text, chosen: Take) {
    claim every key: Text {
      @backing.has(key)
        == ((old @backing).has(key) or (chosen.song is none and key == chosen.riddim))
    }

    claim every key: Text {
      @song.has(key) == ((old @song).has(key) or chosen.song == key)
    }

    claim every key: Text {
      @recording.has(key)
        == ((old @recording).has(key)
          or key == chosen.clip.recording
          or chosen.punch_ins.any(punch_in => punch_in.clip.recording == key))
    }

    if chosen.song is some(song) { @song.add(song) } else { @backing.add(chosen.riddim) }
    @rank.add_unique((chosen.layer_id(), chosen.track, chosen.rank))
    @clips.add_amount(chosen.layer_id(), 1 + chosen.punch_ins.size)
    @recording.add(chosen.clip.recording)
    for punch_in in chosen.punch_ins { @recording.add(punch_in.clip.recording) }
  }
}

pub data DeliveryIndexes { song: store.Index<Text>, recording: store.Index<Text> }

pub DeliveryIndexes is store.Indexes<Text, Delivery> {
  fn add_keys(edit self, _id: Text, delivery: Delivery) {
    claim every key: Text {
      @song.has(key) == ((old @song).has(key) or key == delivery.song)
    }

    claim every key: Text {
      @recording.has(key) == ((old @recording).has(key) or delivery.draws_on(key))
    }

    @song.add(delivery.song)
    for id in delivery.recordings() { @recording.add(id) }
  }
}

pub type State {
  pub riddims: Table<Text, Riddim> = Table(),
  pub recordings: Table<Text, Recording, InMemory, RecordingIndexes> = Table(),
  pub songs: Table<Text, Song, InMemory, SongIndexes> = Table(),
  pub takes: Table<Text, Take, InMemory, TakeIndexes> = Table(),
  pub deliveries: Table<Text, Delivery, InMemory, DeliveryIndexes> = Table(),
  pub loose_files: Table<Text, Moment> = Table(),    // each file that has a FileMark
  pub deleted_files: Table<Text, Moment> = Table(),  // those whose mark is :deleted
}

pub State is store.Tables

// The id of a layer's riddim, or none if there's no such layer.
pub fn State.riddim_of(self, layer: Layer) -> Text? {
  match layer {
    :backing(id) => if @riddims.has(id) { id } else { none }
    :song(id) => @songs.get(id)?.riddim
  }
}

// The takes that were chosen in this layer itself. A song's don't include its backing's.
pub fn State.takes_in(self, layer: Layer) -> store.Iter<Text, Take, InMemory, store.ByIndex<Text>> {
  from self
  claim not result.has_started

  match layer {
    :backing(id) => @takes.all_with_key(it => it.backing, id)
    :song(id) => @takes.all_with_key(it => it.song, id)
  }
}

pub fn State.delete_takes(edit self, ids: [Text]) {
  claim every key: Text {
    @takes.row(key) == if ids.has(key) { none } else { (old @takes).row(key) }
  }

  for id in ids { @takes.remove(id) }
}

// Why no recording holds a file: its upload hasn't been saved, or its recording has been deleted.
// "Loose" is the store's word for a file that has either mark. Renaming its table would rewrite the
// data, so other code goes by the marks.
pub type FileMark = arriving | deleted

pub fn State.mark_of(self, id: Str) -> FileMark? {
  if not @loose_files.has(id) { return none }
  if @deleted_files.has(id) { :deleted } else { :arriving }
}

pub fn State.arriving_files(self) -> List<Text> {
  @loose_files.all().keys().filter(id => @mark_of(id) == :arriving)
}

pub fn State.mark_arriving(edit self, id: Str, now: Moment) { @loose_files.insert(id, now) }

pub fn State.unmark_file(edit self, id: Str) {
  @loose_files.remove(id)
  @deleted_files.remove(id)
}

// This marks its file deleted, for sample_files/removal.stet to remove once the change is saved.
pub fn State.delete_recording(edit self, id: Str, now: Moment) {
  @recordings.remove(id)
  @loose_files.put(id, now)
  @deleted_files.put(id, now)
}

pub const database = saved_state.Database<State>.new()
