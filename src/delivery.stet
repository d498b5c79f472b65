// A song, fixed as it stood. It keeps each track's list of sources and not the takes, so nothing
// that it serves depends on another row of the store.
import error
import ./arrangement { Arrangement, window_of }
import ./samples { Format }
import ./source_list { cut_to, Entry, SourceList }
import ./state { Name, State }
import ./timeline { Position }

pub data Track { name: Text, entries: List<Entry> }

pub data Delivery {
  song: Text,
  song_name: Name,
  name: Name,
  delivered_at: Moment,
  version: Text,
  format: Format,
  samples: Position,
  tracks: Frozen<List<Track>>,  // It can take megabytes, so reads share it.
}

// A list that's read from the store can have room for twice its items, so a start would need far
// more memory than the server had when it stopped. Going through this type gives that room back,
// one row at a time.
pub data SavedDelivery {
  song: Text,
  song_name: Name,
  name: Name,
  delivered_at: Moment,
  version: Text,
  format: Format,
  samples: Position,
  tracks: Frozen<List<Track>>,
}

pub Delivery is StandIn {
  fn stand_in(self) -> SavedDelivery {
    Delivery { song, song_name, name, delivered_at, version, format, samples, tracks } = self
    SavedDelivery { song, song_name, name, delivered_at, version, format, samples, tracks }
  }

  fn from_stand_in(take saved: SavedDelivery) -> Delivery? {
    claim result is some(read) and read.stand_in() == old saved

    saved.tracks.edit_value(tracks => shrink(edit tracks))
    SavedDelivery { song, song_name, name, delivered_at, version, format, samples, tracks } =
      take saved
    Delivery { song, song_name, name, delivered_at, version, format, samples, tracks }
  }
}

fn shrink(edit tracks: List<Track>) {
  claim identical(tracks, old tracks)

  tracks.shrink_to_fit()
  for i in 0..tracks.size { tracks[i].entries.shrink_to_fit() }
}

pub fn Delivery.track_names(self) -> List<Text> { @tracks.map(track => track.name) }

// The sources of a track, or of the part of it between `from` and `to`.
pub fn Delivery.sources(self, track: Str, from: Position?, to: Position?) -> SourceList {
  claim succeeds
    == (@tracks.any(it => it.name == track) and (from else 0) < (to else @samples) <= @samples)
  claim if succeeds {
    result.version == @version and any kept in @tracks {
      kept.name == track
        and (every part in result.segments {
          any entry in kept.entries { part.is_part_of(entry) }
        })
        and (not source_list.fills(kept.entries, 0, @samples)
          or source_list.fills(result.segments, from else 0, to else @samples))
    }
  }

  whole = @tracks.first_where(it => it.name == track) else fail error.not_found()
  SourceList { version: @version, segments: cut_to(whole.entries, window_of(@samples, from, to)) }
}

// The recordings that its sources name.
pub fn Delivery.recordings(self) -> List<Text> {
  claim every id: Text { result.has(id) == @draws_on(id) }

  named = @tracks.flat_map(track => track.entries.filter_map(entry => entry.source?.recording_id))
  Set.of(named).keys()
}

pub spec fn Delivery.draws_on(self, recording: Str) -> Bool {
  any track in @tracks {
    any entry in track.entries {
      entry.source is some(origin) and origin.recording_id == recording
    }
  }
}

// Each whole track of an arrangement, in order of name.
pub fn tracks_of(state: State, arrangement: Arrangement) -> List<Track> {
  claim succeeds and are_tracks_of(result, state, arrangement)
  claim if succeeds and arrangement.has_samples_in(state) {
    every track in result {
      every entry in track.entries { entry.is_stored_in(state) }
    }
  }

  arrangement.track_names().map(name => Track(state, arrangement, name))
}

fn Track.new(state: State, arrangement: Arrangement, name: Str) -> Track {
  claim succeeds == arrangement.takes.any(chosen => chosen.track == name)
  claim if succeeds { result.name == name and result.is_from(state, arrangement) }
  claim if succeeds and arrangement.has_samples_in(state) {
    every entry in result.entries { entry.is_stored_in(state) }
  }

  segments = arrangement.segments(name, none, none)
  Track { name, entries: segments.map(segment => Entry(state, arrangement, segment)) }
}

// No take's track is left out, and each has the right source for every sample of the song.
pub spec fn are_tracks_of(tracks: [Track], state: State, arrangement: Arrangement) -> Bool {
  (every chosen in arrangement.takes {
    any track in tracks { track.name == chosen.track }
  }) and every track in tracks { track.is_from(state, arrangement) }
}

spec fn Track.is_from(self, state: State, arrangement: Arrangement) -> Bool {
  source_list.fills(@entries, 0, arrangement.length)
    and every entry in @entries { entry.is_heard_in(state, arrangement, @name) }
}
