// A song, fixed as it stood. It keeps each track's list of sources and not the takes, so nothing
// that it serves depends on another row of the store.
import error
import ./arrangement { Arrangement, window_of }
import ./samples { Format }
import ./source_list { cut_to, Entry, SourceList }
import ./state { Name, State }
import ./timeline { Position }

pub data Track { name: Text, entries: List<Entry> }

pub data Delivery {
  song: Text,
  song_name: Name,
  name: Name,
  delivered_at: Moment,
  version: Text,
  format: Format,
  samples: Position,
  tracks: Frozen<List<Track>>,  // It can take megabytes, so reads share it.
}

pub fn Delivery.track_names(self) -> List<Text> { @tracks.map(track => track.name) }

// The sources of a track, or of the part of it between `from` and `to`.
pub fn Delivery.sources(self, track: Str, from: Position?, to: Position?) -> SourceList {
  whole = @tracks.first_where(it => it.name == track) else fail error.not_found()
  SourceList { version: @version, segments: cut_to(whole.entries, window_of(@samples, from, to)) }
}

// The recordings that its sources name.
pub fn Delivery.recordings(self) -> List<Text> {
  claim every id: Text { result.has(id) == @draws_on(id) }

  named = @tracks.flat_map(track => track.entries.filter_map(entry => entry.source?.recording_id))
  Set.of(named).keys()
}

pub spec fn Delivery.draws_on(self, recording: Str) -> Bool {
  any track in @tracks {
    any entry in track.entries {
      entry.source is some(origin) and origin.recording_id == recording
    }
  }
}

// Each whole track of an arrangement, in order of name.
pub fn tracks_of(state: State, arrangement: Arrangement) -> List<Track> {
  arrangement.track_names().map(name => {
    segments = arrangement.segments(name, none, none)
    Track { name, entries: segments.map(segment => Entry(state, arrangement, segment)) }
  })
}
