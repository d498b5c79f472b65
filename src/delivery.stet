// A song, fixed as it stood. It keeps each track's list of sources and not the takes, so nothing
// that it serves depends on another row of the store.
import ./arrangement { Arrangement }
import ./samples { Format }
import ./source_list { Entry }
import ./state { Name, State }
import ./timeline { Position }

pub data Track { name: Text, entries: List<Entry> }

pub data Delivery {
  song: Text,
  song_name: Name,
  name: Name,
  delivered_at: Moment,
  version: Text,
  format: Format,
  samples: Position,
  tracks: Frozen<List<Track>>,  // It can take megabytes, so reads share it.
}

pub fn Delivery.track_names(self) -> List<Text> { @tracks.map(track => track.name) }

// The recordings that its sources name.
pub fn Delivery.recordings(self) -> Set<Text> {
  Set.of(@tracks.flat_map(track => track.entries.filter_map(entry => entry.source?.recording_id)))
}

// Each whole track of an arrangement, in order of name.
pub fn tracks_of(state: State, arrangement: Arrangement) -> List<Track> {
  arrangement.track_names().map(name => {
    segments = arrangement.segments(name, none, none)
    Track { name, entries: segments.map(segment => Entry(state, arrangement, segment)) }
  })
}
