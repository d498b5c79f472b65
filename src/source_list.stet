// A track's list of sources, which says where each of its samples is kept.
import json { Json }
import ./arrangement { Arrangement, Origin }
import ./state { State }
import ./timeline { Position, Segment, Span }

pub data SourceList { version: Text, segments: List<Entry> }
pub SourceList is Json

// A run of samples that have one source, or are silent if that's none.
pub data Entry { from: Position, to: Position, source: Origin? } where from < to
pub Entry is Json { writes_null = true }

pub fn Entry.new(state: State, arrangement: Arrangement, segment: Segment) -> Entry {
  claim result.from == segment.span.from and result.to == segment.span.to
  claim (result.source is none) == (segment.source is none)
  claim if segment.source is some(heard) and result.source is some(shown) {
    arrangement.is_origin(state, shown, heard, result.from)
  }

  Entry { from: segment.span.from, to: segment.span.to, source: arrangement.origin(state, segment) }
}

// What a whole track's entries say of the samples in `window`.
pub fn cut_to(entries: [Entry], window: Span) -> List<Entry> {
  var kept = List<Entry>()
  for entry in entries {
    (from, to) = (max(entry.from, window.from), min(entry.to, window.to))
    if from < to { kept.push(entry.part(from, to)) }
  }

  kept
}

fn Entry.part(self, from: Position, to: Position) -> Entry {
  require @from <= from < to <= @to

  source = @source.map(origin => Origin { ..origin, offset: origin.offset + (from - @from) })
  Entry { from, to, source }
}

// ## What the claims mean

// It's silent, or the recording that it names is still there, and has all of its samples.
pub spec fn Entry.is_stored_in(self, state: State) -> Bool {
  origin = @source else return true
  state.recordings.row(origin.recording_id) is some(stored)
    and stored.sha256 == origin.sha256
    and origin.offset + (@to - @from) <= stored.span.to - stored.span.from
}
