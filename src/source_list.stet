// A track's list of sources, which says where each of its samples is kept.
import json { Json }
import ./arrangement { Arrangement, Origin }
import ./state { State }
import ./timeline { Position, Segment, Source, Span }

pub data SourceList { version: Text, segments: List<Entry> }
pub SourceList is Json

// A run of samples that have one source, or are silent if that's none.
pub data Entry { from: Position, to: Position, source: Origin? } where from < to
pub Entry is Json { writes_null = true }

pub fn Entry.new(state: State, arrangement: Arrangement, segment: Segment) -> Entry {
  claim result.from == segment.span.from and result.to == segment.span.to
  claim (result.source is none) == (segment.source is none)
  claim if segment.source is some(heard) and result.source is some(shown) {
    arrangement.is_origin(state, shown, heard, result.from)
  }

  claim if arrangement.has_samples_in(state) {
    every track: Text {
      if timeline.is_heard(segment.source, arrangement.takes, track, segment.span.to - 1) {
        result.is_stored_in(state)
      }
    }
  }

  Entry { from: segment.span.from, to: segment.span.to, source: arrangement.origin(state, segment) }
}

// What a whole track's entries say of the samples in `window`.
pub fn cut_to(entries: [Entry], window: Span) -> List<Entry> {
  claim every part in result {
    any entry in entries { part.is_part_of(entry) }
  }

  claim if reaches(entries, window.to) { fills(result, window.from, window.to) }

  var kept = List<Entry>()
  for done, entry in entries {
    invariant if reaches(entries, window.to) {
      end = if done == 0 { 0 } else { entries[done - 1].to }
      fills(kept, window.from, max(window.from, min(end, window.to)))
        and (kept.size == 0) == (end <= window.from)
    }

    (from, to) = (max(entry.from, window.from), min(entry.to, window.to))
    if from < to { kept.push(entry.part(from, to)) }
  }

  kept
}

fn Entry.part(self, from: Position, to: Position) -> Entry {
  require @from <= from < to <= @to

  source = @source.map(origin => Origin { ..origin, offset: origin.offset + (from - @from) })
  Entry { from, to, source }
}

// ## What the claims mean

// It's silent, or the recording that it names is still there, and has all of its samples.
pub spec fn Entry.is_stored_in(self, state: State) -> Bool {
  origin = @source else return true
  state.recordings.row(origin.recording_id) is some(stored)
    and stored.sha256 == origin.sha256
    and origin.offset + (@to - @from) <= stored.span.to - stored.span.from
}

// The entries run from `from` to `to`, in order, with no gap and no overlap.
pub spec fn fills(entries: [Entry], from: Int, to: Int) -> Bool {
  if entries.size == 0 { return from == to }
  entries[0].from == from
    and entries[entries.size - 1].to == to
    and every i in 1..entries.size { entries[i - 1].to == entries[i].from }
}

// They run like that from 0 to at least `to`.
pub spec fn reaches(entries: [Entry], to: Int) -> Bool {
  entries.last() is some(final) and to <= final.to and fills(entries, 0, final.to)
}

// It says the same of each of its samples as `whole` does.
pub spec fn Entry.is_part_of(self, whole: Entry) -> Bool {
  if @from < whole.from or whole.to < @to { return false }
  outer = whole.source else return @source is none
  @source is some(inner)
    and inner.offset - @from == outer.offset - whole.from
    and Origin { ..inner, offset: outer.offset } == outer
}

// It names what should be heard on the track, at each of its samples.
pub spec fn Entry.is_heard_in(self, state: State, arrangement: Arrangement, track: Str) -> Bool {
  any source: Source? {
    (every at in @from..@to { timeline.is_heard(source, arrangement.takes, track, at) })
      and (source is none) == (@source is none)
      and if source is some(heard) and @source is some(origin) {
        arrangement.is_origin(state, origin, heard, @from)
      } else {
        true
      }
  }
}
