// A buried take's replacement is what the song plays in its place. A clear-out reads those first,
// so that it never deletes the only samples there that can still be heard.
import cores
import error
import ./arrangement { Arrangement }
import ./burial { buried_takes, is_ever_on_top }
import ./damage
import ./state { State }
import ./timeline { Span, Take }
import ./track_file { is_track, TrackFile }

// What downloads of the replacements would send, in one version of a song.
pub type Layout { version: Text, files: List<TrackFile> }

// How it went when a version's replacements were read. Only `read` can make one.
pub type Reading { pub readonly version: Text, pub readonly failure: error.Error? }

// Pass the song's arrangement in this state, and its version.
pub fn lay_out(state: State, song: Str, arrangement: Arrangement, version: Str) -> Layout {
  claim if succeeds {
    result.version == version and result.covers_buried(state, song, arrangement)
  }

  buried = buried_takes(state, song)
    .map(id => state.takes.get(id) else panic("it has just been found buried"))
  Layout { version, files: files_over(state, arrangement, buried) }
}

fn files_over(state: State, arrangement: Arrangement, takes: [Take]) -> List<TrackFile> {
  claim if succeeds {
    every chosen in takes { are_heard_for(result, state, arrangement, chosen) }
  }

  places_of(takes)
    .map(place => TrackFile.raw(state, arrangement, place.track, place.span.from, place.span.to))
}

data Place { track: Text, span: Span }

// Many takes can lie in one place, and it comes once.
fn places_of(takes: [Take]) -> List<Place> {
  claim every chosen in takes { result.any(place => place.holds(chosen)) }

  in_order = takes.sorted_by(it => (it.track[..], it.clip.span.from))
  var places = List<Place>()
  for done, chosen in in_order {
    invariant every earlier in in_order[..done] { places.any(place => place.holds(earlier)) }

    span = chosen.clip.span
    if places.last() is some(last)
        and last.track == chosen.track
        and last.span.from <= span.from <= last.span.to {
      places[places.size - 1].span = Span { from: last.span.from, to: max(last.span.to, span.to) }
    } else {
      places.push(Place { track: chosen.track, span })
    }
  }

  places
}

// Any failure is the one that a download would have.
pub fn read(layout: Layout) -> Reading {
  claim result.version == layout.version
  claim if result.failure is none { read_each(layout.files) returned _ }

  read_in_background(layout.files) catch e {
    return Reading { version: layout.version, failure: e }
  }

  Reading { version: layout.version, failure: none }
}

// A disk that's slow to answer holds up no other request.
fn read_in_background(files: [TrackFile]) {
  claim if succeeds { read_each(files) returned _ }

  cores.without_blocking(() => read_each(files)) catch cores.Interrupted(_) {
    fail damage.check_was_stopped()
  }
}

fn read_each(files: [TrackFile]) {
  claim before TrackFile.write(file, _) { files.get(TrackFile.write.calls.size) == file }
  claim if succeeds {
    TrackFile.write.calls.size == files.size and TrackFile.write never failed
  }

  for file in files { file.write(_ => damage.give_way()) }
}

// ## What the claims mean

pub spec fn Reading.vouches_for(self, version: Str) -> Bool {
  @version == version and @failure is none
}

// It has what's heard in the place of each of the song's takes that's never on top.
pub spec fn Layout.covers_buried(self, state: State, song: Str, heard: Arrangement) -> Bool {
  every id: Text {
    if state.takes.row(id) is some(chosen) and chosen.song == some(song) {
      is_ever_on_top(state, song, id) or are_heard_for(@files, state, heard, chosen)
    }
  }
}

spec fn Place.holds(self, chosen: Take) -> Bool {
  @track == chosen.track and @span.from <= chosen.clip.span.from and chosen.clip.span.to <= @span.to
}

// One of the files is a stretch of the take's track that has all of the samples where it lies.
spec fn are_heard_for(
  files: [TrackFile],
  state: State,
  arrangement: Arrangement,
  chosen: Take,
) -> Bool {
  any file in files {
    any from in 0..=chosen.clip.span.from {
      is_track(file.bytes(), state, arrangement, chosen.track, from)
        and file.size >= (chosen.clip.span.to - from) * arrangement.format.sample_size()
    }
  }
}
