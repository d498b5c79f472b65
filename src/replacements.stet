// The samples that a song plays in the place of takes that are about to be deleted.
import cores
import ./arrangement { Arrangement }
import ./damage
import ./state { State }
import ./timeline { Span, Take }
import ./track_file { is_track, TrackFile }

data Place { track: Text, span: Span }

// What downloads of those places would send. Many takes can lie in one place, and it comes once.
pub fn lay_out(state: State, arrangement: Arrangement, takes: [Take]) -> List<TrackFile> {
  claim if succeeds {
    every chosen in takes { are_heard_for(result, state, arrangement, chosen) }
  }

  places_of(takes)
    .map(place => TrackFile.raw(state, arrangement, place.track, place.span.from, place.span.to))
}

fn places_of(takes: [Take]) -> List<Place> {
  claim every chosen in takes { result.any(place => place.holds(chosen)) }

  in_order = takes.sorted_by(it => (it.track[..], it.clip.span.from))
  var places = List<Place>()
  for done, chosen in in_order {
    invariant every earlier in in_order[..done] { places.any(place => place.holds(earlier)) }

    span = chosen.clip.span
    if places.last() is some(last)
        and last.track == chosen.track
        and last.span.from <= span.from <= last.span.to {
      places[places.size - 1].span = Span { from: last.span.from, to: max(last.span.to, span.to) }
    } else {
      places.push(Place { track: chosen.track, span })
    }
  }

  places
}

// Fails as their downloads would. A disk that's slow to answer holds up no other request.
pub fn read(files: [TrackFile]) {
  claim if succeeds { read_each(files) returned _ }

  cores.without_blocking(() => read_each(files)) catch cores.Interrupted(_) {
    fail damage.check_was_stopped()
  }
}

fn read_each(files: [TrackFile]) {
  claim before TrackFile.write(file, _) { files.get(TrackFile.write.calls.size) == file }
  claim if succeeds {
    TrackFile.write.calls.size == files.size and TrackFile.write never failed
  }

  for file in files { file.write(_ => damage.give_way()) }
}

// ## What the claims mean

spec fn Place.holds(self, chosen: Take) -> Bool {
  @track == chosen.track and @span.from <= chosen.clip.span.from and chosen.clip.span.to <= @span.to
}

// One of the files is a stretch of the take's track that has all of the samples where it lies.
pub spec fn are_heard_for(
  files: [TrackFile],
  state: State,
  arrangement: Arrangement,
  chosen: Take,
) -> Bool {
  any file in files {
    any from in 0..=chosen.clip.span.from {
      is_track(file.bytes(), state, arrangement, chosen.track, from)
        and file.size >= (chosen.clip.span.to - from) * arrangement.format.sample_size()
    }
  }
}
