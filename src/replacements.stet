// The samples that a song plays in the place of takes that are about to be deleted.
import cores
import error
import ./arrangement { Arrangement }
import ./output
import ./state { State }
import ./timeline { plays, Span, Take }
import ./track_file { TrackFile }

data Place { track: Text, span: Span }

// What downloads of those places would send. Many takes can lie in one place, and it comes once.
pub fn lay_out(state: State, arrangement: Arrangement, takes: [Take]) -> List<TrackFile> {
  places_of(takes)
    .map(place => TrackFile.raw(state, arrangement, place.track, place.span.from, place.span.to))
}

fn places_of(takes: [Take]) -> List<Place> {
  var places = List<Place>()
  for chosen in takes.sorted_by(it => (it.track[..], it.clip.span.from)) {
    span = chosen.clip.span
    if places.last() is some(last)
        and last.track == chosen.track
        and last.span.from <= span.from <= last.span.to {
      places[places.size - 1].span = Span { from: last.span.from, to: max(last.span.to, span.to) }
    } else {
      places.push(Place { track: chosen.track, span })
    }
  }

  places
}

// Fails as their downloads would. A disk that's slow to answer holds up no other request.
pub fn read(files: [TrackFile]) {
  cores.without_blocking(() => {
    for file in files { file.write(_ => output.give_way()) }
  }) catch cores.Interrupted(_) {
    fail error.stopped("it was stopped while checking a recording")
  }
}
