// Which of a song's takes are buried, and so are never heard.
import ./arrangement { Arrangement, belongs }
import ./state { State }
import ./timeline { outranks, plays }

// The song's own takes that none of its sources name, oldest first.
pub fn buried_takes(state: State, song: Str) -> List<Text> {
  claim if succeeds {
    every id in result { state.takes.row(id)?.song == some(song) }
  }

  claim if succeeds {
    every id: Text {
      if state.takes.row(id)?.song == some(song) and not result.has(id) {
        is_ever_on_top(state, song, id)
      }
    }
  }

  claim if succeeds {
    every id: Text, track: Text, at: Int {
      if is_playing(state, song, id, track, at) {
        any top: Text {
          is_on_top(state, song, top, track, at) and not result.has(top)
        }
      }
    }
  }

  arrangement = Arrangement(state, :song(song))
  named = arrangement.named_takes()
  Arrangement { take_ids, takes, .. } = arrangement
  prove every i in 0..takes.size {
    every at: Int {
      if timeline.is_on_top(takes, i, at) {
        is_on_top(state, song, take_ids[i], takes[i].track, at)
      }
    }
  }

  prove every id in named { is_ever_on_top(state, song, id) }
  prove every id: Text, track: Text, at: Int {
    if is_playing(state, song, id, track, at) { arrangement.has_top(named, track, at) }
  }

  state.takes_in(:song(song)).keys().filter(id => not named.has(id))
}

// ## What the claims mean

// The take is the song's or its backing's, and covers sample `at` of the track.
pub spec fn is_playing(state: State, song: Str, id: Text, track: Str, at: Int) -> Bool {
  state.takes.row(id) is some(chosen)
    and belongs(state, :song(song), chosen)
    and plays(chosen, track, at)
}

pub spec fn is_on_top(state: State, song: Str, id: Text, track: Str, at: Int) -> Bool {
  chosen = state.takes.row(id) else return false
  is_playing(state, song, id, track, at) and every other: Text {
    if state.takes.row(other) is some(rival) and is_playing(state, song, other, track, at) {
      not outranks(rival, chosen)
    }
  }
}

pub spec fn is_ever_on_top(state: State, song: Str, id: Text) -> Bool {
  chosen = state.takes.row(id) else return false
  any at in chosen.clip.span.from..chosen.clip.span.to {
    is_on_top(state, song, id, chosen.track, at)
  }
}
