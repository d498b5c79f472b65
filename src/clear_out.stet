// The route that deletes a song's buried takes, and the recordings that this frees.
import error
import json { Json }
import server/http { Request, Response }
import server/verbs { Verbs }
import ./access { Engineer }
import ./arrangement { Arrangement }
import ./burial { buried_takes, is_ever_on_top, is_on_top, is_playing }
import ./damage
import ./recording_use { is_drawn_on, keeper_of }
import ./replacements
import ./sample_files/removal
import ./state { database, State }
import ./track_file { TrackFile }
import ./versions { check_version, was_allowed }

pub fn add_routes(edit router: http.Router<Text>) {
  // It assembles every track, and a slow disk can take minutes to remove thousands of large files.
  // A body has to be let in to get its 400.
  options = http.Options { cpu: 30s, time_limit: forever, max_body: 16 << 20 }
  router.with(options, group => group.write("POST /songs/:id/clear-out", clear_out))
}

data Cleared is Json { version: Text, takes: List<Text>, recordings: List<Text> }

fn clear_out(engineer: Engineer, request: Request, id: Str, body: http.Body) -> Response {
  is_bare = body.bytes.is_empty() and (request.target().cut('?').1 else "").is_empty()
  check = if is_bare { check_replacements(request, id) } else { none }
  response = delete_buried(engineer, request, id, is_bare, check) catch e {
    // The store only opens its reserve once it has refused a write for lack of room.
    if e.status != 507 or not e.had_no_effect() { fail e }
    delete_buried(engineer, request, id, is_bare, check)
  }

  removal.remove_all_deleted()
  response
}

// How it went when one version's replacements were read.
data Check { version: Text, failure: error.Error? }

// Reads what the song plays in its buried takes' places, which can take minutes, so it's done
// before the write. Every refusal is left to that, since a repeat has to get its first reply. This
// returns none if there's no such song, or the request doesn't allow its version.
fn check_replacements(request: Request, song: Str) -> Check? {
  claim if succeeds and result is some(check) and check.failure is none {
    any lay_out_replacements(_, _, id) returned some(laid) {
      id == song and check.version == laid.0 and replacements.read(laid.1) returned _
    }
  }

  (version, files) = try database.read(request, state => lay_out_replacements(state, request, song))
  replacements.read(files) catch e { return Check { version, failure: e } }
  Check { version, failure: none }
}

// Returns the song's version too.
fn lay_out_replacements(state: State, request: Request, song: Str) -> (Text, List<TrackFile>)? {
  claim if succeeds and result is some((_, files)) {
    Arrangement.new(state, :song(song)) returns heard and every id: Text {
      if state.takes.row(id) is some(chosen) and chosen.song == some(song) {
        is_ever_on_top(state, song, id) or replacements.are_heard_for(files, state, heard, chosen)
      }
    }
  }

  arrangement = Arrangement(state, :song(song)) catch _ { return none }
  version = arrangement.version()
  check_version(request, version) catch _ { return none }
  buried = buried_takes(state, song)
    .map(id => state.takes.get(id) else panic("it has just been found buried"))
  (version, replacements.lay_out(state, arrangement, buried))
}

fn insist_on(check: Check?, version: Str) {
  claim succeeds == has_passed(check, version)

  if check is not some(made) or made.version != version {
    fail error.conflict("Its takes changed while they were being checked.", code: "changed")
  }

  failure = made.failure else return
  fail damage.as_refusal(failure, "What's heard in a buried take's place is damaged.")
}

fn delete_buried(
  engineer: Engineer,
  request: Request,
  id: Str,
  is_bare: Bool,
  check: Check?,
) -> Response {
  database.write(request, engineer.caller, (state, tx) => {
    claim if succeeds { sounds_the_same(old state, state, id) }

    // It deletes no take but this song's own, and leaves none of those that's buried.
    claim if succeeds {
      every key: Text {
        was = (old state).takes.row(key)
        state.takes.row(key) == was or (state.takes.row(key) is none and was?.song == some(id))
      }
    }

    claim if succeeds {
      every key: Text {
        if state.takes.row(key)?.song == some(id) { is_ever_on_top(old state, id, key) }
      }
    }

    // A recording goes just if a take that has gone used it, and nothing draws on it any more.
    claim if succeeds {
      every key: Text {
        is_freed = was_let_go(old state, state, key) and not is_drawn_on(state, key)
        state.recordings.row(key) == if is_freed { none } else { (old state).recordings.row(key) }
      }
    }

    // Nothing goes unless the request is bare, and allows the song's version.
    claim before State.delete_takes(_, _) {
      is_bare and last Arrangement.version returned current and was_allowed(current)
    }

    // Nor does any take, unless that version's replacements were read.
    claim before State.delete_takes(_, ids) {
      ids.is_empty() or (last Arrangement.version returned current and has_passed(check, current))
    }

    arrangement = Arrangement(state, :song(id))

    // Whoever sends more expects it to spare something, and what's deleted can't be brought back.
    if not is_bare {
      fail error.bad_request("A clear-out takes no query and no body.")
    }

    earlier = arrangement.version()
    check_version(request, earlier)

    takes = buried_takes(state, id)
    if not takes.is_empty() { insist_on(check, earlier) }
    used = recordings_of(state, takes)
    state.delete_takes(takes)
    recordings = used.filter(recording => is_free(state, recording))
    delete_recordings(edit state, recordings, tx.now)

    tx.allow_when_full()
    version = Arrangement(state, :song(id)).version()
    http.json_of(200, Cleared { version, takes, recordings })
  })
}

// Each comes once, oldest first.
fn recordings_of(state: State, take_ids: [Text]) -> List<Text> {
  claim every recording: Text {
    result.has(recording) == is_used_by_any(state, take_ids, recording)
  }

  var used = Set<Text>()
  for done, id in take_ids {
    invariant every recording: Text {
      used.has(recording) == is_used_by_any(state, take_ids[..done], recording)
    }

    chosen = state.takes.get(id) else panic("it has just been found buried")
    used.extend(chosen.recordings())
  }

  used.keys().sorted()
}

// A buried take can share its recording with any other take of the riddim, or with a delivery.
fn is_free(state: State, recording: Str) -> Bool {
  claim state.recordings.row(recording) is not none and result == not is_drawn_on(state, recording)

  if not state.recordings.has(recording) { panic("a recording outlasts its takes") }
  keeper_of(state, recording) is none
}

fn delete_recordings(edit state: State, ids: [Text], now: Moment) {
  claim are_deleted(old state, state, ids, now)

  for id in ids { state.delete_recording(id, now) }
}

// ## What the claims mean

spec fn has_passed(check: Check?, version: Str) -> Bool {
  check is some(made) and made.version == version and made.failure is none
}

// Wherever a take played, one still does, so the song has the same tracks, length and silences. And
// the take that's on top now was on top before, and is just as it was.
spec fn sounds_the_same(before: State, after: State, song: Str) -> Bool {
  every id: Text, track: Text, at: Int {
    (not is_playing(before, song, id, track, at)
        or any top: Text { is_on_top(after, song, top, track, at) })
      and (not is_on_top(after, song, id, track, at)
        or (is_on_top(before, song, id, track, at) and after.takes.row(id) == before.takes.row(id)))
  }
}

spec fn is_used_by_any(state: State, take_ids: [Text], recording: Str) -> Bool {
  any id in take_ids {
    state.takes.row(id) is some(chosen) and chosen.draws_on(recording)
  }
}

// A take that has been deleted used the recording.
spec fn was_let_go(before: State, after: State, recording: Str) -> Bool {
  any id: Text {
    before.takes.row(id) is some(chosen)
      and after.takes.row(id) is none
      and chosen.draws_on(recording)
  }
}

spec fn are_deleted(before: State, after: State, ids: [Text], now: Moment) -> Bool {
  every key: Text {
    if ids.has(key) {
      after.recordings.row(key) is none
        and after.loose_files.row(key) == now
        and after.deleted_files.row(key) == now
    } else {
      after.recordings.row(key) == before.recordings.row(key)
        and after.loose_files.row(key) == before.loose_files.row(key)
        and after.deleted_files.row(key) == before.deleted_files.row(key)
    }
  }
}
