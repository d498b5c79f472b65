// The route that deletes a song's buried takes, and the recordings that this frees. All of its
// refusals are in `check_request` and `check_reading`, in the order that they're made.
import error
import json { Json }
import server/http { Request, Response }
import server/verbs { Verbs }
import ./access { Engineer }
import ./arrangement { Arrangement }
import ./burial { buried_takes, is_ever_on_top, is_on_top, is_playing }
import ./damage
import ./recording_use { is_drawn_on, keeper_of }
import ./replacements { Layout, Reading }
import ./sample_files/removal
import ./state { database, State }
import ./versions { check_version, was_allowed }

pub fn add_routes(edit router: http.Router<Text>) {
  // It assembles every track, and a slow disk can take minutes to remove thousands of large files.
  // A body has to be let in to get its 400.
  options = http.Options { cpu: 30s, time_limit: forever, max_body: 16 << 20 }
  router.with(options, group => group.write("POST /songs/:id/clear-out", clear_out))
}

data Cleared is Json { version: Text, takes: List<Text>, recordings: List<Text> }

fn clear_out(engineer: Engineer, request: Request, id: Str, body: http.Body) -> Response {
  response = read_then_delete(engineer, request, id, body)
  removal.remove_all_deleted()
  response
}

// Reading can take minutes, so it's done before the write. The song may be edited meanwhile, so the
// write checks the request again.
fn read_then_delete(engineer: Engineer, request: Request, id: Str, body: http.Body) -> Response {
  reading = read_replacements(request, id, body) catch refusal {
    if refusal.status >= 500 { fail refusal }

    // A repeat gets its first reply in place of a refusal, and only a write can find that.
    return retry_if_full(() => database.write(request, engineer.caller, (_, _) => fail refusal))
  }

  retry_if_full(() => delete_buried(engineer, request, id, body, reading))
}

fn read_replacements(request: Request, id: Str, body: http.Body) -> Reading {
  claim if succeeds {
    any check_and_lay_out(_, _, song, _) returned layout {
      song == id and replacements.read(layout) returned result
    }
  }

  replacements.read(database.read(request, state => check_and_lay_out(state, request, id, body)))
}

fn check_and_lay_out(state: State, request: Request, id: Str, body: http.Body) -> Layout {
  claim if succeeds {
    Arrangement.new(state, :song(id)) returns heard and result.covers_buried(state, id, heard)
  }

  (arrangement, version) = check_request(state, request, id, body)
  replacements.lay_out(state, id, arrangement, version)
}

// Refuses with 404, then 400, and then 412. Returns the song as it's heard, and its version.
fn check_request(state: State, request: Request, id: Str, body: http.Body) -> (Arrangement, Text) {
  arrangement = Arrangement(state, :song(id))

  // Whoever sends more expects it to spare something, and what's deleted can't be brought back.
  if not is_bare(request, body) {
    fail error.bad_request("A clear-out takes no query and no body.")
  }

  version = arrangement.version()
  check_version(request, version)
  (arrangement, version)
}

// Refuses with 409 `changed`, and then 409 `damaged`.
fn check_reading(reading: Reading, version: Str) {
  claim succeeds == reading.vouches_for(version)

  if reading.version != version {
    fail error.conflict("Its takes changed while they were being checked.", code: "changed")
  }

  if reading.failure is some(failure) {
    fail damage.as_refusal(failure, "What's heard in a buried take's place is damaged.")
  }
}

fn is_bare(request: Request, body: http.Body) -> Bool {
  (_, query) = request.target().cut('?')
  body.bytes.is_empty() and (query else "").is_empty()
}

// The store only opens its reserve once it has refused a write for lack of room.
fn retry_if_full(write: fn() -> Response fails error.Error) -> Response {
  write() catch e {
    if e.status != 507 or not e.had_no_effect() { fail e }
    write()
  }
}

fn delete_buried(
  engineer: Engineer,
  request: Request,
  id: Str,
  body: http.Body,
  reading: Reading,
) -> Response {
  database.write(request, engineer.caller, (state, tx) => {
    claim if succeeds { sounds_the_same(old state, state, id) }

    // It deletes no take but this song's own, and leaves none of those that's buried.
    claim if succeeds {
      every key: Text {
        was = (old state).takes.row(key)
        state.takes.row(key) == was or (state.takes.row(key) is none and was?.song == some(id))
      }
    }

    claim if succeeds {
      every key: Text {
        if state.takes.row(key)?.song == some(id) { is_ever_on_top(old state, id, key) }
      }
    }

    // A recording goes just if a take that has gone used it, and nothing draws on it any more.
    claim if succeeds {
      every key: Text {
        is_freed = was_let_go(old state, state, key) and not is_drawn_on(state, key)
        state.recordings.row(key) == if is_freed { none } else { (old state).recordings.row(key) }
      }
    }

    // Nothing goes unless the request is bare, and allows the song's version.
    claim before State.delete_takes(_, _) {
      last is_bare returned true
        and last Arrangement.version returned current
        and was_allowed(current)
    }

    // Nor does any take, unless that version's replacements were read.
    claim before State.delete_takes(_, ids) {
      ids.is_empty() or (last Arrangement.version returned current and reading.vouches_for(current))
    }

    (_, earlier) = check_request(state, request, id, body)
    takes = buried_takes(state, id)
    if not takes.is_empty() { check_reading(reading, earlier) }

    used = recordings_of(state, takes)
    state.delete_takes(takes)
    recordings = used.filter(recording => is_free(state, recording))
    delete_recordings(edit state, recordings, tx.now)
    proof tops_stay(old state, state, id, takes)

    tx.allow_when_full()
    version = Arrangement(state, :song(id)).version()
    http.json_of(200, Cleared { version, takes, recordings })
  })
}

// Each comes once, oldest first.
fn recordings_of(state: State, take_ids: [Text]) -> List<Text> {
  claim every recording: Text {
    result.has(recording) == is_used_by_any(state, take_ids, recording)
  }

  var used = Set<Text>()
  for done, id in take_ids {
    invariant every recording: Text {
      used.has(recording) == is_used_by_any(state, take_ids[..done], recording)
    }

    chosen = state.takes.get(id) else panic("it has just been found buried")
    used.extend(chosen.recordings())
  }

  used.keys().sorted()
}

// A buried take can share its recording with any other take of the riddim, or with a delivery.
fn is_free(state: State, recording: Str) -> Bool {
  claim state.recordings.row(recording) is not none and result == not is_drawn_on(state, recording)

  if not state.recordings.has(recording) { panic("a recording outlasts its takes") }
  keeper_of(state, recording) is none
}

fn delete_recordings(edit state: State, ids: [Text], now: Moment) {
  claim are_deleted(old state, state, ids, now)

  for id in ids { state.delete_recording(id, now) }
}

// ## What the claims mean

// Wherever a take played, one still does, so the song has the same tracks, length and silences. And
// the take that's on top now was on top before, and is just as it was.
spec fn sounds_the_same(before: State, after: State, song: Str) -> Bool {
  every id: Text, track: Text, at: Int {
    (not is_playing(before, song, id, track, at)
        or any top: Text { is_on_top(after, song, top, track, at) })
      and (not is_on_top(after, song, id, track, at)
        or (is_on_top(before, song, id, track, at) and after.takes.row(id) == before.takes.row(id)))
  }
}

// Deleting takes changes nothing that's heard, if wherever one plays, a take that stays is on top.
proof fn tops_stay(before: State, after: State, song: Str, gone: [Text]) {
  require after.songs.row(song) == before.songs.row(song)
  require every id: Text {
    after.takes.row(id) == if gone.has(id) { none } else { before.takes.row(id) }
  }

  require every id: Text, track: Text, at: Int {
    if is_playing(before, song, id, track, at) {
      any top: Text {
        is_on_top(before, song, top, track, at) and not gone.has(top)
      }
    }
  }

  claim sounds_the_same(before, after, song)
}

spec fn is_used_by_any(state: State, take_ids: [Text], recording: Str) -> Bool {
  any id in take_ids {
    state.takes.row(id) is some(chosen) and chosen.draws_on(recording)
  }
}

// A take that has been deleted used the recording.
spec fn was_let_go(before: State, after: State, recording: Str) -> Bool {
  any id: Text {
    before.takes.row(id) is some(chosen)
      and after.takes.row(id) is none
      and chosen.draws_on(recording)
  }
}

spec fn are_deleted(before: State, after: State, ids: [Text], now: Moment) -> Bool {
  every key: Text {
    if ids.has(key) {
      after.recordings.row(key) is none
        and after.loose_files.row(key) == now
        and after.deleted_files.row(key) == now
    } else {
      after.recordings.row(key) == before.recordings.row(key)
        and after.loose_files.row(key) == before.loose_files.row(key)
        and after.deleted_files.row(key) == before.deleted_files.row(key)
    }
  }
}
