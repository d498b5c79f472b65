// The route that deletes a song's buried takes, and the recordings that this frees.
import json { Json }
import server/http { Request, Response }
import server/verbs { Verbs }
import ./access { Engineer }
import ./arrangement { Arrangement }
import ./sample_files
import ./state { database, State }
import ./tracks { check_version }

pub fn add_routes(edit router: http.Router<Text>) {
  // It assembles every track, and a slow disk can take minutes to remove thousands of large files.
  router.with(http.Options { cpu: 30s, time_limit: forever }, group => {
    group.write("POST /songs/:id/clear-out", clear_out)
  })
}

data Cleared is Json { version: Text, takes: List<Text>, recordings: List<Text> }

fn clear_out(engineer: Engineer, request: Request, id: Str) -> Response {
  response = delete_buried(engineer, request, id) catch e {
    // The store only opens its reserve once it has refused a write for lack of room.
    if e.status != 507 or not e.had_no_effect() { fail e }
    delete_buried(engineer, request, id)
  }

  sample_files.discard_deleted()
  response
}

fn delete_buried(engineer: Engineer, request: Request, id: Str) -> Response {
  database.write(request, engineer.caller, (state, tx) => {
    arrangement = Arrangement(state, :song(id))
    check_version(request, arrangement.version())

    takes = arrangement.buried_takes()
    used = recordings_of(state, takes)
    for take_id in takes { state.takes.remove(take_id) }

    recordings = used.filter(recording => is_free(state, recording))
    for recording in recordings { state.delete_recording(recording, tx.now) }

    tx.allow_when_full()
    version = Arrangement(state, :song(id)).version()
    http.json_of(200, Cleared { version, takes, recordings })
  })
}

// Each comes once, oldest first.
fn recordings_of(state: State, take_ids: [Text]) -> List<Text> {
  used = take_ids.flat_map(id => {
    (state.takes.get(id) else panic("it has just been found buried")).recordings()
  })

  Set.of(used).keys().sorted()
}

// A buried take can share its recording with any other take of the riddim, or with a delivery.
fn is_free(state: State, recording: Str) -> Bool {
  state.takes.count_by(it => it.recording, recording) == 0
    and state.deliveries.count_by(it => it.recording, recording) == 0
}
