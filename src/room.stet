// Refuses additions while there's still room to restart, log in and delete.
import error
import runtime
import server/config
import server/http { Request, Response }
import server/saved_state
import server/slots
import ./held_space
import ./state { database, State }

// What checking a password takes. The library only sets it aside under a limit of 112 MB or more.
const login_memory = 8 << 20

// Fails with 507 unless there's room to add a row.
pub fn check(spare_memory: Int = 0) {
  check_memory(spare_memory)
  check_disk()
}

// It's `database.write`, for a change that adds a small row.
pub inline fn add(
  request: Request,
  caller: http.SignedIn<Text>,
  change: saved_state.Edit<State, Response>,
) -> Response {
  write_unless(shortage(0), request, caller, change)
}

// The same for a delivery, which can take megabytes. So they're measured and saved one at a time,
// and leave a tenth of the memory limit for other work.
pub inline fn add_large(
  request: Request,
  caller: http.SignedIn<Text>,
  change: saved_state.Edit<State, Response>,
) -> Response {
  slots.run_when_free("large rows", () => 1, 30s, () => {
    write_unless(shortage((runtime.read(:memory_limit) else 0) / 10), request, caller, change)
  }) else fail error.unavailable("too many deliveries are waiting")
}

// A repeat still gets its first reply, and any other refusal comes first.
inline fn write_unless(
  shortage: error.Error?,
  request: Request,
  caller: http.SignedIn<Text>,
  change: saved_state.Edit<State, Response>,
) -> Response {
  database.write(request, caller, (state, tx) => {
    response = change(edit state, edit tx)
    if shortage is some(refusal) { fail refusal }
    response
  })
}

fn shortage(spare_memory: Int) -> error.Error? {
  check(spare_memory) catch e { return e }
  none
}

// The store takes additions until 75% of the limit is used, but logins stop at 77%, and a restart
// can tip it over. This stops short of 70%.
fn check_memory(spare: Int) {
  if not config.has_memory_for_growth(login_memory + spare) {
    fail error.new_with_cause(507, "memory is short: raise STET_MEMORY", :no_memory, code: "memory")
  }
}

fn check_disk() {
  has_room = held_space.top_up() catch e {
    if e.reason is not :full {
      fail error.unavailable(error.any_text("couldn't hold back space: {e}"))
    }

    false
  }

  if not has_room {
    fail error.new_with_cause(507, "the disk is nearly full", :full, code: "full")
  }
}
