// Refuses additions while there's still room to restart, log in and delete. held_space.stet has the
// numbers for the disk. As memory fills, things stop in this order:
//
//   Share of the limit    What stops                 Who stops it
//   60%, less 8 MiB       deliveries                 `add_large`, by `kept_from_deliveries`
//   70%, less 8 MiB       all other additions        `check_memory`, by `login_memory`
//   75%                   any write that adds data   the store
//   about 77%             logins                     the library, which doesn't document it
//
// The 70% is built into `config.has_memory_for_growth`, so the two amounts below count down from
// it. The gap up to 77% is for a restart, which can take a little more memory than was in use.
import error
import runtime
import server/config
import server/http { Request, Response }
import server/saved_state
import server/slots
import ./held_space
import ./state { database, State }

// What checking a password takes. The library only sets it aside under a limit of 112 MB or more.
const login_memory = 8 << 20

// Deliveries leave a tenth of the limit for other additions, which takes their 70% down to 60%.
fn kept_from_deliveries() -> Int { (runtime.read(:memory_limit) else 0) / 10 }

// Fails with 507 unless there's room to add a row.
pub fn check(spare_memory: Int = 0) {
  check_memory(spare_memory)
  check_disk()
}

// It's `database.write`, for a change that adds a small row.
pub inline fn add(
  request: Request,
  caller: http.SignedIn<Text>,
  change: saved_state.Edit<State, Response>,
) -> Response {
  write_unless(shortage(0), request, caller, change)
}

// The same for a delivery, which can take megabytes. So they're measured and saved one at a time.
pub inline fn add_large(
  request: Request,
  caller: http.SignedIn<Text>,
  change: saved_state.Edit<State, Response>,
) -> Response {
  slots.run_when_free("large rows", () => 1, 30s, () => {
    write_unless(shortage(kept_from_deliveries()), request, caller, change)
  }) else fail error.unavailable("too many deliveries are waiting")
}

// A repeat still gets its first reply, and any other refusal comes first.
inline fn write_unless(
  shortage: error.Error?,
  request: Request,
  caller: http.SignedIn<Text>,
  change: saved_state.Edit<State, Response>,
) -> Response {
  database.write(request, caller, (state, tx) => {
    response = change(edit state, edit tx)
    if shortage is some(refusal) { fail refusal }
    response
  })
}

fn shortage(spare_memory: Int) -> error.Error? {
  check(spare_memory) catch e { return e }
  none
}

fn check_memory(spare: Int) {
  if not config.has_memory_for_growth(login_memory + spare) {
    fail error.new_with_cause(507, "memory is short: raise STET_MEMORY", :no_memory, code: "memory")
  }
}

fn check_disk() {
  has_room = held_space.top_up() catch e {
    if e.reason is not :full {
      fail error.unavailable(error.any_text("couldn't hold back space: {e}"))
    }

    false
  }

  if not has_room {
    fail error.new_with_cause(507, "the disk is nearly full", :full, code: "full")
  }
}
