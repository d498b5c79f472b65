// Removes the files that no recording holds. Whatever the reason, a file goes in the same two
// steps: `unlink` removes it, and then `forget` makes that durable and takes its mark out of the
// store. If either fails the mark stays, so a later call or a start can go on from there.
import io
import tasks
import server/rules
import server/saved_state
import /src/state { database, FileMark, State }
import ./paths { part_path_of, path_of, sums_path_of }

// For an upload that was refused, or repeats an earlier one. The caller has to know that it wasn't
// saved.
pub fn remove_abandoned(id: Str) {
  claim before unlink(gone, mark) { gone == id and mark is :arriving }

  remove_one(id, :arriving)
}

pub fn remove_deleted(id: Str) {
  claim before unlink(gone, mark) { gone == id and mark is :deleted }

  remove_one(id, :deleted)
}

// It's quick, so it goes ahead even if the request has been canceled.
fn remove_one(id: Str, mark: FileMark) {
  as_cleanup(() => if unlink(id, mark) { forget([id]) }) catch e { log_failure(id, "{e}") }
}

// There can be thousands, so they share one `forget`. One that can't be removed holds up no other.
pub fn remove_all_deleted() {
  claim before unlink(_, mark) { mark is :deleted }

  var removed = List<Text>()
  for id in database.state().deleted_files.all().keys() {
    if tasks.is_canceled() { return }
    is_removed = unlink(id, :deleted) catch e {
      log_failure(id, "{e}")
      false
    }

    if is_removed { removed.push(id) }
  }

  forget(removed) catch e { Log.line("couldn't forget the deleted files: {e}") }
}

fn log_failure(id: Str, why: LogLine) { Log.line("couldn't discard the loose file {id}: {why}") }

// Removes a file and its checksums if it has this mark, and returns whether it had.
fn unlink(id: Str, mark: FileMark) -> Bool {
  claim never uses files except [io.remove]
  claim before io.remove(path, _) {
    (last saved_state.Database<State>.state returned state
        and state.loose_files.has(id)
        and state.deleted_files.has(id) == (mark is :deleted))
      and ((any path_of(named) returned made { named == id and made == path })
        or (any sums_path_of(named) returned made { named == id and made == path })
        or (mark is :arriving
          and any part_path_of(named) returned made { named == id and made == path }))
  }

  if database.state().mark_of(id) != mark { return false }
  io.remove(path_of(id), durable: false)
  if mark is :arriving { io.remove(part_path_of(id), durable: false) }
  io.remove(sums_path_of(id), durable: false)
  true
}

fn forget(ids: [Text]) {
  claim never uses files except [io.sync_parent, saved_state.Store]

  last = ids.last() else return

  // A file that came back after a power cut would be kept for good, if its mark had gone.
  io.sync_parent(path_of(last))
  io.sync_parent(sums_path_of(last))
  database.change(rules.no_caller(), (state, _) => for id in ids { state.unmark_file(id) })
}
