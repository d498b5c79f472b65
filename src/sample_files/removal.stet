// Removes the files that no recording holds.
//
// A file is listed in `State.loose_files` while it's being uploaded, and again once its recording
// is deleted, when it's in `State.deleted_files` too.
import io
import tasks
import server/rules
import server/saved_state
import /src/state { database, State }
import ./paths { part_path_of, path_of, sums_path_of }

// Removes a file if it's loose. The caller has to know that it was deleted, or that its upload was
// never acknowledged. If this fails, it's left to the next start.
pub fn discard(id: Str) {
  claim never uses files except [io.remove, saved_state.Store]
  claim before io.remove(path, _) {
    (last saved_state.Database<State>.state returned state and state.loose_files.has(id))
      and ((any path_of(named) returned made { named == id and made == path })
        or (any part_path_of(named) returned made { named == id and made == path })
        or (any sums_path_of(named) returned made { named == id and made == path }))
  }

  if not database.state().loose_files.has(id) { return }
  as_cleanup(() => {
    io.remove(path_of(id))
    remove_part(id)
    forget(id)
  }) catch e {
    Log.line("couldn't discard the loose file {id}: {e}")
  }
}

// Removes the files of every recording that has been deleted. There can be thousands, so they share
// their syncs and one change to the store. One that can't be removed is left to the next call.
pub fn discard_deleted() {
  claim never uses files except [remove_if_deleted, io.sync_parent, saved_state.Store]

  var removed = List<Text>()
  for id in database.state().deleted_files.all().keys() {
    if tasks.is_canceled() { return }
    remove_if_deleted(id) catch e {
      Log.line("couldn't discard the loose file {id}: {e}")
      continue
    }

    removed.push(id)
  }

  last = removed.last() else return
  {
    // A file that came back after a power cut would be kept for good, if its mark had gone.
    io.sync_parent(path_of(last))
    io.sync_parent(sums_path_of(last))
    database.change(rules.no_caller(), (state, _) => {
      for id in removed {
        state.loose_files.remove(id)
        state.deleted_files.remove(id)
      }
    })
  } catch e {
    Log.line("couldn't forget the deleted files: {e}")
  }
}

// The removal isn't durable until both folders are synced.
fn remove_if_deleted(id: Str) {
  claim never uses files except [io.remove]
  claim before io.remove(path, _) {
    (last saved_state.Database<State>.state returned state
        and state.loose_files.has(id)
        and state.deleted_files.has(id))
      and ((any path_of(named) returned made { named == id and made == path })
        or (any sums_path_of(named) returned made { named == id and made == path }))
  }

  saved = database.state()
  if not (saved.loose_files.has(id) and saved.deleted_files.has(id)) { return }
  io.remove(path_of(id), durable: false)
  io.remove(sums_path_of(id), durable: false)
}

internal fn remove_part(id: Str) {
  claim never uses files except [io.remove]
  claim before io.remove(path, _) { last part_path_of(id) returned made and made == path }

  io.remove(part_path_of(id))
}

// Removes all that's kept about a loose file, but not the file. Checksums can be made again.
internal fn forget(id: Str) {
  claim never uses files except [io.remove, saved_state.Store]
  claim before io.remove(path, _) { last sums_path_of(id) returned made and made == path }

  io.remove(sums_path_of(id))
  database.change(rules.no_caller(), (state, _) => {
    state.loose_files.remove(id)
    state.deleted_files.remove(id)
  })
}
