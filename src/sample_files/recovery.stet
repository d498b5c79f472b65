// What a start does about the work on files that a crash left half done.
//
// The store may come from a backup that's older than the files, so a start can't take its word that
// an upload never finished. It goes by the file's name instead.
import codec
import error
import file_changes
import io
import sha256 { Sha256 }
import system
import server/rules
import server/saved_state
import /src/checksums { Checksums }
import /src/state { database }
import ./paths { folder, part_path_of, part_suffix, path_of, sums_folder, sums_path_of }
import ./receiver { save_checksums }
import ./removal

// Call this before serving, since it would take an upload that's under way for one that broke off.
pub fn recover() {
  io.make_folders(folder())
  io.make_folders(sums_folder())

  // Of the files that arrived in full, a start only removes those that someone deleted.
  removal.remove_all_deleted()
  for id in database.state().arriving_files() {
    forget_upload(id) catch e { Log.line("couldn't forget the upload {id}: {e}") }
  }

  for name in io.list_names(folder()) {
    if name.strip_suffix(part_suffix) is some(id) {
      remove_part(id) catch e { Log.line("couldn't remove the unfinished upload {id}: {e}") }
    } else if not database.state().recordings.has(name) {
      Log.line("kept the file {name}, which no recording holds: it may be the only copy of a take")
    }
  }

  remove_unfinished_checksums() catch e { Log.line("couldn't remove unfinished checksums: {e}") }

  summed = Set.of(io.list_names(sums_folder()))
  for id in database.state().recordings.all().keys() {
    if summed.has(id) { continue }
    restore_checksums(id) catch e { Log.line("recording {id} has no checksums: {e}") }
  }
}

// Removes an upload's mark and its checksums, which can be made again, but not its file.
fn forget_upload(id: Str) {
  claim never uses files except [io.remove, saved_state.Store]
  claim before io.remove(path, _) { last sums_path_of(id) returned made and made == path }

  io.remove(sums_path_of(id))
  database.change(rules.no_caller(), (state, _) => state.unmark_file(id))
}

fn remove_part(id: Str) {
  claim never uses files except [io.remove]
  claim before io.remove(path, _) { last part_path_of(id) returned made and made == path }

  io.remove(part_path_of(id))
}

// A crash during `save_checksums` can leave a temporary file.
fn remove_unfinished_checksums() {
  claim never uses files except [file_changes.remove_temps]
  claim before file_changes.remove_temps(path) { last sums_folder returned made and made == path }

  _ = file_changes.remove_temps(sums_folder())
}

// For a recording that's older than checksums, or came from a backup without them. They're only
// saved if the file is still the one that was uploaded.
fn restore_checksums(id: Str) {
  var hash = Sha256.new(), sums = Checksums()
  io.open(path_of(id)).read_with(0, system.no_limit, chunk => {
    hash.add(chunk)
    sums.add(chunk)
  })

  if database.state().recordings.get(id)?.sha256 != codec.hex(hash.digest()) {
    fail error.other("its file doesn't match its sha256")
  }

  save_checksums(id, sums)
}
