// The recordings' files, each named by its recording's id. They aren't kept by server/attachments,
// since that can only send a file whole, and a track needs parts of many.
//
// A file is listed in `State.loose_files` while it's being uploaded, and again once its recording
// is deleted, when it's in `State.deleted_files` too. The store may come from a backup that's older
// than the files, so a start can't take its word that an upload never finished. It goes by the
// file's name instead, which is ID.part until the whole body has arrived.
//
// Each file's checksums are kept in another folder, under the same name.
import codec
import error
import file_changes
import io
import sha256 { Sha256 }
import system
import tasks
import server/http
import server/rules
import server/saved_state
import ./checksums { block_size, Checksums, place_of }
import ./damage
import ./output { has_reached, pass_on }
import ./samples
import ./state { database, State }

const part_suffix = ".part"

fn folder() -> Path { "{database.upload_folder().path}/recordings" }
fn path_of(id: Str) -> Path { "{folder()}/{id}" }
fn part_path_of(id: Str) -> Path { path_of(id + part_suffix) }
fn sums_folder() -> Path { "{database.upload_folder().path}/checksums" }
fn sums_path_of(id: Str) -> Path { "{sums_folder()}/{id}" }

// Call this before serving, since it would take an upload that's under way for one that broke off.
pub fn prepare() {
  io.make_folders(folder())
  io.make_folders(sums_folder())

  // Of the files that arrived in full, a start only removes those that someone deleted.
  discard_deleted()
  for id in database.state().loose_files.all().keys() {
    if database.state().deleted_files.has(id) { continue }
    forget(id) catch e { Log.line("couldn't forget the upload {id}: {e}") }
  }

  for name in io.list_names(folder()) {
    if name.strip_suffix(part_suffix) is some(id) {
      remove_part(id) catch e { Log.line("couldn't remove the unfinished upload {id}: {e}") }
    } else if not database.state().recordings.has(name) {
      Log.line("kept the file {name}, which no recording holds: it may be the only copy of a take")
    }
  }

  remove_unfinished_checksums() catch e { Log.line("couldn't remove unfinished checksums: {e}") }

  summed = Set.of(io.list_names(sums_folder()))
  for id in database.state().recordings.all().keys() {
    if summed.has(id) { continue }
    restore_checksums(id) catch e { Log.line("recording {id} has no checksums: {e}") }
  }
}

// A crash during `save_checksums` can leave a temporary file.
fn remove_unfinished_checksums() {
  claim never uses files except [file_changes.remove_temps]
  claim before file_changes.remove_temps(path) { last sums_folder returned made and made == path }

  _ = file_changes.remove_temps(sums_folder())
}

// For a recording that's older than checksums, or came from a backup without them. They're only
// saved if the file is still the one that was uploaded.
fn restore_checksums(id: Str) {
  var hash = Sha256.new(), sums = Checksums()
  io.open(path_of(id)).read_with(0, system.no_limit, chunk => {
    hash.add(chunk)
    sums.add(chunk)
  })

  if database.state().recordings.get(id)?.sha256 != codec.hex(hash.digest()) {
    fail error.other("its file doesn't match its sha256")
  }

  save_checksums(id, sums)
}

fn save_checksums(id: Str, take sums: Checksums) {
  claim never uses files except [io.save]
  claim before io.save(path, _, _) {
    last sums_path_of(named) returned made and named == id and made == path
  }

  io.save(sums_path_of(id), sums.into_bytes())
}

// Returns the id for a new recording.
pub fn reserve(caller: http.SignedIn<Text>) -> Text {
  database.change(caller, (state, tx) => {
    id = tx.new_id()
    if state.recordings.has(id) { panic("a new id is never in use") }
    state.loose_files.insert(id, tx.now)
    id
  })
}

pub data Received { size: Size, sha256: Text }

// Writes the request's body to a reserved file, which is durable once this returns.
pub fn receive(id: Str, request: http.Request, edit out: http.Stream) -> Received {
  // It only writes to a file that it has just created, so it can't touch another recording.
  claim never uses files except [
    io.create_new,
    io.File.write_at_yielding,
    io.File.sync,
    io.rename_new,
    io.sync_parent,
    save_checksums,
  ]

  claim if succeeds {
    io.File.sync returned _ and io.sync_parent returned _ and save_checksums returned _
  }

  claim before io.File.write_at_yielding(_, _, _) { io.File.sync never called }

  // That file alone gets its final name, so no start takes it for an unfinished upload.
  claim before io.rename_new(from, _, _) {
    io.create_new(from, _) returned _ and io.rename_new never called
  }

  claim before io.sync_parent(path) {
    io.rename_new(to: path) returned _
      and any path_of(named) returned made { named == id and made == path }
  }

  // However the body was cut into chunks, the file doesn't begin with a WAV or AIFF header.
  claim if succeeds {
    every contents: List<u8> {
      if contents.size == result.size and was_written_from(contents) {
        not samples.has_header(contents)
      }
    }
  }

  {
    (part, path) = (part_path_of(id), path_of(id))
    file = io.create_new(part, none)
    var size = 0, start = List<u8>(), hash = Sha256.new(), sums = Checksums()
    while out.next_chunk(request) is some(chunk) {
      invariant start.size == min(size, samples.signature_size) and not samples.has_header(start)
      invariant every contents: List<u8> {
        if was_written_from(contents) { appears_at(contents, start, 0) }
      }

      start.extend(chunk.first_items(samples.signature_size - start.size))
      if samples.has_header(start) {
        fail error.new(
          415,
          "That's WAV or AIFF. Send raw samples with no header.",
          code: "bad_type",
        )
      }

      file.write_at_yielding(size, chunk)
      size += chunk.size
      hash.add(chunk)
      sums.add(chunk)
    }

    file.sync()
    save_checksums(id, sums)
    io.rename_new(part, path, durable: false)
    io.sync_parent(path)
    Received { size, sha256: codec.hex(hash.digest()) }
  } catch io.Error(e) {
    fail e.no_effect_error()
  }
}

// Each write so far has put a part of `contents` in its place.
spec fn was_written_from(contents: [u8]) -> Bool {
  every io.File.write_at_yielding(_, at, bytes) returned _ { appears_at(contents, bytes, at) }
}

// Removes a file if it's loose. The caller has to know that it was deleted, or that its upload was
// never acknowledged. If this fails, it's left to the next start.
pub fn discard(id: Str) {
  claim never uses files except [io.remove, saved_state.Store]
  claim before io.remove(path, _) {
    (last saved_state.Database<State>.state returned state and state.loose_files.has(id))
      and ((any path_of(named) returned made { named == id and made == path })
        or (any part_path_of(named) returned made { named == id and made == path })
        or (any sums_path_of(named) returned made { named == id and made == path }))
  }

  if not database.state().loose_files.has(id) { return }
  as_cleanup(() => {
    io.remove(path_of(id))
    remove_part(id)
    forget(id)
  }) catch e {
    Log.line("couldn't discard the loose file {id}: {e}")
  }
}

// Removes the files of every recording that has been deleted. There can be thousands, so they share
// their syncs and one change to the store. One that can't be removed is left to the next call.
pub fn discard_deleted() {
  claim never uses files except [remove_if_deleted, io.sync_parent, saved_state.Store]

  var removed = List<Text>()
  for id in database.state().deleted_files.all().keys() {
    if tasks.is_canceled() { return }
    remove_if_deleted(id) catch e {
      Log.line("couldn't discard the loose file {id}: {e}")
      continue
    }

    removed.push(id)
  }

  last = removed.last() else return
  {
    // A file that came back after a power cut would be kept for good, if its mark had gone.
    io.sync_parent(path_of(last))
    io.sync_parent(sums_path_of(last))
    database.change(rules.no_caller(), (state, _) => {
      for id in removed {
        state.loose_files.remove(id)
        state.deleted_files.remove(id)
      }
    })
  } catch e {
    Log.line("couldn't forget the deleted files: {e}")
  }
}

// The removal isn't durable until both folders are synced.
fn remove_if_deleted(id: Str) {
  claim never uses files except [io.remove]
  claim before io.remove(path, _) {
    (last saved_state.Database<State>.state returned state
        and state.loose_files.has(id)
        and state.deleted_files.has(id))
      and ((any path_of(named) returned made { named == id and made == path })
        or (any sums_path_of(named) returned made { named == id and made == path }))
  }

  saved = database.state()
  if not (saved.loose_files.has(id) and saved.deleted_files.has(id)) { return }
  io.remove(path_of(id), durable: false)
  io.remove(sums_path_of(id), durable: false)
}

fn remove_part(id: Str) {
  claim never uses files except [io.remove]
  claim before io.remove(path, _) { last part_path_of(id) returned made and made == path }

  io.remove(part_path_of(id))
}

// Removes all that's kept about a loose file, but not the file. Checksums can be made again.
fn forget(id: Str) {
  claim never uses files except [io.remove, saved_state.Store]
  claim before io.remove(path, _) { last sums_path_of(id) returned made and made == path }

  io.remove(sums_path_of(id))
  database.change(rules.no_caller(), (state, _) => {
    state.loose_files.remove(id)
    state.deleted_files.remove(id)
  })
}

// Passes `add` exactly `size` bytes of a recording, from byte `at` on, or fails. It passes nothing
// of a block that has changed since the upload.
pub fn read(id: Str, at: Size, size: Size, add: fn([u8]) fails error.Error) {
  claim before read_checked(file, _, from, to, _) {
    from == at
      and to == at + size
      and any path_of(named) returned path { named == id and file.name == path.display() }
  }

  claim if succeeds { read_checked returned _ and read_checked.calls.size == 1 }

  read_checked(io.open(path_of(id)), io.open(sums_path_of(id)), at, at + size, add) catch e {
    match e {
      error.Error(refusal) => fail refusal
      io.Error(trouble) => {
        // A call that's abandoned when its task is canceled can fail as a bad disk does.
        if trouble.reason is :other and not tasks.is_canceled() {
          fail damage.report(id, "the disk can't read {trouble.path}")
        }

        if trouble.reason is not :missing { fail trouble.no_effect_error() }
        if database.state().recordings.has(id) { fail damage.report(id, "a file is missing") }
        fail error.conflict("A recording was deleted while it was being read.", code: "changed")
      }
      Mismatch(_) => fail damage.report(id, "its file doesn't match its checksums")
    }
  }
}

data Mismatch {}

const blocks_per_read = 4

// Only whole blocks can be checked, so this reads a little more than it passes on.
fn read_checked(
  file: io.File,
  sums_file: io.File,
  from: Size,
  to: Size,
  add: fn([u8]) fails error.Error,
) {
  require from <= to
  claim never uses files except [files.read, add]

  // It passes on the file's bytes from `from` to `to`, each once and in order.
  claim before pass_on(at, bytes, _) { has_reached(from, at) and at + bytes.size <= to }
  claim before pass_on(at, bytes, _) {
    every contents: List<u8> {
      if io.holds(file.name, contents) { appears_at(contents, bytes, at) }
    }
  }

  claim if succeeds { has_reached(from, to) }

  // They're all from blocks that have just matched their checksums.
  claim before pass_on(at, bytes, _) {
    last checksums.match_blocks(_, blocks) returned true
      and appears_at(blocks, bytes, at % block_size)
  }

  (first, upto) = (from - from % block_size, to.round_up(block_size))
  sums = sums_file.read_exact(place_of(first), place_of(upto - first)) else fail Mismatch {}
  var buffer = List.filled(min(upto - first, blocks_per_read * block_size), u8(0)), at = from
  while at < to {
    invariant from <= at <= to and has_reached(from, at)

    start = at - at % block_size
    wanted = min(buffer.size, upto - start)
    blocks = buffer[..file.read_at(start, edit buffer[..wanted])]
    end = min(start + wanted, to)
    if start + blocks.size < end
        or not checksums.match_blocks(sums[place_of(start - first)..], blocks) {
      fail Mismatch {}
    }

    pass_on(at, blocks[at - start..end - start], add)
    at = end
  }
}
