// The recordings' files, each named by its recording's id. They aren't kept by server/attachments,
// since that can only send a file whole, and a track needs parts of many.
//
// A file that no recording holds is listed in `State.loose_files`, from before it's created until
// after it's removed. Only those are ever removed, so a crash leaves nothing behind, and a store
// that's lost or restored from an old backup doesn't take the recordings with it.
import codec
import error
import io
import sha256 { Sha256 }
import server/http
import server/rules
import ./state { database }

fn folder() -> Path { "{database.upload_folder().path}/recordings" }
fn path_of(id: Str) -> Path { "{folder()}/{id}" }

// Call this before serving, since the file of an upload that's under way is loose too.
pub fn prepare() {
  io.make_folders(folder())
  for id in database.state().loose_files.all().keys() { discard(id) }
}

// Returns the id for a new recording.
pub fn reserve(caller: http.SignedIn<Text>) -> Text {
  database.change(caller, (state, tx) => {
    id = tx.new_id()
    if state.recordings.has(id) { panic("a new id is never in use") }
    state.loose_files.insert(id, tx.now)
    id
  })
}

pub data Received { size: Size, sha256: Text }

// Writes the request's body to a reserved file, which is durable once this returns.
pub fn receive(id: Str, request: http.Request, edit out: http.Stream) -> Received {
  {
    file = io.create_new(path_of(id), none)
    var size = 0, hash = Sha256.new()
    out.each_chunk(request, chunk => {
      file.write_at_yielding(size, chunk)
      size += chunk.size
      hash.add(chunk)
    })

    file.sync()
    io.sync_parent(path_of(id))
    Received { size, sha256: codec.hex(hash.digest()) }
  } catch io.Error(e) {
    fail e.no_effect_error()
  }
}

// Removes a file if it's loose. If that fails, it stays listed, and the next start tries again.
pub fn discard(id: Str) {
  if not database.state().loose_files.has(id) { return }
  as_cleanup(() => {
    io.remove(path_of(id))
    database.change(rules.no_caller(), (state, _) => state.loose_files.remove(id))
  }) catch e {
    Log.line("couldn't discard the loose file {id}: {e}")
  }
}

fn open(id: Str) -> io.File {
  io.open(path_of(id)) catch e {
    if e.reason is :missing and not database.state().recordings.has(id) {
      fail error.conflict("A recording was deleted during the download.", code: "changed")
    }

    fail error.other("couldn't open a recording: {e}")
  }
}

// Passes `add` exactly `size` bytes of a recording, from byte `at` on, or fails.
pub fn read(id: Str, at: Size, size: Size, add: fn([u8]) fails error.Error) {
  file = open(id)
  {
    if file.size() - at < size { fail error.other("the file of recording {id} is too short") }
    file.read_with(at, size, chunk => add(chunk))
  } catch io.Error(e) {
    fail e.no_effect_error()
  }
}
