// Disk space that's held back for the next start, in a file that has nothing in it.
//
// After a crash, the store takes no writes until it has copied its journal. And it only sets aside
// its own reserve, which lets logins and deletions through on a full disk, if a start finds enough
// free. So the space is given up just before the store is opened, and taken back afterwards.
import io
import settings
import system
import tasks
import ./state { database }

const mib = 1 << 20

// The store documents neither of these, and both were found by experiment. It sets aside its
// reserve, DATA/state.room, if a start finds a little over 21 MB free. Its journal is in one of the
// two files, and is rewritten into the other.
//
// After an upgrade of Stet, held_space.tests says whether they still hold. If the reserve needs
// more, raise the number until that passes, and correct "Disk space" in README.md. Then run
// room.tests, which restarts on a full disk.
const needed_for_reserve = 21 * mib
const journal_files: List<Text> = ["state.0", "state.1"]

// What the journal may grow by between two calls of `top_up`. A delivery adds a few MB at most.
const journal_growth = 11 * mib

// What's held besides the size of the journal, which is README.md's 32 MiB.
const margin = needed_for_reserve + journal_growth

// What a start leaves free, which is enough for the journal's next step of growth.
const left_at_start = 512 << 10

// What's left free after that, so that additions stop well before logins and deletions do.
const left_while_serving = 2 * mib

fn path_in(folder: Path) -> Path { "{folder}/held_space" }

fn journal_size(folder: Path) -> Size {
  journal_files.map(name => io.stat("{folder}/{name}")?.size else 0).max() else 0
}

// Call this before opening the store.
pub fn give_up() {
  claim never uses files except [io.open_to_write, io.File.resize, io.File.sync]
  claim before io.open_to_write(path, _, _) { last path_in returned made and made == path }

  // The store can't say where its folder is until it's open, so this finds it as `database.open`
  // is about to. Once it's open, `hold` asks it.
  folder = settings.path("DATA") else "data"
  {
    file = io.open_to_write(path_in(folder), create: false)
    file.resize(0)
    file.sync()
  } catch e {
    if e.reason is not :missing { Log.line("couldn't give up the space that's held back: {e}") }
  }
}

// Call this once the store is open.
pub fn take_back() {
  _ = hold(leaving: left_at_start) catch e {
    Log.line("couldn't hold back space for the next start: {e}")
    false
  }
}

// Holds back what the journal now calls for, or as much of it as it can. Returns whether it has all
// of that, with room to spare.
pub fn top_up() -> Bool { hold(leaving: left_while_serving) }

// Logins and deletions lengthen the journal too, and deletions may free what couldn't be held.
pub fn keep_topped_up() {
  while tasks.sleep(1m) is :woke {
    _ = top_up() catch e { fail e.no_effect_error() }
  }
}

fn hold(leaving: Size) -> Bool {
  claim never uses files except [
    files.read,
    io.open_to_write,
    allocate,
    io.File.sync,
    io.sync_parent,
  ]
  claim before io.open_to_write(path, _, _) { last path_in returned made and made == path }

  folder = database.upload_folder().path
  wanted = journal_size(folder).round_up(mib) + margin
  file = io.open_to_write(path_in(folder), durable: false)
  held = file.size()
  (lacking, available) = (max(wanted - held, 0), free_space(file) - leaving)
  if min(lacking, available) > 0 {
    allocate(file, held, min(lacking, available))
    file.sync()
    io.sync_parent(path_in(folder))
  }

  lacking <= available
}

fn free_space(file: io.File) -> Int {
  match Disk.free_space(file.handle) {
    :ok(bytes) => bytes
    :failed(:unsupported) => system.no_limit
    :failed(reason) => fail file.error(reason)
  }
}

fn allocate(file: io.File, at: Size, size: Size) {
  match Disk.reserve(file.handle, at, size) {
    :done => {}
    :failed(:unsupported) => {
      noise = Random.bytes(65_536)  // Zeros take no room on a disk that compresses.
      for done in 0..size by noise.size {
        file.write_at_yielding(at + done, noise.first_items(size - done))
      }
    }
    :failed(reason) => fail file.error(reason)
  }
}
