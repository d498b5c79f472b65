// Reads a recording's file, and checks each block against its checksum.
import error
import io
import tasks
import /src/checksums { block_size, place_of }
import /src/damage
import /src/output { has_reached, pass_on }
import /src/state { database }
import ./paths { path_of, sums_path_of }

// Passes `add` exactly `size` bytes of a recording, from byte `at` on, or fails. It passes nothing
// of a block that has changed since the upload.
pub fn read(id: Str, at: Size, size: Size, add: fn([u8]) fails error.Error) {
  claim before read_checked(file, _, from, to, _) {
    from == at
      and to == at + size
      and any path_of(named) returned path { named == id and file.name == path.display() }
  }

  claim if succeeds { read_checked returned _ and read_checked.calls.size == 1 }

  read_checked(io.open(path_of(id)), io.open(sums_path_of(id)), at, at + size, add) catch e {
    match e {
      error.Error(refusal) => fail refusal
      io.Error(trouble) => {
        // A call that's abandoned when its task is canceled can fail as a bad disk does.
        if trouble.reason is :other and not tasks.is_canceled() {
          fail damage.report(id, "the disk can't read {trouble.path}")
        }

        if trouble.reason is not :missing { fail trouble.no_effect_error() }
        if database.state().recordings.has(id) { fail damage.report(id, "a file is missing") }
        fail error.conflict("A recording was deleted while it was being read.", code: "changed")
      }
      Mismatch(_) => fail damage.report(id, "its file doesn't match its checksums")
    }
  }
}

data Mismatch {}

const blocks_per_read = 4

// Only whole blocks can be checked, so this reads a little more than it passes on.
fn read_checked(
  file: io.File,
  sums_file: io.File,
  from: Size,
  to: Size,
  add: fn([u8]) fails error.Error,
) {
  require from <= to
  claim never uses files except [files.read, add]

  // It passes on the file's bytes from `from` to `to`, each once and in order.
  claim before pass_on(at, bytes, _) { has_reached(from, at) and at + bytes.size <= to }
  claim before pass_on(at, bytes, _) {
    every contents: List<u8> {
      if io.holds(file.name, contents) { appears_at(contents, bytes, at) }
    }
  }

  claim if succeeds { has_reached(from, to) }

  // They're all from blocks that have just matched their checksums.
  claim before pass_on(at, bytes, _) {
    last checksums.match_blocks(_, blocks) returned true
      and appears_at(blocks, bytes, at % block_size)
  }

  (first, upto) = (from - from % block_size, to.round_up(block_size))
  sums = sums_file.read_exact(place_of(first), place_of(upto - first)) else fail Mismatch {}
  var buffer = List.filled(min(upto - first, blocks_per_read * block_size), u8(0)), at = from
  while at < to {
    invariant from <= at <= to and has_reached(from, at)

    start = at - at % block_size
    wanted = min(buffer.size, upto - start)
    blocks = buffer[..file.read_at(start, edit buffer[..wanted])]
    end = min(start + wanted, to)
    if start + blocks.size < end
        or not checksums.match_blocks(sums[place_of(start - first)..], blocks) {
      fail Mismatch {}
    }

    pass_on(at, blocks[at - start..end - start], add)
    at = end
  }
}
