// Writes an upload's file and its checksums.
import codec
import error
import io
import sha256 { Sha256 }
import server/http
import /src/checksums { Checksums }
import /src/samples
import /src/state { database }
import ./paths { part_path_of, path_of, sums_path_of }

// Returns the id for a new recording, and marks its file as arriving.
pub fn reserve(caller: http.SignedIn<Text>) -> Text {
  database.change(caller, (state, tx) => {
    id = tx.new_id()
    if state.recordings.has(id) { panic("a new id is never in use") }
    state.mark_arriving(id, tx.now)
    id
  })
}

pub data Received { size: Size, sha256: Text }

// Writes the request's body to a reserved file, which is durable once this returns.
pub fn receive(id: Str, request: http.Request, edit out: http.Stream) -> Received {
  // It only writes to a file that it has just created, so it can't touch another recording.
  claim never uses files except [
    io.create_new,
    io.File.write_at_yielding,
    io.File.sync,
    io.rename_new,
    io.sync_parent,
    save_checksums,
  ]

  claim if succeeds {
    io.File.sync returned _ and io.sync_parent returned _ and save_checksums returned _
  }

  claim before io.File.write_at_yielding(_, _, _) { io.File.sync never called }

  // That file alone gets its final name, so no start takes it for an unfinished upload.
  claim before io.rename_new(from, _, _) {
    io.create_new(from, _) returned _ and io.rename_new never called
  }

  claim before io.sync_parent(path) {
    io.rename_new(to: path) returned _
      and any path_of(named) returned made { named == id and made == path }
  }

  // However the body was cut into chunks, the file doesn't begin with a WAV or AIFF header.
  claim if succeeds {
    every contents: List<u8> {
      if contents.size == result.size and was_written_from(contents) {
        not samples.has_header(contents)
      }
    }
  }

  {
    (part, path) = (part_path_of(id), path_of(id))
    file = io.create_new(part, none)
    var size = 0, start = List<u8>(), hash = Sha256.new(), sums = Checksums()
    while out.next_chunk(request) is some(chunk) {
      invariant start.size == min(size, samples.signature_size) and not samples.has_header(start)
      invariant every contents: List<u8> {
        if was_written_from(contents) { appears_at(contents, start, 0) }
      }

      start.extend(chunk.first_items(samples.signature_size - start.size))
      if samples.has_header(start) {
        fail error.new(
          415,
          "That's WAV or AIFF. Send raw samples with no header.",
          code: "bad_type",
        )
      }

      file.write_at_yielding(size, chunk)
      size += chunk.size
      hash.add(chunk)
      sums.add(chunk)
    }

    file.sync()
    save_checksums(id, sums)
    io.rename_new(part, path, durable: false)
    io.sync_parent(path)
    Received { size, sha256: codec.hex(hash.digest()) }
  } catch io.Error(e) {
    fail e.no_effect_error()
  }
}

// Each write so far has put a part of `contents` in its place.
spec fn was_written_from(contents: [u8]) -> Bool {
  every io.File.write_at_yielding(_, at, bytes) returned _ { appears_at(contents, bytes, at) }
}

internal fn save_checksums(id: Str, take sums: Checksums) {
  claim never uses files except [io.save]
  claim before io.save(path, _, _) {
    last sums_path_of(named) returned made and named == id and made == path
  }

  io.save(sums_path_of(id), sums.into_bytes())
}
