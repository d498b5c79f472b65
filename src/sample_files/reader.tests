// These tests change the files behind the server's back.
import server/scenarios { remove_file, Reply, write_file }
import /src/helpers/disk { flip_byte }
import /src/helpers/replies { refusal }
import /src/helpers/requests { deliver, send_samples }
import /src/helpers/session { Session }
import /src/helpers/stored { Stored }
import /src/main { with_server }

with scenarios

// Delivers the song, and returns a third way to fetch it.
fn Stored.bundle(self) -> Text {
  "/deliveries/{deliver(@session.engineer, @session.song).text_at("id")}/bundle"
}

test "a recording that's damaged on the disk isn't sent until its file is put back" {
  with_server(() => {
    (stored, since) = (Stored(2 * block_size), scenarios.checkpoint())
    match each(0..5) {
      0 => flip_byte(stored.id)
      1 => flip_byte(stored.id, 2 * block_size - 2)
      2 => write_file(stored.file(), stored.samples[..2])
      3 => write_file(stored.file(), stored.samples[..block_size])
      else => remove_file(stored.file())
    }

    stored.expect_refused()
    expect since.was_logged(stored.id) and since.was_logged("is damaged")
    write_file(stored.file(), stored.samples)
    stored.expect_range(0, stored.samples.size)
  })
}

test "an upload that repeats a damaged recording is refused, and leaves no file" {
  with_server(() => {
    stored = Stored(block_size)
    remove_file(stored.file())
    stored.expect_repeat_refused()
    expect scenarios.count_files_containing("ABCDEFGHIJKL") == 0
  })
}

test "a download breaks off at a damaged block, and the blocks around it can still be fetched" {
  with_server(() => {
    stored = Stored(10 * block_size + 2)
    flip_byte(stored.id, 8 * block_size + 100)
    for path in stored.downloads { expect stored.session.engineer.get(path).end is :truncated }
    stored.expect_repeat_refused()

    stored.expect_range(0, 8 * block_size)
    stored.expect_range(9 * block_size, 10 * block_size + 2)
  })
}

// The server's library only logs some of a run of like failures, so this makes many.
test "a recording that the disk can't read is reported as damaged each time, until it can" {
  with_server(() => {
    stored = Stored(400_000)
    tubby = stored.session.engineer
    for path in stored.downloads + [stored.bundle()] {
      for _ in 0..20 {
        since = scenarios.checkpoint()
        Disk.read_at_yielding.answer_next(:failed(:other))
        expect refusal(tubby.get(path)) == "500 damaged"
        expect since.was_logged("recording {stored.id} is damaged")
      }

      expect tubby.get(path).bytes().contains(stored.samples)
    }

    Disk.read_at_yielding.answer_next(:failed(:other))
    stored.expect_repeat_refused()
    expect stored.session.record(0, stored.samples) == stored.id
  })
}

// Lets `skipped` of the request's calls to the disk through, and gives the next an input/output
// error. Returns none if it didn't make that many.
fn with_bad_call(skipped: Int, request: fn() -> Reply) -> Reply? {
  scenarios.main_host().edit_disk(disk => { disk.failing_calls = [skipped] })
  reply = request()
  unused = scenarios.main_host().edit_disk(disk => replace(edit disk.failing_calls, []))
  if unused.is_empty() { reply } else { none }
}

test "whichever of a download's calls to the disk fails, that's damage, and the log says whose" {
  with_server(() => {
    stored = Stored(400_000)
    delivery = stored.bundle().trim_suffix("/bundle")
    others: List<Text> = ["{delivery}/bundle", "{delivery}/tracks/bass/audio?container=wav"]
    for path in stored.downloads + others {
      var skipped = 0, broken_off = 0
      loop {
        since = scenarios.checkpoint()
        reply = with_bad_call(skipped, () => stored.session.engineer.get(path)) else break
        if reply.end is :truncated {
          broken_off += 1
        } else {
          expect refusal(reply) == "500 damaged"
        }

        expect since.was_logged("recording {stored.id} is damaged")
        skipped += 1
      }

      expect 0 < broken_off < skipped
    }
  })
}

fn count_disk_calls(request: fn() -> Reply) -> Int {
  plenty = 1_000_000
  scenarios.main_host().edit_disk(disk => { disk.failing_calls = [plenty] })
  expect request().status() < 300
  plenty - scenarios.main_host().edit_disk(disk => replace(edit disk.failing_calls, []))[0]
}

// It ends with the calls that a download makes. The store makes one write more or less before
// those, so this starts at the second of them, and goes on until it's past the last.
test "a repeated upload is refused whichever read fails, and the log says of which file" {
  with_server(() => {
    stored = Stored(400_000)
    Session { engineer, riddim, .. } = stored.session
    reads = count_disk_calls(() => engineer.get(stored.downloads[0]))
    calls = count_disk_calls(() => send_samples(engineer, riddim, 0, stored.samples))
    start_of_test = scenarios.checkpoint()
    for skipped in calls - reads + 1..=calls {
      since = scenarios.checkpoint()
      reply =
        with_bad_call(skipped, () => send_samples(engineer, riddim, 0, stored.samples)) else break
      expect refusal(reply) == "409 damaged"
        and since.was_logged("recording {stored.id} is damaged")
    }

    for path in [stored.file(), stored.sums_file()] { expect start_of_test.was_logged(path) }
  })
}

test "a range can begin and end on either side of a block's edge" {
  with_server(() => {
    stored = Stored(5 * block_size + 2)
    edges = [0, 1, 4, 5].flat_map(n => [n * block_size - 1, n * block_size, n * block_size + 1])
    for first in edges {
      for upto in edges + [stored.samples.size] {
        if 0 <= first < upto { stored.expect_range(first, upto) }
      }
    }
  })
}
