// These tests change the files behind the server's back.
import system { FakeDisk }
import server/scenarios { Reply, read_file_bytes, remove_file, start, write_file }
import ./helpers/disk { deny, flip_byte, recordings_files }
import ./helpers/replies { refusal }
import ./helpers/requests { deliver, send_samples }
import ./helpers/session { begin_upload, send_more, Session }
import ./main { with_server }

with scenarios

// A recording that's the whole of a song's bass track. `downloads` are the two ways to fetch it.
data Stored { session: Session, id: Text, samples: List<u8>, downloads: List<Text> }

fn Stored.new(size: Size) -> Stored {
  (session, samples) = (Session(), List.filled_by(size, i => u8(i % 251)))
  id = session.record(0, samples)
  expect session.choose(session.song, "bass", id).status() == 201
  downloads: List<Text> = ["/recordings/{id}/raw", "{session.song}/tracks/bass/audio"]
  Stored { session, id, samples, downloads }
}

fn Stored.file(self) -> Text { "data/recordings/{@id}" }
fn Stored.sums_file(self) -> Text { "data/checksums/{@id}" }

// Delivers the song, and returns a third way to fetch it.
fn Stored.bundle(self) -> Text {
  "/deliveries/{deliver(@session.engineer, @session.song).text_at("id")}/bundle"
}

fn Stored.expect_repeat_refused(self) {
  since = scenarios.checkpoint()
  reply = send_samples(@session.engineer, @session.riddim, 0, @samples)
  expect reply.status() == 409 and reply.text_at("error") == "damaged"
  expect since.was_logged("recording {@id} is damaged")
}

fn Stored.expect_range(self, first: Size, upto: Size) {
  client = @session.engineer.with_header("range", "bytes={first}-{upto - 1}")
  for path in @downloads { expect client.get(path).bytes() == @samples[first..upto] }
}

fn Stored.expect_refused(self) {
  for path in @downloads {
    reply = @session.engineer.get(path)
    expect reply.status() == 500 and reply.text_at("error") == "damaged"
  }

  @expect_repeat_refused()
}

test "a recording that's damaged on the disk isn't sent until its file is put back" {
  with_server(() => {
    (stored, since) = (Stored(2 * block_size), scenarios.checkpoint())
    match each(0..5) {
      0 => flip_byte(stored.id)
      1 => flip_byte(stored.id, 2 * block_size - 2)
      2 => write_file(stored.file(), stored.samples[..2])
      3 => write_file(stored.file(), stored.samples[..block_size])
      else => remove_file(stored.file())
    }

    stored.expect_refused()
    expect since.was_logged(stored.id) and since.was_logged("is damaged")
    write_file(stored.file(), stored.samples)
    stored.expect_range(0, stored.samples.size)
  })
}

test "an upload that repeats a damaged recording is refused, and leaves no file" {
  with_server(() => {
    stored = Stored(block_size)
    remove_file(stored.file())
    stored.expect_repeat_refused()
    expect scenarios.count_files_containing("ABCDEFGHIJKL") == 0
  })
}

test "a download breaks off at a damaged block, and the blocks around it can still be fetched" {
  with_server(() => {
    stored = Stored(10 * block_size + 2)
    flip_byte(stored.id, 8 * block_size + 100)
    for path in stored.downloads { expect stored.session.engineer.get(path).end is :truncated }
    stored.expect_repeat_refused()

    stored.expect_range(0, 8 * block_size)
    stored.expect_range(9 * block_size, 10 * block_size + 2)
  })
}

// The server's library only logs some of a run of like failures, so this makes many.
test "a recording that the disk can't read is reported as damaged each time, until it can" {
  with_server(() => {
    stored = Stored(400_000)
    tubby = stored.session.engineer
    for path in stored.downloads + [stored.bundle()] {
      for _ in 0..20 {
        since = scenarios.checkpoint()
        Disk.read_at_yielding.answer_next(:failed(:other))
        expect refusal(tubby.get(path)) == "500 damaged"
        expect since.was_logged("recording {stored.id} is damaged")
      }

      expect tubby.get(path).bytes().contains(stored.samples)
    }

    Disk.read_at_yielding.answer_next(:failed(:other))
    stored.expect_repeat_refused()
    expect stored.session.record(0, stored.samples) == stored.id
  })
}

// Lets `skipped` of the request's calls to the disk through, and gives the next an input/output
// error. Returns none if it didn't make that many.
fn with_bad_call(skipped: Int, request: fn() -> Reply) -> Reply? {
  scenarios.main_host().edit_disk(disk => { disk.failing_calls = [skipped] })
  reply = request()
  unused = scenarios.main_host().edit_disk(disk => replace(edit disk.failing_calls, []))
  if unused.is_empty() { reply } else { none }
}

test "whichever of a download's calls to the disk fails, that's damage, and the log says whose" {
  with_server(() => {
    stored = Stored(400_000)
    delivery = stored.bundle().trim_suffix("/bundle")
    others: List<Text> = ["{delivery}/bundle", "{delivery}/tracks/bass/audio?container=wav"]
    for path in stored.downloads + others {
      var skipped = 0, broken_off = 0
      loop {
        since = scenarios.checkpoint()
        reply = with_bad_call(skipped, () => stored.session.engineer.get(path)) else break
        if reply.end is :truncated {
          broken_off += 1
        } else {
          expect refusal(reply) == "500 damaged"
        }

        expect since.was_logged("recording {stored.id} is damaged")
        skipped += 1
      }

      expect 0 < broken_off < skipped
    }
  })
}

fn count_disk_calls(request: fn() -> Reply) -> Int {
  plenty = 1_000_000
  scenarios.main_host().edit_disk(disk => { disk.failing_calls = [plenty] })
  expect request().status() < 300
  plenty - scenarios.main_host().edit_disk(disk => replace(edit disk.failing_calls, []))[0]
}

// It ends with the calls that a download makes. The store makes one write more or less before
// those, so this starts at the second of them, and goes on until it's past the last.
test "a repeated upload is refused whichever read fails, and the log says of which file" {
  with_server(() => {
    stored = Stored(400_000)
    Session { engineer, riddim, .. } = stored.session
    reads = count_disk_calls(() => engineer.get(stored.downloads[0]))
    calls = count_disk_calls(() => send_samples(engineer, riddim, 0, stored.samples))
    start_of_test = scenarios.checkpoint()
    for skipped in calls - reads + 1..=calls {
      since = scenarios.checkpoint()
      reply =
        with_bad_call(skipped, () => send_samples(engineer, riddim, 0, stored.samples)) else break
      expect refusal(reply) == "409 damaged"
        and since.was_logged("recording {stored.id} is damaged")
    }

    for path in [stored.file(), stored.sums_file()] { expect start_of_test.was_logged(path) }
  })
}

test "a range can begin and end on either side of a block's edge" {
  with_server(() => {
    stored = Stored(5 * block_size + 2)
    edges = [0, 1, 4, 5].flat_map(n => [n * block_size - 1, n * block_size, n * block_size + 1])
    for first in edges {
      for upto in edges + [stored.samples.size] {
        if 0 <= first < upto { stored.expect_range(first, upto) }
      }
    }
  })
}

test "missing checksums are made again at the next start, but never from a damaged file" {
  with_server(() => {
    stored = Stored(block_size + 2)
    remove_file(stored.sums_file())
    flip_byte(stored.id)
    start([])
    stored.expect_refused()

    write_file(stored.file(), stored.samples)
    start([])
    stored.expect_range(0, stored.samples.size)
  })
}

test "whatever fails while checksums are made again, the next start finishes the job" {
  with_server(() => {
    stored = Stored(block_size + 2)
    remove_file(stored.sums_file())
    simulate(() => start([]))
    start([])
    stored.expect_range(0, stored.samples.size)
  })
}

test "damaged checksums can be removed, to have them made again" {
  with_server(() => {
    stored = Stored(block_size + 2)
    write_file(stored.sums_file(), each("", "12345678"))
    stored.expect_refused()
    remove_file(stored.sums_file())
    start([])
    stored.expect_range(0, stored.samples.size)
  })
}

test "a deleted recording's checksums go with it" {
  with_server(() => {
    session = Session()
    id = session.record(0, "aa")
    expect read_file_bytes("data/checksums/{id}") is not none
    expect session.engineer.delete("/recordings/{id}").status() == 204
    expect read_file_bytes("data/checksums/{id}") is none
  })
}

// A backup of the store alone.
data Backup { files: Map<Text, List<u8>> }

fn Backup.new(disk: FakeDisk) -> Backup {
  var files = copy disk.files
  files.retain((path, _) => path.starts_with("data/state."))
  Backup { files }
}

fn Backup.now() -> Backup { scenarios.main_host().edit_disk(disk => Backup(disk)) }

// Stops the server, and puts this store back.
fn Backup.restore(self) {
  scenarios.kill()
  for path, _ in Backup.now().files { remove_file(path) }
  for path, contents in @files { write_file(path, contents) }
}

test "restoring a store that was copied during an upload leaves its file" {
  with_server(() => {
    (session, sent) = (Session(), List.filled_by(200_000, i => u8(i % 251)))
    expect session.choose(session.song, "vocal", session.record(0, "v1v2v3v4")).status() == 201
    begin_upload(session, sent.size)
    expect send_more(sent[..100_000]) == ""
    backup = Backup.now()
    expect send_more(sent[100_000..]).starts_with("HTTP/1.1 201")
    id = session.engineer.get("{session.backing}/recordings").text_at("items.1.id")

    backup.restore()
    loses_checksums = each(false, true)
    for path in recordings_files() {
      if loses_checksums and path.contains("/checksums/") { remove_file(path) }
    }

    for _ in 0..2 {
      since = scenarios.checkpoint()
      start([])
      expect read_file_bytes("data/recordings/{id}") == sent
      expect since.was_logged(id)
      expect session.engineer.get("{session.song}/tracks/vocal/audio").body == "v1v2v3v4"
    }
  })
}

// The store is copied before each change to the disk in turn, during every kind of upload and a
// deletion.
test "whichever store is restored, the files that stay are the acknowledged ones that nobody deleted" {
  set_time_limit(120s)
  with_server(() => {
    (session, host, most_changes) = (Session(), scenarios.main_host(), 90)
    (earlier, outtake) = (session.record(0, "early riff"), session.record(0, "outtakes"))
    copy_at = each(0..most_changes)
    changes_before = host.edit_disk(disk => {
      disk.snapshot_at = copy_at
      disk.changes_tried
    })

    later = session.record(0, "later riff")
    expect session.record(0, "later riff") == later
    expect send_samples(session.engineer, session.riddim, 0, "refused").status() == 400
    expect session.engineer.delete("/recordings/{outtake}").status() == 204
    begin_upload(session, 8)
    expect send_more("half") == ""
    expect host.edit_disk(disk => disk.changes_tried) - changes_before < most_changes

    host.edit_disk(disk => Backup(disk.at_snapshot())).restore()
    for _ in 0..2 {
      since = scenarios.checkpoint()
      start([])
      for (id, sent) in [(earlier, "early riff"), (later, "later riff")] {
        expect scenarios.read_file("data/recordings/{id}") == sent
        is_named = since.was_logged(id)
        expect session.engineer.get("/recordings/{id}/raw").status()
          == if is_named { 404 } else { 200 }
      }

      expect recordings_files().count(path => path.contains("/recordings/")) == 2
    }
  })
}

test "nothing is left of an upload that a crash cut short" {
  with_server(() => {
    session = Session()
    _ = session.record(0, "v1v2v3v4")
    kept = recordings_files()
    begin_upload(session, 200_000)
    expect send_more("riff".repeat(25_000)) == ""
    expect scenarios.count_files_containing("riff") == 1

    scenarios.kill()
    start([])
    expect recordings_files() == kept and scenarios.count_files_containing("riff") == 0
    expect scenarios.stored_rows("loose_files").is_empty()
  })
}

test "a start removes what's left of deleted recordings, and goes on past one that it can't" {
  with_server(() => {
    session = Session()
    kept = session.record(0, "kept")
    ids = ["aa", "bb", "cc"].map(samples => session.record(0, samples))
    paths: List<Text> = ids.map(id => "data/recordings/{id}")
    deny(paths)
    for id in ids {
      expect session.engineer.delete("/recordings/{id}").status() == 204
    }

    expect recordings_files().size == 8

    deny([paths[1]])
    since = scenarios.checkpoint()
    start([])
    expect since.was_logged("couldn't discard the loose file {ids[1]}")
    expect recordings_files().size == 4 and recordings_files().has(paths[1])

    deny([])
    simulate(() => start([]))
    scenarios.power_loss()
    start([])
    expect recordings_files() == ["data/checksums/{kept}", "data/recordings/{kept}"]
    for table in ["loose_files", "deleted_files"] { expect scenarios.stored_rows(table).is_empty() }
  })
}
