// These tests change the files and the store behind the server's back, and then start it.
import system { FakeDisk }
import server/scenarios { read_file_bytes, remove_file, start, write_file }
import /src/helpers/disk { deny, flip_byte, recordings_files }
import /src/helpers/requests { send_samples }
import /src/helpers/session { begin_upload, send_more, Session }
import /src/helpers/stored { Stored }
import /src/checksums { block_size }
import /src/main { with_server }

with scenarios

test "missing checksums are made again at the next start, but never from a damaged file" {
  with_server(() => {
    stored = Stored(block_size + 2)
    remove_file(stored.sums_file())
    flip_byte(stored.id)
    start([])
    stored.expect_refused()

    write_file(stored.file(), stored.samples)
    start([])
    stored.expect_range(0, stored.samples.size)
  })
}

test "whatever fails while checksums are made again, the next start finishes the job" {
  with_server(() => {
    stored = Stored(block_size + 2)
    remove_file(stored.sums_file())
    simulate(() => start([]))
    start([])
    stored.expect_range(0, stored.samples.size)
  })
}

test "damaged checksums can be removed, to have them made again" {
  with_server(() => {
    stored = Stored(block_size + 2)
    write_file(stored.sums_file(), each("", "12345678"))
    stored.expect_refused()
    remove_file(stored.sums_file())
    start([])
    stored.expect_range(0, stored.samples.size)
  })
}

// A backup of the store alone.
data Backup { files: Map<Text, List<u8>> }

fn Backup.new(disk: FakeDisk) -> Backup {
  var files = copy disk.files
  files.retain((path, _) => path.starts_with("data/state."))
  Backup { files }
}

fn Backup.now() -> Backup { scenarios.main_host().edit_disk(disk => Backup(disk)) }

// Stops the server, and puts this store back.
fn Backup.restore(self) {
  scenarios.kill()
  for path, _ in Backup.now().files { remove_file(path) }
  for path, contents in @files { write_file(path, contents) }
}

test "restoring a store that was copied during an upload leaves its file" {
  with_server(() => {
    (session, sent) = (Session(), List.filled_by(200_000, i => u8(i % 251)))
    expect session.choose(session.song, "vocal", session.record(0, "v1v2v3v4")).status() == 201
    begin_upload(session, sent.size)
    expect send_more(sent[..100_000]) == ""
    backup = Backup.now()
    expect send_more(sent[100_000..]).starts_with("HTTP/1.1 201")
    id = session.engineer.get("{session.backing}/recordings").text_at("items.1.id")

    backup.restore()
    loses_checksums = each(false, true)
    for path in recordings_files() {
      if loses_checksums and path.contains("/checksums/") { remove_file(path) }
    }

    for _ in 0..2 {
      since = scenarios.checkpoint()
      start([])
      expect read_file_bytes("data/recordings/{id}") == sent
      expect since.was_logged(id)
      expect session.engineer.get("{session.song}/tracks/vocal/audio").body == "v1v2v3v4"
    }
  })
}

// The store is copied before each change to the disk in turn, during every kind of upload and a
// deletion.
test "whichever store is restored, the files that stay are the acknowledged ones that nobody deleted" {
  set_time_limit(120s)
  with_server(() => {
    (session, host, most_changes) = (Session(), scenarios.main_host(), 90)
    (earlier, outtake) = (session.record(0, "early riff"), session.record(0, "outtakes"))
    copy_at = each(0..most_changes)
    changes_before = host.edit_disk(disk => {
      disk.snapshot_at = copy_at
      disk.changes_tried
    })

    later = session.record(0, "later riff")
    expect session.record(0, "later riff") == later
    expect send_samples(session.engineer, session.riddim, 0, "refused").status() == 400
    expect session.engineer.delete("/recordings/{outtake}").status() == 204
    begin_upload(session, 8)
    expect send_more("half") == ""
    expect host.edit_disk(disk => disk.changes_tried) - changes_before < most_changes

    host.edit_disk(disk => Backup(disk.at_snapshot())).restore()
    for _ in 0..2 {
      since = scenarios.checkpoint()
      start([])
      for (id, sent) in [(earlier, "early riff"), (later, "later riff")] {
        expect scenarios.read_file("data/recordings/{id}") == sent
        is_named = since.was_logged(id)
        expect session.engineer.get("/recordings/{id}/raw").status()
          == if is_named { 404 } else { 200 }
      }

      expect recordings_files().count(path => path.contains("/recordings/")) == 2
    }
  })
}

test "nothing is left of an upload that a crash cut short" {
  with_server(() => {
    session = Session()
    _ = session.record(0, "v1v2v3v4")
    kept = recordings_files()
    begin_upload(session, 200_000)
    expect send_more("riff".repeat(25_000)) == ""
    expect scenarios.count_files_containing("riff") == 1

    scenarios.kill()
    start([])
    expect recordings_files() == kept and scenarios.count_files_containing("riff") == 0
    expect scenarios.stored_rows("loose_files").is_empty()
  })
}

test "a start removes what's left of deleted recordings, and goes on past one that it can't" {
  with_server(() => {
    session = Session()
    kept = session.record(0, "kept")
    ids = ["aa", "bb", "cc"].map(samples => session.record(0, samples))
    paths: List<Text> = ids.map(id => "data/recordings/{id}")
    deny(paths)
    for id in ids {
      expect session.engineer.delete("/recordings/{id}").status() == 204
    }

    expect recordings_files().size == 8

    deny([paths[1]])
    since = scenarios.checkpoint()
    start([])
    expect since.was_logged("couldn't discard the loose file {ids[1]}")
    expect recordings_files().size == 4 and recordings_files().has(paths[1])

    deny([])
    simulate(() => start([]))
    scenarios.power_loss()
    start([])
    expect recordings_files() == ["data/checksums/{kept}", "data/recordings/{kept}"]
    for table in ["loose_files", "deleted_files"] { expect scenarios.stored_rows(table).is_empty() }
  })
}
