import tasks
import server/scenarios { Reply, TestClient }
import ./helpers/disk { deny, fill_disk, flip_byte, recordings_files }
import ./helpers/example { Example }
import ./helpers/people { hire }
import ./helpers/replies { deleted_by, drawn, refusal }
import ./helpers/requests { clear, conditions_on_version, new_riddim, new_song, raw_post }
import ./helpers/session { begin_upload, send_more }
import ./main { with_server }
import ./checksums

with scenarios

fn Example.expect_first_vocal_gone(self) {
  expect @tubby.get("/takes/{@vocal_take}").status() == 404
  for id in [@vocal, @fix] {
    expect @tubby.get("/recordings/{id}").status() == 404
    expect not recordings_files().any(path => path.contains(id))
  }
}

fn Example.expect_first_vocal_kept(self) {
  expect @tubby.get("/takes/{@vocal_take}").text_at("punch_ins.0.id") == @punch_in
  expect @tubby.get("/recordings/{@vocal}/raw").body == "v1v2v3v4"
  expect @tubby.get("/recordings/{@fix}/raw").body == "XX"
}

// All that a refused clear-out has to leave as it was.
fn Example.holdings(self) -> List<Text> {
  lists = ["{@song}/takes", "{@session.backing}/recordings"]
  [@tag()] + lists.map(path => copy @tubby.get(path).body) + recordings_files()
}

test "a song with nothing buried, or with no takes, is left as it was" {
  with_server(() => {
    Example { tubby, song, .. } = Example()
    for path in [song, "/songs/{new_song(tubby, new_riddim(tubby))}"] {
      version = tubby.get("{path}/tracks").json_at("version")
      reply = clear(tubby, path)
      expect reply.status() == 200
      expect reply.body == "\{\"version\":{version},\"takes\":[],\"recordings\":[]}"
    }
  })
}

test "a buried take goes with its punch-in, their recordings and their files" {
  with_server(() => {
    example = Example()
    example.bury_vocal()
    (tubby, song, before) = (example.tubby, example.song, example.tag())
    sources = tubby.get("{song}/tracks/vocal/sources")
    expect sources.int_at("segments.size") == 3

    reply = clear(tubby, song)
    expect deleted_by(reply) == example.first_vocal()
    expect reply.json_at("version") != before
    for has_restarted in [false, true] {
      if has_restarted {
        scenarios.power_loss()
        scenarios.start([])
      }

      example.expect_first_vocal_gone()
      expect example.tag() == reply.json_at("version")
      expect tubby.get("{song}/tracks").int_at("samples") == 6
      expect example.hear("vocal") == "..w1w2w3w4.."
      expect tubby.get("{song}/tracks/vocal/sources").json_at("segments")
        == sources.json_at("segments")
    }

    again = clear(tubby, song)
    expect deleted_by(again) == ([], []) and again.json_at("version") == reply.json_at("version")
  })
}

test "a take stays whole until its last sample is buried" {
  with_server(() => {
    example = Example()
    _ = example.overdub("vocal", 1, "w1w2")
    _ = example.overdub("vocal", 3, "w3")
    expect example.clear() == ([], [])
    expect example.hear("vocal") == "..w1w2w3v4.."
    example.expect_first_vocal_kept()

    _ = example.overdub("vocal", 4, "w4")
    expect example.clear() == example.first_vocal()
    expect example.hear("vocal") == "..w1w2w3w4.."
  })
}

test "a take that's only heard through a punch-in stays, and so does a recording that's unused" {
  with_server(() => {
    example = Example()
    Example { tubby, session, .. } = example
    expect session.punch_in(example.vocal_take, session.record(1, "P1P2P3P4")).status() == 201
    _ = session.record(0, "u1")
    expect example.clear() == ([], [])
    expect example.hear("vocal") == "..P1P2P3P4.."

    listed = tubby.get("{session.backing}/recordings")
    for i, samples in ["b1b2b3b4b5b6", "v1v2v3v4", "XX", "P1P2P3P4", "u1"] {
      expect tubby.get("/recordings/{listed.text_at("items.{i}.id")}/raw").body == samples
    }
  })
}

test "a backing's take stays, even if the song buries it" {
  with_server(() => {
    example = Example()
    (lower_take, lower) = example.overdub("bass", 0, "B1B2B3B4B5B6")
    _ = example.overdub("bass", 0, "C1C2C3C4C5C6")
    expect example.clear() == ([lower_take], [lower])
    expect example.hear("bass") == "C1C2C3C4C5C6"
    expect drawn(example.tubby.get("{example.session.backing}/tracks/bass/audio")) == "b1b2b3b4b5b6"
  })
}

test "only an engineer clears out, only the version that they heard, and only once for a key" {
  with_server(() => {
    example = Example()
    (tubby, song, earlier) = (example.tubby, example.song, example.tag())
    example.bury_vocal()
    expect clear(hire("bunny", :producer), song).status() == 403
    behind = tubby.with_header("if-match", earlier)
    expect refusal(clear(behind, song)) == "412 changed"
    expect clear(behind, "/songs/nothing").status() == 404
    expect refusal(clear(tubby.with_header("if-none-match", example.tag()), song)) == "412 changed"
    expect tubby.get("{song}/takes").int_at("items.size") == 2
    example.expect_first_vocal_kept()

    client = tubby.with_header("if-match", example.tag()).with_header("idempotency-key", "once")
    first = clear(client, song)
    expect deleted_by(first) == example.first_vocal() and first.json_at("version") == example.tag()
    expect clear(client, song).body == first.body

    // Nor does a repeat delete what has been buried since.
    _ = example.overdub("vocal", 1, "y1y2y3y4")
    expect clear(client, song).body == first.body
    expect tubby.get("{song}/takes").int_at("items.size") == 2
  })
}

// Sends a clear-out as it's written here. `rest` is any more headers, a blank line and any body.
fn Example.clear_raw(self, query: Str, rest: Str) -> Reply {
  replies = scenarios.write("clear", raw_post(@tubby, "{@song}/clear-out{query}") + rest, 2s)
  scenarios.close("clear")
  replies[0]
}

test "a clear-out that's sent a query or a body is refused, after the 404 and before the 412" {
  with_server(() => {
    example = Example()
    example.bury_vocal()
    (tubby, path, before) = (example.tubby, "{example.song}/clear-out", example.holdings())
    for reply in [
      tubby.post("{path}?track=bass", ""),
      tubby.post("{path}?dry_run=1", ""),
      tubby.post(path, `{"dry_run":true}`),
      tubby.post(path, `{}`),
      tubby.call_with_bytes("POST", path, "x".repeat(100_000)),
      example.clear_raw("", "transfer-encoding: chunked\r\n\r\n1\r\nx\r\n0\r\n\r\n"),
      tubby.with_header("if-match", `"other"`).post("{path}?track=bass", ""),
    ] {
      expect refusal(reply) == "400 bad_request"
    }

    expect tubby.post("/songs/nothing/clear-out?track=bass", "").status() == 404
    expect hire("bunny", :producer).post("{path}?track=bass", "").status() == 403
    expect example.holdings() == before

    expect deleted_by(example.clear_raw("", "content-length: 0\r\n\r\n")) == example.first_vocal()
    example.expect_first_vocal_gone()
  })
}

type Framing = no_body | sized | chunked

test "only a bare request clears out" (fields: List<(Text, Text?)>, body: Text, framing: Framing) {
  with_server(() => {
    example = Example()
    example.bury_vocal()
    before = example.holdings()
    query = fields.first_items(3).map(((name, value)) => {
      "f{name.first_bytes(50).percent_encode()}"
        + (value.map(text => "={text.first_bytes(50).percent_encode()}") else "")
    })

    chunk = if body.is_empty() { "" } else { "{body.size.hex(1)}\r\n{body}\r\n" }
    rest = match framing {
      :no_body => "\r\n"
      :sized => "content-length: {body.size}\r\n\r\n{body}"
      :chunked => "transfer-encoding: chunked\r\n\r\n{chunk}0\r\n\r\n"
    }

    reply = example.clear_raw("?{query.join("&")}", rest)
    if fields.is_empty() and (framing is :no_body or body.is_empty()) {
      expect deleted_by(reply) == example.first_vocal()
    } else {
      expect refusal(reply) == "400 bad_request" and example.holdings() == before
    }
  })
}

test "If-Match is read as it is for the audio, even if nothing is buried" {
  with_server(() => {
    example = Example()
    for (condition, is_met) in conditions_on_version {
      tags = condition.replace("NEW", example.tag().replace(`"`, ""))
      expect clear(example.tubby.with_header("if-match", tags), example.song).status()
        == if is_met { 200 } else { 412 }
    }
  })
}

fn Example.expect_refused_for(self, recording: Str) {
  (before, since) = (@holdings(), scenarios.checkpoint())
  expect refusal(clear(@tubby, @song)) == "409 damaged"
  expect since.was_logged("recording {recording} is damaged") and @holdings() == before
}

test "a clear-out is refused until the take on top can be read" {
  with_server(() => {
    example = Example()
    (_, top) = example.overdub("vocal", 1, "w1w2w3w4")
    scenarios.write_file("data/recordings/{top}", "w1")
    example.expect_refused_for(top)
    behind = example.tubby.with_header("if-match", `"other"`)
    expect refusal(clear(behind, example.song)) == "412 changed"

    scenarios.write_file("data/recordings/{top}", "w1w2w3w4")
    expect example.clear() == example.first_vocal()
    example.expect_first_vocal_gone()
  })
}

test "a clear-out that was refused for damage can be sent again with the same key" {
  with_server(() => {
    example = Example()
    (_, top) = example.overdub("vocal", 1, "w1w2w3w4")
    client = example.tubby.with_header("idempotency-key", "once")
    scenarios.write_file("data/recordings/{top}", "w1")
    expect refusal(clear(client, example.song)) == "409 damaged"

    scenarios.write_file("data/recordings/{top}", "w1w2w3w4")
    expect deleted_by(clear(client, example.song)) == example.first_vocal()
  })
}

test "a clear-out is refused if a punch-in on top is damaged" {
  with_server(() => {
    example = Example()
    (top_take, _) = example.overdub("vocal", 1, "w1w2w3w4")
    retake = example.session.record(3, "YY")
    expect example.session.punch_in(top_take, retake).status() == 201
    flip_byte(retake)
    example.expect_refused_for(retake)
  })
}

test "damage that isn't heard in a buried take's place doesn't stop a clear-out" {
  with_server(() => {
    example = Example()
    (_, top) = example.overdub("vocal", 1, "w1w2w3w4")
    (_, later) = example.overdub("vocal", 5, "z1")
    (_, harmony) = example.overdub("harmony", 1, "h1h2h3h4")
    bass = example.tubby.get("/takes/{example.bass_take}").text_at("recording")
    for id in [later, harmony, bass, example.vocal] { flip_byte(id) }
    expect example.clear() == example.first_vocal()
    example.expect_first_vocal_gone()

    flip_byte(top)
    expect example.clear() == ([], [])
  })
}

test "only the blocks that a download of a buried take's place would read are checked" {
  with_server(() => {
    example = Example()
    (size, samples) = (checksums.block_size, checksums.block_size / 2)
    (early_take, early) = example.overdub("drums", samples, "d1")
    (late_take, late) = example.overdub("drums", 4 * samples - 1, "d2")
    (_, top) = example.overdub("drums", 0, "D".repeat(5 * size))
    for block in [1, 3] {
      flip_byte(top, block * size + 100)
      example.expect_refused_for(top)
      flip_byte(top, block * size + 100)
    }

    for block in [0, 2, 4] { flip_byte(top, block * size + 100) }
    expect example.clear() == ([early_take, late_take], [early, late])
  })
}

test "a clear-out is refused if the disk can't read what's on top" {
  with_server(() => {
    example = Example()
    (_, top) = example.overdub("vocal", 1, "w1w2w3w4")
    Disk.read_at_yielding.answer_next(:failed(:other))
    example.expect_refused_for(top)

    deny(["data/recordings/{top}"])
    expect clear(example.tubby, example.song).status() >= 500
    example.expect_first_vocal_kept()
    deny([])
    expect example.clear() == example.first_vocal()
  })
}

test "a repeat gets its first reply, whatever has been damaged or deleted since" {
  with_server(() => {
    example = Example()
    example.bury_vocal()
    client = example.tubby.with_header("idempotency-key", "once")
    first = clear(client, example.song)
    flip_byte(example.overdub("vocal", 1, "y1y2y3y4").1)
    expect clear(client, example.song).body == first.body
    expect example.tubby.delete(example.song).status() == 204
    expect clear(client, example.song).body == first.body
  })
}

// Runs `meanwhile` while this client's clear-out is waiting to read this recording.
fn Example.clear_during(self, recording: Str, client: TestClient, meanwhile: fn()) -> Reply {
  host = scenarios.main_host()
  expect host.edit_disk(disk => disk.stall("data/recordings/{recording}"))
  replies = tasks.map_index(2, i => {
    if i == 0 { return some(clear(client, @song)) }
    scenarios.wait(1s)
    meanwhile()
    @expect_first_vocal_kept()
    _ = host.edit_disk(disk => disk.stall(none))
    none
  })

  replies[0] else panic("the first task clears out")
}

test "other writes go on while a clear-out reads" {
  with_server(() => {
    example = Example()
    (session, (_, top)) = (example.session, example.overdub("vocal", 1, "w1w2w3w4"))
    reply = example.clear_during(top, example.tubby, () => {
      expect session.choose(session.song, "vocal", session.record(0, "o1")).status() == 201
    })

    expect deleted_by(reply) == example.first_vocal()
  })
}

test "no take goes on the strength of a check that an edit has overtaken" {
  with_server(() => {
    example = Example()
    (top_take, top) = example.overdub("vocal", 1, "w1w2w3w4")
    bad = example.session.record(1, "y1y2y3y4")
    flip_byte(bad)
    is_punched_in = each(false, true)
    reply = example.clear_during(top, example.tubby, () => {
      edited = if is_punched_in {
        example.session.punch_in(top_take, bad)
      } else {
        example.session.choose(example.song, "vocal", bad)
      }

      expect edited.status() == 201
    })

    expect refusal(reply) == "409 changed"
    example.expect_refused_for(bad)
  })
}

test "an edit to another track of the backing overtakes a clear-out too" {
  with_server(() => {
    example = Example()
    (session, (_, top)) = (example.session, example.overdub("vocal", 1, "w1w2w3w4"))
    bass = example.tubby.get("/takes/{example.bass_take}").text_at("recording")
    reply = example.clear_during(top, example.tubby, () => {
      expect session.choose(session.backing, "drums", bass).status() == 201
    })

    expect refusal(reply) == "409 changed"
    example.expect_first_vocal_kept()
    expect example.clear() == example.first_vocal()
  })
}

test "an edit during the read gets 412, and not 409, if the clear-out named a version" {
  with_server(() => {
    example = Example()
    (_, top) = example.overdub("vocal", 1, "w1w2w3w4")
    pinned = example.tubby.with_header("if-match", example.tag())
    reply = example.clear_during(top, pinned, () => { _ = example.overdub("adlib", 0, "a1") })
    expect refusal(reply) == "412 changed"
  })
}

test "a full disk doesn't hide a clear-out's other refusals" {
  with_server(() => {
    example = Example()
    example.bury_vocal()
    (tubby, song) = (example.tubby, example.song)
    fill_disk()
    expect clear(tubby, "/songs/nothing").status() == 404
    expect refusal(tubby.post("{song}/clear-out?track=bass", "")) == "400 bad_request"
    expect refusal(clear(tubby.with_header("if-match", `"other"`), song)) == "412 changed"
  })
}

test "a clear-out works on a full disk" {
  with_server(() => {
    example = Example()
    example.bury_vocal()
    client = each(example.tubby, example.tubby.with_header("idempotency-key", "once"))
    fill_disk()
    reply = clear(client, example.song)
    expect deleted_by(reply) == example.first_vocal() and reply.json_at("version") == example.tag()
    example.expect_first_vocal_gone()
  })
}

test "a recording stays if anything else draws on it, though its buried take goes" {
  with_server(() => {
    example = Example()
    Example { session, tubby, song, vocal, .. } = example
    match each(0..5) {
      0 => expect session.choose(song, "echo", vocal).status() == 201
      1 => expect session.choose(session.song, "vocal", vocal).status() == 201
      2 => expect session.choose(session.backing, "vocal", vocal).status() == 201
      3 => expect session.punch_in(example.bass_take, vocal).status() == 201
      else => {
        // The other song's take is buried too, and isn't this song's to clear out.
        expect session.choose(session.song, "vocal", vocal).status() == 201
        expect session.choose(session.song, "vocal", session.record(1, "o1o2o3o4")).status() == 201
      }
    }

    example.bury_vocal()
    expect example.clear() == ([example.vocal_take], [example.fix])
    expect tubby.get("/recordings/{vocal}/raw").body == "v1v2v3v4"
  })
}

test "a delivery keeps the recordings that are heard in it, and stays as it was" {
  with_server(() => {
    example = Example()
    Example { session, tubby, vocal_take, .. } = example
    expect session.punch_in(vocal_take, session.record(2, "YY")).status() == 201
    path = example.deliver()
    bundle = tubby.get("{path}/bundle").bytes()
    example.bury_vocal()
    expect example.clear() == ([vocal_take], [example.fix])
    expect drawn(tubby.get("{path}/tracks/vocal/audio")) == "..v1YYv3v4.."
    expect tubby.get("{path}/bundle").bytes() == bundle
  })
}

test "a recording that was kept for a delivery is left to be deleted by hand" {
  with_server(() => {
    example = Example()
    (tubby, path) = (example.tubby, example.deliver())
    example.bury_vocal()
    expect example.clear() == ([example.vocal_take], [])
    expect tubby.delete(path).status() == 204
    expect example.clear() == ([], [])
    for (id, samples) in [(example.vocal, "v1v2v3v4"), (example.fix, "XX")] {
      expect tubby.get("/recordings/{id}/raw").body == samples
      expect tubby.delete("/recordings/{id}").status() == 204
    }
  })
}

test "each id comes once and oldest first, whatever the tracks, the ranks and the order of use" {
  with_server(() => {
    example = Example()
    Example { session, song, vocal, fix, .. } = example
    late = session.record(2, "l1")
    takes = [("zither", late, 2), ("zither", fix, 1), ("adlib", vocal, 1)].map(
      ((track, id, rank)) => session.choose(song, track, id, [("rank", rank)]).text_at("id")
    )
    for track in ["adlib", "vocal", "zither"] { _ = example.overdub(track, 1, "w1w2w3w4") }
    expect example.clear() == ([example.vocal_take] + takes, [vocal, fix, late])
  })
}

// A small change can fit in the room that's left in the store's journal. This one needs most of the
// store's reserve.
test "the largest clear-out works on a full disk, and its reply is kept for a repeat" {
  set_time_limit(5m)
  with_server(() => {
    Example { session, tubby, .. } = Example()
    recordings = List.filled_by(5_000, i => session.record(0, u16(i).le_bytes()))
    takes = recordings.map(id => session.choose(session.song, "vocal", id).text_at("id"))
    fill_disk()
    client = tubby.with_header("idempotency-key", "once")
    reply = clear(client, session.song)
    expect deleted_by(reply) == (copy takes[..4_999], copy recordings[..4_999])
    expect recordings_files().size == 2 * 4
    expect clear(client, session.song).body == reply.body
  })
}

test "a clear-out that can't be saved at all deletes nothing" {
  with_server(() => {
    example = Example()
    example.bury_vocal()
    scenarios.set_disk_fault(:full)  // Every write fails, even one that needs no new space.
    expect refusal(clear(example.tubby, example.song)) == "507 full"
    example.expect_first_vocal_kept()

    scenarios.set_disk_fault(:ok)
    scenarios.wait(1m)
    expect example.clear() == example.first_vocal()
  })
}

test "whatever fails, a clear-out is all done or not at all, and a retry finishes it" {
  with_server(() => {
    example = Example()
    (second_take, second) = example.overdub("vocal", 2, "o1o2")
    example.bury_vocal()
    (tubby, song) = (example.tubby, example.song)
    client = tubby.with_header("idempotency-key", "once")
    first = simulate(() => clear(client, song))
    scenarios.power_loss()
    scenarios.start([])

    is_done = tubby.get("/takes/{second_take}").status() == 404
    expect is_done or first.end is not :status(200)
    expect recordings_files().size == 2 * if is_done { 2 } else { 5 }
    if is_done { example.expect_first_vocal_gone() } else { example.expect_first_vocal_kept() }
    expect example.hear("vocal") == "..w1w2w3w4.."

    expect deleted_by(clear(client, song))
      == ([example.vocal_take, second_take], [example.vocal, example.fix, second])
    example.expect_first_vocal_gone()
  })
}

test "a file that can't be removed holds up no other, and goes at the next clear-out" {
  with_server(() => {
    example = Example()
    example.bury_vocal()
    (stuck, since) = ("data/recordings/{example.vocal}", scenarios.checkpoint())
    deny([stuck])
    expect example.clear() == example.first_vocal()
    expect since.was_logged("couldn't discard the loose file {example.vocal}")
    expect recordings_files().has(stuck)
    expect not recordings_files().any(path => path.contains(example.fix))

    deny([])
    expect example.clear() == ([], [])
    example.expect_first_vocal_gone()
  })
}

test "a clear-out removes a file that its recording's DELETE couldn't" {
  with_server(() => {
    example = Example()
    (tubby, id) = (example.tubby, example.session.record(0, "u1"))
    (stuck, since) = ("data/recordings/{id}", scenarios.checkpoint())
    deny([stuck])
    expect tubby.delete("/recordings/{id}").status() == 204
    expect since.was_logged("couldn't discard the loose file {id}")
    expect tubby.get("/recordings/{id}/raw").status() == 404 and recordings_files().has(stuck)

    deny([])
    expect example.clear() == ([], [])
    expect not recordings_files().any(path => path.contains(id))
  })
}

test "a clear-out leaves an upload that's under way alone" {
  with_server(() => {
    example = Example()
    example.bury_vocal()
    begin_upload(example.session, 8)
    expect send_more("half") == ""
    expect example.clear() == example.first_vocal()
    expect send_more("done").starts_with("HTTP/1.1 201")
    id = example.tubby.get("{example.session.backing}/recordings").text_at("items.2.id")
    expect example.tubby.get("/recordings/{id}/raw").body == "halfdone"
  })
}

test "of two clear-outs at once, one deletes it all and the other nothing" {
  with_server(() => {
    example = Example()
    example.bury_vocal()
    results = simulate(only: [], () => tasks.map_index(2, _ => example.clear()))
    expect results.has(example.first_vocal()) and results.has(([], []))
    example.expect_first_vocal_gone()
  })
}

test "a recording that's chosen during a clear-out is kept, or the take is refused" {
  with_server(() => {
    example = Example()
    example.bury_vocal()
    Example { session, tubby, song, vocal, fix, .. } = example
    replies = simulate(only: [], () => tasks.map_index(2, i => {
      if i == 0 { clear(tubby, song) } else { session.choose(session.song, "vocal", vocal) }
    }))

    if replies[1].status() == 201 {
      expect deleted_by(replies[0]) == ([example.vocal_take], [fix])
      expect drawn(tubby.get("{session.song}/tracks/vocal/audio")) == "..v1v2v3v4.."
    } else {
      expect refusal(replies[1]) == "400 unknown_recording"
      expect deleted_by(replies[0]) == example.first_vocal()
    }
  })
}

test "a take that's ranked up during a clear-out is heard, or has already gone" {
  with_server(() => {
    example = Example()
    example.bury_vocal()
    pinned = example.tubby.with_header("if-match", example.tag())
    statuses = simulate(only: [], () => tasks.map_index(2, i => {
      if i == 0 { return clear(pinned, example.song).status() }
      example.tubby.put("/takes/{example.vocal_take}/rank", `{"rank":3}`).status()
    }))

    outcome = (statuses, example.hear("vocal"))
    expect outcome == ([200, 404], "..w1w2w3w4..") or outcome == ([412, 200], "..v1XXv3v4..")
  })
}
