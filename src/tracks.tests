import tasks
import server/scenarios
import ./helpers/example { Example }
import ./helpers/replies { drawn }
import ./helpers/requests { conditions_on_version, deliver, new_song }
import ./helpers/session { Session }
import ./main { with_server }

with scenarios

fn Session.tracks(self, layer: Str) -> scenarios.Reply { @engineer.get("{layer}/tracks") }

test "a song has its backing's tracks and its own, and ends with the last take of either" {
  with_server(() => {
    session = Session()
    other_song = "/songs/{new_song(session.engineer, session.riddim)}"
    expect session.tracks(session.song).int_at("samples") == 0
    _ = session.lay(session.backing, "drums", 0, "aabbcc")
    _ = session.lay(session.song, "bass", 4, "xx")

    expect session.tracks(session.song).json_at("tracks") == `["bass","drums"]`
    expect session.tracks(session.song).int_at("samples") == 5
    for layer in [other_song, session.backing] {
      expect session.tracks(layer).json_at("tracks") == `["drums"]`
      expect session.tracks(layer).int_at("samples") == 3
      expect session.engineer.get("{layer}/tracks/bass/sources").status() == 404
    }
  })
}

test "the sources say where each sample is from" {
  with_server(() => {
    session = Session()
    (first, retake) = (session.record(1, "aabbccdd"), session.record(0, "wwxxyyzz"))
    chosen = session.choose(session.backing, "bass", first).text_at("id")
    punch_in = session.punch_in(chosen, retake, [("from", 2), ("to", 3)]).text_at("id")

    listed = session.engineer.get("{session.song}/tracks/bass/sources?to=4")
    expect listed.int_at("segments.size") == 4
    expect listed.json_at("segments.0") == `{"from":0,"to":1,"source":null}`
    for (at, recording, marked, offset) in [
      (1, first, "null", 0),
      (2, retake, json.quote(punch_in), 2),
      (3, first, "null", 2),
    ] {
      expect (listed.int_at("segments.{at}.from"), listed.int_at("segments.{at}.to"))
        == (at, at + 1)
      source = "segments.{at}.source"
      expect listed.text_at("{source}.take") == chosen
      expect listed.json_at("{source}.punch_in") == marked
      expect listed.text_at("{source}.recording") == recording
      expect listed.int_at("{source}.offset") == offset
      expect listed.text_at("{source}.sha256")
        == session.engineer.get("/recordings/{recording}").text_at("sha256")
    }

    for range in ["to=6", "from=5", "from=2&to=2", "from=3&to=1"] {
      expect session.engineer.get("{session.song}/tracks/bass/sources?{range}").text_at("error")
        == "outside_track"
    }
  })
}

test "a song's version follows its own takes and its backing's, and no other song's" {
  with_server(() => {
    session = Session()
    var seen = Set.of([session.tracks(session.song).text_at("version")])
    for layer in [session.song, session.backing] {
      (id, _) = session.lay(layer, "bass", 0, "aa")
      seen.add(session.tracks(session.song).text_at("version"))
      expect session.engineer.put("/takes/{id}/rank", `{"rank":5}`).status() == 200
      seen.add(session.tracks(session.song).text_at("version"))
      expect session.punch_in(id, session.record(0, "xx")).status() == 201
      seen.add(session.tracks(session.song).text_at("version"))
    }

    expect seen.size == 7
    before = session.tracks(session.song).body
    _ = session.lay("/songs/{new_song(session.engineer, session.riddim)}", "bass", 9, "zz")
    expect session.tracks(session.song).body == before
  })
}

// A bass track of "..aaxxcc..dd....", which the drums make two samples longer than its takes.
fn Session.lay_bass(self) -> Text {
  _ = @lay(@backing, "drums", 7, "zz")
  (chosen, _) = @lay(@backing, "bass", 1, "aabbcc")
  expect @punch_in(chosen, @record(1, "wwxxyy"), [("from", 2), ("to", 3)]).status() == 201
  _ = @lay(@song, "bass", 5, "dd")
  "{@song}/tracks/bass/audio"
}

test "every track is as long as the song, with silence in its gaps" {
  with_server(() => {
    session = Session()
    (tubby, bass) = (session.engineer, session.lay_bass())
    expect drawn(tubby.get(bass)) == "..aaxxcc..dd...."
    expect drawn(tubby.get("{session.song}/tracks/drums/audio")) == "..............zz"
    expect drawn(tubby.get("{session.backing}/tracks/bass/audio")) == "..aaxxcc........"
    expect drawn(tubby.get("{bass}?from=3&to=6")) == "cc..dd"
    expect tubby.get("{bass}?to=9").text_at("error") == "outside_track"
    expect tubby.get("{session.song}/tracks/horns/audio").status() == 404
  })
}

test "any range of bytes can be fetched, even one that splits a sample" {
  with_server(() => {
    session = Session()
    (tubby, bass) = (session.engineer, session.lay_bass())
    for first in 0..16 {
      for last in first..16 {
        reply = tubby.with_header("range", "bytes={first}-{last}").get(bass)
        expect reply.status() == 206 and reply.header("content-range") == "bytes {first}-{last}/16"
        expect drawn(reply) == "..aaxxcc..dd...."[first..last + 1]
      }
    }

    expect tubby.with_header("range", "bytes=16-").get(bass).status() == 416
    expect tubby.call("HEAD", bass, "").header("content-length") == "16"
  })
}

test "downloads that name a version never mix it with another" {
  with_server(() => {
    session = Session()
    (tubby, bass) = (session.engineer, session.lay_bass())
    tag = json.quote(session.tracks(session.song).text_at("version"))
    resuming = tubby.with_header("if-range", tag).with_header("range", "bytes=10-")
    expect tubby.with_header("if-match", tag).get(bass).header("etag") == tag
    expect tubby.with_header("if-none-match", tag).get(bass).status() == 304
    expect drawn(resuming.get(bass)) == "dd...."

    // This makes the bass longer, though it's on another track.
    _ = session.lay(session.song, "vocal", 8, "vv")
    expect tubby.with_header("if-match", tag).get(bass).status() == 412
    expect drawn(resuming.get(bass)) == "..aaxxcc..dd......"
  })
}

test "the sources are refused to someone who names an earlier version" {
  with_server(() => {
    session = Session()
    (tubby, vocal) = (session.engineer, "{session.song}/tracks/vocal/sources")
    (chosen, _) = session.lay(session.song, "vocal", 0, "v1v2v3v4")
    first = session.tracks(session.song).json_at("version")
    expect session.punch_in(chosen, session.record(1, "XX")).status() == 201
    second = session.tracks(session.song).json_at("version")

    behind = tubby.with_header("if-match", first)
    refused = behind.get(vocal)
    expect refused.status() == 412 and refused.text_at("error") == "changed"
    expect behind.get("{session.song}/tracks/nope/sources").status() == 404
    outside = behind.get("{vocal}?to=99")
    expect outside.status() == 400 and outside.text_at("error") == "outside_track"

    conditions: List<Text> = [second, "{first}, {second}", "*"]
    for client in conditions.map(tags => tubby.with_header("if-match", tags)) + [tubby] {
      listed = client.get(vocal)
      expect listed.status() == 200 and listed.json_at("version") == second
      spans = List.filled_by(listed.int_at("segments.size"), i => {
        (listed.int_at("segments.{i}.from"), listed.int_at("segments.{i}.to"))
      })

      expect spans == [(0, 1), (1, 2), (2, 4)]
    }
  })
}

test "a backing's sources go by its own version, and not by a song's" {
  with_server(() => {
    session = Session()
    bass = "{session.backing}/tracks/bass/sources"
    _ = session.lay(session.backing, "bass", 0, "b1b2")
    tag = session.tracks(session.backing).json_at("version")
    pinned = session.engineer.with_header("if-match", tag)
    _ = session.lay(session.song, "vocal", 0, "v1v2v3v4")
    expect pinned.get(bass).status() == 200

    _ = session.lay(session.backing, "drums", 0, "d1")
    refused = pinned.get(bass)
    expect refused.status() == 412 and refused.text_at("error") == "changed"
  })
}

// This finds the routes by itself, so it covers any other view of a track that's added.
test "every view of a track is of a version that was asked for, or is refused" {
  with_server(() => {
    session = Session()
    _ = session.lay_bass()
    views = scenarios.served_routes().filter(((_, pattern)) => pattern.contains("/:track"))
    expect views.size >= 6
    for (_, pattern) in views {
      layer = if pattern.starts_with("/riddims") { session.backing } else { session.song }
      earlier = session.tracks(layer).text_at("version")
      _ = session.lay(session.backing, "drums", 0, "dd")
      current = session.tracks(layer).text_at("version")
      delivered = deliver(session.engineer, session.song).text_at("id")
      path = pattern
        .replace("/songs/:id", layer)
        .replace("/riddims/:id", layer)
        .replace("/deliveries/:id", "/deliveries/{delivered}")
        .replace(":track", "bass")
      for (condition, is_met) in conditions_on_version {
        tags = condition.replace("OLD", earlier).replace("NEW", current)
        reply = session.engineer.with_header("if-match", tags).get(path)
        expect reply.status() == if is_met { 200 } else { 412 }
        expect is_met or reply.text_at("error") == "changed"
      }
    }
  })
}

test "the sources come whole, whatever a download's other conditions say" {
  with_server(() => {
    session = Session()
    (tubby, path) = (session.engineer, session.lay_bass().replace("/audio", "/sources"))
    whole = tubby.get(path)
    expect tubby.with_header("if-none-match", whole.json_at("version")).get(path).body == whole.body
    expect tubby.with_header("range", "bytes=9999-").get(path).body == whole.body
  })
}

test "a download that races an edit is the old track or the new" {
  with_server(() => {
    session = Session()
    _ = session.lay(session.song, "bass", 0, "aabbcc")
    recording = session.record(1, "xx")
    upper = session.choose(session.song, "bass", recording).text_at("id")
    deletes_recording = each(false, true)
    replies = simulate(only: [], () => tasks.map_index(2, i => {
      if i == 0 {
        return session.engineer.get("{session.song}/tracks/bass/audio")
      }

      edited = session.engineer.delete("/takes/{upper}")
      expect edited.status() == 204
      if deletes_recording { session.engineer.delete("/recordings/{recording}") } else { edited }
    }))

    // If the old track's recording goes before it's reached, the download is refused.
    expect replies[1].status() == 204
    if deletes_recording and replies[0].status() == 409 {
      expect replies[0].text_at("error") == "changed"
    } else {
      expect drawn(replies[0]) is "aaxxcc" | "aabbcc"
    }
  })
}

test "a WAV file has the same samples, and a byte of padding if their size is odd" {
  with_server(() => {
    session = Session(format: `{"sample_rate":48000,"encoding":"s24le"}`)
    _ = session.lay(session.song, "bass", 1, "aaabbb")
    path = "{session.song}/tracks/bass/audio?container=wav"
    reply = session.engineer.get(path)
    bytes = reply.bytes()
    expect reply.header("content-type") == "audio/wav"
    expect bytes.le32(4) == 46 and bytes.le32(40) == 9
    expect bytes[44..].replace([0], ".") == "...aaabbb.".bytes
    expect session.engineer.with_header("range", "bytes=38-48").get(path).bytes() == bytes[38..49]
  })
}

test "a track that's too long for a WAV file can still be fetched in parts" {
  with_server(() => {
    session = Session()
    last = timeline.timeline_end - 1
    _ = session.lay(session.song, "bass", last, "zz")
    path = "{session.song}/tracks/bass/audio?container=wav"
    expect session.engineer.get(path).text_at("error") == "too_long_for_wav"
    expect session.engineer.get("{path}&from={last}").bytes()[44..] == "zz".bytes
  })
}

test "even the last punch-in that a take can have changes the version" {
  with_server(() => {
    session = Session()
    (chosen, _) = session.lay(session.song, "bass", 0, "aa")
    retake = session.record(0, "xx")
    for _ in 1..timeline.max_punch_ins { expect session.punch_in(chosen, retake).status() == 201 }

    var seen = Set.of([session.tracks(session.song).text_at("version")])
    for _ in 0..2 {
      last = session.punch_in(chosen, retake).text_at("id")
      seen.add(session.tracks(session.song).text_at("version"))
      expect session.engineer.delete("/takes/{chosen}/punch-ins/{last}").status() == 204
    }

    expect seen.size == 3
  })
}

test "one sample that's far along the timeline makes a track of over 4 GiB" {
  with_server(() => {
    session = Session()
    _ = session.lay(session.song, "bass", 2_147_483_648, "zz")
    bass = "{session.song}/tracks/bass/audio"
    expect session.engineer.call("HEAD", bass, "").header("content-length") == "4294967298"
    expect drawn(session.engineer.with_header("range", "bytes=-6").get(bass)) == "....zz"
  })
}

test "a download ignores a query field that it doesn't know" {
  with_server(() => {
    Example { tubby, song, vocal, .. } = Example()
    expect drawn(tubby.get("{song}/tracks/vocal/audio?start=5")) == "..v1XXv3v4.."
    expect tubby.get("/recordings/{vocal}/raw?from=2&to=3&container=wav").body == "v1v2v3v4"
  })
}
