import codec
import tasks
import server/scenarios { TestClient }
import ./helpers/example { Example }
import ./helpers/people { hire }
import ./helpers/replies { deleted_by, drawn, refusal }
import ./helpers/requests { clear, conditions_on_version, deliver, new_riddim, new_song }
import ./main { with_server }

with scenarios

fn Example.count(self) -> Int {
  @tubby.get("{@song}/deliveries?limit=200").int_at("items.size")
}

test "a delivery says what the song's list of tracks said, and leaves its version alone" {
  with_server(() => {
    example = Example()
    listed = example.tubby.get("{example.song}/tracks")
    made = deliver(example.tubby, example.song)
    expect made.status() == 201 and made.text_at("name") == "Master"
    expect "/songs/{made.text_at("song")}" == example.song
    expect made.text_at("delivered_at").starts_with("2027-03-01T09:")
    expect made.int_at("samples") == 6 and made.json_at("tracks") == `["bass","vocal"]`
    expect made.body.ends_with(listed.body.trim_prefix("\{"))
    expect example.tag() == made.json_at("version")

    expect example.tubby.get("/deliveries/{made.text_at("id")}").body == made.body
    expect example.tubby.get("{example.song}/deliveries").json_at("items") == "[{made.body}]"
    expect example.tubby.get("{example.session.song}/deliveries").json_at("items") == "[]"
    expect example.tubby.get("/songs/nothing/deliveries").status() == 404
  })
}

test "only a version that If-Match names is delivered" {
  with_server(() => {
    example = Example()
    behind = example.tubby.with_header("if-match", example.tag())
    example.delete_punch_in()
    expect refusal(deliver(behind, example.song)) == "412 changed"
    expect deliver(behind, example.song, " ").status() == 400
    expect deliver(behind, example.song, "n".repeat(201)).status() == 400
    expect deliver(behind, "/songs/nothing").status() == 404
    unless_same = example.tubby.with_header("if-none-match", example.tag())
    expect deliver(unless_same, example.song).status() == 412
    expect example.count() == 0

    for (condition, is_met) in conditions_on_version {
      tags = condition.replace("NEW", example.tag().replace(`"`, ""))
      reply = deliver(example.tubby.with_header("if-match", tags), example.song)
      expect reply.status() == if is_met { 201 } else { 412 }
      if is_met {
        vocal = example.tubby.get("/deliveries/{reply.text_at("id")}/tracks/vocal/audio")
        expect drawn(vocal) == "..v1v2v3v4.."
      }
    }
  })
}

test "a retry makes no second delivery, even if the song has changed since" {
  with_server(() => {
    example = Example()
    client =
      example.tubby.with_header("idempotency-key", "once").with_header("if-match", example.tag())
    first = deliver(client, example.song)
    expect deliver(client, example.song).body == first.body
    example.delete_punch_in()
    expect deliver(client, example.song).body == first.body
    expect example.count() == 1
  })
}

test "a song needs a track to be delivered, and its backing's will do" {
  with_server(() => {
    Example { tubby, session, .. } = Example()
    expect deliver(tubby, session.song).json_at("tracks") == `["bass"]`
    bare = "/songs/{new_song(tubby, new_riddim(tubby))}"
    expect refusal(deliver(tubby, bare)) == "409 empty"
    expect refusal(deliver(tubby.with_header("if-match", `"other"`), bare)) == "412 changed"
  })
}

test "a song has up to 100 deliveries, which are listed oldest first" {
  with_server(() => {
    Example { tubby, song, session, .. } = Example()
    ids = List.filled_by(99, _ => deliver(tubby, song).text_at("id"))
    expect tasks.map_index(3, _ => deliver(tubby, song).status()).sorted() == [201, 409, 409]
    expect refusal(deliver(tubby, song)) == "409 too_many"
    expect refusal(deliver(tubby.with_header("if-match", `"other"`), song)) == "412 changed"
    expect deliver(tubby, session.song).status() == 201

    first = tubby.get("{song}/deliveries")
    pages = [first, tubby.get("{song}/deliveries?cursor={first.text_at("next")}")]
    for i, id in ids { expect pages[i / 50].text_at("items.{i % 50}.id") == id }
    expect pages[1].json_at("next") == "null"

    expect tubby.delete("/deliveries/{ids[7]}").status() == 204
    expect deliver(tubby, song).status() == 201
  })
}

test "a song that has lost its tracks is refused as empty, though it has 100 deliveries too" {
  with_server(() => {
    Example { tubby, song, vocal_take, bass_take, .. } = Example()
    for _ in 0..100 { expect deliver(tubby, song).status() == 201 }
    for id in [vocal_take, bass_take] { expect tubby.delete("/takes/{id}").status() == 204 }
    expect refusal(deliver(tubby, song)) == "409 empty"
  })
}

test "a song can't be deleted until an engineer deletes its delivery" {
  with_server(() => {
    example = Example()
    (tubby, song, path) = (example.tubby, example.song, example.deliver())
    for (client, status) in [(hire("bunny", :producer), 200), (hire("visitor", :guest), 403)] {
      expect client.get("{song}/deliveries").status() == status
      expect client.get("{path}/bundle").status() == status
      expect deliver(client, song).status() == 403 and client.delete(path).status() == 403
    }

    expect refusal(tubby.delete(song)) == "409 in_use"
    expect tubby.delete(path).status() == 204
    expect drawn(tubby.get("{song}/tracks/vocal/audio")) == "..v1XXv3v4.."
    for view in ["", "/bundle", "/tracks", "/tracks/vocal/audio", "/tracks/vocal/sources"] {
      expect tubby.get("{path}{view}").status() == 404
    }

    expect tubby.delete(path).status() == 404
    expect tubby.delete(song).status() == 204
  })
}

test "a delivery keeps the recordings that are heard in it, and none that was buried" {
  with_server(() => {
    example = Example()
    Example { tubby, song, session, vocal_take, .. } = example
    expect tubby.put("/takes/{vocal_take}/rank", `{"rank":2}`).status() == 200
    (outtake, adlib) = (session.record(2, "o1o2"), session.record(2, "a1"))
    lower_take = session.choose(song, "vocal", outtake, [("rank", 1)]).text_at("id")
    adlib_take = session.choose(song, "adlib", adlib).text_at("id")
    retake = session.record(2, "YY")
    for id in [vocal_take, adlib_take] { expect session.punch_in(id, retake).status() == 201 }
    path = example.deliver()
    for id in [vocal_take, lower_take, adlib_take] {
      expect tubby.delete("/takes/{id}").status() == 204
    }

    for id in [outtake, adlib, example.fix] {
      expect tubby.get("/recordings/{id}/deliveries").json_at("items") == "[]"
      expect tubby.delete("/recordings/{id}").status() == 204
      expect tubby.get("/recordings/{id}/deliveries").status() == 404
    }

    for id in [example.vocal, retake] {
      expect refusal(tubby.delete("/recordings/{id}")) == "409 in_use"
      expect tubby.get("/recordings/{id}/takes").json_at("items") == "[]"
      expect tubby.get("/recordings/{id}/deliveries").json_at("items") == "[{tubby.get(path).body}]"
    }

    expect drawn(tubby.get("{path}/tracks/vocal/audio")) == "..v1YYv3v4.."
    expect drawn(tubby.get("{path}/tracks/adlib/audio")) == "....YY......"
    expect tubby.delete(path).status() == 204
    for id in [example.vocal, retake] { expect tubby.delete("/recordings/{id}").status() == 204 }
  })
}

test "a recording lists the deliveries of every song that it's heard in, a page at a time" {
  with_server(() => {
    Example { tubby, song, session, vocal, .. } = Example()
    expect session.choose(session.song, "echo", vocal).status() == 201
    ids = [song, session.song, song].map(path => deliver(tubby, path).text_at("id"))
    var cursor = ""
    for i, id in ids {
      page = tubby.get("/recordings/{vocal}/deliveries?limit=1&cursor={cursor}")
      expect page.int_at("items.size") == 1 and page.text_at("items.0.id") == id
      if i < 2 { cursor = page.text_at("next") } else { expect page.json_at("next") == "null" }
    }
  })
}

test "a delivery that races the deletion of a recording keeps it, or is refused" {
  with_server(() => {
    example = Example()
    pinned = example.tubby.with_header("if-match", example.tag())
    statuses = simulate(only: [], () => tasks.map_index(2, i => {
      if i == 0 { return deliver(pinned, example.song).status() }
      example.delete_punch_in()
      example.tubby.delete("/recordings/{example.fix}").status()
    }))

    expect statuses == [201, 409] or statuses == [412, 204]
  })
}

test "a delivery that races a clear-out keeps its recordings, or is refused" {
  with_server(() => {
    example = Example()
    Example { session, tubby, song, vocal_take, .. } = example
    (pinned, top) = (tubby.with_header("if-match", example.tag()), session.record(1, "w1w2w3w4"))
    replies = simulate(only: [], () => tasks.map_index(2, i => {
      if i == 0 { return deliver(pinned, song) }
      expect session.choose(song, "vocal", top).status() == 201
      clear(tubby, song)
    }))

    if replies[0].status() == 201 {
      expect deleted_by(replies[1]) == ([vocal_take], [])
      vocal = tubby.get("/deliveries/{replies[0].text_at("id")}/tracks/vocal/audio")
      expect drawn(vocal) == "..v1XXv3v4.."
    } else {
      expect refusal(replies[0]) == "412 changed"
      expect deleted_by(replies[1]) == example.first_vocal()
    }
  })
}

test "a delivery that races an edit is the old song or the new, and has that one's version" {
  with_server(() => {
    example = Example()
    (tubby, before) = (example.tubby, example.tag())
    replies = simulate(only: [], () => tasks.map_index(2, i => {
      if i == 1 { return deliver(tubby, example.song) }
      example.delete_punch_in()
      tubby.delete("/recordings/{example.fix}")
    }))

    vocal = drawn(tubby.get("/deliveries/{replies[1].text_at("id")}/tracks/vocal/audio"))
    outcome = (replies[1].json_at("version"), vocal, replies[0].status())
    expect outcome == (before, "..v1XXv3v4..", 409)
      or outcome == (example.tag(), "..v1v2v3v4..", 204)
  })
}

test "whatever fails, an acknowledged delivery is kept and a retry doesn't make another" {
  with_server(() => {
    example = Example()
    client = example.tubby.with_header("idempotency-key", "once")
    first = simulate(() => deliver(client, example.song))
    made = deliver(client, example.song)
    if first.end is :status(201) { expect made.body == first.body }
    expect example.count() == 1

    example.delete_punch_in()
    expect refusal(example.tubby.delete("/recordings/{example.fix}")) == "409 in_use"
    vocal = example.tubby.get("/deliveries/{made.text_at("id")}/tracks/vocal/audio")
    expect drawn(vocal) == "..v1XXv3v4.."
  })
}

test "a delivery's tracks outlast edits to its song and its backing, and a power cut" {
  with_server(() => {
    example = Example()
    (tubby, path) = (example.tubby, example.deliver())
    vocal = "{path}/tracks/vocal/audio"
    sources = tubby.get("{example.song}/tracks/vocal/sources")
    expect List.filled_by(5, i => sources.int_at("segments.{i}.to")) == [1, 2, 3, 5, 6]
    expect sources.text_at("segments.2.source.punch_in") == example.punch_in
    for round in 0..3 {
      if round == 1 { example.rework() }
      if round == 2 {
        scenarios.power_loss()
        scenarios.start([])
      }

      expect drawn(tubby.get(vocal)) == "..v1XXv3v4.."
      expect drawn(tubby.get("{vocal}?from=2&to=4")) == "XXv3"
      expect drawn(tubby.with_header("range", "bytes=2-5").get(vocal)) == "v1XX"
      expect refusal(tubby.get("{vocal}?to=7")) == "400 outside_track"
      expect refusal(tubby.with_header("if-match", `"other"`).get(vocal)) == "412 changed"
      expect tubby.get("{path}/tracks/vocal/sources").body == sources.body
      expect drawn(tubby.get("{path}/tracks/bass/audio")) == "b1b2b3b4b5b6"
      expect tubby.get("{path}/tracks/bass/sources").text_at("segments.0.source.take")
        == example.bass_take
      expect tubby.get("{path}/tracks/drums/audio").status() == 404
    }
  })
}

// The replies to all sorts of requests for the tracks under `path`, whose version is `tag`.
fn every_answer(client: TestClient, path: Str, tag: Str) -> List<Text> {
  var views: List<Text> = ["", "/drums/audio?to=99", "/drums/sources?to=99"]
  for query in [
    "", "from=4", "from=2&to=4", "from=3&to=3", "to=7", "to=x", "container=wav&from=1",
    "container=mp3",
  ] {
    for view in ["bass/audio", "vocal/audio", "vocal/sources"] { views.push("/{view}?{query}") }
  }

  resuming = client.with_header("range", "bytes=3-")
  clients = [
    client,
    client.with_header("if-match", tag),
    client.with_header("if-match", `"other"`),
    client.with_header("if-none-match", tag),
    client.with_header("range", "bytes=99-"),
    resuming.with_header("if-range", tag),
    resuming.with_header("if-range", `"other"`),
  ]

  clients.flat_map(asker => views.map(view => {
    reply = asker.get("{path}/tracks{view}")
    headers =
      reply.header_text.lines().filter(line => line.cut(':').0 is not "date" | "x-request-id")
    "{view} {reply.status()} {headers} {codec.hex(reply.bytes())}"
  }))
}

test "a delivery's tracks answer every request as the song's did" {
  with_server(() => {
    example = Example()
    (tubby, tag) = (example.tubby, example.tag())
    (expected, path) = (every_answer(tubby, example.song, tag), example.deliver())
    example.rework()
    for i, answer in every_answer(tubby, path, tag) { expect answer == expected[i] }
  })
}
