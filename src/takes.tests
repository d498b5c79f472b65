import tasks
import server/scenarios { TestClient }
import ./helpers/example { Example }
import ./helpers/replies { refusal }
import ./helpers/requests { new_riddim, record }
import ./helpers/session { Session }
import ./main { with_server }

with scenarios

test "a take is all of its recording, or a part of it" {
  with_server(() => {
    session = Session()
    recording = session.record(2, "aabbccdd")
    whole = session.choose(session.backing, "bass", recording)
    expect (whole.int_at("from"), whole.int_at("to"), whole.json_at("song")) == (2, 6, "null")
    part = session.choose(session.song, "bass", recording, [("from", 3)])
    expect (part.int_at("from"), part.int_at("to")) == (3, 6)
    expect session.engineer.get("{session.backing}/takes").json_at("items") == "[{whole.body}]"
    expect session.engineer.get("{session.song}/takes").json_at("items") == "[{part.body}]"

    for (from, to) in [(1, 4), (3, 7), (4, 4), (5, 3)] {
      refused = session.choose(session.song, "bass", recording, [("from", from), ("to", to)])
      expect refused.text_at("error") == "outside_recording"
    }
  })
}

test "a take needs a plain track name, and a recording from its own riddim" {
  with_server(() => {
    session = Session()
    own = session.record(0, "aa")
    foreign = record(session.engineer, new_riddim(session.engineer), 0, "aa")
    expect session.choose(session.song, "bass", foreign).text_at("error") == "unknown_recording"
    expect session.choose("/songs/nothing", "bass", own).status() == 404
    for track in ["", "Bass", "a/b"] {
      expect session.choose(session.song, track, own).status() == 400
    }
  })
}

test "a new take goes on top, and no two on a track share a rank" {
  with_server(() => {
    session = Session()
    (song, recording) = (session.song, session.record(0, "aa"))
    expect session.choose(song, "vocal", recording, [("rank", 7)]).int_at("rank") == 7
    second = session.choose(song, "vocal", recording)
    expect second.int_at("rank") == 8
    expect session.choose(song, "vocal", recording, [("rank", 7)]).text_at("error") == "rank_taken"
    expect session.choose(song, "horns", recording).int_at("rank") == 1
    expect session.choose(session.backing, "vocal", recording, [("rank", 7)]).status() == 201

    path = "/takes/{second.text_at("id")}"
    expect session.engineer.put("{path}/rank", `{"rank":7}`).text_at("error") == "rank_taken"
    expect session.engineer.put("{path}/rank", `{"rank":1000000000}`).status() == 200
    expect session.engineer.get(path).int_at("rank") == timeline.max_rank
    expect session.choose(song, "vocal", recording).text_at("error") == "rank_taken"
  })
}

test "a recording can't be deleted until its last take has gone" {
  with_server(() => {
    session = Session()
    (tubby, recording) = (session.engineer, session.record(0, "aa"))
    shared = session.choose(session.backing, "bass", recording).text_at("id")
    own = session.choose(session.song, "bass", recording).text_at("id")
    expect tubby.delete("/recordings/{recording}").text_at("error") == "in_use"

    // A song takes its own takes with it, and leaves the backing.
    expect tubby.delete(session.song).status() == 204
    expect tubby.get("/takes/{own}").status() == 404
    expect tubby.delete("/recordings/{recording}").text_at("error") == "in_use"

    expect tubby.delete("/takes/{shared}").status() == 204
    expect tubby.delete("/recordings/{recording}").status() == 204
  })
}

test "a punch-in lies within both its take and its own recording" {
  with_server(() => {
    session = Session()
    id = session.choose(session.song, "vocal", session.record(2, "aabbccdd")).text_at("id")
    retake = session.record(4, "xxyyzz")
    expect session.punch_in(id, retake).text_at("error") == "outside_take"
    expect session.punch_in(id, retake, [("from", 3), ("to", 5)]).text_at("error")
      == "outside_recording"

    marked = session.punch_in(id, retake, [("to", 6)])
    expect (marked.int_at("from"), marked.int_at("to")) == (4, 6)
    expect session.engineer.get("/takes/{id}").json_at("punch_ins") == "[{marked.body}]"
  })
}

test "a recording can't be deleted until its last punch-in has gone" {
  with_server(() => {
    session = Session()
    (tubby, retake) = (session.engineer, session.record(0, "xx"))
    id = session.choose(session.song, "vocal", session.record(0, "aabb")).text_at("id")
    punch_ins = List.filled_by(2, _ => session.punch_in(id, retake).text_at("id"))
    uses = tubby.get("/recordings/{retake}/takes")
    expect uses.int_at("items.size") == 1 and uses.text_at("items.0.id") == id

    for punch_in in punch_ins {
      expect tubby.delete("/recordings/{retake}").text_at("error") == "in_use"
      expect tubby.delete("/takes/{id}/punch-ins/{punch_in}").status() == 204
      expect tubby.delete("/takes/{id}/punch-ins/{punch_in}").status() == 404
    }

    expect tubby.delete("/recordings/{retake}").status() == 204
  })
}

test "a take has at most 100 punch-ins" {
  with_server(() => {
    session = Session()
    recording = session.record(0, "aa")
    id = session.choose(session.song, "vocal", recording).text_at("id")
    for _ in 0..100 { expect session.punch_in(id, recording).status() == 201 }
    expect session.punch_in(id, recording).text_at("error") == "too_many"
  })
}

test "when a recording is chosen and deleted at once, only one of those succeeds" {
  with_server(() => {
    session = Session()
    recording = session.record(0, "aa")
    statuses = simulate(only: [], () => tasks.map_index(2, i => {
      if i == 0 {
        return session.choose(session.song, "vocal", recording).status()
      }

      session.engineer.delete("/recordings/{recording}").status()
    }))

    expect statuses == [201, 409] or statuses == [400, 204]
  })
}

test "takes that are chosen at once each get a rank of their own" {
  with_server(() => {
    session = Session()
    recording = session.record(0, "aa")
    ranks = simulate(only: [], () => {
      tasks.map_index(3, _ => session.choose(session.song, "vocal", recording).int_at("rank"))
    })

    expect ranks.sorted() == [1, 2, 3]
  })
}

test "a page has 1 to 200 takes" {
  with_server(() => {
    Example { tubby, song, .. } = Example()
    for limit in [1, 200] {
      expect tubby.get("{song}/takes?limit={limit}").status() == 200
    }

    for limit in [0, 201] {
      expect refusal(tubby.get("{song}/takes?limit={limit}")) == "400 bad_request"
    }
  })
}

test "a take is ranked and deleted whatever If-Match says" {
  with_server(() => {
    Example { tubby, vocal_take, .. } = Example()
    behind = tubby.with_header("if-match", `"other"`)
    expect behind.put("/takes/{vocal_take}/rank", `{"rank":5}`).status() == 200
    expect behind.delete("/takes/{vocal_take}").status() == 204
  })
}
