// Tests of the whole server, on a simulated network, disk and clock. Each module of routes has its
// own tests too. They start the server with `with_server`, and all else that they share is in
// src/helpers.
import server/access_test { Customer }
import server/request_search
import server/scenarios { Reply, TestClient, anonymous, as_user }
import server/two_worlds
import ./helpers/disk { count_files_with, fill_disk, recordings_files }
import ./helpers/people { hire, logged_in }
import ./helpers/requests { deliver, new_riddim, new_song, record }
import ./helpers/session { Session }

const boss_name = "MANAGER_NAME=boss"
const boss_password = "MANAGER_PASSWORD=boss password"

pub fn with_server(scenario: fn()) {
  scenarios.run(main, settings: [boss_name, boss_password], scenario)
}

pub fn with_short_timeline(scenario: fn()) {
  scenarios.run(main, settings: [boss_name, boss_password, "TIMELINE_SAMPLES=100000"], scenario)
}

// This finds the routes by itself, so it covers any that are added. The ids name nothing, since a
// caller has to be turned away before they're looked up.
test "a route lets in just the roles that it's meant for" with scenarios {
  with_server(() => {
    clients = Role.all.map(role => (role, hire(role.name, role)))
    for (method, pattern) in scenarios.served_routes() {
      if pattern is "/join" | "/login" | "/logout" | "/healthz" { continue }
      least: Role = if pattern.starts_with("/members") {
        :manager
      } else if method == "GET" {
        :producer
      } else {
        :engineer
      }

      path = pattern.replace(":", "")
      expect anonymous().call(method, path, "").status() == 401
      for (role, client) in clients {
        expect (client.call(method, path, "").status() == 403) == (Int(role) < Int(least))
      }
    }
  })
}

// This finds the routes by itself too, and compares every byte that the outsiders are sent.
test "someone who hasn't been let in can't tell what the studio holds" with scenarios {
  set_time_limit(120s)
  two_worlds.run(with_server, worlds => {
    session = Session()
    (empty, spare) = (new_riddim(session.engineer), session.record(0, "aa"))
    outsiders = [hire("visitor", :guest), anonymous()]
    _ = worlds.secretly(owner: session.engineer, outsiders: outsiders, () => {
      expect session.choose(session.backing, "bass", spare).status() == 201
      song = "/songs/{new_song(session.engineer, empty)}"
      session.choose(song, "vocal", record(session.engineer, empty, 0, "dubplate"))
    })

    // An engineer would get a different answer to these in each world.
    for outsider in outsiders {
      _ = outsider.delete("/riddims/{empty}")
      _ = outsider.post("{session.song}/clear-out", "")
      _ = Session { ..session, engineer: outsider }.choose(session.backing, "bass", spare)
    }
  })
}

// Has a little of everything, so that each route has something to work on.
fn set_up_customer(name: Str) -> Customer {
  engineer = hire(name, :engineer)
  session = Session.of(engineer)
  for layer in [session.backing, session.song] {
    chosen = session.choose(layer, "bass", session.record(0, "aabbcc")).text_at("id")
    expect session.punch_in(chosen, session.record(1, "xx")).status() == 201
    for view in ["sources", "audio"] {
      expect engineer.get("{layer}/tracks/bass/{view}").status() == 200
    }
  }

  expect deliver(engineer, session.song).status() == 201
  Customer { people: [logged_in("boss"), engineer, hire("{name}-producer", :producer)] }
}

// A simulated client keeps a whole reply in memory, so it mustn't be sent a track of gigabytes.
test "no sequence of requests breaks a rule" (seed: request_search.Seed) with scenarios {
  set_time_limit(120s)
  request_search.run(with_short_timeline, seed, set_up_customer)
}

// The tests below search the disk for these samples, so they mustn't look like part of a hex id.
fn upload_once(session: Session) -> Reply {
  session.engineer.with_header("idempotency-key", "upload")
    .call_with_bytes("POST", "{session.backing}/recordings?name=bass&from=1", "riff")
}

// This runs many times, with a crash, a power loss or a failing disk at each write in turn.
test "whatever fails, an acknowledged upload is kept and a retry doesn't save it twice"
    with scenarios {
  with_server(() => {
    session = Session()
    first = simulate(() => upload_once(session))
    if first.end is :status(201) {
      expect session.engineer.get("/recordings/{first.text_at("id")}/raw").bytes() == "riff".bytes
    }

    id = upload_once(session).text_at("id")
    expect session.engineer.get("/recordings/{id}/raw").bytes() == "riff".bytes
    expect session.engineer.get("{session.backing}/recordings").int_at("items.size") == 1

    scenarios.power_loss()
    since = scenarios.checkpoint()
    scenarios.start([])
    saved: List<Text> = ["data/checksums/{id}", "data/recordings/{id}"]
    left = recordings_files().filter(path => not saved.has(path))
    expect recordings_files() == (saved + left).sorted()
    expect count_files_with("riff") == 1 + left.size

    // Only a try that got no clear answer may leave a file. It's whole, and the log names it.
    is_unclear = first.end is not :status(_) or first.contains(`"error":"unsure"`)
    expect left.size <= if is_unclear { 1 } else { 0 }
    for path in left {
      expect scenarios.read_file(path) == "riff"
      expect path.strip_prefix("data/recordings/") is some(name) and since.was_logged(name)
    }
  })
}

test "whatever fails while a song and its recording are deleted, a take that's left has its samples"
    with scenarios {
  with_server(() => {
    session = Session()
    (tubby, recording) = (session.engineer, session.record(0, "riff"))
    expect session.choose(session.song, "vocal", recording).status() == 201
    simulate(() => {
      _ = tubby.delete(session.song)
      _ = tubby.delete("/recordings/{recording}")
    })

    if tubby.get(session.song).status() != 404 {
      expect tubby.get("{session.song}/tracks/vocal/audio").bytes() == "riff".bytes
    }

    // The recording is whole, or a restart leaves nothing of it.
    scenarios.power_loss()
    scenarios.start([])
    if tubby.get("/recordings/{recording}").status() == 404 {
      expect count_files_with("riff") == 0
      expect scenarios.read_file_bytes("data/checksums/{recording}") is none
    } else {
      expect tubby.get("/recordings/{recording}/raw").bytes() == "riff".bytes
    }
  })
}

// A recording can't be deleted until what draws on it is, so making room can take any of these.
test "everything can be deleted once the disk is full" with scenarios {
  with_server(() => {
    session = Session()
    (first, retake) = (session.record(0, "aabb"), session.record(0, "xx"))
    backing_take = session.choose(session.backing, "bass", first).text_at("id")
    song_take = session.choose(session.song, "bass", first).text_at("id")
    punch_in = session.punch_in(song_take, retake).text_at("id")
    paths: List<Text> = [
      "/deliveries/{deliver(session.engineer, session.song).text_at("id")}",
      "/takes/{song_take}/punch-ins/{punch_in}",
      "/recordings/{retake}",
      "/takes/{backing_take}",
      session.song,
      "/recordings/{first}",
      session.backing,
    ]

    // Recordings come twice, and a route that's added later has to be listed too.
    expect scenarios.served_routes().count(((method, _)) => method == "DELETE") == paths.size - 1

    // Each gets its turn at being the first to meet the full disk.
    full_at = each(0..7)
    for i, path in paths {
      if i == full_at { fill_disk() }
      expect session.engineer.delete(path).status() == 204
    }
  })
}
