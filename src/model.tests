// Compares the whole server with a model that paints each track one sample at a time. The model is
// written from the spec, and calls nothing of the server's.
import sim
import server/scenarios
import ./main { with_server }
import ./songs { new_song }
import ./takes { Session }

type Small = Int where 0 <= it <= 5
type Where = backing | first_song | second_song
type Instrument = bass | vocal

// A step that names a take picks it from those that are left.
type Step =
  | lay(place: Where, track: Instrument, rank: Small, from: Small, extra: Small)
  | punch(pick: Small, skip: Small, extra: Small)
  | rerank(pick: Small, rank: Small)
  | remove(pick: Small)

// A sample is three bytes: its recording's number, its index in that recording, and 255.
data Laid {
  id: Text,
  place: Where,
  track: Instrument,
  rank: Int,
  from: Int,
  samples: List<[u8; 3]>,
}

data Model { session: Session, paths: List<Text>, takes: List<Laid> = [], recorded: Int = 0 }

fn Model.record(edit self, from: Int, size: Int) -> (Text, List<[u8; 3]>) {
  @recorded += 1
  samples = List.filled_by(size, i => [u8(@recorded), u8(i), u8(255)])
  (@session.record(from, samples.flat_map(sample => copy sample[..])), samples)
}

fn Model.is_tied(self, laid: Laid) -> Bool {
  @takes.any(
    other => other.id != laid.id
      and (other.place, other.track, other.rank) == (laid.place, laid.track, laid.rank)
  )
}

fn Model.apply(edit self, step: Step) {
  match step {
    :lay(place, track, rank, from, extra) => {
      // The recording has a spare sample at its end, which the take leaves out.
      (recording, samples) = @record(from, extra + 2)
      laid = Laid { id: "", place, track, rank: rank + 1, from, samples: samples[..extra + 1] }
      reply = @session.choose(@paths[Int(place)], track.name, recording, [
        ("rank", laid.rank),
        ("to", from + extra + 1),
      ])
      expect reply.status() == if @is_tied(laid) { 409 } else { 201 }
      if not @is_tied(laid) { @takes.push(Laid { ..laid, id: reply.text_at("id") }) }
    }
    :punch(pick, skip, extra) => if not @takes.is_empty() {
      // The singer starts with the take, and is only punched in after `skip` samples.
      at = pick % @takes.size
      from = @takes[at].from
      (recording, samples) = @record(from, skip + extra + 1)
      fits = samples.size <= @takes[at].samples.size
      reply = @session.punch_in(@takes[at].id, recording, [("from", from + skip)])
      expect reply.status() == if fits { 201 } else { 400 }
      if fits {
        for i in skip..samples.size { @takes[at].samples[i] = samples[i] }
      }
    }
    :rerank(pick, rank) => if not @takes.is_empty() {
      at = pick % @takes.size
      moved = Laid { ..@takes[at], rank: rank + 1 }
      reply = @session.engineer.put("/takes/{moved.id}/rank", "\{\"rank\":{moved.rank}}")
      expect reply.status() == if @is_tied(moved) { 409 } else { 200 }
      if not @is_tied(moved) { @takes[at] = moved }
    }
    :remove(pick) => if not @takes.is_empty() {
      removed = @takes.remove(pick % @takes.size)
      expect @session.engineer.delete("/takes/{removed.id}").status() == 204
    }
  }
}

// Returns none if there's no such track.
fn Model.paint(self, place: Where, track: Instrument) -> List<u8>? {
  heard = @takes.filter(laid => laid.place == place or laid.place == :backing)
  if not heard.any(laid => laid.track == track) { return none }
  var samples = List.filled(try heard.map(laid => laid.from + laid.samples.size).max(), [u8(0); 3])
  for layer in [Where.backing, place] {
    for rank in 1..=6 {
      for laid in heard.filter(it => (it.place, it.track, it.rank) == (layer, track, rank)) {
        for i, sample in laid.samples { samples[laid.from + i] = sample }
      }
    }
  }

  samples.flat_map(sample => copy sample[..])
}

// Rebuilds a track from its list of sources and the original recordings.
fn Model.follow_sources(self, path: Str) -> List<u8> {
  listed = @session.engineer.get("{path}/sources")
  var bytes = List<u8>()
  for i in 0..listed.int_at("segments.size") {
    size = 3 * (listed.int_at("segments.{i}.to") - listed.int_at("segments.{i}.from"))
    source = "segments.{i}.source"
    if listed.json_at(source) == "null" {
      bytes.grow_by(size, 0)
    } else {
      original = @session.engineer.get("/recordings/{listed.text_at("{source}.recording")}/raw")
      bytes.extend(original.bytes()[3 * listed.int_at("{source}.offset")..][..size])
    }
  }

  bytes
}

fn Model.compare(self, place: Where, track: Instrument) {
  path = "{@paths[Int(place)]}/tracks/{track.name}"
  whole = @session.engineer.get("{path}/audio")
  expected = @paint(place, track) else {
    expect whole.status() == 404
    return
  }

  expect whole.bytes() == expected
  expect @follow_sources(path) == expected
  from = Sim.below(expected.size / 3)
  to = from + 1 + Sim.below(expected.size / 3 - from)
  expect @session.engineer.get("{path}/audio?from={from}&to={to}").bytes()
    == expected[3 * from..3 * to]
}

test "every track is what the model paints" (steps: [Step; 16]) with scenarios {
  set_time_limit(5m)
  with_server(() => {
    session = Session(format: `{"sample_rate":48000,"encoding":"s24le"}`)
    second_song = "/songs/{new_song(session.engineer, session.riddim)}"
    var model = Model { session, paths: [session.backing, session.song, second_song] }
    for step in steps { model.apply(step) }

    // Whatever the server lets go of, no track may miss it.
    recordings = session.engineer.get("{session.backing}/recordings")
    for i in 0..recordings.int_at("items.size") {
      deleted = session.engineer.delete("/recordings/{recordings.text_at("items.{i}.id")}")
      expect deleted.status() is 204 | 409
    }

    for place in Where.all {
      for track in Instrument.all { model.compare(place, track) }
    }
  })
}
