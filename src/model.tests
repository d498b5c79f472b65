// Compares the whole server with a model that paints each track one sample at a time. The model is
// written from the spec, and calls nothing of the server's.
import codec
import json
import sha256
import sim
import server/scenarios { Reply }
import ./helpers/disk { flip_byte, recordings_files }
import ./helpers/replies { deleted_by, refusal, unpack }
import ./helpers/requests { clear, deliver, new_song }
import ./helpers/session { Session }
import ./main { with_server }

type Small = Int where 0 <= it <= 5
type Where = backing | first_song | second_song
type Instrument = bass | vocal

table Coding | bits: Int | wav_tag: Int {
  s16le      | 16        | 1
  s24le      | 24        | 1
  s32le      | 32        | 1
  f32le      | 32        | 3
}

data Sound { coding: Coding, is_stereo: Bool, is_fast: Bool }

fn Sound.channels(self) -> Int {
  if @is_stereo { 2 } else { 1 }
}

fn Sound.rate(self) -> Int {
  if @is_fast { 96_000 } else { 44_100 }
}

fn Sound.width(self) -> Int { @coding.bits / 8 * @channels() }

fn Sound.json(self) -> Text {
  json.object()
    .put("sample_rate", @rate())
    .put("encoding", @coding.name)
    .put("channels", @channels())
    .finish()
}

// A step that names a take, a punch-in, a tape or a delivery picks it from those that are left.
type Step =
  | lay(place: Where, track: Instrument, rank: Small, from: Small, extra: Small)
  | reuse(place: Where, track: Instrument, rank: Small, pick: Small)
  | punch(pick: Small, skip: Small, extra: Small)
  | unpunch(pick: Small, which: Small)
  | rerank(pick: Small, rank: Small)
  | remove(pick: Small)
  | start_song_again(is_first: Bool)
  | erase(pick: Small)
  | deliver(is_first: Bool)
  | withdraw(pick: Small)
  | clear_out(is_first: Bool)
  | power_cut

data Tape { id: Text, from: Int, bytes: List<u8> }

// A take or a punch-in, which plays its tape from `from` to `to` on the timeline.
data Part { id: Text, tape: Tape, from: Int, to: Int }
data Laid { place: Where, track: Instrument, rank: Int, base: Part, punch_ins: List<Part> = [] }

fn Laid.plays(self, tape: Tape) -> Bool {
  @base.tape.id == tape.id or @punch_ins.any(part => part.tape.id == tape.id)
}

// `source` is as the list of sources should give it.
data Sample { bytes: List<u8>, source: Text }

// A song or a backing at one moment, and the path that serves it. `tracks` are in order of name.
data Painting { place: Where, path: Text, tracks: List<(Text, List<Sample>)> }

// Whether its sources name this take or tape.
fn Painting.names(self, id: Str) -> Bool {
  @tracks.any(((_, samples)) => samples.any(sample => sample.source.contains(id)))
}

// The same, for just the samples where `laid` lies.
fn Painting.names_over(self, laid: Laid, id: Str) -> Bool {
  @tracks.any(((name, samples)) => {
    name == laid.track.name
      and samples[laid.base.from..laid.base.to].any(sample => sample.source.contains(id))
  })
}

data Model {
  session: Session,
  sound: Sound,
  paths: List<Text>,
  takes: List<Laid> = [],
  tapes: List<Tape> = [],
  delivered: List<Painting> = [],
  recorded: Int = 0,
}

// A tape's bytes alternate between its number and a count. So no two samples are alike, and none is
// silent.
fn Model.record(edit self, from: Int, samples: Int) -> Tape {
  @recorded += 1
  bytes = List.filled_by(samples * @sound.width(), i => u8(if i % 2 == 0 { @recorded } else { i }))
  tape = Tape { id: @session.record(from, bytes), from, bytes }
  @tapes.push(tape)
  tape
}

fn Model.is_tied(self, laid: Laid) -> Bool {
  @takes.any(
    other => other.base.id != laid.base.id
      and (other.place, other.track, other.rank) == (laid.place, laid.track, laid.rank)
  )
}

fn Model.choose(edit self, place: Where, track: Instrument, rank: Int, base: Part) {
  var laid = Laid { place, track, rank, base }
  numbers = [("rank", rank), ("from", base.from), ("to", base.to)]
  reply = @session.choose(@paths[Int(place)], track.name, base.tape.id, numbers)
  expect reply.status() == if @is_tied(laid) { 409 } else { 201 }
  if @is_tied(laid) { return }
  laid.base.id = reply.text_at("id")
  @takes.push(laid)
}

// A tape is deleted if nothing draws on it, and otherwise stays as it was uploaded.
fn Model.erase(edit self, tape: Tape) {
  users = @takes.filter(laid => laid.plays(tape))
  (tubby, path) = (@session.engineer, "/recordings/{tape.id}")
  expect fields_in(tubby.get("{path}/takes"), "items", "id") == users.map(laid => copy laid.base.id)
  keepers = @delivered.filter(painting => painting.names(tape.id))
  expect fields_in(tubby.get("{path}/deliveries"), "items", "id").map(id => "/deliveries/{id}")
    == keepers.map(painting => painting.path)
  if users.is_empty() and keepers.is_empty() {
    expect tubby.delete(path).status() == 204
    expect tubby.get("{path}/raw").status() == 404
    @tapes.retain(other => other.id != tape.id)
  } else {
    expect tubby.delete(path).status() == 409
    @compare_file("{path}/raw", tape.bytes)
  }
}

// The song's takes that its sources don't name go, and so do their tapes if nothing else draws on
// them. Damage to a tape stops that just if it's heard in the place of one of those takes.
fn Model.clear_out(edit self, place: Where) {
  before = @painting(place)
  buried = @takes.filter(laid => laid.place == place and not before.names(laid.base.id))
  needed = @tapes.filter(tape => buried.any(laid => before.names_over(laid, tape.id)))
  for tape in needed {
    flip_byte(tape.id)
    expect refusal(clear(@session.engineer, before.path)) == "409 damaged"
    flip_byte(tape.id)
  }

  spoiled = @tapes.filter(tape => not needed.has(tape))
  for tape in spoiled { flip_byte(tape.id) }

  @takes.retain(laid => not buried.has(laid))
  freed = @tapes.filter(tape => {
    buried.any(laid => laid.plays(tape))
      and not @takes.any(laid => laid.plays(tape))
      and not @delivered.any(painting => painting.names(tape.id))
  })

  @tapes.retain(tape => not freed.has(tape))
  reply = clear(@session.engineer, before.path)
  expect deleted_by(reply) == (buried.map(laid => laid.base.id), freed.map(tape => tape.id))
  expect reply.text_at("version")
    == @session.engineer.get("{before.path}/tracks").text_at("version")
  expect recordings_files()
      .filter_map(path => path.strip_prefix("data/recordings/").map(id => copy id))
    == @tapes.map(tape => tape.id)

  for tape in spoiled.filter(tape => @tapes.has(tape)) { flip_byte(tape.id) }
  if not buried.is_empty() { @compare_tracks(before) }
}

fn Model.apply(edit self, step: Step) {
  match step {
    :lay(place, track, rank, from, extra) => {
      // The tape has spare samples at its ends, which the take leaves out.
      (start, to) = (from / 2, from + extra + 1)
      tape = @record(start, to + 1 - start)
      @choose(place, track, rank + 1, Part { id: "", tape, from, to })
    }
    :reuse(place, track, rank, pick) => if not @tapes.is_empty() {
      tape = @tapes[pick % @tapes.size]
      to = tape.from + tape.bytes.size / @sound.width()
      @choose(place, track, rank + 1, Part { id: "", tape, from: tape.from, to })
    }
    :punch(pick, skip, extra) => if not @takes.is_empty() {
      // The singer starts with the take, and is only punched in after `skip` samples.
      at = pick % @takes.size
      base = @takes[at].base
      tape = @record(base.from, skip + extra + 1)
      (from, to) = (base.from + skip, base.from + skip + extra + 1)
      reply = @session.punch_in(base.id, tape.id, [("from", from)])
      expect reply.status() == if to <= base.to { 201 } else { 400 }
      if to <= base.to {
        @takes[at].punch_ins.push(Part { id: reply.text_at("id"), tape, from, to })
      }
    }
    :unpunch(pick, which) => {
      punched = @takes.filter(laid => not laid.punch_ins.is_empty())
      if punched.is_empty() { return }
      Laid { base, punch_ins, .. } = punched[pick % punched.size]
      id = punch_ins[which % punch_ins.size].id
      expect @session.engineer.delete("/takes/{base.id}/punch-ins/{id}").status() == 204
      for edit laid in @takes { laid.punch_ins.retain(part => part.id != id) }
    }
    :rerank(pick, rank) => if not @takes.is_empty() {
      at = pick % @takes.size
      moved = Laid { ..@takes[at], rank: rank + 1 }
      reply = @session.engineer.put("/takes/{moved.base.id}/rank", "\{\"rank\":{moved.rank}}")
      expect reply.status() == if @is_tied(moved) { 409 } else { 200 }
      if not @is_tied(moved) { @takes[at] = moved }
    }
    :remove(pick) => if not @takes.is_empty() {
      removed = @takes.remove(pick % @takes.size)
      expect @session.engineer.delete("/takes/{removed.base.id}").status() == 204
    }
    :start_song_again(is_first) => {
      place: Where = if is_first { :first_song } else { :second_song }
      is_held = @delivered.any(painting => painting.place == place)
      expect @session.engineer.delete(@paths[Int(place)]).status()
        == if is_held { 409 } else { 204 }
      if is_held { return }
      @takes.retain(laid => laid.place != place)
      @paths[Int(place)] = "/songs/{new_song(@session.engineer, @session.riddim)}"
    }
    :erase(pick) => if not @tapes.is_empty() { @erase(@tapes[pick % @tapes.size]) }
    :deliver(is_first) => {
      painting = @painting(if is_first { :first_song } else { :second_song })
      reply = deliver(@session.engineer, painting.path)
      expect reply.status() == if painting.tracks.is_empty() { 409 } else { 201 }
      if reply.status() == 201 {
        @delivered.push(Painting { ..painting, path: "/deliveries/{reply.text_at("id")}" })
      }
    }
    :withdraw(pick) => if not @delivered.is_empty() {
      removed = @delivered.remove(pick % @delivered.size)
      expect @session.engineer.delete(removed.path).status() == 204
    }
    :clear_out(is_first) => @clear_out(if is_first { :first_song } else { :second_song })
    :power_cut => {
      scenarios.power_loss()
      scenarios.start([])
    }
  }
}

fn source(take_id: Str, punch_in: Str, recording: Str, hash: Str, offset: Int) -> Text {
  "take {take_id}, punch-in {punch_in}, recording {recording}, sha256 {hash}, offset {offset}"
}

fn Model.paint_part(self, edit samples: [Sample], laid: Laid, part: Part) {
  punch_in = if part.id == laid.base.id { "null" } else { json.quote(part.id) }
  hash = codec.hex(sha256.sha256(part.tape.bytes))
  for at in part.from..part.to {
    offset = at - part.tape.from
    samples[at] = Sample {
      bytes: part.tape.bytes[offset * @sound.width()..][..@sound.width()],
      source: source(laid.base.id, punch_in, part.tape.id, hash, offset),
    }
  }
}

// Returns none if there's no such track.
fn Model.paint(self, place: Where, track: Instrument) -> List<Sample>? {
  heard = @takes.filter(laid => laid.place == place or laid.place == :backing)
  if not heard.any(laid => laid.track == track) { return none }
  silence = Sample { bytes: List.filled(@sound.width(), u8(0)), source: "silence" }
  var samples = List.filled(try heard.map(laid => laid.base.to).max(), silence)
  for layer in [Where.backing, place] {
    for rank in 1..=6 {
      for laid in heard.filter(it => (it.place, it.track, it.rank) == (layer, track, rank)) {
        @paint_part(edit samples, laid, laid.base)
        for punch_in in laid.punch_ins { @paint_part(edit samples, laid, punch_in) }
      }
    }
  }

  samples
}

fn Model.painting(self, place: Where) -> Painting {
  tracks: List<(Text, List<Sample>)> =
    Instrument.all.filter_map(track => ("{track.name}", try @paint(place, track)))
  Painting { place, path: @paths[Int(place)], tracks }
}

// What a list of sources says of each sample, from sample `from` on.
fn sources_in(listed: Reply, from: Int) -> List<Text> {
  var sources = List<Text>()
  for i in 0..listed.int_at("segments.size") {
    expect listed.int_at("segments.{i}.from") == from + sources.size
    path = "segments.{i}.source"
    for step in 0..listed.int_at("segments.{i}.to") - listed.int_at("segments.{i}.from") {
      sources.push(
        if listed.json_at(path) == "null" {
          "silence"
        } else {
          source(
            listed.text_at("{path}.take"),
            listed.json_at("{path}.punch_in"),
            listed.text_at("{path}.recording"),
            listed.text_at("{path}.sha256"),
            listed.int_at("{path}.offset") + step,
          )
        }
      )
    }
  }

  sources
}

fn riff_chunk(name: Str, body: [u8]) -> List<u8> {
  concat([name, u32(body.size).le_bytes(), body, List.filled(body.size % 2, u8(0))])
}

fn Sound.wav(self, bytes: [u8]) -> List<u8> {
  format = concat([
    u16(@coding.wav_tag).le_bytes(),
    u16(@channels()).le_bytes(),
    u32(@rate()).le_bytes(),
    u32(@rate() * @width()).le_bytes(),
    u16(@width()).le_bytes(),
    u16(@coding.bits).le_bytes(),
  ])

  described = if @coding is :f32le {
    riff_chunk("fmt ", concat([format, u16(0).le_bytes()]))
      + riff_chunk("fact", u32(bytes.size / @width()).le_bytes())
  } else {
    riff_chunk("fmt ", format)
  }

  riff_chunk("RIFF", concat(["WAVE", described, riff_chunk("data", bytes)]))
}

// Any range within `0..size` that isn't empty.
fn any_range(size: Int) -> (Int, Int) {
  from = Sim.below(size)
  (from, from + 1 + Sim.below(size - from))
}

// Fetches a file whole, and then a range of its bytes.
fn Model.compare_file(self, path: Str, expected: [u8]) {
  whole = @session.engineer.get(path)
  expect whole.status() == 200 and whole.bytes() == expected
  (first, upto) = any_range(expected.size)
  part = @session.engineer.with_header("range", "bytes={first}-{upto - 1}").get(path)
  expect part.status() == 206 and part.bytes() == expected[first..upto]
}

fn Model.compare_window(self, path: Str, query: Str, from: Int, samples: [Sample]) {
  bytes = samples.flat_map(sample => copy sample.bytes)
  @compare_file("{path}/audio?{query}", bytes)
  @compare_file("{path}/audio?container=wav&{query}", @sound.wav(bytes))
  expect sources_in(@session.engineer.get("{path}/sources?{query}"), from)
    == samples.map(sample => copy sample.source)
}

fn Model.compare_tracks(self, painting: Painting) {
  listed = @session.engineer.get("{painting.path}/tracks")
  for track in Instrument.all {
    path = "{painting.path}/tracks/{track.name}"
    (_, samples) = painting.tracks.first_where(((name, _)) => name == track.name) else {
      expect @session.engineer.get("{path}/audio").status() == 404
      continue
    }

    expect listed.int_at("samples") == samples.size and listed.json_at("format") == @sound.json()
    @compare_window(path, "", 0, samples)
    (from, to) = any_range(samples.size)
    @compare_window(path, "from={from}&to={to}", from, samples[from..to])
  }
}

fn Model.compare_bundle(self, painting: Painting) {
  (tubby, path) = (@session.engineer, "{painting.path}/bundle")
  archive = tubby.get(path).bytes()
  var expected = List<(Text, List<u8>)>()
  for (name, samples) in painting.tracks {
    expected.push(("{name}.wav", @sound.wav(samples.flat_map(sample => sample.bytes))))
    sources = tubby.get("{painting.path}/tracks/{name}/sources")
    expected.push(("{name}.sources.json", sources.bytes()))
  }

  expect unpack(archive).map(file => (file.name, file.bytes)) == expected
  @compare_file(path, archive)
}

// One field of each item of a list.
fn fields_in(reply: Reply, list: Str, field: Str) -> List<Text> {
  List.filled_by(reply.int_at("{list}.size"), i => reply.text_at("{list}.{i}.{field}"))
}

// This sees a stray change even to a take that's buried, or that a later step removes.
fn Model.compare_takes(self, place: Where) {
  listed = @session.engineer.get("{@paths[Int(place)]}/takes")
  own = @takes.filter(laid => laid.place == place)
  expect fields_in(listed, "items", "id") == own.map(laid => copy laid.base.id)
  for i, laid in own {
    expect listed.int_at("items.{i}.rank") == laid.rank
    expect fields_in(listed, "items.{i}.punch_ins", "id")
      == laid.punch_ins.map(part => copy part.id)
  }
}

fn play(sound: Sound, steps: [Step]) {
  with_server(() => {
    session = Session(format: sound.json())
    second_song = "/songs/{new_song(session.engineer, session.riddim)}"
    var model = Model { session, sound, paths: [session.backing, session.song, second_song] }
    for step in steps {
      model.apply(step)
      for place in Where.all { model.compare_takes(place) }
    }

    // Whatever the server lets go of, no track may miss it.
    for tape in copy model.tapes { model.erase(tape) }
    for place in Where.all { model.compare_tracks(model.painting(place)) }

    // Nor may a delivery, even once every take has gone.
    while not model.takes.is_empty() { model.apply(:remove(pick: 0)) }
    for tape in copy model.tapes { model.erase(tape) }
    for painting in model.delivered {
      model.compare_tracks(painting)
      model.compare_bundle(painting)
    }
  })
}

test "every track is what the model paints" (sound: Sound, steps: [Step; 44]) with scenarios {
  set_time_limit(5m)
  play(sound, steps)
}

// Generated steps seldom pile this much on one track.
test "a busy track is what the model paints, in every format" with scenarios {
  sound = Sound { coding: each(Coding.all), is_stereo: each(false, true), is_fast: false }
  play(sound, [
    :lay(place: :backing, track: :bass, rank: 1, from: 2, extra: 5),
    :punch(pick: 0, skip: 0, extra: 1),
    :punch(pick: 0, skip: 1, extra: 3),
    :punch(pick: 0, skip: 2, extra: 0),
    :punch(pick: 0, skip: 4, extra: 0),
    :deliver(is_first: true),
    :unpunch(pick: 0, which: 0),
    :lay(place: :backing, track: :bass, rank: 0, from: 5, extra: 5),
    :lay(place: :first_song, track: :bass, rank: 0, from: 5, extra: 0),
    :reuse(place: :second_song, track: :vocal, rank: 0, pick: 1),
    :lay(place: :first_song, track: :vocal, rank: 0, from: 1, extra: 2),
    :deliver(is_first: true),
    :erase(pick: 1),
    :start_song_again(is_first: false),
    :power_cut,
  ])
}

// Nor do they often bury a take, so these lay takes in one song, and then clear it out.
test "a crowded song is cleared out as the model says" (
  passes: [(Instrument, Small, Small, Small); 8],
  steps: [Step; 10],
) with scenarios {
  set_time_limit(5m)
  crowd: List<Step> = passes[..].map(
    ((track, rank, from, extra)) => :lay(place: :first_song, track, rank, from: from / 2, extra)
  )

  play(
    Sound { coding: :s16le, is_stereo: false, is_fast: false },
    crowd + steps + [:clear_out(is_first: true)],
  )
}
