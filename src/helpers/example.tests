// A session that already has a song with a backing, a take and a punch-in.
import server/scenarios { TestClient }
import ./replies { deleted_by, drawn }
import ./requests { clear, deliver }
import ./session { Session }

// The song in README.md's example, with the ids of its takes and of its vocal's recordings.
pub data Example {
  session: Session,
  tubby: TestClient,
  song: Text,
  vocal: Text,
  fix: Text,
  bass_take: Text,
  vocal_take: Text,
  punch_in: Text,
}

pub fn Example.new() -> Example {
  session = Session()
  made = session.engineer.post("{session.backing}/songs", `{"name":"Bam Bam"}`)
  song = "/songs/{made.text_at("id")}"
  bass = session.record(0, "b1b2b3b4b5b6")
  (vocal, fix) = (session.record(1, "v1v2v3v4"), session.record(2, "XX"))
  bass_take = session.choose(session.backing, "bass", bass).text_at("id")
  vocal_take = session.choose(song, "vocal", vocal).text_at("id")
  punch_in = session.punch_in(vocal_take, fix).text_at("id")
  Example { session, tubby: session.engineer, song, vocal, fix, bass_take, vocal_take, punch_in }
}

// Returns the new delivery's path.
pub fn Example.deliver(self) -> Text { "/deliveries/{deliver(@tubby, @song).text_at("id")}" }

// The song's version, in quotes.
pub fn Example.tag(self) -> Text { @tubby.get("{@song}/tracks").json_at("version") }

pub fn Example.delete_punch_in(self) {
  expect @tubby.delete("/takes/{@vocal_take}/punch-ins/{@punch_in}").status() == 204
}

// Replaces the bass with a longer one, adds drums, and takes the punch-in out.
pub fn Example.rework(self) {
  for (track, samples) in [("bass", "B1B2B3B4B5B6B7B8"), ("drums", "d1")] {
    expect @session.choose(@session.backing, track, @session.record(0, samples)).status() == 201
  }

  expect @tubby.delete("/takes/{@bass_take}").status() == 204
  @delete_punch_in()
  expect @hear("vocal") == "..v1v2v3v4......"
}

// Returns the ids of the new take and its recording.
pub fn Example.overdub(self, track: Str, from: Int, samples: Str) -> (Text, Text) {
  @session.lay(@song, track, from, samples)
}

pub fn Example.bury_vocal(self) { _ = @overdub("vocal", 1, "w1w2w3w4") }

// What should go once the first vocal take is buried.
pub fn Example.first_vocal(self) -> (List<Text>, List<Text>) { ([@vocal_take], [@vocal, @fix]) }

pub fn Example.clear(self) -> (List<Text>, List<Text>) { deleted_by(clear(@tubby, @song)) }
pub fn Example.hear(self, track: Str) -> Text { drawn(@tubby.get("{@song}/tracks/{track}/audio")) }
