// A studio session, which most tests begin with.
import json
import server/scenarios { Reply, TestClient }
import ./people { hire }
import ./requests { new_riddim, new_song, raw_post, record, two_byte_samples }

// An engineer, and a riddim with one song. `backing` and `song` are paths.
pub data Session { engineer: TestClient, riddim: Text, backing: Text, song: Text }

pub fn Session.new(format: Str = two_byte_samples) -> Session {
  Session.of(hire("tubby", :engineer), format)
}

pub fn Session.of(engineer: TestClient, format: Str = two_byte_samples) -> Session {
  riddim = new_riddim(engineer, format)
  Session {
    engineer,
    riddim,
    backing: "/riddims/{riddim}",
    song: "/songs/{new_song(engineer, riddim)}",
  }
}

pub fn Session.record(self, from: Int, samples: [u8]) -> Text {
  record(@engineer, @riddim, from, samples)
}

// `numbers` are the optional fields: rank, from and to.
pub fn Session.choose(
  self,
  layer: Str,
  track: Str,
  recording: Str,
  numbers: [(Str, Int)] = [],
) -> Reply {
  var body = json.object().put("track", track).put("recording", recording)
  for (name, number) in numbers { body = body.put(name, number) }
  @engineer.post("{layer}/takes", body.finish())
}

pub fn Session.punch_in(self, take_id: Str, recording: Str, numbers: [(Str, Int)] = []) -> Reply {
  var body = json.object().put("recording", recording)
  for (name, number) in numbers { body = body.put(name, number) }
  @engineer.post("/takes/{take_id}/punch-ins", body.finish())
}

// Puts a new upload on top of a track, and returns the ids of its take and its recording.
pub fn Session.lay(self, layer: Str, track: Str, from: Int, samples: [u8]) -> (Text, Text) {
  recording = @record(from, samples)
  chosen = @choose(layer, track, recording)
  expect chosen.status() == 201
  (chosen.text_at("id"), recording)
}

// Begins an upload of `size` bytes at 0, on the connection "upload". `send_more` sends its body.
pub fn begin_upload(session: Session, size: Size) {
  head = raw_post(session.engineer, "{session.backing}/recordings?name=raw&from=0")
  expect send_more("{head}content-length: {size}\r\n\r\n") == ""
}

// Returns all that the server sends in reply, from the status line on.
pub fn send_more(bytes: [u8]) -> Text {
  scenarios.write_bytes("upload", bytes, 200ms).bytes().utf8_lossy()
}
