// A studio session, which most tests begin with.
import json
import server/scenarios { Reply, TestClient }
import ./people { hire }
import ./requests { new_riddim, new_song, record, two_byte_samples }

// An engineer, and a riddim with one song. `backing` and `song` are paths.
pub data Session { engineer: TestClient, riddim: Text, backing: Text, song: Text }

pub fn Session.new(format: Str = two_byte_samples) -> Session {
  engineer = hire("tubby", :engineer)
  riddim = new_riddim(engineer, format)
  Session {
    engineer,
    riddim,
    backing: "/riddims/{riddim}",
    song: "/songs/{new_song(engineer, riddim)}",
  }
}

pub fn Session.record(self, from: Int, samples: [u8]) -> Text {
  record(@engineer, @riddim, from, samples)
}

// `numbers` are the optional fields: rank, from and to.
pub fn Session.choose(
  self,
  layer: Str,
  track: Str,
  recording: Str,
  numbers: [(Str, Int)] = [],
) -> Reply {
  var body = json.object().put("track", track).put("recording", recording)
  for (name, number) in numbers { body = body.put(name, number) }
  @engineer.post("{layer}/takes", body.finish())
}

pub fn Session.punch_in(self, take_id: Str, recording: Str, numbers: [(Str, Int)] = []) -> Reply {
  var body = json.object().put("recording", recording)
  for (name, number) in numbers { body = body.put(name, number) }
  @engineer.post("/takes/{take_id}/punch-ins", body.finish())
}

// Begins an upload of `size` bytes at 0, on the connection "upload". `send_more` sends its body.
pub fn begin_upload(session: Session, size: Size) {
  headers = session.engineer.headers.map(((name, value)) => "{name}: {value}\r\n").join("")
  line = "POST {session.backing}/recordings?name=raw&from=0 HTTP/1.1"
  expect send_more("{line}\r\nhost: 127.0.0.1\r\n{headers}content-length: {size}\r\n\r\n") == ""
}

// Returns all that the server sends in reply, from the status line on.
pub fn send_more(bytes: [u8]) -> Text {
  scenarios.write_bytes("upload", bytes, 200ms).bytes().utf8_lossy()
}
