// Requests that many tests make.
import json
import server/scenarios { Reply, TestClient }

pub const sleng_teng = `{"name":"Sleng Teng","format":{"sample_rate":48000,"encoding":"s24le"}}`

pub const two_byte_samples = `{"sample_rate":48000,"encoding":"s16le"}`

pub fn new_riddim(engineer: TestClient, format: Str = two_byte_samples) -> Text {
  engineer.post("/riddims", `{"name":"Stalag","format":` + format + "}").text_at("id")
}

pub fn new_song(engineer: TestClient, riddim: Str) -> Text {
  engineer.post("/riddims/{riddim}/songs", `{"name":"Ring the Alarm"}`).text_at("id")
}

pub fn send_samples(engineer: TestClient, riddim: Str, from: Int, samples: [u8]) -> Reply {
  engineer.call_with_bytes("POST", "/riddims/{riddim}/recordings?name=raw&from={from}", samples)
}

// Uploads 16-bit samples, two characters to each, and returns the recording's id.
pub fn record(engineer: TestClient, riddim: Str, from: Int, samples: [u8]) -> Text {
  reply = send_samples(engineer, riddim, from, samples)
  expect reply.status() == 201
  reply.text_at("id")
}

pub fn deliver(client: TestClient, song: Str, name: Str = "Master") -> Reply {
  client.post("{song}/deliveries", json.object().put("name", name).finish())
}

pub fn clear(client: TestClient, song: Str) -> Reply { client.post("{song}/clear-out", "") }

// The start of a POST as it goes over the wire, for a test that writes the rest by itself.
pub fn raw_post(client: TestClient, target: Str) -> Text {
  headers = client.headers.map(((name, value)) => "{name}: {value}\r\n").join("")
  "POST {target} HTTP/1.1\r\nhost: 127.0.0.1\r\n{headers}"
}

// Each row is an If-Match, and whether it lets the current version through.
pub const conditions_on_version: List<(Text, Bool)> = [
  (`"NEW"`, true),
  (`"OLD", "NEW"`, true),
  (`"NEW","OLD"`, true),
  ("*", true),
  (`"OLD"`, false),
  (`"OLD", "other"`, false),
  (`W/"NEW"`, false),
  (`"NEWER"`, false),
  (`""`, false),
]
