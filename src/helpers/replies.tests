// Reading what the server sends.
import json { Json }
import server/scenarios { Reply }

// The status and the error code, as in "409 in_use".
pub fn refusal(reply: Reply) -> Text { "{reply.status()} {reply.text_at("error")}" }

// The audio as text, with a dot for each zero byte.
pub fn drawn(reply: Reply) -> Text { reply.bytes().replace([0], ".").utf8_lossy() }

data Cleared is Json { version: Text, takes: List<Text>, recordings: List<Text> }

// The ids of the takes and of the recordings that a clear-out says it deleted.
pub fn deleted_by(reply: Reply) -> (List<Text>, List<Text>) {
  expect reply.status() == 200
  cleared = json.decode_strict<Cleared>(reply.body)
  (cleared.takes, cleared.recordings)
}

pub data Packed { name: Text, seconds: Int, bytes: List<u8> }

fn number_in(field: [u8]) -> Int {
  Int(field.cut(0).0.parse_digits(8) else panic("it isn't octal"))
}

// The files in an archive, which has to hold nothing else.
pub fn unpack(archive: [u8]) -> List<Packed> {
  var files = List<Packed>(), at = 0
  while archive[at] != 0 {
    (header, body) = (archive[at..][..512], archive[at + 512..])
    size = number_in(header[124..136])
    name = header.cut(0).0.utf8_lossy()
    files.push(Packed { name, seconds: number_in(header[136..148]), bytes: body[..size] })
    expect body[size..size.round_up(512)].all(byte => byte == 0)
    at += 512 + size.round_up(512)
  }

  expect archive[at..] == List.filled(1024, u8(0))
  files
}
