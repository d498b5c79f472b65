// A recording whose files a test is going to damage.
import server/scenarios
import ./requests { send_samples }
import ./session { Session }

// A recording that's the whole of a song's bass track. `downloads` are the two ways to fetch it.
pub data Stored { session: Session, id: Text, samples: List<u8>, downloads: List<Text> }

pub fn Stored.new(size: Size) -> Stored {
  (session, pattern) = (Session(), List.filled_by(251, i => u8(i)))
  samples = copy pattern.repeat(size.ceil_div(251))[..size]
  id = session.record(0, samples)
  expect session.choose(session.song, "bass", id).status() == 201
  downloads: List<Text> = ["/recordings/{id}/raw", "{session.song}/tracks/bass/audio"]
  Stored { session, id, samples, downloads }
}

pub fn Stored.file(self) -> Text { "data/recordings/{@id}" }
pub fn Stored.sums_file(self) -> Text { "data/checksums/{@id}" }

pub fn Stored.expect_range(self, first: Size, upto: Size) {
  client = @session.engineer.with_header("range", "bytes={first}-{upto - 1}")
  for path in @downloads { expect client.get(path).bytes() == @samples[first..upto] }
}

pub fn Stored.expect_refused(self) {
  for path in @downloads {
    reply = @session.engineer.get(path)
    expect reply.status() == 500 and reply.text_at("error") == "damaged"
  }

  @expect_repeat_refused()
}

pub fn Stored.expect_repeat_refused(self) {
  since = scenarios.checkpoint()
  reply = send_samples(@session.engineer, @session.riddim, 0, @samples)
  expect reply.status() == 409 and reply.text_at("error") == "damaged"
  expect since.was_logged("recording {@id} is damaged")
}
