// Reporting a damaged recording, and what the writes that first read one for damage have in common.
import error
import tasks

const code = "damaged"

// What a download fails with. This logs it, since the library only logs some of a run of like
// failures.
pub fn report(id: Str, how: LogLine) -> error.Error {
  Log.line("recording {id} is damaged: {how}")
  error.new(500, "a recording is damaged", code: code)
}

// What a write fails with, when its read has. Damage becomes a 409, since the library would turn a
// write's 500 into "it may have been done". Any other failure stays as it is.
pub fn as_refusal(take failure: error.Error, take message: error.Sentence) -> error.Error {
  if failure.client_code() == code { error.conflict(message, code: code) } else { failure }
}

// Call this for each chunk that's only read to check it, so that other requests get their turns.
pub fn give_way() {
  if not tasks.yield_now() { fail check_was_stopped() }
}

pub fn check_was_stopped() -> error.Error {
  error.stopped("it was stopped while checking a recording")
}
