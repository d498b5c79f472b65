// A claim can't see the calls of a callback, so code that writes a download's bytes goes through
// here, and says where in its input they come from.
import error
import tasks

pub inline fn pass_on(_at: Size, bytes: [u8], add: fn([u8]) fails error.Error) { add(bytes) }

// Call this for each chunk that's only read to check it, so that other requests get their turns.
pub fn give_way() {
  if not tasks.yield_now() {
    fail error.stopped("it was stopped while checking a recording")
  }
}

// The bytes that have been passed on so far, starting at `from`, end at `at`.
pub spec fn has_reached(from: Int, at: Int) -> Bool {
  (not pass_on called and at == from)
    or (last pass_on(start, bytes, _) returned _ and at == start + bytes.size)
}
