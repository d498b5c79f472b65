// A claim can't see the calls of a callback, so code that writes a download's bytes goes through
// here, and says where in its input they come from.
import error

pub inline fn pass_on(_at: Size, bytes: [u8], add: fn([u8]) fails error.Error) { add(bytes) }

// The bytes that have been passed on so far, starting at `from`, end at `at`.
pub spec fn has_reached(from: Int, at: Int) -> Bool {
  (not pass_on called and at == from)
    or (last pass_on(start, bytes, _) returned _ and at == start + bytes.size)
}
