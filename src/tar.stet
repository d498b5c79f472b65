// The ustar format. An archive is a header, the bytes and some padding for each file, and then
// `end_size` zeros.

const block_size = 512
pub const end_size = 2 * block_size

// A size and a time each have 11 octal digits, which is enough for 8 GiB and for the year 2242.
const number_limit = 1 << 33

// The bytes that go before an ordinary file.
pub fn header(name: Str, size: Size, modified: Moment) -> List<u8> {
  require name.size < 100 and size < number_limit and 0 <= modified.seconds() < number_limit

  front = concat([
    name,
    zeros(100 - name.size),
    octal(0o644, 7),
    octal(0, 7),  // its owner
    octal(0, 7),  // its group
    octal(size, 11),
    octal(modified.seconds(), 11),
  ])

  back = concat(["0", zeros(100), "ustar", zeros(1), "00", zeros(247)])

  // The checksum counts its own field as spaces.
  checksum = concat([front, "        ", back]).sum(byte => Int(byte))
  concat([front, octal(checksum, 6), " ", back])
}

// How many zeros follow a file of `size` bytes.
pub fn padding(size: Size) -> Size { size.round_up(block_size) - size }

fn octal(number: Int, digits: Size) -> List<u8> { concat([number.to_radix(8, digits), zeros(1)]) }
fn zeros(count: Size) -> List<u8> { List.filled(count, u8(0)) }
