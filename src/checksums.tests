type Cut = Int where 0 <= it <= 3 * block_size + 1

fn noise(size: Size) -> List<u8> { List.filled_by(size, i => u8(i % 251)) }

fn sums_of(chunks: [[u8]]) -> List<u8> {
  var sums = Checksums()
  for chunk in chunks { sums.add(chunk) }
  sums.into_bytes()
}

// These are on the disk, so they can't change. It's the usual check value for CRC-32C.
expect sums_of(["123456789".bytes]) == [0x83, 0x92, 0x06, 0xe3]
expect sums_of([noise(16_384)]).size == 4 and sums_of([noise(16_385)]).size == 8

test "a file's checksums don't depend on how it arrives" (size: Cut, cut: Cut) {
  (file, at) = (noise(size), min(cut, size))
  sums = sums_of([file[..at], file[at..]])
  expect sums == sums_of([file]) and match_blocks(sums, file)
}

test "any changed byte is noticed" (at: Cut, flipped: u8) {
  var file = noise(3 * block_size + 2)
  sums = sums_of([file])
  file[at] ^= flipped
  expect match_blocks(sums, file) == (flipped == 0)
}

test "a block that has no checksum doesn't match" {
  file = noise(block_size + 1)
  expect not match_blocks(sums_of([file])[..4], file)
}
