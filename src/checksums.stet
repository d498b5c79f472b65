// A checksum for each block of a recording. Its sha256 only vouches for the whole file, and a track
// may need just a second of it.
import crc

pub const block_size = 16_384

// Takes a file in chunks of any size.
pub type Checksums { finished: List<u8> = [], current: u32 = 0, filled: Size = 0 }
  where filled < block_size

pub fn Checksums.new() -> Checksums { Checksums {} }

pub fn Checksums.add(edit self, chunk: [u8]) {
  var at = 0
  while at < chunk.size {
    part = chunk[at..].first_items(block_size - @filled)
    at += part.size
    @current = crc.crc32c(@current, part)
    @filled = (@filled + part.size) % block_size
    if @filled == 0 { @finished.put_le32(replace(edit @current, 0)) }
  }
}

// Four bytes for each block. The last block may be short.
pub fn Checksums.into_bytes(take self) -> List<u8> {
  if @filled > 0 { @finished.put_le32(@current) }
  take @finished
}

// Where the checksum is, among those bytes, of the block that begins at byte `start` of the file.
pub fn place_of(start: Size) -> Size { start / block_size * 4 }

// Whether `blocks` have the checksums that `sums` begins with.
pub fn match_blocks(sums: [u8], blocks: [u8]) -> Bool {
  for start in 0..blocks.size by block_size {
    block = blocks[start..].first_items(block_size)
    if sums.le32(place_of(start)) != crc.crc32c(0, block) { return false }
  }

  true
}
