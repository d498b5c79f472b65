// The header that turns raw samples into a WAV file.
import ./samples { Format }

// The bytes that go before `data_size` bytes of samples. If that size is odd, a zero byte has to
// follow them too. Returns none if the file would be too large for WAV's 32-bit sizes.
pub fn header(format: Format, data_size: Size) -> List<u8>? {
  is_float = format.encoding.is_float
  var chunks = copy "WAVEfmt ".bytes
  chunks.put_le32(if is_float { 18 } else { 16 })
  chunks.put_le16(if is_float { 3 } else { 1 })
  chunks.put_le16(u16(format.channels))
  chunks.put_le32(u32(format.sample_rate))
  chunks.put_le32(u32(format.sample_rate * format.sample_size()))
  chunks.put_le16(u16(format.sample_size()))
  chunks.put_le16(u16(format.encoding.bytes * 8))

  // Any format but integers needs an empty extension, and a chunk that counts the samples.
  if is_float {
    chunks.put_le16(0)
    chunks.extend("fact")
    chunks.put_le32(4)
    chunks.put_le32(try u32.of(data_size / format.sample_size()))
  }

  chunks.extend("data")
  chunks.put_le32(try u32.of(data_size))
  riff_size = try u32.of(chunks.size + data_size + data_size % 2)
  concat(["RIFF", riff_size.le_bytes(), chunks])
}
