// The header that turns raw samples into a WAV file.
import ./samples { Format }

// The bytes that go before `data_size` bytes of samples. If that size is odd, a zero byte has to
// follow them too. Returns none if the file would be too large for WAV's 32-bit sizes.
pub fn header(format: Format, data_size: Size) -> List<u8>? {
  claim (result is none) == (header_size(format) - 8 + data_size + data_size % 2 >= 1 << 32)
  claim if result is some(bytes) { describes(bytes, format, data_size) }

  is_float = format.encoding.is_float
  var chunks = copy "WAVEfmt ".bytes
  chunks.put_le32(if is_float { 18 } else { 16 })
  chunks.put_le16(if is_float { 3 } else { 1 })
  chunks.put_le16(u16(format.channels))
  chunks.put_le32(u32(format.sample_rate))
  chunks.put_le32(u32(format.sample_rate * format.sample_size()))
  chunks.put_le16(u16(format.sample_size()))
  chunks.put_le16(u16(format.encoding.bytes * 8))

  // Any format but integers needs an empty extension, and a chunk that counts the samples.
  if is_float {
    chunks.put_le16(0)
    chunks.extend("fact")
    chunks.put_le32(4)
    chunks.put_le32(try u32.of(data_size / format.sample_size()))
  }

  chunks.extend("data")
  chunks.put_le32(try u32.of(data_size))
  riff_size = try u32.of(chunks.size + data_size + data_size % 2)
  concat(["RIFF", riff_size.le_bytes(), chunks])
}

spec fn header_size(format: Format) -> Int {
  if format.encoding is :f32le { 58 } else { 44 }
}

// What a reader finds at each field's place.
spec fn describes(bytes: [u8], format: Format, data_size: Int) -> Bool {
  bits = samples.bits_of(format.encoding)
  width = bits / 8 * format.channels
  end = header_size(format)
  bytes.size == end
    and appears_at(bytes, "RIFF", 0)
    and little_endian(bytes[4..8]) == end - 8 + data_size + data_size % 2
    and appears_at(bytes, "WAVEfmt ", 8)
    and little_endian(bytes[16..20]) == (if format.encoding is :f32le { 18 } else { 16 })
    and little_endian(bytes[20..22]) == (if format.encoding is :f32le { 3 } else { 1 })
    and little_endian(bytes[22..24]) == format.channels
    and little_endian(bytes[24..28]) == format.sample_rate
    and little_endian(bytes[28..32]) == format.sample_rate * width
    and little_endian(bytes[32..34]) == width
    and little_endian(bytes[34..36]) == bits
    and appears_at(bytes, "data", end - 8)
    and little_endian(bytes[end - 4..]) == data_size
}
