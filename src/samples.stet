// How samples are laid out in a raw file.
import json { Json }

// These are all little-endian, and in each of them silence is a run of zero bytes.
pub table Encoding | bytes: Int | is_float: Bool {
  s16le            | 2          | false
  s24le            | 3          | false
  s32le            | 4          | false
  f32le            | 4          | true
}

pub type SampleRate = Int where 8_000 <= it <= 768_000
pub type Channels = Int where 1 <= it <= 2

pub data Format is Json { sample_rate: SampleRate, encoding: Encoding, channels: Channels = 1 }

// The bytes in one sample. A stereo sample has both channels, left and then right.
pub fn Format.sample_size(self) -> Int {
  // The claims about tracks use this function too, so they wouldn't notice a slip in the table.
  claim result * 8 == bits_of(@encoding) * @channels

  @encoding.bytes * @channels
}

pub spec fn bits_of(encoding: Encoding) -> Int {
  match encoding {
    :s16le => 16
    :s24le => 24
    :s32le | :f32le => 32
  }
}

expect Format { sample_rate: 48_000, encoding: :s24le, channels: 2 }.sample_size() == 6

// A WAV or an AIFF file is known by this many of its first bytes.
pub const signature_size = 12

// Whether these bytes begin as a WAV or an AIFF file does. Other containers aren't recognized.
pub fn has_header(bytes: [u8]) -> Bool {
  if bytes.size < signature_size { return false }
  (outer, kind) = (bytes[..4], bytes[8..12])
  is_wav = (outer == "RIFF" or outer == "RF64" or outer == "BW64") and kind == "WAVE"
  is_aiff = outer == "FORM" and (kind == "AIFF" or kind == "AIFC")
  is_wav or is_aiff
}
