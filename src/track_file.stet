// A track as one file. It's only a list of pieces until it's sent, so it's never on the disk or in
// memory as a whole.
import error
import ./arrangement { Arrangement, clip_of, Origin }
import ./output { has_reached, pass_on }
import ./sample_files/reader
import ./samples { Format }
import ./source_list { Entry }
import ./state { State }
import ./timeline { Position, Segment, Source }
import ./wav

// `recorded` is a recording's file, from its byte `at` on.
type Content = zeros | given(List<u8>) | recorded(id: Text, at: Size)

data Piece { size: Size, content: Content } where if content is :given(bytes) { bytes.size == size }

pub type TrackFile { pieces: List<Piece>, pub readonly size: Size }
  claim @size == @bytes().size

// The samples of a track, or of the part between `from` and `to`, with nothing before or after.
pub fn TrackFile.raw(
  state: State,
  arrangement: Arrangement,
  track: Str,
  from: Position?,
  to: Position?,
) -> TrackFile {
  claim succeeds
    == (arrangement.takes.any(chosen => chosen.track == track)
      and (from else 0) < (to else arrangement.length) <= arrangement.length)

  claim if succeeds {
    result.size == ((to else arrangement.length) - (from else 0)) * arrangement.format.sample_size()
  }

  claim if succeeds {
    is_track(result.bytes(), state, arrangement, track, from else 0)
  }

  // No read runs off either end of a recording.
  claim if succeeds and arrangement.has_samples_in(state) {
    every byte in result.bytes() { is_in_file(byte, state) }
  }

  segments = arrangement.segments(track, from, to)
  var file = TrackFile { pieces: [], size: 0 }
  for done, segment in segments {
    invariant file.size
      == if done == 0 {
        0
      } else {
        (segments[done - 1].span.to - (from else 0)) * arrangement.format.sample_size()
      }

    // What's been laid out so far is right, and each segment carries on from where it ends.
    invariant is_track(file.bytes(), state, arrangement, track, from else 0)

    piece = Piece.of_segment(state, arrangement, segment)
    proof track_grows(file.bytes(), piece.bytes(), state, arrangement, track, from else 0, segment)
    file.append(piece)
  }

  proof track_is_in_files(file.bytes(), state, arrangement, track, from else 0)
  file
}

fn Piece.of_segment(state: State, arrangement: Arrangement, segment: Segment) -> Piece {
  claim is_segment(result.bytes(), state, arrangement, segment)

  Piece.of_samples(arrangement.origin(state, segment), segment.span.size(), arrangement.format)
}

// The samples that a list of sources names, with nothing before or after.
pub fn TrackFile.of_sources(entries: [Entry], format: Format) -> TrackFile {
  claim result.bytes() == entries.flat_map(entry => named_by(entry, format))

  var file = TrackFile { pieces: [], size: 0 }
  for done, entry in entries {
    invariant file.bytes() == entries[..done].flat_map(earlier => named_by(earlier, format))

    file.append(Piece.of_samples(entry.source, entry.to - entry.from, format))
  }

  file
}

fn Piece.of_samples(source: Origin?, count: Size, format: Format) -> Piece {
  sample_size = format.sample_size()
  content: Content = match source {
    some(origin) => :recorded(origin.recording_id, origin.offset * sample_size)
    none => :zeros
  }

  Piece { size: count * sample_size, content }
}

// All of a recording, which has `size` bytes.
pub fn TrackFile.of_recording(id: Str, size: Size) -> TrackFile {
  claim result.size == size
  claim every at, byte in result.bytes() { byte == :stored(id, at) }

  var file = TrackFile { pieces: [], size: 0 }
  file.append(Piece { size, content: :recorded(id, 0) })
  file
}

pub fn TrackFile.of_bytes(take bytes: List<u8>) -> TrackFile {
  claim result.bytes() == exactly(old bytes)

  var file = TrackFile { pieces: [], size: 0 }
  file.append(Piece { size: bytes.size, content: :given(bytes) })
  file
}

pub fn TrackFile.of_zeros(size: Size) -> TrackFile {
  var file = TrackFile { pieces: [], size: 0 }
  file.append(Piece { size, content: :zeros })
  file
}

pub fn TrackFile.extend(edit self, more: TrackFile) {
  claim @bytes() == (old self).bytes() + more.bytes()

  for piece in more.pieces { @append(piece) }
}

// The same samples as a WAV file, or none if there are too many for one.
pub fn TrackFile.as_wav(self, format: Format) -> TrackFile? {
  claim (result is none) == (wav.header(format, @size) is none)
  claim if result is some(file) and wav.header(format, @size) is some(header) {
    file.bytes() == exactly(header) + @bytes() + exactly(repeated_byte(0, @size % 2))
  }

  var file = TrackFile.of_bytes(try wav.header(format, @size))
  file.extend(self)
  if @size % 2 == 1 { file.append(Piece { size: 1, content: :zeros }) }
  file
}

// The bytes from `first` up to but not including `upto`.
pub fn TrackFile.part(self, first: Size, upto: Size) -> TrackFile {
  require first <= upto <= @size
  claim result.bytes() == @bytes()[first..upto]

  var file = TrackFile { pieces: [], size: 0 }, start = 0
  for done, piece in @pieces {
    invariant start == bytes_of(@pieces[..done]).size
    invariant file.bytes() == bytes_of(@pieces[..done])[min(first, start)..min(upto, start)]

    (from, to) = (max(first - start, 0), min(upto - start, piece.size))
    if from < to { file.append(piece.part(from, to)) }
    start += piece.size
  }

  file
}

fn Piece.part(self, from: Size, to: Size) -> Piece {
  require from <= to <= @size
  claim result.bytes() == @bytes()[from..to]

  content: Content = match @content {
    :zeros => :zeros
    :given(bytes) => :given(bytes[from..to])
    :recorded(id, at) => :recorded(id, at + from)
  }

  Piece { size: to - from, content }
}

fn TrackFile.append(edit self, take piece: Piece) {
  claim @bytes() == (old self).bytes() + piece.bytes()

  @size += piece.size
  @pieces.push(piece)
}

const zeros: [u8; 65_536] = [0; 65_536]

// Passes `add` the file's bytes. It fails partway if a recording is damaged, or has been deleted
// since the file was laid out.
pub fn TrackFile.write(self, add: fn([u8]) fails error.Error) {
  // Each piece is written once, and in order.
  claim before Piece.write(piece, _) { @pieces.get(Piece.write.calls.size) == piece }
  claim if succeeds {
    Piece.write.calls.size == @pieces.size and Piece.write never failed
  }

  for piece in @pieces { piece.write(add) }
}

fn Piece.write(self, add: fn([u8]) fails error.Error) {
  claim before write_zeros(size, _) { @content is :zeros and size == @size }
  claim before write_given(bytes, _) { @content == :given(bytes) }
  claim before reader.read(id, at, size, _) { @content == :recorded(id, at) and size == @size }

  claim if succeeds {
    write_zeros.calls.size + write_given.calls.size + reader.read.calls.size == 1
      and (write_zeros returned _ or write_given returned _ or reader.read returned _)
  }

  match @content {
    :zeros => write_zeros(@size, add)
    :given(bytes) => write_given(bytes, add)
    :recorded(id, at) => reader.read(id, at, @size, add)
  }
}

fn write_given(bytes: [u8], add: fn([u8]) fails error.Error) { add(bytes) }

fn write_zeros(size: Size, add: fn([u8]) fails error.Error) {
  claim before pass_on(at, bytes, _) {
    has_reached(0, at) and every byte in bytes { byte == 0 }
  }

  claim if succeeds { has_reached(0, size) }

  var at = 0
  while at < size {
    chunk = zeros[..min(size - at, zeros.size)]
    pass_on(at, chunk, add)
    at += chunk.size
  }
}

// ## What the claims mean

// A byte of a download is a known value, or is whatever a recording's file has at some place.
pub spec type Byte = value(u8) | stored(recording: Text, at: Int)

pub spec fn TrackFile.bytes(self) -> [Byte] { bytes_of(@pieces) }

spec fn bytes_of(pieces: [Piece]) -> [Byte] { pieces.flat_map(piece => piece.bytes()) }

spec fn Piece.bytes(self) -> [Byte] {
  claim result.size == @size

  range_list(0, @size).map(i => match @content {
    :zeros => Byte.value(0)
    :given(bytes) => Byte.value(bytes.get(i) else 0)
    :recorded(id, at) => Byte.stored(id, at + i)
  })
}

pub spec fn exactly(bytes: [u8]) -> [Byte] { bytes.map(byte => Byte.value(byte)) }

// The samples that an entry in a list of sources stands for.
spec fn named_by(entry: Entry, format: Format) -> [Byte] {
  width = format.sample_size()
  range_list(0, (entry.to - entry.from) * width).map(i => match entry.source {
    some(origin) => Byte.stored(origin.recording_id, origin.offset * width + i)
    none => Byte.value(0)
  })
}

// `bytes` are the track from sample `from` on. Each is from the source that should be heard there.
pub spec fn is_track(
  bytes: [Byte],
  state: State,
  arrangement: Arrangement,
  track: Str,
  from: Int,
) -> Bool {
  width = arrangement.format.sample_size()
  every i in 0..bytes.size {
    is_track_byte(bytes[i], state, arrangement, track, from * width + i)
  }
}

// `place` counts bytes from the start of the timeline.
spec fn is_track_byte(
  byte: Byte,
  state: State,
  arrangement: Arrangement,
  track: Str,
  place: Int,
) -> Bool {
  any source: Source? {
    timeline.is_heard(source, arrangement.takes, track, place / arrangement.format.sample_size())
      and comes_from(byte, state, arrangement, source, place)
  }
}

// Silence is zeros. Any other byte keeps its place in time.
spec fn comes_from(
  byte: Byte,
  state: State,
  arrangement: Arrangement,
  source: Source?,
  place: Int,
) -> Bool {
  heard = source else return byte == :value(0)
  clip = clip_of(arrangement.takes, heard) else return false
  recording = state.recordings.row(clip.recording) else return false
  byte == :stored(clip.recording, place - recording.span.from * arrangement.format.sample_size())
}

pub spec fn is_in_file(byte: Byte, state: State) -> Bool {
  if byte is :stored(id, at) {
    state.recordings.row(id) is some(file) and 0 <= at < file.size
  } else {
    true
  }
}

spec fn is_segment(
  bytes: [Byte],
  state: State,
  arrangement: Arrangement,
  segment: Segment,
) -> Bool {
  width = arrangement.format.sample_size()
  bytes.size == (segment.span.to - segment.span.from) * width and every i in 0..bytes.size {
    comes_from(bytes[i], state, arrangement, segment.source, segment.span.from * width + i)
  }
}

proof fn track_grows(
  done: [Byte],
  more: [Byte],
  state: State,
  arrangement: Arrangement,
  track: Str,
  from: Int,
  segment: Segment,
) {
  require is_track(done, state, arrangement, track, from)
  require done.size == (segment.span.from - from) * arrangement.format.sample_size()
  require is_segment(more, state, arrangement, segment)
  require every at in segment.span.from..segment.span.to {
    timeline.is_heard(segment.source, arrangement.takes, track, at)
  }

  claim is_track(done + more, state, arrangement, track, from)
}

proof fn track_is_in_files(
  bytes: [Byte],
  state: State,
  arrangement: Arrangement,
  track: Str,
  from: Int,
) {
  require from >= 0
  require is_track(bytes, state, arrangement, track, from)
  claim if arrangement.has_samples_in(state) {
    every byte in bytes { is_in_file(byte, state) }
  }
}
