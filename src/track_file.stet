// A track as one file. It's only a list of pieces until it's sent, so it's never on the disk or in
// memory as a whole.
import error
import ./arrangement { Arrangement }
import ./sample_files
import ./samples { Format }
import ./state { State }
import ./timeline { Segment }
import ./wav

// `recorded` is a recording's file, from its byte `at` on.
type Content = zeros | given(List<u8>) | recorded(id: Text, at: Size)
data Piece { size: Size, content: Content }

pub type TrackFile { pieces: List<Piece>, pub readonly size: Size }
  claim @size == @pieces.sum(piece => piece.size)

// The segments' samples, with nothing before or after them.
pub fn TrackFile.raw(state: State, arrangement: Arrangement, segments: [Segment]) -> TrackFile {
  claim every from: Int, to: Int {
    if timeline.fills(segments, from, to) {
      result.size == (to - from) * arrangement.format.sample_size()
    }
  }

  sample_size = arrangement.format.sample_size()
  var file = TrackFile { pieces: [], size: 0 }
  for done, segment in segments {
    invariant every from: Int, to: Int {
      if timeline.fills(segments, from, to) {
        file.size == if done == 0 { 0 } else { (segments[done - 1].span.to - from) * sample_size }
      }
    }

    content: Content = match arrangement.origin(state, segment) {
      some(origin) => :recorded(origin.recording_id, origin.offset * sample_size)
      none => :zeros
    }

    file.append(Piece { size: segment.span.size() * sample_size, content })
  }

  file
}

// All of a recording, which has `size` bytes.
pub fn TrackFile.of_recording(id: Str, size: Size) -> TrackFile {
  TrackFile { pieces: [Piece { size, content: :recorded(id, 0) }], size }
}

// The same samples as a WAV file, or none if there are too many for one.
pub fn TrackFile.as_wav(take self, format: Format) -> TrackFile? {
  header = try wav.header(format, @size)
  var file = TrackFile { pieces: [], size: 0 }
  file.append(Piece { size: header.size, content: :given(header) })
  for piece in @pieces { file.append(piece) }
  if @size % 2 == 1 { file.append(Piece { size: 1, content: :zeros }) }
  file
}

fn TrackFile.append(edit self, take piece: Piece) {
  @size += piece.size
  @pieces.push(piece)
}

const zeros: [u8; 65_536] = [0; 65_536]

// Passes `add` the bytes from `first` up to but not including `upto`. It fails partway if a
// recording has been deleted since the file was laid out.
pub fn TrackFile.write(self, first: Size, upto: Size, add: fn([u8]) fails error.Error) {
  require first <= upto <= @size

  var start = 0
  for piece in @pieces {
    (from, to) = (max(first - start, 0), min(upto - start, piece.size))
    if from < to { piece.write(from, to, add) }
    start += piece.size
  }
}

fn Piece.write(self, from: Int, to: Int, add: fn([u8]) fails error.Error) {
  match @content {
    :zeros => for at in from..to by zeros.size { add(zeros[..min(to - at, zeros.size)]) }
    :given(bytes) => add(bytes[from..to])
    :recorded(id, at) => sample_files.read(id, at + from, to - from, add)
  }
}
