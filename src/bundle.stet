// A whole delivery as one tar archive. It's laid out like a track, so its samples are only read as
// they're sent.
import json
import ./delivery { Delivery }
import ./source_list { SourceList }
import ./tar
import ./track_file { exactly, TrackFile }

// Returns none if the tracks are too long for WAV. Bundles aren't stored, so changing this layout,
// or a header's, would change those of earlier deliveries.
pub fn lay_out(delivery: Delivery) -> TrackFile? uses nothing {
  var archive = TrackFile.of_zeros(0)
  for track in delivery.tracks {
    wav = try TrackFile.of_sources(track.entries, delivery.format).as_wav(delivery.format)
    sources = json.encode(SourceList { version: delivery.version, segments: track.entries })
    add_file(edit archive, "{track.name}.wav", wav, delivery.delivered_at)
    add_file(
      edit archive,
      "{track.name}.sources.json",
      TrackFile.of_bytes(sources.bytes),
      delivery.delivered_at,
    )
  }

  archive.extend(TrackFile.of_zeros(tar.end_size))
  archive
}

fn add_file(edit archive: TrackFile, name: Str, file: TrackFile, modified: Moment) {
  // The file goes in whole and unchanged, between its header and its padding.
  claim archive.bytes()
    == (old archive).bytes()
      + exactly(tar.header(name, file.size, modified))
      + file.bytes()
      + exactly(repeated_byte(0, tar.padding(file.size)))

  archive.extend(TrackFile.of_bytes(tar.header(name, file.size, modified)))
  archive.extend(file)
  archive.extend(TrackFile.of_zeros(tar.padding(file.size)))
}
