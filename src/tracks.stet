// The routes that serve the tracks of a song, of a riddim's backing alone, or of a delivery.
import error
import json { Json }
import server/http { Request }
import server/verbs { Verbs }
import ./access { Producer }
import ./arrangement { Arrangement }
import ./delivery { Delivery }
import ./downloads
import ./samples { Format }
import ./source_list { Entry, SourceList }
import ./state { database, Layer, State }
import ./timeline { Position }
import ./track_file { TrackFile }
import ./versions { check_version, stale_version, was_allowed }

pub fn add_routes(edit router: http.Router<Text>) {
  router.read(
    "GET /songs/:id/tracks",
    (_: Producer, request: Request, id: Str) => list(request, :song(id)),
  )
  router.read(
    "GET /riddims/:id/tracks",
    (_: Producer, request: Request, id: Str) => list(request, :backing(id)),
  )
  router.read("GET /deliveries/:id/tracks", list_delivered)

  // A track with thousands of takes needs more than the usual 250 ms to assemble.
  router.with(http.Options { cpu: 5s }, group => {
    group.read("GET /songs/:id/tracks/:track/sources", song_sources)
    group.read("GET /riddims/:id/tracks/:track/sources", backing_sources)
    group.read("GET /deliveries/:id/tracks/:track/sources", delivered_sources)
    group.stream("GET /songs/:id/tracks/:track/audio", song_audio)
    group.stream("GET /riddims/:id/tracks/:track/audio", backing_audio)
    group.stream("GET /deliveries/:id/tracks/:track/audio", delivered_audio)
  })
}

data TrackList is Json { version: Text, format: Format, samples: Int, tracks: List<Text> }

fn list(request: Request, layer: Layer) -> TrackList {
  database.read(request, state => {
    arrangement = Arrangement(state, layer)
    TrackList {
      version: arrangement.version(),
      format: arrangement.format,
      samples: arrangement.length,
      tracks: arrangement.track_names(),
    }
  })
}

fn list_delivered(_: Producer, id: Str) -> TrackList {
  delivery = error.found(database.state().deliveries.get(id))
  Delivery { version, format, samples, .. } = delivery
  TrackList { version, format, samples, tracks: delivery.track_names() }
}

// The part of a track that's wanted. An end that isn't given is the track's own.
data Window is http.Query { from: Position?, to: Position? }

fn song_sources(_: Producer, request: Request, id: Str, track: Str, window: Window) -> SourceList {
  claim before Arrangement.new(_, layer) { layer == :song(id) }

  sources(request, :song(id), track, window)
}

fn backing_sources(
  _: Producer,
  request: Request,
  id: Str,
  track: Str,
  window: Window,
) -> SourceList {
  claim before Arrangement.new(_, layer) { layer == :backing(id) }

  sources(request, :backing(id), track, window)
}

fn sources(request: Request, layer: Layer, track: Str, window: Window) -> SourceList {
  claim if succeeds { was_allowed(result.version) }

  listed = database.read(request, state => {
    arrangement = Arrangement(state, layer)
    segments = arrangement.segments(track, window.from, window.to)
    SourceList {
      version: arrangement.version(),
      segments: segments.map(segment => Entry(state, arrangement, segment)),
    }
  })

  check_version(request, listed.version)
  listed
}

fn delivered_sources(
  _: Producer,
  request: Request,
  id: Str,
  track: Str,
  window: Window,
) -> SourceList {
  claim if succeeds { was_allowed(result.version) }

  listed = database.read(request, state => {
    error.found(state.deliveries.get(id)).sources(track, window.from, window.to)
  })

  check_version(request, listed.version)
  listed
}

table Container | media_type: Str {
  raw           | "application/octet-stream"
  wav           | "audio/wav"
}

data Download is http.Query { from: Position?, to: Position?, container: Container = :raw }

fn song_audio(
  _: Producer,
  edit out: http.Stream,
  request: Request,
  id: Str,
  track: Str,
  wanted: Download,
) {
  claim before Arrangement.new(_, layer) { layer == :song(id) }

  audio(edit out, request, :song(id), track, wanted)
}

fn backing_audio(
  _: Producer,
  edit out: http.Stream,
  request: Request,
  id: Str,
  track: Str,
  wanted: Download,
) {
  claim before Arrangement.new(_, layer) { layer == :backing(id) }

  audio(edit out, request, :backing(id), track, wanted)
}

// The file is laid out in one read, so an edit that's made during the download isn't part of it.
fn audio(edit out: http.Stream, request: Request, layer: Layer, track: Str, wanted: Download) {
  (file, version) = database.read(request, state => {
    arrangement = Arrangement(state, layer)
    (lay_out(state, arrangement, track, wanted), arrangement.version())
  })

  // Every track's ETag is the arrangement's version. So If-Match gets a producer a set of tracks
  // that belong together, and If-Range keeps a resumed download from joining two versions.
  downloads.send(edit out, request, wanted.container.head(track), file, version, stale_version())
}

fn delivered_audio(
  _: Producer,
  edit out: http.Stream,
  request: Request,
  id: Str,
  track: Str,
  wanted: Download,
) {
  (file, version) = database.read(request, state => {
    delivery = error.found(state.deliveries.get(id))
    listed = delivery.sources(track, wanted.from, wanted.to)
    raw = TrackFile.of_sources(listed.segments, delivery.format)
    (wanted.container.wrap(raw, delivery.format), listed.version)
  })

  downloads.send(edit out, request, wanted.container.head(track), file, version, stale_version())
}

fn lay_out(state: State, arrangement: Arrangement, track: Str, wanted: Download) -> TrackFile {
  // It's the samples that were asked for, alone or in a WAV file of the arrangement's format.
  claim if succeeds {
    TrackFile.raw(state, arrangement, track, wanted.from, wanted.to) returns raw
      and match wanted.container {
        :raw => result == raw
        :wav => raw.as_wav(arrangement.format) == result
      }
  }

  // A good range is only refused if it's too long for the WAV file that was asked for.
  claim if TrackFile.raw(state, arrangement, track, wanted.from, wanted.to) returns raw {
    succeeds == (wanted.container is :raw or raw.as_wav(arrangement.format) is not none)
  }

  raw = TrackFile.raw(state, arrangement, track, wanted.from, wanted.to)
  wanted.container.wrap(raw, arrangement.format)
}

fn Container.head(self, track: Str) -> http.Response {
  http.user_file_download(@media_type, "{track}.{@name}", [])
}

fn Container.wrap(self, take raw: TrackFile, format: Format) -> TrackFile {
  match self {
    :raw => raw
    :wav => raw.as_wav(format) else fail error.bad_request(
      "A WAV file holds 4 GiB. Ask for a range, or for raw.",
      code: "too_long_for_wav",
    )
  }
}
