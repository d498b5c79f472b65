// The routes that serve the tracks of a song, or of a riddim's backing alone.
import json { Json }
import server/http { Request }
import server/verbs { Verbs }
import ./access { Producer }
import ./arrangement { Arrangement }
import ./samples { Format }
import ./state { database, Layer }
import ./timeline { Position }

pub fn add_routes(edit router: http.Router<Text>) {
  router.read(
    "GET /songs/:id/tracks",
    (_: Producer, request: Request, id: Str) => list(request, :song(id)),
  )
  router.read(
    "GET /riddims/:id/tracks",
    (_: Producer, request: Request, id: Str) => list(request, :backing(id)),
  )
  router.read("GET /songs/:id/tracks/:track/sources", song_sources)
  router.read("GET /riddims/:id/tracks/:track/sources", backing_sources)
}

data TrackList is Json { version: Text, format: Format, samples: Int, tracks: List<Text> }

fn list(request: Request, layer: Layer) -> TrackList {
  database.read(request, state => {
    arrangement = Arrangement(state, layer)
    TrackList {
      version: arrangement.version(),
      format: arrangement.format,
      samples: arrangement.length,
      tracks: arrangement.track_names(),
    }
  })
}

// The part of a track that's wanted. An end that isn't given is the track's own.
data Window is http.Query { from: Position?, to: Position? }

data SourceView { take_id: Text, punch_in: Text?, recording: Text, sha256: Text, offset: Int }

SourceView is Json {
  writes_null = true
  take_id as "take"
}

data SegmentView { from: Int, to: Int, source: SourceView? }
SegmentView is Json { writes_null = true }

data SourceList is Json { version: Text, segments: List<SegmentView> }

fn song_sources(_: Producer, request: Request, id: Str, track: Str, window: Window) -> SourceList {
  sources(request, :song(id), track, window)
}

fn backing_sources(
  _: Producer,
  request: Request,
  id: Str,
  track: Str,
  window: Window,
) -> SourceList {
  sources(request, :backing(id), track, window)
}

fn sources(request: Request, layer: Layer, track: Str, window: Window) -> SourceList {
  database.read(request, state => {
    arrangement = Arrangement(state, layer)
    segments = arrangement.segments(track, window.from, window.to).map(segment => {
      source = arrangement.origin(state, segment).map(origin => SourceView {
        take_id: origin.take_id,
        punch_in: origin.punch_in_id,
        recording: origin.recording_id,
        sha256: origin.file.sha256,
        offset: origin.offset,
      })

      SegmentView { from: segment.span.from, to: segment.span.to, source }
    })

    SourceList { version: arrangement.version(), segments }
  })
}
