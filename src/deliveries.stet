// The routes that make, find, download and delete deliveries. tracks.stet serves their tracks.
import error
import json { Json }
import server/http { Created, Reply, Request, Response }
import server/verbs { Verbs }
import ./access { Engineer, Producer }
import ./arrangement { Arrangement }
import ./bundle
import ./delivery { are_tracks_of, Delivery, tracks_of }
import ./downloads
import ./paging { Page, Paging }
import ./room
import ./samples { Format }
import ./state { database, Name, State }
import ./versions { check_version, stale_version, was_allowed }

const max_per_song = 100

pub fn add_routes(edit router: http.Router<Text>) {
  router.read("GET /songs/:id/deliveries", list)
  router.read("GET /recordings/:id/deliveries", list_uses)
  router.read("GET /deliveries/:id", show)
  router.write("DELETE /deliveries/:id", delete)

  // These work on every track at once, and a song can have thousands.
  router.with(http.Options { cpu: 30s }, group => {
    group.write("POST /songs/:id/deliveries", create)
    group.stream("GET /deliveries/:id/bundle", download)
  })
}

data NewDelivery is Json { name: Name }

data DeliveryView is Json {
  id: Text,
  song: Text,
  name: Text,
  delivered_at: Moment,
  version: Text,
  format: Format,
  samples: Int,
  tracks: List<Text>,
}

fn DeliveryView.new(id: Str, delivery: Delivery) -> DeliveryView {
  Delivery { song, name, delivered_at, version, format, samples, .. } = delivery
  tracks = delivery.track_names()
  DeliveryView { id, song, name, delivered_at, version, format, samples, tracks }
}

fn create(engineer: Engineer, request: Request, id: Str, new: NewDelivery) -> Response {
  room.add_large(request, engineer.caller, (state, tx) => {
    // It only adds a delivery of this song as it stands, in a version that the request allows.
    claim every key: Text { state.takes.row(key) == (old state).takes.row(key) }
    claim every key: Text {
      if state.deliveries.row(key) != (old state).deliveries.row(key) {
        (old state).deliveries.row(key) is none
          and state.deliveries.row(key) is some(added)
          and added.song == id
          and was_allowed(added.version)
          and last Arrangement.new(_, layer) returned heard
          and layer == :song(id)
          and (added.format, added.samples) == (heard.format, heard.length)
          and are_tracks_of(added.tracks, old state, heard)
      }
    }

    song = error.found(state.songs.get(id))
    arrangement = Arrangement(state, :song(id))
    version = arrangement.version()
    check_version(request, version)
    if arrangement.takes.is_empty() {
      fail error.conflict("This song has no tracks.", code: "empty")
    }

    if state.deliveries.count_by(it => it.song, id) >= max_per_song {
      fail error.conflict("This song has too many deliveries.", code: "too_many")
    }

    delivery = Delivery {
      song: id,
      song_name: song.name,
      name: new.name,
      delivered_at: tx.now,
      version,
      format: arrangement.format,
      samples: arrangement.length,
      tracks: Frozen.of(tracks_of(state, arrangement)),
    }

    delivery_id = tx.new_id()
    state.deliveries.insert(delivery_id, delivery)
    Created(DeliveryView(delivery_id, delivery)).respond()
  })
}

fn list(_: Producer, request: Request, id: Str, paging: Paging) -> Page<DeliveryView> {
  database.read(request, state => {
    _ = error.found(state.songs.get(id))
    rows = state.deliveries.all_with_key(it => it.song, id)
    Page(rows.page(paging.cursor, paging.limit, (key, delivery) => DeliveryView(key, delivery)))
  })
}

// The deliveries that keep a recording from being deleted.
fn list_uses(_: Producer, request: Request, id: Str, paging: Paging) -> Page<DeliveryView> {
  database.read(request, state => {
    _ = error.found(state.recordings.get(id))
    rows = state.deliveries.all_with_key(it => it.recording, id)
    Page(rows.page(paging.cursor, paging.limit, (key, delivery) => DeliveryView(key, delivery)))
  })
}

fn show(_: Producer, id: Str) -> DeliveryView {
  DeliveryView(id, error.found(database.state().deliveries.get(id)))
}

fn download(_: Producer, edit out: http.Stream, request: Request, id: Str) {
  delivery = error.found(database.state().deliveries.get(id))
  file = request.compute(() => bundle.lay_out(delivery)) else fail error.bad_request(
    "A WAV file holds 4 GiB. Ask for each track in ranges, or raw.",
    code: "too_long_for_wav",
  )

  name = "{delivery.song_name} - {delivery.name}.tar"
  head = http.user_file_download("application/x-tar", name, [])
  downloads.send(edit out, request, head, file, delivery.version, stale_version())
}

fn delete(engineer: Engineer, request: Request, id: Str) -> Response {
  database.write(request, engineer.caller, (state, tx) => {
    claim succeeds == ((old state).deliveries.row(id) is not none)
    claim state.deliveries.row(id) is none
    claim state.deliveries.differs_only_at((old state).deliveries, id)
    claim identical(state, State { ..old state, deliveries: state.deliveries })

    _ = error.found(state.deliveries.get(id))
    state.deliveries.remove(id)
    tx.allow_when_full()
    http.empty(204)
  })
}
