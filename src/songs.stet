// The routes for songs.
import error
import json { Json }
import server/http { Created, Reply, Request, Response }
import server/verbs { Verbs }
import ./access { Engineer, Producer }
import ./paging { Page, Paging }
import ./room
import ./state { database, Name, Song, State }

pub fn add_routes(edit router: http.Router<Text>) {
  router.write("POST /riddims/:id/songs", create)
  router.read("GET /riddims/:id/songs", list)
  router.read("GET /songs/:id", show)
  router.write("DELETE /songs/:id", delete)
}

data NewSong is Json { name: Name }
data SongView is Json { id: Text, riddim: Text, name: Text }

fn SongView.new(id: Str, song: Song) -> SongView {
  SongView { id, riddim: song.riddim, name: song.name }
}

fn create(engineer: Engineer, request: Request, id: Str, new: NewSong) -> Response {
  room.add(request, engineer.caller, (state, tx) => {
    _ = error.found(state.riddims.get(id))
    (song_id, song) = (tx.new_id(), Song { riddim: id, name: new.name })
    state.songs.insert(song_id, song)
    Created(SongView(song_id, song)).respond()
  })
}

fn list(_: Producer, request: Request, id: Str, paging: Paging) -> Page<SongView> {
  database.read(request, state => {
    _ = error.found(state.riddims.get(id))
    rows = state.songs.all_with_key(it => it.riddim, id)
    Page(rows.page(paging.cursor, paging.limit, (key, song) => SongView(key, song)))
  })
}

fn show(_: Producer, id: Str) -> SongView {
  SongView(id, error.found(database.state().songs.get(id)))
}

fn delete(engineer: Engineer, request: Request, id: Str) -> Response {
  database.write(request, engineer.caller, (state, _) => {
    // It deletes all of this song's takes, and leaves every other take as it was.
    claim if succeeds {
      every key: Text {
        was = (old state).takes.row(key)
        state.takes.row(key) == if was?.song == some(id) { none } else { was }
      }
    }

    _ = error.found(state.songs.get(id))
    if state.deliveries.count_by(it => it.song, id) > 0 {
      fail error.conflict("Delete its deliveries first.", code: "in_use")
    }

    delete_takes_of(edit state, id)
    state.songs.remove(id)
    http.empty(204)
  })
}

fn delete_takes_of(edit state: State, song: Str) {
  claim every key: Text {
    was = (old state).takes.row(key)
    state.takes.row(key) == if was?.song == some(song) { none } else { was }
  }

  state.delete_takes(state.takes_in(:song(song)).keys())
}
