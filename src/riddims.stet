// The routes for riddims.
import error
import json { Json }
import server/http { Created, Reply, Request, Response }
import server/verbs { Verbs }
import ./access { Engineer, Producer }
import ./paging { Page, Paging }
import ./room
import ./samples { Format }
import ./state { database, Name, Riddim }

pub fn add_routes(edit router: http.Router<Text>) {
  router.write("POST /riddims", create)
  router.read("GET /riddims", list)
  router.read("GET /riddims/:id", show)
  router.write("DELETE /riddims/:id", delete)
}

data NewRiddim is Json { name: Name, format: Format }
data RiddimView is Json { id: Text, name: Text, format: Format }

fn RiddimView.new(id: Str, riddim: Riddim) -> RiddimView {
  RiddimView { id, name: riddim.name, format: riddim.format }
}

fn create(engineer: Engineer, request: Request, new: NewRiddim) -> Response {
  room.add(request, engineer.caller, (state, tx) => {
    id = tx.new_id()
    riddim = Riddim { name: new.name, format: new.format }
    state.riddims.insert(id, riddim)
    Created(RiddimView(id, riddim)).respond()
  })
}

fn list(_: Producer, request: Request, paging: Paging) -> Page<RiddimView> {
  database.read(request, state => {
    Page(
      state.riddims.all().page(paging.cursor, paging.limit, (id, riddim) => RiddimView(id, riddim))
    )
  })
}

fn show(_: Producer, id: Str) -> RiddimView {
  RiddimView(id, error.found(database.state().riddims.get(id)))
}

fn delete(engineer: Engineer, request: Request, id: Str) -> Response {
  database.write(request, engineer.caller, (state, _) => {
    _ = error.found(state.riddims.get(id))
    if state.songs.count_by(it => it.riddim, id) > 0
        or state.recordings.count_by(it => it.riddim, id) > 0 {
      fail error.conflict("Delete its songs and recordings first.", code: "in_use")
    }

    state.riddims.remove(id)
    http.empty(204)
  })
}
