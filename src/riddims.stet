// The routes for riddims.
import json { Json }
import server/http { Created, Reply, Request, Response }
import server/verbs { Verbs }
import ./access { Engineer }
import ./samples { Format }
import ./state { database, Name, Riddim }

pub fn add_routes(edit router: http.Router<Text>) { router.write("POST /riddims", create) }

data NewRiddim is Json { name: Name, format: Format }
data RiddimView is Json { id: Text, name: Text, format: Format }

fn RiddimView.new(id: Str, riddim: Riddim) -> RiddimView {
  RiddimView { id, name: riddim.name, format: riddim.format }
}

fn create(engineer: Engineer, request: Request, new: NewRiddim) -> Response {
  database.write(request, engineer.caller, (state, tx) => {
    id = tx.new_id()
    riddim = Riddim { name: new.name, format: new.format }
    state.riddims.insert(id, riddim)
    Created(RiddimView(id, riddim)).respond()
  })
}
