// Signing up, logging in and out, and the manager's routes for letting people in.
import error
import json { Json }
import server/http { Anyone, NoLimit, Request, Response, SignedIn }
import server/members
import server/verbs { Verbs }
import ./access { Manager, Role }
import ./paging { Page, Paging }
import ./room
import ./state { database }

pub fn add_routes(edit router: http.Router<Text>) {
  // These hash a password, so they get a longer time limit.
  router.with(members.slow, group => {
    group.write("POST /join", join)
    group.write("POST /login", log_in)
  })

  router.write("POST /logout", log_out)
  router.read("GET /members", list)
  router.write("PUT /members/:id/role", set_role)
}

// server/members limits the rate of these two itself.
fn join(_: Anyone<NoLimit>, request: Request) -> Response {
  room.check()
  members.sign_up_by_name(request, database)
}

fn log_in(_: Anyone<NoLimit>, request: Request) -> Response {
  members.log_in_by_name(request, database)
}

fn log_out(caller: SignedIn<Text>, request: Request) -> Response {
  members.log_out(request, caller, database)
}

data MemberView is Json { id: Text, name: Text, role: Role }

fn list(_: Manager, paging: Paging) -> Page<MemberView> {
  page = database.members().list(paging.cursor, paging.limit)
  items = page.items.map(member => {
    MemberView { id: member.id, name: member.name, role: Role.at_level(member.role) }
  })

  Page { items, next: page.next }
}

data NewRole is Json { role: Role }

// A manager may demote another, since managers leave too. Nobody may change their own role, so the
// studio always has one left.
fn set_role(manager: Manager, request: Request, id: Str, new: NewRole) -> Response {
  database.write(request, manager.caller, (_, tx) => {
    if id == tx.user_id {
      fail error.forbidden("You can't change your own role.", code: "own_role")
    }

    _ = error.found(tx.members.get(id))
    members.set_role(edit tx, id, new.role.level, members.allowed_by_app(), database)
    http.empty(204)
  })
}
