// Signing people up, and giving them roles.
import server/scenarios { anonymous, as_user, Reply, TestClient }
import /src/access { Role }

pub fn sign_up(name: Str) -> Reply {
  anonymous().post("/join", "name={name}&password={name}+password", :form)
}

pub fn logged_in(name: Str) -> TestClient {
  as_user(name)
    .with_login(anonymous().post("/login", "name={name}&password={name}+password", :form))
}

pub fn give_role(manager: TestClient, member_id: Str, role: Role) -> Reply {
  manager.put("/members/{member_id}/role", "\{\"role\":\"{role.name}\"}")
}

// Someone joins, and the manager gives them a role.
pub fn hire(name: Str, role: Role) -> TestClient {
  joined = sign_up(name)
  expect give_role(logged_in("boss"), joined.text_at("id"), role).status() == 204
  as_user(name).with_login(joined)
}
