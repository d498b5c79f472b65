// Tests of the whole server, on a simulated network, disk and clock. Each module of routes has its
// own tests too, which use the helpers here.
import server/scenarios { Reply, TestClient, anonymous, as_user }

pub fn with_server(scenario: fn()) {
  scenarios.run(main, settings: ["MANAGER_NAME=boss", "MANAGER_PASSWORD=boss password"], scenario)
}

pub fn sign_up(name: Str) -> Reply {
  anonymous().post("/join", "name={name}&password={name}+password", :form)
}

pub fn logged_in(name: Str) -> TestClient {
  as_user(name)
    .with_login(anonymous().post("/login", "name={name}&password={name}+password", :form))
}

pub fn give_role(manager: TestClient, member_id: Str, role: Role) -> Reply {
  manager.put("/members/{member_id}/role", "\{\"role\":\"{role.name}\"}")
}

// Someone joins, and the manager gives them a role.
pub fn hire(name: Str, role: Role) -> TestClient {
  joined = sign_up(name)
  expect give_role(logged_in("boss"), joined.text_at("id"), role).status() == 204
  as_user(name).with_login(joined)
}
