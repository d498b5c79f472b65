// Tests of the whole server, on a simulated network, disk and clock. Each module of routes has its
// own tests too, which use the helpers here.
import server/scenarios { TestClient, anonymous, as_user }

pub fn with_server(scenario: fn()) { scenarios.run(main, scenario) }

pub fn sign_up(name: Str) -> TestClient {
  as_user(name).with_login(anonymous().post("/join", "name={name}&password={name}+password", :form))
}
