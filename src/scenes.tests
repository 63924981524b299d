// Helpers for the tests that run the real server on a simulated network, disk and clock.
import server/scenarios { TestClient, anonymous, as_user }
import ./main

// Runs a scene on a new server, whose first editor is Edna.
pub fn with_server(scene: fn()) {
  scenarios.run(main.main, settings: ["EDITOR_NAME=edna", "EDITOR_PASSWORD=edna password"], scene)
}

pub fn sign_up(name: Str) -> TestClient {
  as_user(name).with_login(anonymous().post("/join", "name={name}&password={name}+password", :form))
}

pub fn log_in(name: Str) -> TestClient {
  as_user(name)
    .with_login(anonymous().post("/login", "name={name}&password={name}+password", :form))
}
