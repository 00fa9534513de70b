// The steps that every module's scenes share. A scene runs the real server on a simulated network,
// disk and clock.
import json
import server/scenarios { TestClient, anonymous, as_user }

pub fn with_server(scene: fn()) {
  scenarios.run(main, settings: ["ADMIN_NAME=root", "ADMIN_PASSWORD=root password"], scene)
}

pub fn log_in(name: Str) -> TestClient {
  as_user(name)
    .with_login(anonymous().post("/login", "name={name}&password={name}+password", :form))
}

pub fn add_analyst(admin: TestClient, name: Str) -> TestClient {
  login = json.object().put("name", name).put("password", "{name} password").finish()
  expect admin.post("/members", login).status() == 201
  log_in(name)
}

// Registers a carrier, and returns a client that has a key of its own.
pub fn add_carrier(admin: TestClient, carrier: Str) -> TestClient {
  expect admin.post("/carriers", json.object().put("carrier", carrier).finish()).status() == 201
  key = admin.post("/carriers/{carrier}/keys", `{"label":"porting system"}`).text_at("key")
  as_user(carrier).with_header("authorization", "Bearer {key}")
}
