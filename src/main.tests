// The steps that every module's scenes share. A scene runs the real server on a simulated network,
// disk and clock.
import json
import server/scenarios { TestClient, anonymous, as_user }

pub fn with_server(scene: fn()) {
  scenarios.run(main, settings: ["ADMIN_NAME=root", "ADMIN_PASSWORD=root password"], scene)
}

pub fn log_in(name: Str) -> TestClient {
  as_user(name)
    .with_login(anonymous().post("/login", "name={name}&password={name}+password", :form))
}

pub fn add_analyst(admin: TestClient, name: Str) -> TestClient {
  login = json.object().put("name", name).put("password", "{name} password").finish()
  expect admin.post("/members", login).status() == 201
  log_in(name)
}
