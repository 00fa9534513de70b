// The steps that every module's scenes share. A scene runs the real server on a simulated network,
// disk and clock.
import json
import server/scenarios { Reply, TestClient, anonymous, as_user }

pub fn with_server(scene: fn()) {
  scenarios.run(main, settings: ["ADMIN_NAME=root", "ADMIN_PASSWORD=root password"], scene)
}

pub fn log_in(name: Str) -> TestClient {
  as_user(name)
    .with_login(anonymous().post("/login", "name={name}&password={name}+password", :form))
}

pub fn add_analyst(admin: TestClient, name: Str) -> TestClient {
  login = json.object().put("name", name).put("password", "{name} password").finish()
  expect admin.post("/members", login).status() == 201
  log_in(name)
}

// Registers a carrier, and returns a client that has a key of its own.
pub fn add_carrier(admin: TestClient, carrier: Str) -> TestClient {
  expect admin.post("/carriers", json.object().put("carrier", carrier).finish()).status() == 201
  key = admin.post("/carriers/{carrier}/keys", `{"label":"porting system"}`).text_at("key")
  as_user(carrier).with_header("authorization", "Bearer {key}")
}

// A server with the block 1212555, an analyst and two carriers.
pub data Exchange { admin: TestClient, analyst: TestClient, acme: TestClient, bell: TestClient }

pub fn set_up_exchange() -> Exchange {
  admin = log_in("root")
  expect admin.post("/blocks", `{"block":"1212555"}`).status() == 201
  Exchange {
    admin,
    analyst: add_analyst(admin, "ann"),
    acme: add_carrier(admin, "acme"),
    bell: add_carrier(admin, "bell"),
  }
}

pub fn event_json(number: Str, action: Str, effective: Str, version: Int = 1) -> Text {
  json.object()
    .put("number", number)
    .put("action", action)
    .put("effective", effective)
    .put("version", version)
    .finish()
}

pub fn submit(carrier: TestClient, events: [Text], block: Str = "1212555") -> Reply {
  carrier.post("/blocks/{block}/events", "\{\"events\":[{events.join(",")}]}")
}
