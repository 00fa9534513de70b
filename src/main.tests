// The steps that every module's scenes share, and the tests that cover every route. A scene runs
// the real server on a simulated network, disk and clock.
import json
import server/access_test { Customer }
import server/request_search
import server/scenarios { Reply, TestClient, anonymous, as_user }
import server/two_worlds

pub fn with_server(scene: fn()) {
  scenarios.run(main, settings: ["ADMIN_NAME=root", "ADMIN_PASSWORD=root password"], scene)
}

pub fn log_in(name: Str) -> TestClient {
  as_user(name)
    .with_login(anonymous().post("/login", "name={name}&password={name}+password", :form))
}

pub fn add_analyst(admin: TestClient, name: Str) -> TestClient {
  login = json.object().put("name", name).put("password", "{name} password").finish()
  expect admin.post("/members", login).status() == 201
  log_in(name)
}

// Returns a client that has a new key of this carrier's.
pub fn issue_key(admin: TestClient, carrier: Str) -> TestClient {
  issued = admin.post("/carriers/{carrier}/keys", `{"label":"porting system"}`)
  as_user(carrier).with_login(issued, token_at: "key")
}

// Registers a carrier, and returns a client that has a key of its own.
pub fn add_carrier(admin: TestClient, carrier: Str) -> TestClient {
  expect admin.post("/carriers", json.object().put("carrier", carrier).finish()).status() == 201
  issue_key(admin, carrier)
}

// Returns the path of one of a carrier's keys, counting from its oldest.
pub fn key_path(admin: TestClient, carrier: Str, nth: Int = 0) -> Text {
  "/carriers/{carrier}/keys/{admin.get("/carriers/{carrier}/keys").text_at("items.{nth}.id")}"
}

// A server with the block 1212555, an analyst and two carriers.
pub data Exchange { admin: TestClient, analyst: TestClient, acme: TestClient, bell: TestClient }

pub fn set_up_exchange() -> Exchange {
  admin = log_in("root")
  expect admin.post("/blocks", `{"block":"1212555"}`).status() == 201
  Exchange {
    admin,
    analyst: add_analyst(admin, "ann"),
    acme: add_carrier(admin, "acme"),
    bell: add_carrier(admin, "bell"),
  }
}

pub fn event_json(number: Str, action: Str, effective: Str, version: Int = 1) -> Text {
  json.object()
    .put("number", number)
    .put("action", action)
    .put("effective", effective)
    .put("version", version)
    .finish()
}

pub fn submit(carrier: TestClient, events: [Text], block: Str = "1212555") -> Reply {
  carrier.post("/blocks/{block}/events", "\{\"events\":[{events.join(",")}]}")
}

// Returns the `received_at` of one of a number's events, counting from its oldest.
pub fn received_at(member: TestClient, number: Str, nth: Int) -> Text {
  member.get("/numbers/{number}/events").text_at("items.{nth}.received_at")
}

// March was billed to acme as of `billed`. Bell's first key then ported its number in, and another.
pub data LatePorts { exchange: Exchange, spare: TestClient, billed: Text }

pub fn set_up_late_ports() -> LatePorts {
  exchange = set_up_exchange()
  spare = issue_key(exchange.admin, "bell")
  expect submit(exchange.acme, [event_json("1212555001", "port_in", "2026-01-01")]).status() == 200
  scenarios.wait(10ms)
  bill = exchange.analyst.get("/blocks/1212555/days?from=2026-03-01&until=2026-04-01")
  scenarios.wait(10ms)
  ports = [
    event_json("1212555001", "port_in", "2026-03-10"),
    event_json("1212555004", "port_in", "2026-05-01"),
  ]
  expect submit(exchange.bell, ports).status() == 200
  scenarios.wait(10ms)
  LatePorts { exchange, spare, billed: bill.text_at("as_of") }
}

// A customer here is an analyst and a carrier, who have one event in a block of their own.
fn set_up_customer(name: Str) -> Customer {
  admin = log_in("root")
  block: Text = "1212{name.size}55"
  expect admin.post("/blocks", json.object().put("block", block).finish()).status() == 201
  (analyst, carrier) = (add_analyst(admin, "{name}-analyst"), add_carrier(admin, name))
  expect submit(carrier, [event_json("{block}007", "port_in", "2026-03-05")], block).status() == 200
  for path in [
    "/blocks/{block}/serving?on=2026-03-05",
    "/blocks/{block}/history.csv",
    "/blocks/{block}/days?from=2026-03-01&until=2026-04-01",
    "/blocks/{block}/changes?since=2020-01-01T00:00:00Z",
    "/blocks/{block}/changes.csv?since=2020-01-01T00:00:00Z",
    "/numbers/{block}007/history",
    "/numbers/{block}007/events",
    "{key_path(admin, name)}/voids",
  ] {
    expect analyst.get(path).status() == 200
  }

  Customer {
    people: [analyst, carrier],
    staff: [admin],
    staff_only: [
      "/members/*",
      "/carriers/:carrier/keys/* except /carriers/:carrier/keys/:id/voids",
      "POST /carriers",
      "POST /blocks",
    ],
    refused: [
      (carrier, "/* except /blocks/:block/events /login /healthz"),
      (analyst, "/blocks/:block/events"),
    ],
  }
}

// Every analyst may read every block, so this tests the roles, on each route that there is.
test "each route refuses those who may not use it" with scenarios {
  set_time_limit(5m)
  access_test.run(with_server, set_up_customer, [:shared("/*")])
}

test "no sequence of requests breaks a rule" (seed: request_search.Seed) with scenarios {
  request_search.run(with_server, seed, set_up_customer)
}

// The outsiders try every route, and then each write, so a count or a refusal would show too.
test "a carrier or a stranger can't tell what another carrier has reported" with scenarios {
  set_time_limit(120s)
  two_worlds.run(with_server, worlds => {
    exchange = set_up_exchange()
    port = event_json("1212555007", "port_in", "2026-03-05")
    marker = event_json("1212555008", "withdraw", "2026-03-05")
    _ = worlds.secretly(
      owner: exchange.acme,
      outsiders: [exchange.bell, anonymous()],
      () => submit(exchange.acme, [port, port.replace("007", "009"), marker]),
    )

    // Acme can tell the worlds apart, since this is a duplicate in one. An analyst could too, but
    // the test can't hold so many replies of 1,000 rows.
    // Storing it takes longer than skipping it, so wait until both worlds' clocks agree again.
    resume_at = Clock.now() + 1s
    _ = submit(exchange.acme, [marker])
    scenarios.wait(resume_at - Clock.now())

    // Bell's receipts are compared too. It withdraws one secret port, contradicts the other,
    // repeats itself, and releases.
    _ = submit(exchange.bell, [event_json("1212555009", "withdraw", "2026-03-05")])
    release = event_json("1212555007", "release", "2026-03-06")
    for events in [[port, port], [port, release]] { _ = submit(exchange.bell, events) }
    worlds.also_get(["/blocks/1212555/serving?on=2026-03-05"])
  })
}
