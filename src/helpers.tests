// The steps that the scenes share. A scene runs the real server on a simulated network, disk and
// clock.
import csv
import json { Json }
import server/scenarios { Reply, TestClient, anonymous, as_user, checkpoint, wait }
import ./main
import ./numbering

pub const march_dates: Str = "from=2026-03-01&until=2026-04-01"
pub const long_ago: Str = "2020-01-01T00:00:00Z"

pub fn with_server(scene: fn()) {
  scenarios.run(main.main, settings: ["ADMIN_NAME=root", "ADMIN_PASSWORD=root password"], scene)
}

pub fn log_in(name: Str) -> TestClient {
  as_user(name)
    .with_login(anonymous().post("/login", "name={name}&password={name}+password", :form))
}

pub fn add_analyst(admin: TestClient, name: Str) -> TestClient {
  login = json.object().put("name", name).put("password", "{name} password").finish()
  expect admin.post("/members", login).status() == 201
  log_in(name)
}

pub fn add_block(admin: TestClient, block: Str) {
  expect admin.post("/blocks", json.object().put("block", block).finish()).status() == 201
}

// Returns a client that has a new key of this carrier's.
pub fn issue_key(admin: TestClient, carrier: Str) -> TestClient {
  issued = admin.post("/carriers/{carrier}/keys", `{"label":"porting system"}`)
  as_user(carrier).with_login(issued, token_at: "key")
}

// Registers a carrier, and returns a client that has a key of its own.
pub fn add_carrier(admin: TestClient, carrier: Str) -> TestClient {
  expect admin.post("/carriers", json.object().put("carrier", carrier).finish()).status() == 201
  issue_key(admin, carrier)
}

// Returns the path of one of a carrier's keys, counting from its oldest.
pub fn key_path(admin: TestClient, carrier: Str, nth: Int = 0) -> Text {
  "/carriers/{carrier}/keys/{admin.get("/carriers/{carrier}/keys").text_at("items.{nth}.id")}"
}

// Voids a carrier's oldest key, lets some time pass, and returns the key's `voided_at`.
pub fn void_first_key(admin: TestClient, carrier: Str) -> Text {
  expect admin.post("{key_path(admin, carrier)}/void", "").status() == 204
  wait(10ms)
  admin.get("/carriers/{carrier}/keys").text_at("items.0.voided_at")
}

// A server with the block 1212555, an analyst and two carriers.
pub data Exchange { admin: TestClient, analyst: TestClient, acme: TestClient, bell: TestClient }

pub fn set_up_exchange() -> Exchange {
  admin = log_in("root")
  add_block(admin, "1212555")
  Exchange {
    admin,
    analyst: add_analyst(admin, "ann"),
    acme: add_carrier(admin, "acme"),
    bell: add_carrier(admin, "bell"),
  }
}

pub fn event_json(number: Str, action: Str, effective: Str, version: Int = 1) -> Text {
  json.object()
    .put("number", number)
    .put("action", action)
    .put("effective", effective)
    .put("version", version)
    .finish()
}

pub fn port_in(number: Str, effective: Str, version: Int = 1) -> Text {
  event_json(number, "port_in", effective, version)
}

pub fn release(number: Str, effective: Str, version: Int = 1) -> Text {
  event_json(number, "release", effective, version)
}

pub fn withdraw(number: Str, effective: Str, version: Int = 1) -> Text {
  event_json(number, "withdraw", effective, version)
}

// Submits a batch, which may be refused.
pub fn submit(carrier: TestClient, events: [Text], block: Str = "1212555") -> Reply {
  carrier.post("/blocks/{block}/events", "\{\"events\":[{events.join(",")}]}")
}

// Submits a batch that has to be accepted.
pub fn send(carrier: TestClient, events: [Text], block: Str = "1212555") {
  expect submit(carrier, events, block).status() == 200
}

// Returns the body of a receipt. A test gives only the fields that aren't 0 or empty.
pub fn receipt(
  stored: Int = 0,
  duplicates: Int = 0,
  overridden: List<Int> = [],
  unmatched: List<Int> = [],
) -> Text {
  json.object()
    .put("stored", stored)
    .put("duplicates", duplicates)
    .put("overridden", overridden)
    .put("unmatched", unmatched)
    .finish()
}

// Returns the `received_at` of one of a number's events, counting from its oldest.
pub fn received_at(member: TestClient, number: Str, nth: Int) -> Text {
  member.get("/numbers/{number}/events").text_at("items.{nth}.received_at")
}

pub fn ask_block(member: TestClient, date: Str) -> Reply {
  member.get("/blocks/1212555/serving?on={date}")
}

// Asks for a block's answer, and returns false if it was remembered.
pub fn is_replayed(analyst: TestClient, date: Str) -> Bool {
  since = checkpoint()
  expect ask_block(analyst, date).status() == 200
  since.was_logged("replay block")
}

// Returns a number's status and carrier in its block's answer, as "served acme" or "unassigned".
pub fn who_serves(member: TestClient, number: Str, date: Str, as_of: Text? = none) -> Text {
  (block, line) = numbering.split(number)
  moment = as_of.map(it => "&as_of={it}") else ""
  answer = member.get("/blocks/{block}/serving?on={date}{moment}")
  status = answer.text_at("numbers.{line}.status")
  if answer.json_at("numbers.{line}.carrier") == "null" { return status }
  "{status} {answer.text_at("numbers.{line}.carrier")}"
}

// Returns a sheet's rows, each with | between its cells. The helpers below take rows in that form.
pub fn sheet_rows(sheet: Reply) -> List<Text> {
  csv.rows(sheet.body, ',').map(cells => cells.join("|"))
}

// The rows of the history sheet, which has to come as a download.
pub fn exported_rows(analyst: TestClient) -> List<Text> {
  reply = analyst.get("/blocks/1212555/history.csv")
  expect reply.header("content-type") == "text/csv; charset=utf-8"
  expect reply.header("content-disposition").contains("1212555-history.csv")
  sheet_rows(reply)
}

// Returns the JSON list that has an object for each row, with null for an empty cell.
fn rows_json(columns: Str, rows: [Text]) -> Text {
  names = columns.split('|').list()
  objects = rows.map(row => {
    cells = row.split('|').map(cell => if cell.is_empty() { "null" } else { json.quote(cell) })
    "\{{List.filled_by(names.size, i => "\"{names[i]}\":{cells[i]}").join(",")}}"
  })

  "[{objects.join(",")}]"
}

pub fn periods_json(rows: [Text]) -> Text { rows_json("from|until|status|carrier", rows) }

pub const change_columns: Str = "number|from|until|was_status|was_carrier|status|carrier"

pub fn changes_json(rows: [Text]) -> Text { rows_json(change_columns, rows) }

pub fn days_json(carrier: Str, served: Int, disputed: Int = 0) -> Text {
  "\{\"carrier\":\"{carrier}\",\"served\":{served},\"disputed\":{disputed}}"
}

// A parameter with no name, as in `?=1`, leaves the reply with no `field`.
data Refusal is Json { field: Text = "" }

pub fn is_refused_for(reply: Reply, name: Str) -> Bool {
  reply.status() == 400 and json.decode<Refusal>(reply.body).field == name
}

// March was billed to acme as of `billed`. Bell's first key then ported its number in, and another.
pub data LatePorts { exchange: Exchange, spare: TestClient, billed: Text }

pub fn set_up_late_ports() -> LatePorts {
  exchange = set_up_exchange()
  spare = issue_key(exchange.admin, "bell")
  send(exchange.acme, [port_in("1212555001", "2026-01-01")])
  wait(10ms)
  bill = exchange.analyst.get("/blocks/1212555/days?{march_dates}")
  wait(10ms)
  ports = [port_in("1212555001", "2026-03-10"), port_in("1212555004", "2026-05-01")]
  send(exchange.bell, ports)
  wait(10ms)
  LatePorts { exchange, spare, billed: bill.text_at("as_of") }
}
