import tasks
import server/scenarios { TestClient, anonymous }
import ./helpers {
  LatePorts, event_json, issue_key, key_path, set_up_exchange, set_up_late_ports, with_server,
}

with scenarios

fn port(number: Str = "1212555007") -> Text { event_json(number, "port_in", "2026-03-05") }

fn event_count(analyst: TestClient, number: Str = "1212555007") -> Int {
  analyst.get("/numbers/{number}/events").int_at("items.size")
}

test "an event is stored once, under the carrier whose key sent it" {
  with_server(() => {
    exchange = set_up_exchange()
    expect helpers.submit(exchange.bell, [port(), port()]).body
      == `{"stored":1,"duplicates":1,"overridden":[],"unmatched":[]}`
    expect helpers.submit(exchange.bell, [port()]).body
      == `{"stored":0,"duplicates":1,"overridden":[],"unmatched":[]}`
    expect helpers.submit(exchange.acme, [port()]).body
      == `{"stored":1,"duplicates":0,"overridden":[],"unmatched":[]}`

    listed = exchange.analyst.get("/numbers/1212555007/events")
    expect listed.int_at("items.size") == 2
    expect listed.text_at("items.0.carrier") == "bell"
      and listed.text_at("items.1.carrier") == "acme"
    expect listed.text_at("items.0.key_id")
      == exchange.admin.get("/carriers/bell/keys").text_at("items.0.id")
  })
}

test "only a live key submits events, and a key can't read them" {
  with_server(() => {
    exchange = set_up_exchange()
    id = exchange.admin.get("/carriers/bell/keys").text_at("items.0.id")
    expect exchange.admin.delete("/carriers/bell/keys/{id}").status() == 204
    for client in [anonymous(), exchange.analyst, exchange.admin, exchange.bell] {
      expect helpers.submit(client, [port()]).status() == 401
    }

    expect event_count(exchange.analyst) == 0
    expect exchange.acme.get("/numbers/1212555007/events").status() == 401
  })
}

test "one bad event refuses its whole batch" {
  with_server(() => {
    exchange = set_up_exchange()
    bad_events = [
      port("1212556007"),
      port("12125550007"),
      port("+1212555007"),
      event_json("1212555007", "port_in", "2026-02-30"),
      event_json("1212555007", "port_out", "2026-03-05"),
      event_json("1212555007", "port_in", "2026-03-05", version: 0),
      port().replace(`"version":1`, `"carrier":"bell"`),
    ]
    for bad in bad_events {
      expect helpers.submit(exchange.acme, [port(), bad]).status() == 400
    }

    expect helpers.submit(exchange.acme, []).status() == 400
    expect helpers.submit(exchange.acme, List.filled(1001, port())).status() == 400
    expect helpers.submit(exchange.acme, [port("1212556007")], block: "1212556").status() == 404
    expect exchange.analyst.get("/numbers/1212556007/events").status() == 404
    expect event_count(exchange.analyst) == 0
  })
}

test "whatever fails, an acknowledged batch is kept whole, and a retry doesn't store it twice" {
  with_server(() => {
    exchange = set_up_exchange()
    carriers = [exchange.acme, exchange.bell]
    batch = [port(), port("1212555008")]
    replies = simulate(() => tasks.map_index(2, i => helpers.submit(carriers[i], batch)))

    kept = event_count(exchange.analyst)
    expect event_count(exchange.analyst, "1212555008") == kept
    for i, reply in replies {
      retry = helpers.submit(carriers[i], batch)
      if reply.end is :status(200) { expect retry.int_at("stored") == 0 }
    }

    expect event_count(exchange.analyst) == 2
  })
}

test "the log says which block a submission was for" {
  with_server(() => {
    exchange = set_up_exchange()
    since = scenarios.checkpoint()
    expect helpers.submit(exchange.acme, [port()]).status() == 200
    expect since.was_logged("1212555")
  })
}

// These are all for one number, on a day in 2026.
fn said(action: Str, day: Str, version: Int = 1) -> Text {
  event_json("1212555007", action, "2026-{day}", version)
}

test "a receipt says when moving a port back does nothing" {
  with_server(() => {
    exchange = set_up_exchange()
    expect helpers.submit(exchange.acme, [said("port_in", "03-05")]).json_at("overridden") == "[]"
    moved = helpers.submit(exchange.acme, [said("withdraw", "03-05"), said("port_in", "03-09")])
    expect moved.json_at("overridden") == "[]"
    moved_back =
      helpers.submit(exchange.acme, [said("withdraw", "03-09"), said("port_in", "03-05")])
    expect moved_back.status() == 200
    expect moved_back.body == `{"stored":1,"duplicates":1,"overridden":[1],"unmatched":[]}`

    restored = helpers.submit(exchange.acme, [said("port_in", "03-05", version: 2)])
    expect restored.json_at("overridden") == "[]"
    expect exchange.analyst.get("/numbers/1212555007/history").json_at("periods.1")
      == `{"from":"2026-03-05","until":null,"status":"served","carrier":"acme"}`
  })
}

test "an event can lose to a later one in its batch, but never to another carrier's" {
  with_server(() => {
    exchange = set_up_exchange()
    if each(true, false) {
      expect helpers.submit(exchange.bell, [said("port_in", "03-05", version: 9)]).status() == 200
    }

    batch = [
      said("port_in", "03-05"),
      said("release", "03-05"),
      said("withdraw", "04-01"),
      said("port_in", "04-01", version: 2),
    ]
    expect helpers.submit(exchange.acme, batch).body
      == `{"stored":4,"duplicates":0,"overridden":[0,2],"unmatched":[]}`
  })
}

test "an event is only a duplicate under the key that sent it, but can lose to any key's" {
  with_server(() => {
    exchange = set_up_exchange()
    keys = [exchange.acme, issue_key(exchange.admin, "acme")]
    for key in keys {
      expect helpers.submit(key, [port()]).body
        == `{"stored":1,"duplicates":0,"overridden":[],"unmatched":[]}`
    }

    expect event_count(exchange.analyst) == 2

    expect helpers.submit(keys[each(0, 1)], [said("withdraw", "03-05")]).status() == 200
    for key in keys {
      expect helpers.submit(key, [port()]).body
        == `{"stored":0,"duplicates":1,"overridden":[0],"unmatched":[]}`
    }
  })
}

// Sends a batch for one number, as actions, days in 2026 and versions, and returns the receipt.
fn receipt(carrier: TestClient, number: Str, events: [(Str, Str, Int)]) -> Text {
  batch = events.map(((action, day, version)) => event_json(number, action, "2026-{day}", version))
  helpers.submit(carrier, batch).body
}

test "a receipt says when a withdrawal misses, even if another carrier has an event there" {
  with_server(() => {
    LatePorts { exchange, spare, .. } = set_up_late_ports()
    number: Str = "1212555002"
    expect receipt(spare, number, [("port_in", "03-05", 1)])
      == `{"stored":1,"duplicates":0,"overridden":[],"unmatched":[]}`
    expect receipt(spare, number, [("withdraw", "03-06", 2)])
      == `{"stored":1,"duplicates":0,"overridden":[],"unmatched":[0]}`
    expect receipt(spare, number, [("withdraw", "03-06", 2)])
      == `{"stored":0,"duplicates":1,"overridden":[],"unmatched":[0]}`
    expect receipt(exchange.acme, number, [("withdraw", "03-05", 1)])
      == `{"stored":1,"duplicates":0,"overridden":[],"unmatched":[0]}`
    expect exchange.analyst.get("/blocks/1212555/serving?on=2026-03-15").json_at("numbers.2")
      == `{"number":"1212555002","status":"served","carrier":"bell"}`

    expect receipt(exchange.bell, number, [("withdraw", "03-05", 2)])
      == `{"stored":1,"duplicates":0,"overridden":[],"unmatched":[]}`
    expect exchange.analyst.get("/numbers/{number}/history").json_at("periods")
      == `[{"from":null,"until":null,"status":"unassigned","carrier":null}]`
  })
}

test "a withdrawal is matched at any version, and one that isn't still takes back a later event" {
  with_server(() => {
    spare = set_up_late_ports().spare
    batch: List<(Str, Str, Int)> = [
      ("withdraw", "04-01", 1),
      ("port_in", "04-01", 2),
      ("withdraw", "04-02", 1),
      ("withdraw", "04-02", 2),
    ]
    expect receipt(spare, "1212555003", batch)
      == `{"stored":4,"duplicates":0,"overridden":[0,2],"unmatched":[2,3]}`
    expect receipt(spare, "1212555003", [("port_in", "04-02", 1)])
      == `{"stored":1,"duplicates":0,"overridden":[0],"unmatched":[]}`
  })
}

test "a void key's event doesn't match a withdrawal, until the void is taken back" {
  with_server(() => {
    LatePorts { exchange, spare, .. } = set_up_late_ports()
    path = "{key_path(exchange.admin, "bell")}/void"
    expect exchange.admin.post(path, "").status() == 204
    expect receipt(spare, "1212555004", [("withdraw", "05-01", 1)])
      == `{"stored":1,"duplicates":0,"overridden":[],"unmatched":[0]}`
    expect exchange.admin.delete(path).status() == 204
    expect receipt(spare, "1212555004", [("withdraw", "05-01", 1)])
      == `{"stored":0,"duplicates":1,"overridden":[],"unmatched":[]}`
  })
}
