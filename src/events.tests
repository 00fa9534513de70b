import tasks
import server/scenarios { TestClient, anonymous }
import ./helpers {
  Exchange, LatePorts, add_block, event_json, issue_key, key_path, port_in, receipt, release, send,
  set_up_exchange, set_up_late_ports, with_server, withdraw,
}

with scenarios

const number: Str = "1212555007"
const port: Text = port_in(number, "2026-03-05")

fn event_count(analyst: TestClient, of: Str = number) -> Int {
  analyst.get("/numbers/{of}/events").int_at("items.size")
}

test "an event is stored once, under the carrier whose key sent it" {
  with_server(() => {
    exchange = set_up_exchange()
    expect helpers.submit(exchange.bell, [port, port]).body == receipt(stored: 1, duplicates: 1)
    expect helpers.submit(exchange.bell, [port]).body == receipt(duplicates: 1)
    expect helpers.submit(exchange.acme, [port]).body == receipt(stored: 1)

    listed = exchange.analyst.get("/numbers/1212555007/events")
    expect listed.int_at("items.size") == 2
    expect listed.text_at("items.0.carrier") == "bell"
      and listed.text_at("items.1.carrier") == "acme"
    expect listed.text_at("items.0.key_id")
      == exchange.admin.get("/carriers/bell/keys").text_at("items.0.id")
  })
}

test "only a live key submits events, and a key can't read them" {
  with_server(() => {
    exchange = set_up_exchange()
    id = exchange.admin.get("/carriers/bell/keys").text_at("items.0.id")
    expect exchange.admin.delete("/carriers/bell/keys/{id}").status() == 204
    for client in [anonymous(), exchange.analyst, exchange.admin, exchange.bell] {
      expect helpers.submit(client, [port]).status() == 401
    }

    expect event_count(exchange.analyst) == 0
    expect exchange.acme.get("/numbers/1212555007/events").status() == 401
  })
}

test "one bad event refuses its whole batch" {
  with_server(() => {
    exchange = set_up_exchange()
    bad_events = [
      port_in("1212556007", "2026-03-05"),
      port_in("12125550007", "2026-03-05"),
      port_in("+1212555007", "2026-03-05"),
      port_in("1212555007", "2026-02-30"),
      event_json("1212555007", "port_out", "2026-03-05"),
      port_in("1212555007", "2026-03-05", version: 0),
      port.replace(`"version":1`, `"carrier":"bell"`),
    ]
    for bad in bad_events {
      expect helpers.submit(exchange.acme, [port, bad]).status() == 400
    }

    expect helpers.submit(exchange.acme, []).status() == 400
    expect helpers.submit(exchange.acme, List.filled(1001, port)).status() == 400
    expect helpers.submit(exchange.acme, [port_in("1212556007", "2026-03-05")], block: "1212556")
        .status()
      == 404
    expect exchange.analyst.get("/numbers/1212556007/events").status() == 404
    expect event_count(exchange.analyst) == 0
  })
}

test "whatever fails, an acknowledged batch is kept whole, and a retry doesn't store it twice" {
  with_server(() => {
    exchange = set_up_exchange()
    carriers = [exchange.acme, exchange.bell]
    batch = [port, port_in("1212555008", "2026-03-05")]
    replies = simulate(() => tasks.map_index(2, i => helpers.submit(carriers[i], batch)))

    kept = event_count(exchange.analyst)
    expect event_count(exchange.analyst, "1212555008") == kept
    for i, reply in replies {
      retry = helpers.submit(carriers[i], batch)
      if reply.end is :status(200) { expect retry.int_at("stored") == 0 }
    }

    expect event_count(exchange.analyst) == 2
  })
}

test "the log says which block a submission was for" {
  with_server(() => {
    exchange = set_up_exchange()
    since = scenarios.checkpoint()
    send(exchange.acme, [port])
    expect since.was_logged("1212555")
  })
}

test "a receipt says when moving a port back does nothing" {
  with_server(() => {
    Exchange { analyst, acme, .. } = set_up_exchange()
    expect helpers.submit(acme, [port]).body == receipt(stored: 1)
    moved = [withdraw(number, "2026-03-05"), port_in(number, "2026-03-09")]
    expect helpers.submit(acme, moved).body == receipt(stored: 2)
    moved_back = [withdraw(number, "2026-03-09"), port_in(number, "2026-03-05")]
    reply = helpers.submit(acme, moved_back)
    expect reply.status() == 200
    expect reply.body == receipt(stored: 1, duplicates: 1, overridden: [1])

    restored = port_in(number, "2026-03-05", version: 2)
    expect helpers.submit(acme, [restored]).body == receipt(stored: 1)
    expect analyst.get("/numbers/1212555007/history").json_at("periods.1")
      == `{"from":"2026-03-05","until":null,"status":"served","carrier":"acme"}`
  })
}

test "an event can lose to a later one in its batch, but never to another carrier's" {
  with_server(() => {
    exchange = set_up_exchange()
    if each(true, false) {
      send(exchange.bell, [port_in(number, "2026-03-05", version: 9)])
    }

    batch = [
      port_in(number, "2026-03-05"),
      release(number, "2026-03-05"),
      withdraw(number, "2026-04-01"),
      port_in(number, "2026-04-01", version: 2),
    ]
    expect helpers.submit(exchange.acme, batch).body == receipt(stored: 4, overridden: [0, 2])
  })
}

test "an event is only a duplicate under the key that sent it, but can lose to any key's" {
  with_server(() => {
    exchange = set_up_exchange()
    keys = [exchange.acme, issue_key(exchange.admin, "acme")]
    for key in keys {
      expect helpers.submit(key, [port]).body == receipt(stored: 1)
    }

    expect event_count(exchange.analyst) == 2

    send(keys[each(0, 1)], [withdraw(number, "2026-03-05")])
    for key in keys {
      expect helpers.submit(key, [port]).body == receipt(duplicates: 1, overridden: [0])
    }
  })
}

test "a receipt says when a withdrawal misses, even if another carrier has an event there" {
  with_server(() => {
    LatePorts { exchange, spare, .. } = set_up_late_ports()
    expect helpers.submit(spare, [port_in("1212555002", "2026-03-05")]).body == receipt(stored: 1)
    expect helpers.submit(spare, [withdraw("1212555002", "2026-03-06", version: 2)]).body
      == receipt(stored: 1, unmatched: [0])
    expect helpers.submit(spare, [withdraw("1212555002", "2026-03-06", version: 2)]).body
      == receipt(duplicates: 1, unmatched: [0])
    expect helpers.submit(exchange.acme, [withdraw("1212555002", "2026-03-05")]).body
      == receipt(stored: 1, unmatched: [0])
    expect exchange.analyst.get("/blocks/1212555/serving?on=2026-03-15").json_at("numbers.2")
      == `{"number":"1212555002","status":"served","carrier":"bell"}`

    expect helpers.submit(exchange.bell, [withdraw("1212555002", "2026-03-05", version: 2)]).body
      == receipt(stored: 1)
    expect exchange.analyst.get("/numbers/1212555002/history").json_at("periods")
      == `[{"from":null,"until":null,"status":"unassigned","carrier":null}]`
  })
}

test "a withdrawal is matched at any version, and one that isn't still takes back a later event" {
  with_server(() => {
    spare = set_up_late_ports().spare
    batch = [
      withdraw("1212555003", "2026-04-01"),
      port_in("1212555003", "2026-04-01", version: 2),
      withdraw("1212555003", "2026-04-02"),
      withdraw("1212555003", "2026-04-02", version: 2),
    ]
    expect helpers.submit(spare, batch).body
      == receipt(stored: 4, overridden: [0, 2], unmatched: [2, 3])
    expect helpers.submit(spare, [port_in("1212555003", "2026-04-02")]).body
      == receipt(stored: 1, overridden: [0])
  })
}

test "a void key's event doesn't match a withdrawal, until the void is taken back" {
  with_server(() => {
    LatePorts { exchange, spare, .. } = set_up_late_ports()
    path = "{key_path(exchange.admin, "bell")}/void"
    expect exchange.admin.post(path, "").status() == 204
    expect helpers.submit(spare, [withdraw("1212555004", "2026-05-01")]).body
      == receipt(stored: 1, unmatched: [0])
    expect exchange.admin.delete(path).status() == 204
    expect helpers.submit(spare, [withdraw("1212555004", "2026-05-01")]).body
      == receipt(duplicates: 1)
  })
}

test "an event with no version is the same as one with version 1" {
  with_server(() => {
    Exchange { analyst, acme, .. } = set_up_exchange()
    send(acme, [`{"number":"1212555001","effective":"2026-03-05","action":"port_in"}`])
    expect analyst.get("/numbers/1212555001/events").int_at("items.0.version") == 1
    expect helpers.submit(acme, [port_in("1212555001", "2026-03-05", version: 1)]).body
      == receipt(duplicates: 1)
  })
}

test "a malformed batch gets 400, before 404 for its block, and that before 400 for its numbers" {
  with_server(() => {
    Exchange { admin, acme, .. } = set_up_exchange()
    add_block(admin, "9999")
    batch = [port_in("1212555001", "2026-03-05")]
    expect helpers.submit(acme, batch, "1999999").status() == 404
    expect helpers.submit(acme, [port_in("1212555001", "2026-02-30")], "1999999").status() == 400
    misplaced = helpers.submit(acme, batch, "9999")
    expect misplaced.status() == 400 and misplaced.text_at("error") == "wrong_block"
  })
}
