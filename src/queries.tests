// What every question needs, and the answers that are remembered.
import tasks
import server/scenarios { anonymous, kill, start }
import ./helpers {
  add_block, ask_block, is_replayed, long_ago, march_dates, port_in, send, set_up_exchange, submit,
  who_serves, with_server,
}

with scenarios

const number: Str = "1212555007"

test "a question needs a member, a registered block and a real date" {
  with_server(() => {
    exchange = set_up_exchange()
    for path in [
      "/blocks/1212555/serving?on=2026-03-05",
      "/numbers/{number}/history",
      "/blocks/1212555/history.csv",
    ] {
      for client in [anonymous(), exchange.acme] { expect client.get(path).status() == 401 }
      expect exchange.admin.get(path).status() == 200
      expect exchange.analyst.get(path.replace("1212555", "1212556")).status() == 404
    }

    for date in ["", "2026-02-29", "5/3/2026"] {
      expect ask_block(exchange.analyst, date).status() == 400
    }
  })
}

test "an answer is remembered until its own block gets a new event" {
  with_server(() => {
    exchange = set_up_exchange()
    send(exchange.acme, [port_in(number, "2026-03-01")])
    expect is_replayed(exchange.analyst, "2026-03-05")
    expect not is_replayed(exchange.admin, "2026-03-05")
    expect is_replayed(exchange.analyst, "2026-03-06")

    add_block(exchange.admin, "1212556")
    elsewhere = port_in("1212556007", "2026-03-01")
    send(exchange.bell, [elsewhere], block: "1212556")
    send(exchange.acme, [port_in(number, "2026-03-01")])
    expect not is_replayed(exchange.analyst, "2026-03-05")

    // The other block is at the same revision, and doesn't get this one's answer.
    expect who_serves(exchange.analyst, "1212556007", "2026-03-05") == "served bell"

    // Even the answers that a correction leaves as they were are worked out again.
    send(exchange.bell, [port_in(number, "2026-03-06")])
    expect is_replayed(exchange.analyst, "2026-03-05")
    expect is_replayed(exchange.analyst, "2026-03-06")

    kill()
    start([])
    expect who_serves(exchange.analyst, number, "2026-03-06") == "served bell"
  })
}

test "a replay that overlaps a correction is never served after it" {
  with_server(() => {
    exchange = set_up_exchange()
    send(exchange.acme, [port_in(number, "2026-01-01")])
    corrections = [("2026-02-01", exchange.bell), ("2026-02-02", exchange.acme)]
    simulate(only: [], () => {
      _ = tasks.all(
        () => tasks.map_index(3, _ => who_serves(exchange.analyst, number, "2026-03-05")),
        () => for (effective, carrier) in corrections {
          send(carrier, [port_in(number, effective)])
          expect who_serves(exchange.analyst, number, "2026-03-05") == "served {carrier.name}"
        },
      )
    })

    expect who_serves(exchange.analyst, number, "2026-03-05") == "served acme"
  })
}

// This is shorter than the test above, so it's run in more orders.
test "one replay that overlaps one correction is never served after it" {
  with_server(() => {
    exchange = set_up_exchange()
    simulate(only: [], () => {
      _ = tasks.all(
        () => ask_block(exchange.analyst, "2026-03-05"),
        () => send(exchange.bell, [port_in(number, "2026-02-01")]),
      )
    })

    expect who_serves(exchange.analyst, number, "2026-03-05") == "served bell"
  })
}

test "a browser or a proxy may not keep an answer, since it wouldn't hear of a correction" {
  with_server(() => {
    exchange = set_up_exchange()
    for path in ["/blocks/1212555/serving?on=2026-03-05", "/numbers/{number}/history"] {
      expect exchange.analyst.get(path).header("cache-control") == "no-store"
    }

    sheet = exchange.analyst.get("/blocks/1212555/history.csv")
    expect sheet.header("cache-control") == "private, no-store"
  })
}

test "whatever fails, the answer agrees with the events that were stored" {
  with_server(() => {
    exchange = set_up_exchange()
    send(exchange.acme, [port_in(number, "2026-01-01")])
    _ = simulate(
      () => tasks.all(
        () => submit(exchange.bell, [port_in(number, "2026-02-01")]),
        () => ask_block(exchange.analyst, "2026-03-05"),
      )
    )

    is_stored = exchange.analyst.get("/numbers/{number}/events").contains("bell")
    expect who_serves(exchange.analyst, number, "2026-03-05")
      == if is_stored { "served bell" } else { "served acme" }
  })
}

test "a question as of a moment needs a member, a registered block and a moment that has come" {
  with_server(() => {
    exchange = set_up_exchange()
    for path in [
      "/blocks/1212555/serving?on=2026-03-05&",
      "/numbers/{number}/history?",
      "/blocks/1212555/history.csv?",
      "/blocks/1212555/days?{march_dates}&",
      "/blocks/1212555/changes?since={long_ago}&",
      "/blocks/1212555/changes.csv?since={long_ago}&",
    ] {
      for moment in ["yesterday", "", "2026-03-01", "2026-03-01T00:00:00", "{Clock.now() + 1h}"] {
        expect exchange.analyst.get("{path}as_of={moment}").status() == 400
      }

      valid = "{path}as_of={Clock.now()}"
      expect exchange.analyst.get(valid).status() == 200
      expect exchange.analyst.get(valid.replace("1212555", "1999999")).status() == 404
      for client in [anonymous(), exchange.acme] { expect client.get(valid).status() == 401 }
    }
  })
}
