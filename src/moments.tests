import tasks
import server/saved_state
import server/scenarios { Reply, TestClient, move_clock, run_command, set_disk_fault, start, wait }
import ./helpers {
  is_refused_for, key_path, march_dates, port_in, received_at, send, set_up_exchange, submit,
  with_server,
}
import ./main
import ./ledger

with scenarios

const number: Str = "1212555007"
const march_days: Text = "/blocks/1212555/days?{march_dates}"

// Leaves the data as an older build would have saved it.
fn forget_latest() {
  with saved_state.Store = database.open() {
    database.change(rules.no_caller(), (state, _) => ledger.forget_latest(edit state.ledger))
  }
}

fn serve_or_forget() -> u8 {
  if Env.get("FORGET") is none { return main.main() }
  forget_latest() catch _ { return 1 }
  0
}

test "an older build's events are covered, and new ones come after them, if the clock is behind" {
  admin = ["ADMIN_NAME=root", "ADMIN_PASSWORD=root password"]
  scenarios.run(serve_or_forget, settings: admin, () => {
    exchange = set_up_exchange()
    send(exchange.acme, [port_in(number, "2026-01-01")])
    scenarios.send_sigterm()
    expect run_command("FORGET=1").exit_code == 0
    move_clock(-1h)
    start([])

    expect exchange.analyst.get(march_days).int_at("carriers.0.served") == 31
    send(exchange.bell, [port_in(number, "2026-02-01")])
    expect received_at(exchange.analyst, number, 0) < received_at(exchange.analyst, number, 1)
  })
}

fn history_as_of(analyst: TestClient, moment: Str) -> Reply {
  analyst.get("/numbers/{number}/history?as_of={moment}")
}

test "an answer stays as it was when the clock is set back, with or without a restart" {
  with_server(() => {
    exchange = set_up_exchange()
    send(exchange.acme, [port_in(number, "2026-01-01")])
    wait(10s)
    moment = "{Clock.now()}"
    answer = history_as_of(exchange.analyst, moment)
    expect answer.contains("acme")

    is_restarted = each(true, false)
    if is_restarted { scenarios.power_loss() }
    move_clock(each(-5s, -1h))
    if is_restarted { start([]) }
    send(exchange.bell, [port_in(number, "2026-02-01")])
    expect exchange.admin.post("{key_path(exchange.admin, "acme")}/void", "").status() == 204
    expect history_as_of(exchange.analyst, moment).body == answer.body

    // These are ahead of the clock, and can be used all the same.
    expect history_as_of(exchange.analyst, received_at(exchange.analyst, number, 1))
      .contains("bell")
    voided_at = exchange.admin.get("/carriers/acme/keys").text_at("items.0.voided_at")
    expect history_as_of(exchange.analyst, voided_at).body
      == exchange.analyst.get("/numbers/{number}/history").body
  })
}

test "an answer has an event that was stamped by its moment, but was still being saved" {
  with_server(() => {
    exchange = set_up_exchange()
    set_disk_fault(:slow(1s))
    (_, answer) = tasks.all(
      () => send(exchange.acme, [port_in(number, "2026-01-01")]),
      () => {
        wait(500ms)
        history_as_of(exchange.analyst, "{Clock.now()}")
      },
    )

    expect answer.contains("acme")
  })
}

test "whatever fails or overlaps it, an answer that was given as of a moment never changes" {
  with_server(() => {
    exchange = set_up_exchange()
    send(exchange.acme, [port_in(number, "2026-01-01")])
    path = "{key_path(exchange.admin, "acme")}/void"
    (_, _, answers) = simulate(
      () => tasks.all(
        () => submit(exchange.bell, [port_in(number, "2026-02-01")]),
        () => exchange.admin.post(path, ""),
        () => tasks.map_index(2, i => {
          wait(1ms * i)
          moment = "{Clock.now()}"
          (copy moment, history_as_of(exchange.analyst, moment))
        }),
      )
    )

    scenarios.power_loss()
    start([])
    send(exchange.bell, [port_in(number, "2026-03-01")])
    for (moment, answer) in answers {
      if answer.end is :status(200) {
        expect history_as_of(exchange.analyst, moment).body == answer.body
      }
    }
  })
}

test "a moment that can't be saved gets no answer, and one that's settled needs no disk" {
  with_server(() => {
    exchange = set_up_exchange()
    send(exchange.acme, [port_in(number, "2026-01-01")])
    settled = received_at(exchange.analyst, number, 0)
    expect history_as_of(exchange.analyst, settled).status() == 200

    wait(1s)
    set_disk_fault(:full)
    moment = "{Clock.now()}"
    expect history_as_of(exchange.analyst, moment).status() == 507
    expect history_as_of(exchange.analyst, settled).status() == 200
    expect exchange.analyst.get("/numbers/{number}/history").status() == 200

    set_disk_fault(:ok)
    expect scenarios.becomes_true(
      10s,
      () => history_as_of(exchange.analyst, moment).status() == 200,
    )
  })
}

test "the moment that's picked covers what was acknowledged, and gives the same reply again" {
  with_server(() => {
    exchange = set_up_exchange()
    replies = simulate(only: [], () => tasks.map_index(3, line => {
      port = port_in("121255500{line}", "2026-03-01")
      send(exchange.acme, [port])
      (line, exchange.analyst.get(march_days))
    }))

    move_clock(-1h)
    start([])
    send(exchange.bell, [port_in(number, "2026-03-01")])
    expect exchange.analyst.get(march_days).text_at("carriers.1.carrier") == "bell"
    for (line, reply) in replies {
      as_of = reply.text_at("as_of")
      expect received_at(exchange.analyst, "121255500{line}", 0) <= as_of
      expect exchange.analyst.get("{march_days}&as_of={as_of}").body == reply.body
    }
  })
}

test "a new server picks the start of 1970, and a moment in any zone is given back in UTC" {
  with_server(() => {
    analyst = set_up_exchange().analyst
    days = analyst.get(march_days)
    expect days.text_at("as_of") == "1970-01-01T00:00:00.000Z"
    expect days.int_at("unassigned") == 31_000 and days.json_at("carriers") == "[]"

    for moment in ["2020-01-01T05:30:00%2B05:30", "2019-12-31T19:00:00-05:00"] {
      expect analyst.get("{march_days}&as_of={moment}").text_at("as_of")
        == "2020-01-01T00:00:00.000Z"
    }

    // In a query, a bare + is a space.
    expect is_refused_for(analyst.get("{march_days}&as_of=2020-01-01T05:30:00+05:30"), "as_of")
  })
}
