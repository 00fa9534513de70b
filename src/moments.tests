import server/saved_state
import server/scenarios { TestClient, move_clock, run_command, start }
import ./main { event_json, set_up_exchange, submit }
import ./ledger

with scenarios

fn port_in(carrier: TestClient, effective: Str) {
  expect submit(carrier, [event_json("1212555007", "port_in", effective)]).status() == 200
}

fn received_at(analyst: TestClient, nth: Int) -> Text {
  analyst.get("/numbers/1212555007/events").text_at("items.{nth}.received_at")
}

// Leaves the data as an older build would have saved it.
fn forget_latest() {
  with saved_state.Store = database.open() {
    database.change(rules.no_caller(), (state, _) => ledger.forget_latest(edit state.ledger))
  }
}

fn serve_or_forget() -> u8 {
  if Env.get("FORGET") is none { return main.main() }
  forget_latest() catch _ { return 1 }
  0
}

test "a new event is stamped after those that an older build stored, even if the clock is behind" {
  admin = ["ADMIN_NAME=root", "ADMIN_PASSWORD=root password"]
  scenarios.run(serve_or_forget, settings: admin, () => {
    exchange = set_up_exchange()
    port_in(exchange.acme, "2026-01-01")
    scenarios.send_sigterm()
    expect run_command("FORGET=1").exit_code == 0
    move_clock(-1h)
    start([])

    port_in(exchange.bell, "2026-02-01")
    expect received_at(exchange.analyst, 0) < received_at(exchange.analyst, 1)
  })
}
