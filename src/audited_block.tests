// A block whose events were corrected and voided, for the scenes that ask as of a moment.
import server/scenarios { Reply, TestClient, kill, start, wait }
import ./helpers {
  Exchange, add_carrier, port_in, received_at, release, send, set_up_exchange, void_first_key,
  withdraw,
}

// The moments of its steps, in order. The first five are about 1212555001, and the last two about
// 1212555002.
pub data Audit {
  exchange: Exchange,
  acme_ported: Text,        // Acme ported both numbers in on January 1.
  bell_ported: Text,        // Bell ported the first in on March 20.
  bell_moved: Text,         // Bell moved that port to March 10.
  zeta_disputed: Text,      // Zeta ported it in on March 10 too.
  bell_voided: Text,        // Bell's key was voided.
  acme_released: Text,      // Acme released the second on February 1.
  release_withdrawn: Text,  // Acme took that back.
}

pub fn set_up_audit() -> Audit {
  exchange = set_up_exchange()
  Exchange { admin, analyst, acme, bell } = exchange
  zeta = add_carrier(admin, "zeta")
  (first, second) = ("1212555001", "1212555002")

  send(acme, [port_in(first, "2026-01-01"), port_in(second, "2026-01-01")])
  acme_ported = end_step(analyst, first)
  send(bell, [port_in(first, "2026-03-20")])
  bell_ported = end_step(analyst, first)
  send(bell, [withdraw(first, "2026-03-20", version: 2), port_in(first, "2026-03-10", version: 2)])
  bell_moved = end_step(analyst, first)
  send(zeta, [port_in(first, "2026-03-10")])
  zeta_disputed = end_step(analyst, first)
  bell_voided = void_first_key(admin, "bell")
  send(acme, [release(second, "2026-02-01")])
  acme_released = end_step(analyst, second)
  send(acme, [withdraw(second, "2026-02-01")])
  release_withdrawn = end_step(analyst, second)

  Audit {
    exchange,
    acme_ported,
    bell_ported,
    bell_moved,
    zeta_disputed,
    bell_voided,
    acme_released,
    release_withdrawn,
  }
}

// Returns when the number's latest event was received, and makes sure that the next is later.
fn end_step(analyst: TestClient, number: Str) -> Text {
  wait(10ms)
  received_at(analyst, number, analyst.get("/numbers/{number}/events").int_at("items.size") - 1)
}

pub fn Audit.get(self, path: Str) -> Reply { @exchange.analyst.get("/blocks/1212555/{path}") }

// Runs the check before and after more voids and a restart, which mustn't change what it sees.
pub fn Audit.check_for_good(self, check: fn()) {
  check()
  expect void_first_key(@exchange.admin, "bell") == @bell_voided
  _ = void_first_key(@exchange.admin, "acme")
  check()
  kill()
  start([])
  check()
}
