// Helpers for the tests of the ledger's parts, and for others that use a ledger with no server.
pub fn fake_submitter(carrier: Carrier, key_id: Str = "k") -> Submitter {
  Submitter { carrier, key_id }
}

pub fn forget_latest(edit ledger: Ledger) { ledger.latest = Moment.epoch() }

fn port_in(line: Line) -> Report {
  Report { line, effective: time.date(Moment.epoch()), version: 1, action: :port_in }
}

// Stores one port-in without a key, and with room for two events from each carrier in each block.
pub fn add_port_in(
  edit ledger: Ledger,
  edit tx: Tx,
  carrier: Carrier,
  block: Block,
  line: Line,
) -> Int {
  ledger.record(edit tx, fake_submitter(carrier), block, [port_in(line)], max_events: 2)
}

fn at_ms(ms: Int) -> Moment { Moment.from_ms(ms) }

// Returns the stamp that a port-in gets, when the clock says this.
fn stamp_at(edit ledger: Ledger, line: Line, now: Moment) -> Moment {
  var tx = saved_state.fake_tx("key:k", now)
  _ = ledger.record(edit tx, fake_submitter("acme"), "1212555", [port_in(line)])
  ledger.page("1212555", line, "", 1).items[0].received_at
}
