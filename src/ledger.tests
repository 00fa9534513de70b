pub fn fake_submitter(carrier: Carrier, key_id: Str = "k") -> Submitter {
  Submitter { carrier, key_id }
}

pub fn forget_latest(edit ledger: Ledger) { ledger.latest = Moment.epoch() }

fn port_in(line: Line) -> Report {
  Report { line, effective: time.date(Moment.epoch()), version: 1, action: :port_in }
}

// Stores one port-in without a key, and with room for two events from each carrier in each block.
pub fn add_port_in(
  edit ledger: Ledger,
  edit tx: Tx,
  carrier: Carrier,
  block: Block,
  line: Line,
) -> Int {
  ledger.record(edit tx, fake_submitter(carrier), block, [port_in(line)], max_events: 2)
}

test "a carrier that fills its room in a block takes none from another carrier or block" {
  var ledger = Ledger {}, tx = saved_state.fake_tx("key:k", Moment.epoch())
  for line in 0..2 {
    expect add_port_in(edit ledger, edit tx, "acme", "1212555", line) == 1
  }

  expect add_port_in(edit ledger, edit tx, "acme", "1212555", 1) == 0
  expect add_port_in(edit ledger, edit tx, "bell", "1212555", 2) == 1
  expect add_port_in(edit ledger, edit tx, "acme", "1212556", 2) == 1
  expect add_port_in(edit ledger, edit tx, "acme", "1212555", 2) fails error.Error {
    status: 409,
    ..,
  }
}

test "editing an entry counts as not keeping it" {
  var before = Ledger {}, tx = saved_state.fake_tx("key:k", Moment.epoch())
  _ = add_port_in(edit before, edit tx, "acme", "1212555", 0)
  var after = copy before
  _ = after.entries.update(before.entries.all().keys()[0], entry => {
    entry.event.carrier = "bell"
  })

  expect not after.keeps_entries_of(before)
}

test "an event that's sent under a second key takes room again" {
  var ledger = Ledger {}, tx = saved_state.fake_tx("key:k", Moment.epoch())
  for key_id in ["a", "b"] {
    expect ledger.record(edit tx, fake_submitter("acme", key_id), "1212555", [port_in(0)]) == 1
  }

  expect add_port_in(edit ledger, edit tx, "acme", "1212555", 0) fails error.Error {
    status: 409,
    ..,
  }
}

test "a void gives back the room that its key used, in that block and for that carrier" {
  var ledger = Ledger {}, tx = saved_state.fake_tx("key:k", Moment.epoch())
  for (carrier, key_id, block) in [
    ("acme", "a", "1212555"),
    ("acme", "a", "1212556"),
    ("bell", "b", "1212555"),
  ] {
    _ = ledger.record(edit tx, fake_submitter(carrier, key_id), block, [port_in(0)])
    ledger.void(carrier, key_id, Moment.epoch())
  }

  for line in 0..2 {
    expect add_port_in(edit ledger, edit tx, "acme", "1212555", line) == 1
  }

  expect add_port_in(edit ledger, edit tx, "acme", "1212555", 2) fails error.Error {
    status: 409,
    ..,
  }
}

test "taking a void back may leave a carrier over its limit, where only duplicates are accepted" {
  var ledger = Ledger {}, tx = saved_state.fake_tx("key:k", Moment.epoch())
  _ = ledger.record(edit tx, fake_submitter("acme", "a"), "1212555", [port_in(9)])
  ledger.void("acme", "a", Moment.epoch())
  for line in 0..2 {
    expect add_port_in(edit ledger, edit tx, "acme", "1212555", line) == 1
  }

  ledger.take_back_void("a", Moment.epoch())
  expect [0, 1, 9].all(line => ledger.events_of("1212555", line, none).size == 1)
  expect add_port_in(edit ledger, edit tx, "acme", "1212555", 1) == 0
  expect add_port_in(edit ledger, edit tx, "acme", "1212555", 2) fails error.Error {
    status: 409,
    ..,
  }
}

fn at_ms(ms: Int) -> Moment { Moment.from_ms(ms) }

// Returns the stamp that a port-in gets, when the clock says this.
fn stamp_at(edit ledger: Ledger, line: Line, now: Moment) -> Moment {
  var tx = saved_state.fake_tx("key:k", now)
  _ = ledger.record(edit tx, fake_submitter("acme"), "1212555", [port_in(line)])
  ledger.page("1212555", line, "", 1).items[0].received_at
}

test "a stamp follows the clock, but never goes back or lands on a settled moment" {
  var ledger = Ledger {}
  for line in 0..2 { expect stamp_at(edit ledger, line, at_ms(50)) == at_ms(50) }
  expect stamp_at(edit ledger, 2, at_ms(20)) == at_ms(50)

  ledger.settle(at_ms(60) + each(0us, 999us))
  ledger.settle(at_ms(10))
  expect stamp_at(edit ledger, 3, at_ms(each(20, 60))) == at_ms(61)
  ledger.void("acme", "other", at_ms(20))
  expect ledger.voided_at("other") == at_ms(61)

  expect stamp_at(edit ledger, 4, at_ms(70)) == at_ms(70)
  expect ledger.latest == at_ms(70)
}

test "the latest stamp is found, whether it's an event's or a void's" {
  var ledger = Ledger {}
  expect ledger.find_latest_stamp() is none
  _ = stamp_at(edit ledger, 1, at_ms(20))
  _ = stamp_at(edit ledger, 0, at_ms(30))
  expect ledger.find_latest_stamp() == at_ms(30)
  ledger.void("acme", "k", at_ms(40))
  expect ledger.find_latest_stamp() == at_ms(40)
}

test "unsettling a moment, or stamping an event or a void with it, counts as not keeping it" {
  var before = Ledger {}
  before.settle(at_ms(50))
  expect not Ledger {}.keeps_settled_moments_of(before)

  ms = each(50, 51)
  var after = copy before
  after.settled_through = Moment.epoch()
  after.latest = Moment.epoch()
  if each(true, false) {
    _ = stamp_at(edit after, 0, at_ms(ms))
  } else {
    after.void("acme", "k", at_ms(ms))
  }

  after.settle(at_ms(50))
  expect after.keeps_settled_moments_of(before) == (ms == 51)
}

test "a key's events don't count from each void until it's taken back" {
  var ledger = Ledger {}
  _ = stamp_at(edit ledger, 0, at_ms(10))
  revision = ledger.revision("1212555")
  for nth, (from, until) in [(20, 30), (30, 30), (30, 30), (40, 50), (50, 60)] {
    ledger.void("acme", "k", at_ms(from))
    expect ledger.voided_at("k") == at_ms(from) and ledger.events_of("1212555", 0, none).is_empty()
    expect ledger.revision("1212555") == revision + 2 * nth + 1

    // The second call has nothing to take back.
    for now in [until, 999] { ledger.take_back_void("k", at_ms(now)) }
    expect ledger.voided_at("k") is none and ledger.events_of("1212555", 0, none).size == 1
    expect ledger.revision("1212555") == revision + 2 * nth + 2
  }

  // A key whose id begins with this one's has voids of its own.
  ledger.void("acme", "k2", at_ms(60))
  ledger.take_back_void("k2", at_ms(70))
  ledger.void("acme", "k", at_ms(80))
  for ms in 0..90 {
    expect ledger.events_of("1212555", 0, at_ms(ms)).size
      == if ms is 10..=19 | 30..=39 | 60..=79 { 1 } else { 0 }
  }
}

fn with_void_at(ms: Int) -> Ledger {
  var ledger = Ledger {}
  ledger.void("acme", "k", at_ms(ms))
  ledger
}

test "a void is taken back after every settled moment, whatever the clock says" {
  var before = with_void_at(20)
  before.settle(at_ms(50))
  var after = copy before
  after.take_back_void("k", at_ms(each(10, 50)))
  expect after.latest == at_ms(51) and after.keeps_settled_moments_of(before)
  expect after.past_void_keys(at_ms(50)).has("k") and after.past_void_keys(at_ms(51)).is_empty()

  _ = after.past_voids.update(("k", 0), past => { past.taken_back_at = at_ms(50) })
  expect not after.keeps_settled_moments_of(before)
}

test "dropping a void, moving it or making up a past one counts as not remembering it" {
  var taken_back = with_void_at(20), moved = with_void_at(21)
  taken_back.take_back_void("k", at_ms(30))
  moved.take_back_void("k", at_ms(30))
  expect taken_back.remembers_voids_of(with_void_at(20))
  for after in [Ledger {}, with_void_at(21), copy moved] {
    expect not after.remembers_voids_of(with_void_at(20))
  }

  for after in [Ledger {}, moved] { expect not after.remembers_voids_of(taken_back) }
  expect not taken_back.remembers_voids_of(Ledger {})
}
