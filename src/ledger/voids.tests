test "a key's events don't count from each void until it's taken back" {
  var ledger = Ledger {}
  _ = stamp_at(edit ledger, 0, at_ms(10))
  revision = ledger.revision("1212555")
  for nth, (from, until) in [(20, 30), (30, 30), (30, 30), (40, 50), (50, 60)] {
    ledger.void("acme", "k", at_ms(from))
    expect ledger.voided_at("k") == at_ms(from) and ledger.events_of("1212555", 0, none).is_empty()
    expect ledger.revision("1212555") == revision + 2 * nth + 1

    // The second call has nothing to take back.
    for now in [until, 999] { ledger.take_back_void("k", at_ms(now)) }
    expect ledger.voided_at("k") is none and ledger.events_of("1212555", 0, none).size == 1
    expect ledger.revision("1212555") == revision + 2 * nth + 2
  }

  // A key whose id begins with this one's has voids of its own.
  ledger.void("acme", "k2", at_ms(60))
  ledger.take_back_void("k2", at_ms(70))
  ledger.void("acme", "k", at_ms(80))
  for ms in 0..90 {
    expect ledger.events_of("1212555", 0, at_ms(ms)).size
      == if ms is 10..=19 | 30..=39 | 60..=79 { 1 } else { 0 }
  }
}

fn with_void_at(ms: Int) -> Ledger {
  var ledger = Ledger {}
  ledger.void("acme", "k", at_ms(ms))
  ledger
}

test "a void is taken back after every settled moment, whatever the clock says" {
  var before = with_void_at(20)
  before.settle(at_ms(50))
  var after = copy before
  after.take_back_void("k", at_ms(each(10, 50)))
  expect after.latest == at_ms(51) and after.keeps_settled_moments_of(before)
  expect after.past_void_keys(at_ms(50)).has("k") and after.past_void_keys(at_ms(51)).is_empty()

  _ = after.past_voids.update(("k", 0), past => { past.taken_back_at = at_ms(50) })
  expect not after.keeps_settled_moments_of(before)
}

test "dropping a void, moving it or making up a past one counts as not remembering it" {
  var taken_back = with_void_at(20), moved = with_void_at(21)
  taken_back.take_back_void("k", at_ms(30))
  moved.take_back_void("k", at_ms(30))
  expect taken_back.remembers_voids_of(with_void_at(20))
  for after in [Ledger {}, with_void_at(21), copy moved] {
    expect not after.remembers_voids_of(with_void_at(20))
  }

  for after in [Ledger {}, moved] { expect not after.remembers_voids_of(taken_back) }
  expect not taken_back.remembers_voids_of(Ledger {})
}
