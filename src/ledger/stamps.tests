test "a stamp follows the clock, but never goes back or lands on a settled moment" {
  var ledger = Ledger {}
  for line in 0..2 { expect stamp_at(edit ledger, line, at_ms(50)) == at_ms(50) }
  expect stamp_at(edit ledger, 2, at_ms(20)) == at_ms(50)

  ledger.settle(at_ms(60) + each(0us, 999us))
  ledger.settle(at_ms(10))
  expect stamp_at(edit ledger, 3, at_ms(each(20, 60))) == at_ms(61)
  ledger.void("acme", "other", at_ms(20))
  expect ledger.voided_at("other") == at_ms(61)

  expect stamp_at(edit ledger, 4, at_ms(70)) == at_ms(70)
  expect ledger.latest == at_ms(70)
}

test "the latest stamp is found, whether it's an event's or a void's" {
  var ledger = Ledger {}
  expect ledger.find_latest_stamp() is none
  _ = stamp_at(edit ledger, 1, at_ms(20))
  _ = stamp_at(edit ledger, 0, at_ms(30))
  expect ledger.find_latest_stamp() == at_ms(30)
  ledger.void("acme", "k", at_ms(40))
  expect ledger.find_latest_stamp() == at_ms(40)
}

test "unsettling a moment, or stamping an event or a void with it, counts as not keeping it" {
  var before = Ledger {}
  before.settle(at_ms(50))
  expect not Ledger {}.keeps_settled_moments_of(before)

  ms = each(50, 51)
  var after = copy before
  after.settled_through = Moment.epoch()
  after.latest = Moment.epoch()
  if each(true, false) {
    _ = stamp_at(edit after, 0, at_ms(ms))
  } else {
    after.void("acme", "k", at_ms(ms))
  }

  after.settle(at_ms(50))
  expect after.keeps_settled_moments_of(before) == (ms == 51)
}
