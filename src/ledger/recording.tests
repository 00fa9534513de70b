test "a carrier that fills its room in a block takes none from another carrier or block" {
  var ledger = Ledger {}, tx = saved_state.fake_tx("key:k", Moment.epoch())
  for line in 0..2 {
    expect add_port_in(edit ledger, edit tx, "acme", "1212555", line) == 1
  }

  expect add_port_in(edit ledger, edit tx, "acme", "1212555", 1) == 0
  expect add_port_in(edit ledger, edit tx, "bell", "1212555", 2) == 1
  expect add_port_in(edit ledger, edit tx, "acme", "1212556", 2) == 1
  expect add_port_in(edit ledger, edit tx, "acme", "1212555", 2) fails error.Error {
    status: 409,
    ..,
  }
}

test "an event that's sent under a second key takes room again" {
  var ledger = Ledger {}, tx = saved_state.fake_tx("key:k", Moment.epoch())
  for key_id in ["a", "b"] {
    expect ledger.record(edit tx, fake_submitter("acme", key_id), "1212555", [port_in(0)]) == 1
  }

  expect add_port_in(edit ledger, edit tx, "acme", "1212555", 0) fails error.Error {
    status: 409,
    ..,
  }
}

test "a void gives back the room that its key used, in that block and for that carrier" {
  var ledger = Ledger {}, tx = saved_state.fake_tx("key:k", Moment.epoch())
  for (carrier, key_id, block) in [
    ("acme", "a", "1212555"),
    ("acme", "a", "1212556"),
    ("bell", "b", "1212555"),
  ] {
    _ = ledger.record(edit tx, fake_submitter(carrier, key_id), block, [port_in(0)])
    ledger.void(carrier, key_id, Moment.epoch())
  }

  for line in 0..2 {
    expect add_port_in(edit ledger, edit tx, "acme", "1212555", line) == 1
  }

  expect add_port_in(edit ledger, edit tx, "acme", "1212555", 2) fails error.Error {
    status: 409,
    ..,
  }
}

test "taking a void back may leave a carrier over its limit, where only duplicates are accepted" {
  var ledger = Ledger {}, tx = saved_state.fake_tx("key:k", Moment.epoch())
  _ = ledger.record(edit tx, fake_submitter("acme", "a"), "1212555", [port_in(9)])
  ledger.void("acme", "a", Moment.epoch())
  for line in 0..2 {
    expect add_port_in(edit ledger, edit tx, "acme", "1212555", line) == 1
  }

  ledger.take_back_void("a", Moment.epoch())
  expect [0, 1, 9].all(line => ledger.events_of("1212555", line, none).size == 1)
  expect add_port_in(edit ledger, edit tx, "acme", "1212555", 1) == 0
  expect add_port_in(edit ledger, edit tx, "acme", "1212555", 2) fails error.Error {
    status: 409,
    ..,
  }
}

test "editing an entry counts as not keeping it" {
  var before = Ledger {}, tx = saved_state.fake_tx("key:k", Moment.epoch())
  _ = add_port_in(edit before, edit tx, "acme", "1212555", 0)
  var after = copy before
  _ = after.entries.update(before.entries.all().keys()[0], entry => {
    entry.event.carrier = "bell"
  })

  expect not after.keeps_entries_of(before)
}
