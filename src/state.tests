// These tests break each rule in `State.rules` on purpose. The routes never do, so nothing else
// would notice if a rule were weakened or removed.

const registration = Registration { registered_at: Moment.epoch() }

// Returns whether the rules let a member with this role make the edit, starting from a State that
// has one block, one carrier, one creator and one event.
fn is_allowed(role: Int, make_edit: fn(edit State)) -> Bool {
  var before = State {}, tx = saved_state.fake_tx("ann", Moment.epoch(), role: role)
  before.blocks.insert("1212555", registration)
  before.carriers.insert("acme", registration)
  before.creators.insert("bo", "root")
  _ = ledger.add_port_in(edit before.ledger, edit tx, "acme", "1212555", 0)
  var after = copy before
  make_edit(edit after)
  saved_state.run_rules(before, after, edit tx)
  tx.broken_rule is none
}

test "a block is registered by an admin, and for good" {
  expect is_allowed(admin_role, state => state.blocks.insert("1212556", registration))
  expect not is_allowed(0, state => state.blocks.insert("1212556", registration))
  expect not is_allowed(admin_role, state => state.blocks.remove("1212555"))
}

test "a carrier is registered by an admin, and for good" {
  expect is_allowed(admin_role, state => state.carriers.insert("bell", registration))
  expect not is_allowed(0, state => state.carriers.insert("bell", registration))
  expect not is_allowed(admin_role, state => state.carriers.remove("acme"))
}

test "a creator is the admin who's calling, and for good" {
  expect is_allowed(admin_role, state => state.creators.insert("cy", "ann"))
  expect not is_allowed(0, state => state.creators.insert("cy", "ann"))
  expect not is_allowed(admin_role, state => state.creators.insert("cy", "root"))
  expect not is_allowed(admin_role, state => state.creators.put("bo", "ann"))
  expect not is_allowed(admin_role, state => state.creators.remove("bo"))
}

test "an event is never removed, even by an admin" {
  expect not is_allowed(admin_role, state => state.ledger = Ledger.empty())
}

// Returns the rule that's broken if this caller stores an event for acme, under the key "k".
fn rule_broken_by_adding_event(caller_id: Str) -> Text? {
  var after = State {}, tx = saved_state.fake_tx(caller_id, Moment.epoch(), role: admin_role)
  before = copy after
  _ = ledger.add_port_in(edit after.ledger, edit tx, "acme", "1212555", 0)
  saved_state.run_rules(before, after, edit tx)
  tx.broken_rule.map(rule => "{rule.text()}")
}

test "an event can't be added by a member, by nobody, or by a key that it doesn't name" {
  expect rule_broken_by_adding_event(each("root", "k", "", "key:other"))
    == "an event is added by the key that it names"
}

test "an event can't be added by a key that its carrier wasn't issued" {
  expect rule_broken_by_adding_event("key:k") == "an event's key is one of its carrier's"
}

test "a key is voided by an admin, and that's never forgotten" {
  expect is_allowed(admin_role, state => state.ledger.void("acme", "k", Moment.epoch()))
  expect not is_allowed(0, state => state.ledger.void("acme", "k", Moment.epoch()))

  var before = State {}, tx = saved_state.fake_tx("root", Moment.epoch(), role: admin_role)
  before.ledger.void("acme", "k", Moment.epoch())
  saved_state.run_rules(before, State {}, edit tx)
  expect tx.broken_rule is not none
}

test "a void is taken back by an admin, and that's never forgotten" {
  role = each(0, admin_role)
  var before = State {}, tx = saved_state.fake_tx("ann", Moment.epoch(), role: role)
  before.ledger.void("acme", "k", Moment.epoch())
  var after = copy before
  after.ledger.take_back_void("k", Moment.epoch())
  saved_state.run_rules(before, after, edit tx)
  expect (tx.broken_rule is none) == (role == admin_role)

  tx = saved_state.fake_tx("root", Moment.epoch(), role: admin_role)
  saved_state.run_rules(after, before, edit tx)
  expect tx.broken_rule is not none
}

test "a moment that's settled stays so" {
  var before = State {}, tx = saved_state.fake_tx("", Moment.epoch())
  before.ledger.settle(Moment.from_ms(50))
  saved_state.run_rules(before, State {}, edit tx)
  expect tx.broken_rule is not none
}
