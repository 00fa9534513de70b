// Settles the moments that answers are given as of, so that those answers never change. Until a
// moment is settled, an event that's stamped with it may still be on its way to the disk, and
// another may yet come in the same millisecond, or after the clock is set back.
import error
import server/mailbox
import server/rules
import server/saved_state
import ./numbering { Block }
import ./state { State, database }

// Takes a moment to settle, and replies with the failure, if there is one. The routes that ask are
// reads, with a read's limits, so they leave the saving to `keep_settling`.
pub locked port Settling = mailbox.Mailbox<Moment, error.Error?>

// A change takes its turn after every earlier one, so once this is saved, so are all the events and
// voids that were stamped by this moment.
fn settle(moment: Moment) -> error.Error? {
  database.change(rules.no_caller(), (state, tx) => {
    tx.allow_when_full()
    state.ledger.settle(moment)
  }) catch e {
    return e
  }

  none
}

pub fn keep_settling() {
  while mailbox.receive(Settling) is some((ticket, moment)) {
    Settling.reply(ticket, settle(moment))
  }
}

// An older build didn't save the ledger's latest moment, so this finds it, once.
pub fn settle_older_data() {
  state = database.state()
  if state.ledger.latest == Moment.epoch() and state.ledger.find_latest_stamp() is some(stamp) {
    if settle(stamp) is some(failure) { fail failure }
  }
}

// Returns a moment that covers every event and void that's been acknowledged. Unlike the clock's,
// it does so even if that was set back, and it only has to be settled once.
pub fn latest() -> Moment { database.state().ledger.latest }

// Returns a state that can answer for this block as of this moment, or as of now if there's none.
pub fn state_as_of(block: Block, as_of: Moment?) -> Frozen<State> {
  claim if succeeds and as_of is some(moment) { result.ledger.is_settled(moment) }
  claim if succeeds {
    any saved_state.Database<State>.state(_) returned now { identical(now, result) }
  }

  state = database.state()
  if as_of is some(moment) {
    error.check(moment <= max(Clock.now(), state.ledger.latest), "that moment is in the future")
  }

  state.check_has_block(block)
  if as_of is some(moment) and not state.ledger.is_settled(moment) {
    state_once_settled(moment)
  } else {
    state
  }
}

fn state_once_settled(moment: Moment) -> Frozen<State> {
  // Settling a millisecond before it has ended would push the next stamps ahead of the clock.
  if Clock.now() < moment + 1ms { _ = Timer.sleep(1ms) }

  // To the caller this changes nothing, so it's always safe to ask again.
  if mailbox.call(Settling, moment, is_read_only: true) is some(failure) { fail failure }
  state = database.state()
  if not state.ledger.is_settled(moment) { panic("a change is in the state once it's saved") }
  state
}
