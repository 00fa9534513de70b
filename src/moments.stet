// Settles the moments that answers are given as of, so that those answers never change.
import server/rules
import ./state { database }

// A change takes its turn after every earlier one, so once this is saved, so are all the events and
// voids that were stamped by this moment.
fn settle(moment: Moment) {
  database.change(rules.no_caller(), (state, tx) => {
    tx.allow_when_full()
    state.ledger.settle(moment)
  })
}

// An older build didn't save the ledger's latest moment, so this finds it, once.
pub fn settle_older_data() {
  state = database.state()
  if state.ledger.latest == Moment.epoch() and state.ledger.find_latest_stamp() is some(stamp) {
    settle(stamp)
  }
}
