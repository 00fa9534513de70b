// The stored data, and the rules that every change to it has to pass.
import error
import server/saved_state { Tx }
import server/store
import ./ledger { Ledger }
import ./numbering { Block }
import ./replay { Carrier }

// An admin's role is their rank, and this is the lowest. Every other member is an analyst, with
// role 0.
pub const admin_role = 1

pub data Registration { registered_at: Moment }

// What an admin has registered, by its name.
pub type Register = store.Table<Text, Registration>

pub type State {
  pub blocks: Register = store.Table(),
  pub carriers: Register = store.Table(),
  pub ledger: Ledger = Ledger.empty(),
  // The id of the admin who added each analyst, by the analyst's. It outlasts both accounts.
  pub creators: store.Table<Text, Text> = store.Table(),
}

pub State is store.Tables

pub const database = saved_state.Database<State>.new()

pub fn State.check_has_block(self, block: Block) {
  if not @blocks.has(block) { fail error.not_found("that block isn't registered") }
}

pub fn State.check_has_carrier(self, carrier: Carrier) {
  if not @carriers.has(carrier) { fail error.not_found() }
}

pub State is saved_state.Stored {
  keeps_members = true

  fn rules(before: State, after: State, edit tx: Tx) {
    // A new table won't compile until it's listed here.
    State { blocks, carriers, ledger, creators } = after
    is_admin = tx.role >= admin_role

    proved_rule(
      edit tx,
      "a block is registered by an admin, and for good",
      blocks.all_changes(before.blocks, (_, was, _) => is_admin and was is none),
    )
    proved_rule(
      edit tx,
      "a carrier is registered by an admin, and for good",
      carriers.all_changes(before.carriers, (_, was, _) => is_admin and was is none),
    )
    proved_rule(
      edit tx,
      "a creator is the admin who's calling, and for good",
      creators.all_changes(before.creators, (_, was, now) => {
        is_admin and was is none and now == tx.caller_id
      }),
    )

    // Rule 6.
    proved_rule(
      edit tx,
      "an event is never edited or removed",
      ledger.keeps_entries_of(before.ledger),
    )

    // Rule 5. The second can't be proved, since the key library doesn't say whose a key is.
    proved_rule(
      edit tx,
      "an event is added by the key that it names",
      ledger.adds_only_by_calling_key(before.ledger, tx),
    )
    tx.guard_rule(
      "an event's key is one of its carrier's",
      ledger.adds_only_under_own_keys(before.ledger, tx),
    )

    // Rule 14.
    proved_rule(
      edit tx,
      "a void is made or taken back by an admin",
      is_admin or ledger.has_same_voids_as(before.ledger),
    )

    // Rule 11, since an answer is only given as of a settled moment.
    proved_rule(
      edit tx,
      "a void is never edited or forgotten",
      ledger.remembers_voids_of(before.ledger),
    )
    proved_rule(
      edit tx,
      "nothing is stamped with a settled moment",
      ledger.keeps_settled_moments_of(before.ledger),
    )

    // Rules 4 and 11 rest on this. It's about every row, so it can only be proved, and never runs.
    // The `if` leaves out the tests' changes, as `proved_rule` does.
    if not tx.skips_proof {
      proved require ledger.follows(before.ledger)
    }
  }
}

// Enforces a rule twice. A change that breaks it is refused as the server runs, and `stet prove`
// shows that no route can make such a change.
//
// The proofs leave out a change that has `tx.skips_proof` set. That's only so for the ones in
// state.tests, which break the rules on purpose, since package.stet lets no route set it.
inline fn proved_rule(edit tx: Tx, name: Literal, holds: Bool) {
  holds_or_skips_proof = tx.keeps_rule(name, holds)
  proved require holds_or_skips_proof
}
