// The stored data, and the rules that every change to it has to pass.
import error
import server/saved_state { Tx }
import server/store
import ./ledger { Ledger }
import ./numbering { Block }
import ./replay { Carrier }

// An admin's role is their rank, and this is the lowest. Every other member is an analyst, with
// role 0.
pub const admin_role = 1

pub data Registration { registered_at: Moment }

// What an admin has registered, by its name.
pub type Register = store.Table<Text, Registration>

pub type State {
  pub blocks: Register = store.Table(),
  pub carriers: Register = store.Table(),
  pub ledger: Ledger = Ledger.empty(),
  // The id of the admin who added each analyst, by the analyst's. It outlasts both accounts.
  pub creators: store.Table<Text, Text> = store.Table(),
}

pub State is store.Tables

pub const database = saved_state.Database<State>.new()

pub fn State.check_has_block(self, block: Block) {
  if not @blocks.has(block) { fail error.not_found("that block isn't registered") }
}

pub fn State.check_has_carrier(self, carrier: Carrier) {
  if not @carriers.has(carrier) { fail error.not_found() }
}

pub State is saved_state.Stored {
  keeps_members = true

  fn rules(before: State, after: State, edit tx: Tx) {
    // A new table won't compile until it's listed here.
    State { blocks, carriers, ledger: _, creators } = after

    is_admin = tx.role >= admin_role
    blocks_by_admin = blocks.all_changes(before.blocks, (_, was, _) => is_admin and was is none)
    kept_blocks_by_admin =
      tx.keeps_rule("a block is registered by an admin, and for good", blocks_by_admin)
    proved require kept_blocks_by_admin

    carriers_by_admin =
      carriers.all_changes(before.carriers, (_, was, _) => is_admin and was is none)
    kept_carriers_by_admin =
      tx.keeps_rule("a carrier is registered by an admin, and for good", carriers_by_admin)
    proved require kept_carriers_by_admin

    creators_by_admin = creators.all_changes(before.creators, (_, was, now) => {
      is_admin and was is none and now == tx.caller_id
    })

    kept_creators_by_admin =
      tx.keeps_rule("a creator is the admin who's calling, and for good", creators_by_admin)
    proved require kept_creators_by_admin

    only_added = after.ledger.keeps_entries_of(before.ledger)
    kept_only_added = tx.keeps_rule("an event is never edited or removed", only_added)
    proved require kept_only_added

    // These two are rule 5. The key library doesn't tell a proof whose a key is.
    by_calling_key = after.ledger.adds_only_by_calling_key(before.ledger, tx)
    kept_by_calling_key =
      tx.keeps_rule("an event is added by the key that it names", by_calling_key)
    proved require kept_by_calling_key

    under_own_key = after.ledger.adds_only_under_own_keys(before.ledger, tx)
    tx.guard_rule("an event's key is one of its carrier's", under_own_key)

    voids_by_admin = is_admin or after.ledger.has_same_voids_as(before.ledger)
    kept_voids_by_admin = tx.keeps_rule("a void is made or taken back by an admin", voids_by_admin)
    proved require kept_voids_by_admin

    // These two are rule 11, since an answer is only given as of a settled moment.
    voids_remembered = after.ledger.remembers_voids_of(before.ledger)
    kept_voids_remembered = tx.keeps_rule("a void is never edited or forgotten", voids_remembered)
    proved require kept_voids_remembered

    past_is_final = after.ledger.keeps_settled_moments_of(before.ledger)
    kept_past_is_final = tx.keeps_rule("nothing is stamped with a settled moment", past_is_final)
    proved require kept_past_is_final

    // This is what makes it safe to remember answers under a block's revision.
    if not tx.skips_proof {
      proved require after.ledger.follows(before.ledger)
    }
  }
}
