// Stores the events that a carrier submits, within its limit.
part of ledger

// This is for each carrier, so that one can't use up the room for another's corrections.
pub const max_events_per_carrier_and_block = 100_000

// Shows that a change is being made with one of this carrier's keys.
pub check Submitter { pub readonly carrier: Carrier, key_id: Text }

pub fn submitter(tx: Tx, caller: SignedIn<Text>) -> Submitter {
  claim if succeeds { api_keys.team_of(tx.members, caller) == result.carrier }
  claim if succeeds { calling_key(tx) == result.key_id }

  carrier = api_keys.team_of(tx.members, caller) else fail error.forbidden()
  Submitter { carrier, key_id: calling_key(tx) else fail error.forbidden() }
}

// Returns the id of the key that a change is being made with, if it's made with one.
fn calling_key(tx: Tx) -> Text? { try tx.caller_id.strip_prefix("key:") }

// What a carrier says about a number. Its key says which carrier it is.
pub data Report { line: Line, effective: Date, version: Version, action: Action }

fn Report.by(self, carrier: Carrier) -> Event {
  Event { effective: @effective, carrier, version: @version, action: @action }
}

spec fn Ledger.has_report(self, by: Submitter, block: Block, report: Report) -> Bool {
  any id: EntryId {
    id.0 == block
      and id.1 == report.line
      and @entries.row(id) is some(entry)
      and entry.key_id == by.key_id
      and entry.event.carrier == by.carrier
      and entry.event.effective == report.effective
      and entry.event.version == report.version
      and entry.event.action == report.action
  }
}

spec fn is_reported(line: Int, event: Event, carrier: Carrier, reports: [Report]) -> Bool {
  event.carrier == carrier and any report in reports {
    report.line == line
      and report.effective == event.effective
      and report.version == event.version
      and report.action == event.action
  }
}

spec fn Ledger.entry_count(self, carrier: Carrier, block: Block) -> Int {
  @entries.rows_with(it => it.block_and_carrier, (block, carrier)).size()
}

fn Ledger.void_entry_count(self, carrier: Carrier, block: Block) -> Size {
  @current_voids.all()
    .to_list()
    .filter(((_, void)) => void.carrier == carrier)
    .sum(((key_id, _)) => @entries.count_by(it => it.block_and_key, (block, key_id)))
}

// Stores the reports that this key hasn't sent before, and returns how many those were. One that
// contradicts a stored event is stored too, since refusing it would make the answers depend on
// which came first.
pub fn Ledger.record(
  edit self,
  edit tx: Tx,
  by: Submitter,
  block: Block,
  reports: [Report],
  max_events: Int = max_events_per_carrier_and_block,
) -> Int {
  // Every report is stored, nothing is lost, and what's new is this carrier's and in this block.
  claim if succeeds {
    every report in reports { @has_report(by, block, report) }
  }

  claim every id: EntryId {
    if (old @entries).row(id) is some(entry) { @entries.row(id) == entry }
  }

  claim every id: EntryId {
    if (old @entries).row(id) is none and @entries.row(id) is some(entry) {
      id.0 == block
        and is_reported(id.1, entry.event, by.carrier, reports)
        and entry.key_id == by.key_id
    }
  }

  // A number gains just the events that were reported for it, as this carrier's.
  claim if succeeds {
    every other: Block {
      every line: Line {
        every event: Event {
          @known_events(other, line, none).has(event)
            == ((old self).known_events(other, line, none).has(event)
              or (other == block
                and is_reported(line, event, by.carrier, reports)
                and not @is_void(by.key_id)))
        }
      }
    }
  }

  // A batch is only refused if the carrier has too little room for it.
  spec used =
    (old self).entry_count(by.carrier, block) - (old self).void_entry_count(by.carrier, block)
  claim if used + reports.size <= max_events { succeeds }

  claim identical(@current_voids, old @current_voids) and identical(@past_voids, old @past_voids)

  // A batch has one stamp, so it counts whole or not at all.
  claim every id: EntryId {
    if (old @entries).row(id) is none and @entries.row(id) is some(entry) {
      entry.received_at == @latest
    }
  }

  // The block's revision stays the same only if its events do.
  claim @follows(old self)
  claim if succeeds { @revision(block) == (old self).revision(block) + result }
  claim if succeeds and result == 0 {
    every id: EntryId { @entries.row(id) == (old @entries).row(id) }
  }

  void_count = @void_entry_count(by.carrier, block)
  received_at = @next_stamp(tx.now)
  var stored = 0
  for at, report in reports {
    invariant @follows(old self)
    invariant @latest <= received_at and identical(@current_voids, old @current_voids)
    invariant identical(@past_voids, old @past_voids)
    invariant @entry_count(by.carrier, block) <= (old self).entry_count(by.carrier, block) + at
    invariant every done in reports[..at] { @has_report(by, block, done) }
    invariant @entries.count_in(:under(block)) == (old @entries).count_in(:under(block)) + stored

    (line, event) = (report.line, report.by(by.carrier))
    content = content_of(block, line, event, by.key_id)
    if @entries.find(it => it.content, content) is not none { continue }
    @entries.insert((block, line, tx.new_id()), Entry { event, key_id: by.key_id, received_at })
    @latest = received_at
    stored += 1
  }

  // Taking a void back can leave a carrier over its limit, and a retry still has to get its
  // receipt.
  count = @entries.count_by(it => it.block_and_carrier, (block, by.carrier)) - void_count
  if stored > 0 and count > max_events {
    fail error.conflict(
      "a carrier may store {max_events} events in one block",
      code: "too_many_events",
    )
  }

  stored
}

// The rest are the checks that State.rules makes of every change.

pub fn Ledger.keeps_entries_of(self, before: Ledger) -> Bool {
  @entries.all_old_rows(before.entries, _ => false)
}

// True if each new entry names the key that the change is being made with.
pub fn Ledger.adds_only_by_calling_key(self, before: Ledger, tx: Tx) -> Bool {
  @entries.all_new_values(
    before.entries,
    entry => entry.key_id,
    key_id => calling_key(tx) == key_id,
  )
}

// True if each new entry names a key that was issued to its carrier, and hasn't been revoked.
pub fn Ledger.adds_only_under_own_keys(self, before: Ledger, tx: Tx) -> Bool {
  @entries.all_new_values(
    before.entries,
    entry => (entry.event.carrier, entry.key_id),
    ((carrier, key_id)) => {
      api_keys.list(tx.members, :team(carrier)).any(key => key.id == key_id and not key.revoked)
    },
  )
}
