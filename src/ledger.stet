// Every event that carriers have submitted, and which keys are or were void. This file has the
// tables, and reads the events that count. Each other subject is a part. The tables are private to
// these files, so an event can only be added under a carrier's key, and can't be edited or removed.
part ledger/recording, ledger/receipts, ledger/voids, ledger/stamps, proofs/ledger

import error
import json { Json }
import time { Date }
import server/api_keys
import server/http { SignedIn }
import server/saved_state { Tx }
import server/store
import ./numbering { Block, Line }
import ./porting_rules { in_force, is_claimant }
import ./replay { Action, Carrier, Event, Version }

pub data Entry { event: Event, key_id: Text, received_at: Moment }

// The block, the line, and an id that's in the order of arrival.
type EntryId = (Text, Int, Text)

// An event that the same key sends again has the same content, and isn't stored twice. Content ends
// with the action and the version, so that a key's highest of each action can be found without
// reading the rest.
type Content = (Text, Int, Date, Text, Text, Int, Int)

fn content_of(block: Str, line: Int, event: Event, key_id: Str) -> Content {
  (block, line, event.effective, event.carrier, key_id, precedence(event.action), event.version)
}

data EntryIndexes {
  content: store.Index<Content>,
  block_and_carrier: store.Index<(Text, Text)>,
  block_and_key: store.Index<(Text, Text)>,
}

EntryIndexes is store.Indexes<EntryId, Entry> {
  fn add_keys(edit self, id: EntryId, entry: Entry) {
    (block, line, _) = id
    @content.add_unique(content_of(block, line, entry.event, entry.key_id))
    @block_and_carrier.add((block, entry.event.carrier))
    @block_and_key.add((block, entry.key_id))
  }
}

pub type Ledger {
  entries: store.Table<EntryId, Entry, store.InMemory, EntryIndexes> = store.Table(),
  // These are by key id. A void is one small change, however many events the key sent.
  current_voids: store.Table<Text, CurrentVoid> = store.Table(),
  past_voids: store.Table<PastVoidId, PastVoid> = store.Table(),
  // The latest moment that's been settled, or that anything is stamped with.
  pub readonly latest: Moment = Moment.epoch(),
  // Nothing is ever again stamped with this moment or an earlier one.
  settled_through: Moment = Moment.epoch(),
}

pub Ledger is store.Tables { current_voids as "void_keys" }

pub fn Ledger.empty() -> Ledger { Ledger {} }

// True if the entry had been received by that moment, and its key wasn't void then. With no moment,
// it only has to be not void.
spec fn Ledger.was_known(self, entry: Entry, as_of: Moment?) -> Bool {
  moment = as_of else return not @is_void(entry.key_id)
  entry.received_at <= moment and not @was_void(entry.key_id, moment)
}

// A number's events that count, now or as of a moment.
pub spec fn Ledger.known_events(self, block: Block, line: Line, as_of: Moment?) -> [Event] {
  opaque

  claim every event: Event {
    result.has(event) == any id: EntryId {
      id.0 == block
        and id.1 == line
        and @entries.row(id) is some(entry)
        and entry.event == event
        and @was_known(entry, as_of)
    }
  }

  @entries.entries()
    .filter(((id, entry)) => id.0 == block and id.1 == line and @was_known(entry, as_of))
    .map(((_, entry)) => entry.event)
}

// The code for `was_known`. `past_void_keys` are those of this moment, since looking them up for
// each entry would slow every audit.
fn Ledger.should_replay(self, entry: Entry, as_of: Moment?, past_void_keys: Set<Text>) -> Bool {
  proved require if as_of is some(moment) {
    past_void_keys.has(entry.key_id) == @had_past_void(entry.key_id, moment)
  }

  claim result == @was_known(entry, as_of)

  moment = as_of else return not @is_void(entry.key_id)
  entry.received_at <= moment
    and not (@voided_at(entry.key_id) is some(at) and at <= moment)
    and not past_void_keys.has(entry.key_id)
}

pub fn Ledger.events_of(self, block: Block, line: Line, as_of: Moment?) -> List<Event> {
  claim every event: Event {
    result.has(event) == @known_events(block, line, as_of).has(event)
  }

  entries = @entries.all().under((block, line)).values()
  prove every entry: Entry {
    entries.has(entry)
      == any id: EntryId { id.0 == block and id.1 == line and @entries.row(id) == entry }
  }

  past_void_keys = @past_void_keys(as_of)
  prove every entry in entries {
    @should_replay(entry, as_of, past_void_keys) == @was_known(entry, as_of)
  }

  prove every event: Event {
    @known_events(block, line, as_of).has(event)
      == any entry in entries { entry.event == event and @was_known(entry, as_of) }
  }

  events = entries.filter_map(entry => {
    if @should_replay(entry, as_of, past_void_keys) { entry.event } else { none }
  })

  prove every entry in entries {
    if @was_known(entry, as_of) { events.has(entry.event) }
  }

  events
}

// Returns some of a number's entries, in the order that they arrived.
pub fn Ledger.page(self, block: Block, line: Line, cursor: Str, limit: Int) -> store.Page<Entry> {
  @entries.all().under((block, line)).page(cursor, limit, (_, entry) => entry)
}

// Making a void or taking it back raises every block's revision, so nothing has to find the blocks
// that its key reached.
pub fn Ledger.revision(self, block: Block) -> Int { @entries.count_under(block) + @void_changes() }
