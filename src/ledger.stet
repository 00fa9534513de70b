// Every event that carriers have submitted, and which keys are or were void. The tables are
// private, so an event can only be added under a carrier's key, and can't be edited or removed.
import error
import json { Json }
import time { Date }
import server/api_keys
import server/http { SignedIn }
import server/saved_state { Tx }
import server/store
import ./numbering { Block, Line }
import ./porting_rules { in_force, is_claimant }
import ./replay { Action, Carrier, Event, Version }

// This is for each carrier, so that one can't use up the room for another's corrections.
pub const max_events_per_carrier_and_block = 100_000

// Shows that a change is being made with one of this carrier's keys.
pub check Submitter { pub readonly carrier: Carrier, key_id: Text }

pub fn submitter(tx: Tx, caller: SignedIn<Text>) -> Submitter {
  claim if succeeds { api_keys.team_of(tx.members, caller) == result.carrier }
  claim if succeeds { calling_key(tx) == result.key_id }

  carrier = api_keys.team_of(tx.members, caller) else fail error.forbidden()
  Submitter { carrier, key_id: calling_key(tx) else fail error.forbidden() }
}

// Returns the id of the key that a change is being made with, if it's made with one.
fn calling_key(tx: Tx) -> Text? { try tx.caller_id.strip_prefix("key:") }

// What a carrier says about a number. Its key says which carrier it is.
pub data Report { line: Line, effective: Date, version: Version, action: Action }

fn Report.by(self, carrier: Carrier) -> Event {
  Event { effective: @effective, carrier, version: @version, action: @action }
}

pub data Entry { event: Event, key_id: Text, received_at: Moment }

// The block, the line, and an id that's in the order of arrival.
type Key = (Text, Int, Text)

table precedence(action: Action) -> Int {
  :port_in  => 0
  :release  => 1
  :withdraw => 2
}

// Of one carrier's events for a number and a date, each loses to those with a higher rank.
type Rank = (Version, Int)

fn rank_of(event: Event) -> Rank { (event.version, precedence(event.action)) }

// So a port-in that loses to nothing is never an empty success.
pub proof fn unbeaten_port_in_takes_effect(port: Event, events: [Event]) {
  require events.has(port), port.action is :port_in
  require every other in events {
    if other.carrier == port.carrier and other.effective == port.effective {
      rank_of(other) <= rank_of(port)
    }
  }

  claim is_claimant(port.carrier, in_force(events, port.effective))
}

// An event that the same key sends again has the same content, and isn't stored twice. Content ends
// with the action and the version, so that a key's highest of each action can be found without
// reading the rest.
type Content = (Text, Int, Date, Text, Text, Int, Int)

fn content_of(block: Str, line: Int, event: Event, key_id: Str) -> Content {
  (block, line, event.effective, event.carrier, key_id, precedence(event.action), event.version)
}

data EntryIndexes {
  content: store.Index<Content>,
  block_and_carrier: store.Index<(Text, Text)>,
  block_and_key: store.Index<(Text, Text)>,
}

EntryIndexes is store.Indexes<Key, Entry> {
  fn add_keys(edit self, key: Key, entry: Entry) {
    (block, line, _) = key
    @content.add_unique(content_of(block, line, entry.event, entry.key_id))
    @block_and_carrier.add((block, entry.event.carrier))
    @block_and_key.add((block, entry.key_id))
  }
}

data VoidKey { carrier: Carrier, voided_at: Moment }

// A void that was taken back. It still holds as of the moments in between.
data PastVoid { voided_at: Moment, taken_back_at: Moment }

pub type Ledger {
  entries: store.Table<Key, Entry, store.InMemory, EntryIndexes> = store.Table(),
  // These are by key id. A void is one small change, however many events the key sent.
  void_keys: store.Table<Text, VoidKey> = store.Table(),
  // These are by key id, and then by how many voids of any key had been taken back before.
  past_voids: store.Table<(Text, Int), PastVoid> = store.Table(),
  // The latest moment that's been settled, or that anything is stamped with.
  pub readonly latest: Moment = Moment.epoch(),
  // Nothing is ever again stamped with this moment or an earlier one.
  settled_through: Moment = Moment.epoch(),
}

pub Ledger is store.Tables

pub fn Ledger.empty() -> Ledger { Ledger {} }

pub fn Ledger.is_void(self, key_id: Text) -> Bool { @void_keys.has(key_id) }

pub fn Ledger.voided_at(self, key_id: Text) -> Moment? { @void_keys.get(key_id)?.voided_at }

pub fn Ledger.is_settled(self, moment: Moment) -> Bool { moment <= @settled_through }

// Makes what was known at this moment final.
pub fn Ledger.settle(edit self, moment: Moment) {
  claim @is_settled(moment)

  @settled_through = max(@settled_through, moment)
  @latest = max(@latest, moment)
}

// Returns the moment to stamp an event, a void or its taking back with. It's `now`, unless the
// clock was set back.
fn Ledger.next_stamp(self, now: Moment) -> Moment {
  claim result >= @latest and not @is_settled(result)

  max(max(now, @latest), Moment.from_ms(@settled_through.ms() + 1))
}

// Reads every row, so it's only for data that was saved before the ledger kept `latest`.
pub fn Ledger.find_latest_stamp(self) -> Moment? {
  stamps = @entries.all().map(row => row.value().received_at)
    + @void_keys.all().map(row => row.value().voided_at)
  stamps.max()
}

// True if the key had been voided by that moment, and that void hadn't been taken back by then.
pub spec fn Ledger.was_void(self, key_id: Text, moment: Moment) -> Bool {
  (@void_keys.row(key_id) is some(key) and key.voided_at <= moment)
    or @had_past_void(key_id, moment)
}

spec fn Ledger.had_past_void(self, key_id: Text, moment: Moment) -> Bool {
  any key: (Text, Int) {
    key.0 == key_id
      and @past_voids.row(key) is some(past)
      and past.voided_at <= moment < past.taken_back_at
  }
}

// True if the entry had been received by that moment, and its key wasn't void then. With no moment,
// it only has to be not void.
spec fn Ledger.was_known(self, entry: Entry, as_of: Moment?) -> Bool {
  moment = as_of else return not @is_void(entry.key_id)
  entry.received_at <= moment and not @was_void(entry.key_id, moment)
}

// A number's events that count, now or as of a moment.
pub spec fn Ledger.counted(self, block: Block, line: Line, as_of: Moment?) -> [Event] {
  opaque

  claim every event: Event {
    result.has(event) == any key: Key {
      key.0 == block
        and key.1 == line
        and @entries.row(key) is some(entry)
        and entry.event == event
        and @was_known(entry, as_of)
    }
  }

  @entries.entries()
    .filter(((key, entry)) => key.0 == block and key.1 == line and @was_known(entry, as_of))
    .map(((_, entry)) => entry.event)
}

spec fn Ledger.has(self, by: Submitter, block: Block, report: Report) -> Bool {
  any key: Key {
    key.0 == block
      and key.1 == report.line
      and @entries.row(key) is some(entry)
      and entry.key_id == by.key_id
      and entry.event.carrier == by.carrier
      and entry.event.effective == report.effective
      and entry.event.version == report.version
      and entry.event.action == report.action
  }
}

spec fn Ledger.was_sent_under(self, key_id: Text, block: Block, line: Line, event: Event) -> Bool {
  any key: Key {
    key.0 == block
      and key.1 == line
      and @entries.row(key) is some(entry)
      and entry.key_id == key_id
      and entry.event == event
  }
}

spec fn is_reported(line: Int, event: Event, carrier: Carrier, reports: [Report]) -> Bool {
  event.carrier == carrier and any report in reports {
    report.line == line
      and report.effective == event.effective
      and report.version == event.version
      and report.action == event.action
  }
}

spec fn Ledger.count_from(self, carrier: Carrier, block: Block) -> Int {
  @entries.rows_with(it => it.block_and_carrier, (block, carrier)).size()
}

fn Ledger.void_count_from(self, carrier: Carrier, block: Block) -> Size {
  @void_keys.all()
    .to_list()
    .filter(((_, key)) => key.carrier == carrier)
    .sum(((id, _)) => @entries.count_by(it => it.block_and_key, (block, id)))
}

// Stores the reports that this key hasn't sent before, and returns how many those were. One that
// contradicts a stored event is stored too, since refusing it would make the answers depend on
// which came first.
pub fn Ledger.record(
  edit self,
  edit tx: Tx,
  by: Submitter,
  block: Block,
  reports: [Report],
  max_events: Int = max_events_per_carrier_and_block,
) -> Int {
  // Every report is stored, nothing is lost, and what's new is this carrier's and in this block.
  claim if succeeds {
    every report in reports { @has(by, block, report) }
  }

  claim every key: Key {
    if (old @entries).row(key) is some(entry) { @entries.row(key) == entry }
  }

  claim every key: Key {
    if (old @entries).row(key) is none and @entries.row(key) is some(entry) {
      key.0 == block
        and is_reported(key.1, entry.event, by.carrier, reports)
        and entry.key_id == by.key_id
    }
  }

  // A number gains just the events that were reported for it, as this carrier's.
  claim if succeeds {
    every other: Block {
      every line: Line {
        every event: Event {
          @counted(other, line, none).has(event)
            == ((old self).counted(other, line, none).has(event)
              or (other == block
                and is_reported(line, event, by.carrier, reports)
                and not @is_void(by.key_id)))
        }
      }
    }
  }

  // A batch is only refused if the carrier has too little room for it.
  spec used =
    (old self).count_from(by.carrier, block) - (old self).void_count_from(by.carrier, block)
  claim if used + reports.size <= max_events { succeeds }

  claim identical(@void_keys, old @void_keys) and identical(@past_voids, old @past_voids)

  // A batch has one stamp, so it counts whole or not at all.
  claim every key: Key {
    if (old @entries).row(key) is none and @entries.row(key) is some(entry) {
      entry.received_at == @latest
    }
  }

  // The block's revision stays the same only if its events do.
  claim @follows(old self)
  claim if succeeds { @revision(block) == (old self).revision(block) + result }
  claim if succeeds and result == 0 {
    every key: Key { @entries.row(key) == (old @entries).row(key) }
  }

  void_count = @void_count_from(by.carrier, block)
  received_at = @next_stamp(tx.now)
  var stored = 0
  for at, report in reports {
    invariant @follows(old self)
    invariant @latest <= received_at and identical(@void_keys, old @void_keys)
    invariant identical(@past_voids, old @past_voids)
    invariant @count_from(by.carrier, block) <= (old self).count_from(by.carrier, block) + at
    invariant every done in reports[..at] { @has(by, block, done) }
    invariant @entries.count_in(:under(block)) == (old @entries).count_in(:under(block)) + stored

    (line, event) = (report.line, report.by(by.carrier))
    content = content_of(block, line, event, by.key_id)
    if @entries.find(it => it.content, content) is not none { continue }
    @entries.insert((block, line, tx.new_id()), Entry { event, key_id: by.key_id, received_at })
    @latest = received_at
    stored += 1
  }

  // Taking a void back can leave a carrier over its limit, and a retry still has to get its
  // receipt.
  count = @entries.count_by(it => it.block_and_carrier, (block, by.carrier)) - void_count
  if stored > 0 and count > max_events {
    fail error.conflict(
      "a carrier may store {max_events} events in one block",
      code: "too_many_events",
    )
  }

  stored
}

// Makes the key's events count for nothing. The caller checks that it's this carrier's key.
pub fn Ledger.void(edit self, carrier: Carrier, key_id: Text, now: Moment) {
  claim every id: Text { @is_void(id) == (id == key_id or (old self).is_void(id)) }
  claim identical(@entries, old @entries)

  if not @is_void(key_id) {
    @latest = @next_stamp(now)
    @void_keys.insert(key_id, VoidKey { carrier, voided_at: @latest })
  }
}

// Makes the key's events count again from now on, whatever room their carrier has.
pub fn Ledger.take_back_void(edit self, key_id: Text, now: Moment) {
  claim every id: Text { @is_void(id) == (id != key_id and (old self).is_void(id)) }
  claim identical(@entries, old @entries)
  claim if not (old self).is_void(key_id) { identical(self, old self) }
  claim @follows(old self)

  // In every block, a number gains just the events that this key sent for it, and loses none.
  claim every block: Block {
    every line: Line {
      every event: Event {
        @counted(block, line, none).has(event)
          == ((old self).counted(block, line, none).has(event)
            or @was_sent_under(key_id, block, line, event))
      }
    }
  }

  voided_at = @voided_at(key_id) else return
  @latest = @next_stamp(now)
  @past_voids.insert((key_id, @past_voids.size()), PastVoid { voided_at, taken_back_at: @latest })
  @void_keys.remove(key_id)
}

// What a receipt has to know of a carrier's events for a number and a date that aren't void.
data Standing { top: Rank? = none, has_port_in_or_release: Bool = false }

fn Ledger.standing(self, block: Block, line: Line, effective: Date, carrier: Carrier) -> Standing {
  var standing = Standing {}
  var own = @entries.all_by(it => it.content).under((block, line, effective, carrier))

  // This reads just a key's highest version of each action, since one key may have sent 100,000.
  while own.reversed().limit(1).values().first() is some(Entry { event, key_id, .. }) {
    own = @entries.all_by(it => it.content).under((block, line, effective, carrier))
    if @is_void(key_id) {
      own = own.before((block, line, effective, carrier, key_id))
      continue
    }

    rank = rank_of(event)
    standing.top = max(rank, standing.top else rank)
    if event.action is :port_in | :release { standing.has_port_in_or_release = true }
    own = own.before((block, line, effective, carrier, key_id, precedence(event.action)))
  }

  standing
}

// Positions in a batch. An `overridden` report loses to one of the carrier's events that count, and
// an `unmatched` one is a withdrawal that has no port-in or release among them.
pub data Warnings { overridden: List<Int> = [], unmatched: List<Int> = [] }

pub fn Ledger.warnings(self, carrier: Carrier, block: Block, reports: [Report]) -> Warnings {
  var warnings = Warnings {}, standings = Map<(Line, Date), Standing>()
  for position, report in reports {
    Report { line, effective, action, .. } = report
    standing = standings.get_or_insert_by(
      (line, effective),
      () => @standing(block, line, effective, carrier),
    )
    if standing.top is some(rank) and rank_of(report.by(carrier)) < rank {
      warnings.overridden.push(position)
    }

    if action is :withdraw and not standing.has_port_in_or_release {
      warnings.unmatched.push(position)
    }
  }

  warnings
}

// Counts each time that a key was voided, and each time that a void was taken back.
fn Ledger.void_changes(self) -> Int { @void_keys.size() + 2 * @past_voids.size() }

// Making a void or taking it back raises every block's revision, so nothing has to find the blocks
// that its key reached.
pub fn Ledger.revision(self, block: Block) -> Int { @entries.count_under(block) + @void_changes() }

// True if this ledger has every entry of the earlier one, and the same keys were void at each
// moment that was settled. Whatever is new has raised the revision, and is stamped after those
// moments. State.rules proves that of every change.
pub spec fn Ledger.follows(self, earlier: Ledger) -> Bool {
  @is_stamped_after(earlier)
    and (every key: Key {
      if earlier.entries.row(key) is some(entry) { @entries.row(key) == entry }
    })
    and (every block: Text {
      @entries.count_in(:under(block)) >= earlier.entries.count_in(:under(block))
    })
    and (every id: Text {
      every moment: Moment {
        if earlier.is_settled(moment) { @was_void(id, moment) == earlier.was_void(id, moment) }
      }
    })
    and (@void_changes() > earlier.void_changes()
      or (identical(@void_keys, earlier.void_keys) and identical(@past_voids, earlier.past_voids)))
    and every key: Key {
      if earlier.entries.row(key) is none and @entries.row(key) is not none {
        @entries.count_in(:under(key.0)) > earlier.entries.count_in(:under(key.0))
      }
    }
}

spec fn Ledger.is_stamped_after(self, earlier: Ledger) -> Bool {
  @settled_through >= earlier.settled_through
    and @latest >= earlier.latest
    and (every key: Key {
      if earlier.entries.row(key) is none and @entries.row(key) is some(entry) {
        earlier.settled_through < entry.received_at <= @latest
      }
    })
    and (every id: Text {
      if @void_keys.row(id) is some(key) and earlier.void_keys.row(id) != key {
        earlier.settled_through < key.voided_at <= @latest
      }
    })
    and every key: (Text, Int) {
      if @past_voids.row(key) is some(past) and earlier.past_voids.row(key) != past {
        earlier.settled_through < past.taken_back_at <= @latest
      }
    }
}

// So it holds between any two states that the server has been in.
pub proof fn follows_through_many_changes(first: Ledger, second: Ledger, third: Ledger) {
  require second.follows(first), third.follows(second)
  claim third.follows(first)
}

pub proof fn same_revision_same_events(
  earlier: Ledger,
  later: Ledger,
  block: Block,
  line: Line,
  as_of: Moment?,
) {
  require later.follows(earlier), later.revision(block) == earlier.revision(block)
  claim every event: Event {
    earlier.counted(block, line, as_of).has(event) == later.counted(block, line, as_of).has(event)
  }
}

pub proof fn settled_events_stay(
  earlier: Ledger,
  later: Ledger,
  block: Block,
  line: Line,
  as_of: Moment,
) {
  require later.follows(earlier), earlier.is_settled(as_of)
  claim every event: Event {
    earlier.counted(block, line, as_of).has(event) == later.counted(block, line, as_of).has(event)
  }
}

spec fn Ledger.is_all_stamped_by(self, moment: Moment) -> Bool {
  (every key: Key {
    if @entries.row(key) is some(entry) { entry.received_at <= moment }
  })
    and (every id: Text {
      if @void_keys.row(id) is some(key) { key.voided_at <= moment }
    })
    and every key: (Text, Int) {
      if @past_voids.row(key) is some(past) { past.taken_back_at <= moment }
    }
}

// As of its latest moment or after, a ledger counts just what it counts with no moment. `first` is
// a new ledger, or an older build's once `moments.settle_older_data` has run.
pub proof fn latest_covers_everything(
  first: Ledger,
  now: Ledger,
  block: Block,
  line: Line,
  as_of: Moment,
) {
  require first.is_all_stamped_by(first.latest), now.follows(first), as_of >= now.latest
  claim every event: Event {
    now.counted(block, line, as_of).has(event) == now.counted(block, line, none).has(event)
  }
}

// True if this is what the other ledger would be if the key had sent nothing.
pub spec fn Ledger.is_without(self, key_id: Text, other: Ledger) -> Bool {
  (every id: Text {
    id == key_id or @void_keys.row(id) == other.void_keys.row(id)
  })
    and (every key: (Text, Int) {
      key.0 == key_id or @past_voids.row(key) == other.past_voids.row(key)
    })
    and every key: Key {
      if other.entries.row(key) is some(entry) and entry.key_id == key_id {
        @entries.row(key) is none
      } else {
        @entries.row(key) == other.entries.row(key)
      }
    }
}

// Returns the keys that a past void covered at that moment.
fn Ledger.past_void_keys(self, as_of: Moment?) -> Set<Text> {
  claim if as_of is some(moment) {
    every id: Text { result.has(id) == @had_past_void(id, moment) }
  }

  moment = as_of else return Set()
  rows = @past_voids.all().to_list()
  prove every row in rows { @past_voids.row(row.0) == row.1 }

  covering = rows.filter(((_, past)) => past.voided_at <= moment < past.taken_back_at)
  prove every row in covering { @had_past_void(row.0.0, moment) }
  Set.of(covering.map(((key, _)) => key.0))
}

// `past_void_keys` are those of this moment. Looking them up for each entry would slow every audit.
fn Ledger.counts(self, entry: Entry, as_of: Moment?, past_void_keys: Set<Text>) -> Bool {
  proved require if as_of is some(moment) {
    past_void_keys.has(entry.key_id) == @had_past_void(entry.key_id, moment)
  }

  claim result == @was_known(entry, as_of)

  moment = as_of else return not @is_void(entry.key_id)
  entry.received_at <= moment
    and not (@voided_at(entry.key_id) is some(at) and at <= moment)
    and not past_void_keys.has(entry.key_id)
}

pub fn Ledger.events_of(self, block: Block, line: Line, as_of: Moment?) -> List<Event> {
  claim every event: Event { result.has(event) == @counted(block, line, as_of).has(event) }

  entries = @entries.all().under((block, line)).values()
  prove every entry: Entry {
    entries.has(entry) == any key: Key {
      key.0 == block and key.1 == line and @entries.row(key) == entry
    }
  }

  past_void_keys = @past_void_keys(as_of)
  prove every entry in entries {
    @counts(entry, as_of, past_void_keys) == @was_known(entry, as_of)
  }

  prove every event: Event {
    @counted(block, line, as_of).has(event)
      == any entry in entries { entry.event == event and @was_known(entry, as_of) }
  }

  events = entries.filter_map(entry => {
    if @counts(entry, as_of, past_void_keys) { entry.event } else { none }
  })

  prove every entry in entries {
    if @was_known(entry, as_of) { events.has(entry.event) }
  }

  events
}

// Returns some of a number's entries, in the order that they arrived.
pub fn Ledger.page(self, block: Block, line: Line, cursor: Str, limit: Int) -> store.Page<Entry> {
  @entries.all().under((block, line)).page(cursor, limit, (_, entry) => entry)
}

// A void holds from its first moment, up to but not including its second.
pub data Void { voided_at: Moment, taken_back_at: Moment? }
pub Void is Json { writes_null = true }

spec fn Void.held_at(self, moment: Moment) -> Bool {
  @voided_at <= moment and if @taken_back_at is some(end) { moment < end } else { true }
}

// Returns every void of this key, oldest first.
pub fn Ledger.voids_of(self, key_id: Text) -> List<Void> {
  // Rule 10. Answers leave out a key's events at just the moments that these cover.
  claim every moment: Moment {
    @was_void(key_id, moment) == any void in result { void.held_at(moment) }
  }

  past = @past_voids.all().under(key_id).values()
  var voids = past.map(it => Void { voided_at: it.voided_at, taken_back_at: it.taken_back_at })
  if @voided_at(key_id) is some(voided_at) { voids.push(Void { voided_at, taken_back_at: none }) }
  voids
}

pub fn Ledger.keeps_entries_of(self, before: Ledger) -> Bool {
  @entries.all_old_rows(before.entries, _ => false)
}

pub fn Ledger.has_same_voids_as(self, before: Ledger) -> Bool {
  @void_keys.all_changes(before.void_keys, (_, _, _) => false)
    and @past_voids.all_changes(before.past_voids, (_, _, _) => false)
}

// True if a void is only changed by becoming a past void, and past voids change in no other way.
pub fn Ledger.remembers_voids_of(self, before: Ledger) -> Bool {
  nth = before.past_voids.size()
  @void_keys.all_changes(before.void_keys, (id, was, now) => {
    was is none or (now is none and @past_voids.get((id, nth))?.voided_at == was?.voided_at)
  })
    and @past_voids.all_changes(before.past_voids, (key, was, now) => {
      was is none and now?.voided_at == before.voided_at(key.0) and not @is_void(key.0)
    })
}

// True if what was settled stays so, and each new entry, void and taking back is stamped after it.
pub fn Ledger.keeps_settled_moments_of(self, before: Ledger) -> Bool {
  @is_settled(before.settled_through)
    and @entries.all_new_values(
      before.entries,
      it => it.received_at,
      at => not before.is_settled(at),
    )
    and @void_keys.all_new_values(
      before.void_keys,
      it => it.voided_at,
      at => not before.is_settled(at),
    )
    and @past_voids.all_new_values(
      before.past_voids,
      it => it.taken_back_at,
      at => not before.is_settled(at),
    )
}

// True if each new entry names the key that the change is being made with.
pub fn Ledger.adds_only_by_calling_key(self, before: Ledger, tx: Tx) -> Bool {
  @entries.all_new_values(before.entries, entry => entry.key_id, id => calling_key(tx) == id)
}

// True if each new entry names a key that was issued to its carrier, and hasn't been revoked.
pub fn Ledger.adds_only_under_own_keys(self, before: Ledger, tx: Tx) -> Bool {
  @entries.all_new_values(
    before.entries,
    entry => (entry.event.carrier, entry.key_id),
    ((carrier, id)) => {
      api_keys.list(tx.members, :team(carrier)).any(key => key.id == id and not key.revoked)
    },
  )
}
