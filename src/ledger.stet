// Every event that carriers have submitted, and which keys are or were void. The tables are
// private, so an event can only be added under a carrier's key, and can't be edited or removed.
import error
import json { Json }
import time { Date }
import server/api_keys
import server/http { SignedIn }
import server/saved_state { Tx }
import server/store
import ./numbering { Block, Line }
import ./porting_rules { in_force, is_claimant }
import ./replay { Action, Carrier, Event, Version }

// This is for each carrier, so that one can't use up the room for another's corrections.
pub const max_events_per_carrier_and_block = 100_000

// Shows that a change is being made with one of this carrier's keys.
pub check Submitter { pub readonly carrier: Carrier, key_id: Text }

pub fn submitter(tx: Tx, caller: SignedIn<Text>) -> Submitter {
  claim if succeeds { api_keys.team_of(tx.members, caller) == result.carrier }
  claim if succeeds { calling_key(tx) == result.key_id }

  carrier = api_keys.team_of(tx.members, caller) else fail error.forbidden()
  Submitter { carrier, key_id: calling_key(tx) else fail error.forbidden() }
}

// Returns the id of the key that a change is being made with, if it's made with one.
fn calling_key(tx: Tx) -> Text? { try tx.caller_id.strip_prefix("key:") }

// What a carrier says about a number. Its key says which carrier it is.
pub data Report { line: Line, effective: Date, version: Version, action: Action }

fn Report.by(self, carrier: Carrier) -> Event {
  Event { effective: @effective, carrier, version: @version, action: @action }
}

pub data Entry { event: Event, key_id: Text, received_at: Moment }

// The block, the line, and an id that's in the order of arrival.
type EntryId = (Text, Int, Text)

table precedence(action: Action) -> Int {
  :port_in  => 0
  :release  => 1
  :withdraw => 2
}

// Of one carrier's events for a number and a date, each loses to those with a higher rank.
type Rank = (Version, Int)

fn rank_of(event: Event) -> Rank { (event.version, precedence(event.action)) }

// So a port-in that loses to nothing is never an empty success.
pub proof fn unbeaten_port_in_takes_effect(port: Event, events: [Event]) {
  require events.has(port), port.action is :port_in
  require every other in events {
    if other.carrier == port.carrier and other.effective == port.effective {
      rank_of(other) <= rank_of(port)
    }
  }

  claim is_claimant(port.carrier, in_force(events, port.effective))
}

// An event that the same key sends again has the same content, and isn't stored twice. Content ends
// with the action and the version, so that a key's highest of each action can be found without
// reading the rest.
type Content = (Text, Int, Date, Text, Text, Int, Int)

fn content_of(block: Str, line: Int, event: Event, key_id: Str) -> Content {
  (block, line, event.effective, event.carrier, key_id, precedence(event.action), event.version)
}

data EntryIndexes {
  content: store.Index<Content>,
  block_and_carrier: store.Index<(Text, Text)>,
  block_and_key: store.Index<(Text, Text)>,
}

EntryIndexes is store.Indexes<EntryId, Entry> {
  fn add_keys(edit self, id: EntryId, entry: Entry) {
    (block, line, _) = id
    @content.add_unique(content_of(block, line, entry.event, entry.key_id))
    @block_and_carrier.add((block, entry.event.carrier))
    @block_and_key.add((block, entry.key_id))
  }
}

data CurrentVoid { carrier: Carrier, voided_at: Moment }

// The key's id, and how many voids of any key had been taken back before this one.
type PastVoidId = (Text, Int)

// A void that was taken back. It still holds as of the moments in between.
data PastVoid { voided_at: Moment, taken_back_at: Moment }

pub type Ledger {
  entries: store.Table<EntryId, Entry, store.InMemory, EntryIndexes> = store.Table(),
  // These are by key id. A void is one small change, however many events the key sent.
  current_voids: store.Table<Text, CurrentVoid> = store.Table(),
  past_voids: store.Table<PastVoidId, PastVoid> = store.Table(),
  // The latest moment that's been settled, or that anything is stamped with.
  pub readonly latest: Moment = Moment.epoch(),
  // Nothing is ever again stamped with this moment or an earlier one.
  settled_through: Moment = Moment.epoch(),
}

pub Ledger is store.Tables { current_voids as "void_keys" }

pub fn Ledger.empty() -> Ledger { Ledger {} }

pub fn Ledger.is_void(self, key_id: Text) -> Bool { @current_voids.has(key_id) }

pub fn Ledger.voided_at(self, key_id: Text) -> Moment? { @current_voids.get(key_id)?.voided_at }

pub fn Ledger.is_settled(self, moment: Moment) -> Bool { moment <= @settled_through }

// Makes what was known at this moment final.
pub fn Ledger.settle(edit self, moment: Moment) {
  claim @is_settled(moment)

  @settled_through = max(@settled_through, moment)
  @latest = max(@latest, moment)
}

// Returns the moment to stamp an event, a void or its taking back with. It's `now`, unless the
// clock was set back.
fn Ledger.next_stamp(self, now: Moment) -> Moment {
  claim result >= @latest and not @is_settled(result)

  max(max(now, @latest), Moment.from_ms(@settled_through.ms() + 1))
}

// Reads every row, so it's only for data that was saved before the ledger kept `latest`.
pub fn Ledger.find_latest_stamp(self) -> Moment? {
  stamps = @entries.all().map(row => row.value().received_at)
    + @current_voids.all().map(row => row.value().voided_at)
  stamps.max()
}

// True if the key had been voided by that moment, and that void hadn't been taken back by then.
pub spec fn Ledger.was_void(self, key_id: Text, moment: Moment) -> Bool {
  (@current_voids.row(key_id) is some(void) and void.voided_at <= moment)
    or @had_past_void(key_id, moment)
}

spec fn Ledger.had_past_void(self, key_id: Text, moment: Moment) -> Bool {
  any id: PastVoidId {
    id.0 == key_id
      and @past_voids.row(id) is some(past)
      and past.voided_at <= moment < past.taken_back_at
  }
}

// True if the entry had been received by that moment, and its key wasn't void then. With no moment,
// it only has to be not void.
spec fn Ledger.was_known(self, entry: Entry, as_of: Moment?) -> Bool {
  moment = as_of else return not @is_void(entry.key_id)
  entry.received_at <= moment and not @was_void(entry.key_id, moment)
}

// A number's events that count, now or as of a moment.
pub spec fn Ledger.known_events(self, block: Block, line: Line, as_of: Moment?) -> [Event] {
  opaque

  claim every event: Event {
    result.has(event) == any id: EntryId {
      id.0 == block
        and id.1 == line
        and @entries.row(id) is some(entry)
        and entry.event == event
        and @was_known(entry, as_of)
    }
  }

  @entries.entries()
    .filter(((id, entry)) => id.0 == block and id.1 == line and @was_known(entry, as_of))
    .map(((_, entry)) => entry.event)
}

spec fn Ledger.has_report(self, by: Submitter, block: Block, report: Report) -> Bool {
  any id: EntryId {
    id.0 == block
      and id.1 == report.line
      and @entries.row(id) is some(entry)
      and entry.key_id == by.key_id
      and entry.event.carrier == by.carrier
      and entry.event.effective == report.effective
      and entry.event.version == report.version
      and entry.event.action == report.action
  }
}

spec fn Ledger.was_sent_under(self, key_id: Text, block: Block, line: Line, event: Event) -> Bool {
  any id: EntryId {
    id.0 == block
      and id.1 == line
      and @entries.row(id) is some(entry)
      and entry.key_id == key_id
      and entry.event == event
  }
}

spec fn is_reported(line: Int, event: Event, carrier: Carrier, reports: [Report]) -> Bool {
  event.carrier == carrier and any report in reports {
    report.line == line
      and report.effective == event.effective
      and report.version == event.version
      and report.action == event.action
  }
}

spec fn Ledger.entry_count(self, carrier: Carrier, block: Block) -> Int {
  @entries.rows_with(it => it.block_and_carrier, (block, carrier)).size()
}

fn Ledger.void_entry_count(self, carrier: Carrier, block: Block) -> Size {
  @current_voids.all()
    .to_list()
    .filter(((_, void)) => void.carrier == carrier)
    .sum(((key_id, _)) => @entries.count_by(it => it.block_and_key, (block, key_id)))
}

// Stores the reports that this key hasn't sent before, and returns how many those were. One that
// contradicts a stored event is stored too, since refusing it would make the answers depend on
// which came first.
pub fn Ledger.record(
  edit self,
  edit tx: Tx,
  by: Submitter,
  block: Block,
  reports: [Report],
  max_events: Int = max_events_per_carrier_and_block,
) -> Int {
  // Every report is stored, nothing is lost, and what's new is this carrier's and in this block.
  claim if succeeds {
    every report in reports { @has_report(by, block, report) }
  }

  claim every id: EntryId {
    if (old @entries).row(id) is some(entry) { @entries.row(id) == entry }
  }

  claim every id: EntryId {
    if (old @entries).row(id) is none and @entries.row(id) is some(entry) {
      id.0 == block
        and is_reported(id.1, entry.event, by.carrier, reports)
        and entry.key_id == by.key_id
    }
  }

  // A number gains just the events that were reported for it, as this carrier's.
  claim if succeeds {
    every other: Block {
      every line: Line {
        every event: Event {
          @known_events(other, line, none).has(event)
            == ((old self).known_events(other, line, none).has(event)
              or (other == block
                and is_reported(line, event, by.carrier, reports)
                and not @is_void(by.key_id)))
        }
      }
    }
  }

  // A batch is only refused if the carrier has too little room for it.
  spec used =
    (old self).entry_count(by.carrier, block) - (old self).void_entry_count(by.carrier, block)
  claim if used + reports.size <= max_events { succeeds }

  claim identical(@current_voids, old @current_voids) and identical(@past_voids, old @past_voids)

  // A batch has one stamp, so it counts whole or not at all.
  claim every id: EntryId {
    if (old @entries).row(id) is none and @entries.row(id) is some(entry) {
      entry.received_at == @latest
    }
  }

  // The block's revision stays the same only if its events do.
  claim @follows(old self)
  claim if succeeds { @revision(block) == (old self).revision(block) + result }
  claim if succeeds and result == 0 {
    every id: EntryId { @entries.row(id) == (old @entries).row(id) }
  }

  void_count = @void_entry_count(by.carrier, block)
  received_at = @next_stamp(tx.now)
  var stored = 0
  for at, report in reports {
    invariant @follows(old self)
    invariant @latest <= received_at and identical(@current_voids, old @current_voids)
    invariant identical(@past_voids, old @past_voids)
    invariant @entry_count(by.carrier, block) <= (old self).entry_count(by.carrier, block) + at
    invariant every done in reports[..at] { @has_report(by, block, done) }
    invariant @entries.count_in(:under(block)) == (old @entries).count_in(:under(block)) + stored

    (line, event) = (report.line, report.by(by.carrier))
    content = content_of(block, line, event, by.key_id)
    if @entries.find(it => it.content, content) is not none { continue }
    @entries.insert((block, line, tx.new_id()), Entry { event, key_id: by.key_id, received_at })
    @latest = received_at
    stored += 1
  }

  // Taking a void back can leave a carrier over its limit, and a retry still has to get its
  // receipt.
  count = @entries.count_by(it => it.block_and_carrier, (block, by.carrier)) - void_count
  if stored > 0 and count > max_events {
    fail error.conflict(
      "a carrier may store {max_events} events in one block",
      code: "too_many_events",
    )
  }

  stored
}

// Makes the key's events count for nothing. The caller checks that it's this carrier's key.
pub fn Ledger.void(edit self, carrier: Carrier, key_id: Text, now: Moment) {
  claim every any_key: Text {
    @is_void(any_key) == (any_key == key_id or (old self).is_void(any_key))
  }

  claim identical(@entries, old @entries)

  if not @is_void(key_id) {
    @latest = @next_stamp(now)
    @current_voids.insert(key_id, CurrentVoid { carrier, voided_at: @latest })
  }
}

// Makes the key's events count again from now on, whatever room their carrier has.
pub fn Ledger.take_back_void(edit self, key_id: Text, now: Moment) {
  claim every any_key: Text {
    @is_void(any_key) == (any_key != key_id and (old self).is_void(any_key))
  }

  claim identical(@entries, old @entries)
  claim if not (old self).is_void(key_id) { identical(self, old self) }
  claim @follows(old self)

  // In every block, a number gains just the events that this key sent for it, and loses none.
  claim every block: Block {
    every line: Line {
      every event: Event {
        @known_events(block, line, none).has(event)
          == ((old self).known_events(block, line, none).has(event)
            or @was_sent_under(key_id, block, line, event))
      }
    }
  }

  voided_at = @voided_at(key_id) else return
  @latest = @next_stamp(now)
  @past_voids.insert((key_id, @past_voids.size()), PastVoid { voided_at, taken_back_at: @latest })
  @current_voids.remove(key_id)
}

// What a receipt has to know of a carrier's events for a number and a date that aren't void.
data DaySummary { top: Rank? = none, has_port_in_or_release: Bool = false }

fn Ledger.summarize_day(
  self,
  block: Block,
  line: Line,
  effective: Date,
  carrier: Carrier,
) -> DaySummary {
  var summary = DaySummary {}
  var own = @entries.all_by(it => it.content).under((block, line, effective, carrier))

  // This reads just a key's highest version of each action, since one key may have sent 100,000.
  while own.reversed().limit(1).values().first() is some(Entry { event, key_id, .. }) {
    own = @entries.all_by(it => it.content).under((block, line, effective, carrier))
    if @is_void(key_id) {
      own = own.before((block, line, effective, carrier, key_id))
      continue
    }

    rank = rank_of(event)
    summary.top = max(rank, summary.top else rank)
    if event.action is :port_in | :release { summary.has_port_in_or_release = true }
    own = own.before((block, line, effective, carrier, key_id, precedence(event.action)))
  }

  summary
}

// Positions in a batch. An `overridden` report loses to one of the carrier's events that count, and
// an `unmatched` one is a withdrawal that has no port-in or release among them.
pub data Warnings { overridden: List<Int> = [], unmatched: List<Int> = [] }

pub fn Ledger.warnings(self, carrier: Carrier, block: Block, reports: [Report]) -> Warnings {
  var warnings = Warnings {}, summaries = Map<(Line, Date), DaySummary>()
  for position, report in reports {
    Report { line, effective, action, .. } = report
    summary = summaries.get_or_insert_by(
      (line, effective),
      () => @summarize_day(block, line, effective, carrier),
    )
    if summary.top is some(rank) and rank_of(report.by(carrier)) < rank {
      warnings.overridden.push(position)
    }

    if action is :withdraw and not summary.has_port_in_or_release {
      warnings.unmatched.push(position)
    }
  }

  warnings
}

// Counts each time that a key was voided, and each time that a void was taken back.
fn Ledger.void_changes(self) -> Int { @current_voids.size() + 2 * @past_voids.size() }

// Making a void or taking it back raises every block's revision, so nothing has to find the blocks
// that its key reached.
pub fn Ledger.revision(self, block: Block) -> Int { @entries.count_under(block) + @void_changes() }

// True if this ledger has every entry of the earlier one, and the same keys were void at each
// moment that was settled. Whatever is new has raised the revision, and is stamped after those
// moments. State.rules proves that of every change.
pub spec fn Ledger.follows(self, earlier: Ledger) -> Bool {
  @is_stamped_after(earlier)
    and (every id: EntryId {
      if earlier.entries.row(id) is some(entry) { @entries.row(id) == entry }
    })
    and (every block: Text {
      @entries.count_in(:under(block)) >= earlier.entries.count_in(:under(block))
    })
    and (every key_id: Text {
      every moment: Moment {
        if earlier.is_settled(moment) {
          @was_void(key_id, moment) == earlier.was_void(key_id, moment)
        }
      }
    })
    and (@void_changes() > earlier.void_changes()
      or (identical(@current_voids, earlier.current_voids)
        and identical(@past_voids, earlier.past_voids)))
    and every id: EntryId {
      if earlier.entries.row(id) is none and @entries.row(id) is not none {
        @entries.count_in(:under(id.0)) > earlier.entries.count_in(:under(id.0))
      }
    }
}

spec fn Ledger.is_stamped_after(self, earlier: Ledger) -> Bool {
  @settled_through >= earlier.settled_through
    and @latest >= earlier.latest
    and (every id: EntryId {
      if earlier.entries.row(id) is none and @entries.row(id) is some(entry) {
        earlier.settled_through < entry.received_at <= @latest
      }
    })
    and (every key_id: Text {
      if @current_voids.row(key_id) is some(void) and earlier.current_voids.row(key_id) != void {
        earlier.settled_through < void.voided_at <= @latest
      }
    })
    and every id: PastVoidId {
      if @past_voids.row(id) is some(past) and earlier.past_voids.row(id) != past {
        earlier.settled_through < past.taken_back_at <= @latest
      }
    }
}

// So it holds between any two states that the server has been in.
pub proof fn follows_through_many_changes(first: Ledger, second: Ledger, third: Ledger) {
  require second.follows(first), third.follows(second)
  claim third.follows(first)
}

pub proof fn same_revision_same_events(
  earlier: Ledger,
  later: Ledger,
  block: Block,
  line: Line,
  as_of: Moment?,
) {
  require later.follows(earlier), later.revision(block) == earlier.revision(block)
  claim every event: Event {
    earlier.known_events(block, line, as_of).has(event)
      == later.known_events(block, line, as_of).has(event)
  }
}

pub proof fn settled_events_stay(
  earlier: Ledger,
  later: Ledger,
  block: Block,
  line: Line,
  as_of: Moment,
) {
  require later.follows(earlier), earlier.is_settled(as_of)
  claim every event: Event {
    earlier.known_events(block, line, as_of).has(event)
      == later.known_events(block, line, as_of).has(event)
  }
}

spec fn Ledger.is_all_stamped_by(self, moment: Moment) -> Bool {
  (every id: EntryId {
    if @entries.row(id) is some(entry) { entry.received_at <= moment }
  })
    and (every key_id: Text {
      if @current_voids.row(key_id) is some(void) { void.voided_at <= moment }
    })
    and every id: PastVoidId {
      if @past_voids.row(id) is some(past) { past.taken_back_at <= moment }
    }
}

// As of its latest moment or after, a ledger counts just what it counts with no moment. `first` is
// a new ledger, or an older build's once `moments.settle_older_data` has run.
pub proof fn latest_covers_everything(
  first: Ledger,
  now: Ledger,
  block: Block,
  line: Line,
  as_of: Moment,
) {
  require first.is_all_stamped_by(first.latest), now.follows(first), as_of >= now.latest
  claim every event: Event {
    now.known_events(block, line, as_of).has(event)
      == now.known_events(block, line, none).has(event)
  }
}

// True if this is what the other ledger would be if the key had sent nothing.
pub spec fn Ledger.is_without(self, key_id: Text, other: Ledger) -> Bool {
  (every other_key: Text {
    other_key == key_id or @current_voids.row(other_key) == other.current_voids.row(other_key)
  })
    and (every id: PastVoidId {
      id.0 == key_id or @past_voids.row(id) == other.past_voids.row(id)
    })
    and every id: EntryId {
      if other.entries.row(id) is some(entry) and entry.key_id == key_id {
        @entries.row(id) is none
      } else {
        @entries.row(id) == other.entries.row(id)
      }
    }
}

// Returns the keys that a past void covered at that moment.
fn Ledger.past_void_keys(self, as_of: Moment?) -> Set<Text> {
  claim if as_of is some(moment) {
    every key_id: Text { result.has(key_id) == @had_past_void(key_id, moment) }
  }

  moment = as_of else return Set()
  rows = @past_voids.all().to_list()
  prove every row in rows { @past_voids.row(row.0) == row.1 }

  covering = rows.filter(((_, past)) => past.voided_at <= moment < past.taken_back_at)
  prove every row in covering { @had_past_void(row.0.0, moment) }
  Set.of(covering.map(((id, _)) => id.0))
}

// `past_void_keys` are those of this moment. Looking them up for each entry would slow every audit.
fn Ledger.should_replay(self, entry: Entry, as_of: Moment?, past_void_keys: Set<Text>) -> Bool {
  proved require if as_of is some(moment) {
    past_void_keys.has(entry.key_id) == @had_past_void(entry.key_id, moment)
  }

  claim result == @was_known(entry, as_of)

  moment = as_of else return not @is_void(entry.key_id)
  entry.received_at <= moment
    and not (@voided_at(entry.key_id) is some(at) and at <= moment)
    and not past_void_keys.has(entry.key_id)
}

pub fn Ledger.events_of(self, block: Block, line: Line, as_of: Moment?) -> List<Event> {
  claim every event: Event {
    result.has(event) == @known_events(block, line, as_of).has(event)
  }

  entries = @entries.all().under((block, line)).values()
  prove every entry: Entry {
    entries.has(entry)
      == any id: EntryId { id.0 == block and id.1 == line and @entries.row(id) == entry }
  }

  past_void_keys = @past_void_keys(as_of)
  prove every entry in entries {
    @should_replay(entry, as_of, past_void_keys) == @was_known(entry, as_of)
  }

  prove every event: Event {
    @known_events(block, line, as_of).has(event)
      == any entry in entries { entry.event == event and @was_known(entry, as_of) }
  }

  events = entries.filter_map(entry => {
    if @should_replay(entry, as_of, past_void_keys) { entry.event } else { none }
  })

  prove every entry in entries {
    if @was_known(entry, as_of) { events.has(entry.event) }
  }

  events
}

// Returns some of a number's entries, in the order that they arrived.
pub fn Ledger.page(self, block: Block, line: Line, cursor: Str, limit: Int) -> store.Page<Entry> {
  @entries.all().under((block, line)).page(cursor, limit, (_, entry) => entry)
}

// A void holds from its first moment, up to but not including its second.
pub data ListedVoid { voided_at: Moment, taken_back_at: Moment? }
pub ListedVoid is Json { writes_null = true }

spec fn ListedVoid.held_at(self, moment: Moment) -> Bool {
  @voided_at <= moment and if @taken_back_at is some(end) { moment < end } else { true }
}

// Returns every void of this key, oldest first.
pub fn Ledger.voids_of(self, key_id: Text) -> List<ListedVoid> {
  // Rule 10. Answers leave out a key's events at just the moments that these cover.
  claim every moment: Moment {
    @was_void(key_id, moment) == any void in result { void.held_at(moment) }
  }

  past = @past_voids.all().under(key_id).values()
  var voids =
    past.map(it => ListedVoid { voided_at: it.voided_at, taken_back_at: it.taken_back_at })
  if @voided_at(key_id) is some(voided_at) {
    voids.push(ListedVoid { voided_at, taken_back_at: none })
  }

  voids
}

pub fn Ledger.keeps_entries_of(self, before: Ledger) -> Bool {
  @entries.all_old_rows(before.entries, _ => false)
}

pub fn Ledger.has_same_voids_as(self, before: Ledger) -> Bool {
  @current_voids.all_changes(before.current_voids, (_, _, _) => false)
    and @past_voids.all_changes(before.past_voids, (_, _, _) => false)
}

// True if a void is only changed by becoming a past void, and past voids change in no other way.
pub fn Ledger.remembers_voids_of(self, before: Ledger) -> Bool {
  nth = before.past_voids.size()
  @current_voids.all_changes(before.current_voids, (key_id, was, now) => {
    was is none or (now is none and @past_voids.get((key_id, nth))?.voided_at == was?.voided_at)
  })
    and @past_voids.all_changes(before.past_voids, (id, was, now) => {
      was is none and now?.voided_at == before.voided_at(id.0) and not @is_void(id.0)
    })
}

// True if what was settled stays so, and each new entry, void and taking back is stamped after it.
pub fn Ledger.keeps_settled_moments_of(self, before: Ledger) -> Bool {
  @is_settled(before.settled_through)
    and @entries.all_new_values(
      before.entries,
      it => it.received_at,
      at => not before.is_settled(at),
    )
    and @current_voids.all_new_values(
      before.current_voids,
      it => it.voided_at,
      at => not before.is_settled(at),
    )
    and @past_voids.all_new_values(
      before.past_voids,
      it => it.taken_back_at,
      at => not before.is_settled(at),
    )
}

// True if each new entry names the key that the change is being made with.
pub fn Ledger.adds_only_by_calling_key(self, before: Ledger, tx: Tx) -> Bool {
  @entries.all_new_values(
    before.entries,
    entry => entry.key_id,
    key_id => calling_key(tx) == key_id,
  )
}

// True if each new entry names a key that was issued to its carrier, and hasn't been revoked.
pub fn Ledger.adds_only_under_own_keys(self, before: Ledger, tx: Tx) -> Bool {
  @entries.all_new_values(
    before.entries,
    entry => (entry.event.carrier, entry.key_id),
    ((carrier, key_id)) => {
      api_keys.list(tx.members, :team(carrier)).any(key => key.id == key_id and not key.revoked)
    },
  )
}
