// A void makes all of one key's events count for nothing, without touching them. It's stored as a
// CurrentVoid while it holds. Taking it back turns that into a PastVoid, which is kept for good, so
// that answers as of the moments in between stay as they were. Members see both as a ListedVoid.
part of ledger

data CurrentVoid { carrier: Carrier, voided_at: Moment }
data PastVoid { voided_at: Moment, taken_back_at: Moment }

// The key's id, and how many voids of any key had been taken back before this one.
type PastVoidId = (Text, Int)

// A void holds from its first moment, up to but not including its second.
pub data ListedVoid { voided_at: Moment, taken_back_at: Moment? }
pub ListedVoid is Json { writes_null = true }

pub fn Ledger.is_void(self, key_id: Text) -> Bool { @current_voids.has(key_id) }

pub fn Ledger.voided_at(self, key_id: Text) -> Moment? { @current_voids.get(key_id)?.voided_at }

// Makes the key's events count for nothing. The caller checks that it's this carrier's key.
pub fn Ledger.void(edit self, carrier: Carrier, key_id: Text, now: Moment) {
  claim every other_key: Text {
    @is_void(other_key) == (other_key == key_id or (old self).is_void(other_key))
  }

  claim identical(@entries, old @entries)

  if not @is_void(key_id) {
    @latest = @next_stamp(now)
    @current_voids.insert(key_id, CurrentVoid { carrier, voided_at: @latest })
  }
}

// Makes the key's events count again from now on, whatever room their carrier has.
pub fn Ledger.take_back_void(edit self, key_id: Text, now: Moment) {
  claim every other_key: Text {
    @is_void(other_key) == (other_key != key_id and (old self).is_void(other_key))
  }

  claim identical(@entries, old @entries)
  claim if not (old self).is_void(key_id) { identical(self, old self) }
  claim @follows(old self)

  // In every block, a number gains just the events that this key sent for it, and loses none.
  claim every block: Block {
    every line: Line {
      every event: Event {
        @known_events(block, line, none).has(event)
          == ((old self).known_events(block, line, none).has(event)
            or @was_sent_under(key_id, block, line, event))
      }
    }
  }

  voided_at = @voided_at(key_id) else return
  @latest = @next_stamp(now)
  @past_voids.insert((key_id, @past_voids.size()), PastVoid { voided_at, taken_back_at: @latest })
  @current_voids.remove(key_id)
}

spec fn Ledger.was_sent_under(self, key_id: Text, block: Block, line: Line, event: Event) -> Bool {
  any id: EntryId {
    id.0 == block
      and id.1 == line
      and @entries.row(id) is some(entry)
      and entry.key_id == key_id
      and entry.event == event
  }
}

// Counts each time that a key was voided, and each time that a void was taken back.
fn Ledger.void_changes(self) -> Int { @current_voids.size() + 2 * @past_voids.size() }

// True if the key had been voided by that moment, and that void hadn't been taken back by then.
pub spec fn Ledger.was_void(self, key_id: Text, moment: Moment) -> Bool {
  (@current_voids.row(key_id) is some(void) and void.voided_at <= moment)
    or @had_past_void(key_id, moment)
}

spec fn Ledger.had_past_void(self, key_id: Text, moment: Moment) -> Bool {
  any id: PastVoidId {
    id.0 == key_id
      and @past_voids.row(id) is some(past)
      and past.voided_at <= moment < past.taken_back_at
  }
}

// Returns the keys that a past void covered at that moment.
fn Ledger.past_void_keys(self, as_of: Moment?) -> Set<Text> {
  claim if as_of is some(moment) {
    every key_id: Text { result.has(key_id) == @had_past_void(key_id, moment) }
  }

  moment = as_of else return Set()
  rows = @past_voids.all().to_list()
  prove every row in rows { @past_voids.row(row.0) == row.1 }

  covering = rows.filter(((_, past)) => past.voided_at <= moment < past.taken_back_at)
  prove every row in covering { @had_past_void(row.0.0, moment) }
  Set.of(covering.map(((id, _)) => id.0))
}

spec fn ListedVoid.held_at(self, moment: Moment) -> Bool {
  @voided_at <= moment and if @taken_back_at is some(end) { moment < end } else { true }
}

// Returns every void of this key, oldest first.
pub fn Ledger.voids_of(self, key_id: Text) -> List<ListedVoid> {
  // Rule 10. Answers leave out a key's events at just the moments that these cover.
  claim every moment: Moment {
    @was_void(key_id, moment) == any void in result { void.held_at(moment) }
  }

  past = @past_voids.all().under(key_id).values()
  var voids =
    past.map(it => ListedVoid { voided_at: it.voided_at, taken_back_at: it.taken_back_at })
  if @voided_at(key_id) is some(voided_at) {
    voids.push(ListedVoid { voided_at, taken_back_at: none })
  }

  voids
}

// The rest are the checks that State.rules makes of every change.

pub fn Ledger.has_same_voids_as(self, before: Ledger) -> Bool {
  @current_voids.all_changes(before.current_voids, (_, _, _) => false)
    and @past_voids.all_changes(before.past_voids, (_, _, _) => false)
}

// True if a void is only changed by becoming a past void, and past voids change in no other way.
pub fn Ledger.remembers_voids_of(self, before: Ledger) -> Bool {
  nth = before.past_voids.size()
  @current_voids.all_changes(before.current_voids, (key_id, was, now) => {
    was is none or (now is none and @past_voids.get((key_id, nth))?.voided_at == was?.voided_at)
  })
    and @past_voids.all_changes(before.past_voids, (id, was, now) => {
      was is none and now?.voided_at == before.voided_at(id.0) and not @is_void(id.0)
    })
}
