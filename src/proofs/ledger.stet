// What every change keeps true of the ledger, and what follows from that for the events that count.
part of ledger

// True if this ledger has every entry of the earlier one, and the same keys were void at each
// moment that was settled. Whatever is new has raised the revision, and is stamped after those
// moments. State.rules proves that of every change.
pub spec fn Ledger.follows(self, earlier: Ledger) -> Bool {
  @is_stamped_after(earlier)
    and (every id: EntryId {
      if earlier.entries.row(id) is some(entry) { @entries.row(id) == entry }
    })
    and (every block: Text {
      @entries.count_in(:under(block)) >= earlier.entries.count_in(:under(block))
    })
    and (every key_id: Text {
      every moment: Moment {
        if earlier.is_settled(moment) {
          @was_void(key_id, moment) == earlier.was_void(key_id, moment)
        }
      }
    })
    and (@void_changes() > earlier.void_changes()
      or (identical(@current_voids, earlier.current_voids)
        and identical(@past_voids, earlier.past_voids)))
    and every id: EntryId {
      if earlier.entries.row(id) is none and @entries.row(id) is not none {
        @entries.count_in(:under(id.0)) > earlier.entries.count_in(:under(id.0))
      }
    }
}

spec fn Ledger.is_stamped_after(self, earlier: Ledger) -> Bool {
  @settled_through >= earlier.settled_through
    and @latest >= earlier.latest
    and (every id: EntryId {
      if earlier.entries.row(id) is none and @entries.row(id) is some(entry) {
        earlier.settled_through < entry.received_at <= @latest
      }
    })
    and (every key_id: Text {
      if @current_voids.row(key_id) is some(void) and earlier.current_voids.row(key_id) != void {
        earlier.settled_through < void.voided_at <= @latest
      }
    })
    and every id: PastVoidId {
      if @past_voids.row(id) is some(past) and earlier.past_voids.row(id) != past {
        earlier.settled_through < past.taken_back_at <= @latest
      }
    }
}

// So it holds between any two states that the server has been in.
pub proof fn follows_through_many_changes(first: Ledger, second: Ledger, third: Ledger) {
  require second.follows(first), third.follows(second)
  claim third.follows(first)
}

pub proof fn same_revision_same_events(
  earlier: Ledger,
  later: Ledger,
  block: Block,
  line: Line,
  as_of: Moment?,
) {
  require later.follows(earlier), later.revision(block) == earlier.revision(block)
  claim every event: Event {
    earlier.known_events(block, line, as_of).has(event)
      == later.known_events(block, line, as_of).has(event)
  }
}

pub proof fn settled_events_stay(
  earlier: Ledger,
  later: Ledger,
  block: Block,
  line: Line,
  as_of: Moment,
) {
  require later.follows(earlier), earlier.is_settled(as_of)
  claim every event: Event {
    earlier.known_events(block, line, as_of).has(event)
      == later.known_events(block, line, as_of).has(event)
  }
}

spec fn Ledger.is_all_stamped_by(self, moment: Moment) -> Bool {
  (every id: EntryId {
    if @entries.row(id) is some(entry) { entry.received_at <= moment }
  })
    and (every key_id: Text {
      if @current_voids.row(key_id) is some(void) { void.voided_at <= moment }
    })
    and every id: PastVoidId {
      if @past_voids.row(id) is some(past) { past.taken_back_at <= moment }
    }
}

// As of its latest moment or after, a ledger counts just what it counts with no moment. `first` is
// a new ledger, or an older build's once `moments.settle_older_data` has run.
pub proof fn latest_covers_everything(
  first: Ledger,
  now: Ledger,
  block: Block,
  line: Line,
  as_of: Moment,
) {
  require first.is_all_stamped_by(first.latest), now.follows(first), as_of >= now.latest
  claim every event: Event {
    now.known_events(block, line, as_of).has(event)
      == now.known_events(block, line, none).has(event)
  }
}

// True if this is what the other ledger would be if the key had sent nothing.
pub spec fn Ledger.is_without(self, key_id: Text, other: Ledger) -> Bool {
  (every other_key: Text {
    other_key == key_id or @current_voids.row(other_key) == other.current_voids.row(other_key)
  })
    and (every id: PastVoidId {
      id.0 == key_id or @past_voids.row(id) == other.past_voids.row(id)
    })
    and every id: EntryId {
      if other.entries.row(id) is some(entry) and entry.key_id == key_id {
        @entries.row(id) is none
      } else {
        @entries.row(id) == other.entries.row(id)
      }
    }
}
