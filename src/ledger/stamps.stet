// Events, voids and their taking back are each stamped with a moment. Once a moment is settled,
// nothing more is stamped at or before it. src/moments.stet settles one before answering as of it.
part of ledger

pub fn Ledger.is_settled(self, moment: Moment) -> Bool { moment <= @settled_through }

// Makes what was known at this moment final.
pub fn Ledger.settle(edit self, moment: Moment) {
  claim @is_settled(moment)

  @settled_through = max(@settled_through, moment)
  @latest = max(@latest, moment)
}

// Returns the moment to stamp an event, a void or its taking back with. It's `now`, unless the
// clock was set back.
fn Ledger.next_stamp(self, now: Moment) -> Moment {
  claim result >= @latest and not @is_settled(result)

  max(max(now, @latest), Moment.from_ms(@settled_through.ms() + 1))
}

// Reads every row, so it's only for data that was saved before the ledger kept `latest`.
pub fn Ledger.find_latest_stamp(self) -> Moment? {
  stamps = @entries.all().map(row => row.value().received_at)
    + @current_voids.all().map(row => row.value().voided_at)
  stamps.max()
}

// True if what was settled stays so, and each new entry, void and taking back is stamped after it.
// State.rules asks that of every change.
pub fn Ledger.keeps_settled_moments_of(self, before: Ledger) -> Bool {
  @is_settled(before.settled_through)
    and @entries.all_new_values(
      before.entries,
      it => it.received_at,
      at => not before.is_settled(at),
    )
    and @current_voids.all_new_values(
      before.current_voids,
      it => it.voided_at,
      at => not before.is_settled(at),
    )
    and @past_voids.all_new_values(
      before.past_voids,
      it => it.taken_back_at,
      at => not before.is_settled(at),
    )
}
