// What makes a history right, and why replaying one date at a time gives the answers that
// porting_rules.stet defines.
part of replay

// What a history says about a date.
pub spec fn service_at(changes: [Change], date: Date) -> Service {
  last = changes.last() else return :unassigned
  if last.from <= date { last.service } else { service_at(changes[..changes.size - 1], date) }
}

pub spec fn is_in_order(changes: [Change]) -> Bool {
  every i in 1..changes.size { changes[i - 1].from < changes[i].from }
}

// The service once the first `count` changes have happened.
pub spec fn service_after(changes: [Change], count: Int) -> Service {
  if 0 < count <= changes.size { changes[count - 1].service } else { :unassigned }
}

spec fn has_only_real_changes(changes: [Change]) -> Bool {
  every i, change in changes { change.service != service_after(changes, i) }
}

// True if these changes give the right answer for every date, and none of them could be left out.
pub spec fn is_history_of(changes: [Change], events: [Event]) -> Bool {
  is_in_order(changes)
    and has_only_real_changes(changes)
    and every date: Date { is_right(service_at(changes, date), events, date) }
}

spec fn says(carrier: Carrier, action: Action, day: [Event]) -> Bool {
  any event in day { event.carrier == carrier and event.action == action }
}

spec fn has_port_in(day: [Event]) -> Bool {
  any event in day { event.action is :port_in }
}

// What one date does to the claimants, given its events in force. A port-in makes the past
// irrelevant.
spec fn is_next(before: [Carrier], day: [Event], after: [Carrier]) -> Bool {
  every carrier: Carrier {
    after.has(carrier)
      == (not says(carrier, :release, day)
        and if has_port_in(day) { says(carrier, :port_in, day) } else { before.has(carrier) })
  }
}

spec fn are_claimants(claimants: [Carrier], events: [Event], date: Date) -> Bool {
  opaque
  every carrier: Carrier {
    claimants.has(carrier) == is_claimant(carrier, in_force(events, date))
  }
}

spec fn is_service_of(service: Service, claimants: [Carrier]) -> Bool {
  match service {
    :unassigned => claimants.is_empty()
    :served(first) => claimants.has(first) and every other in claimants { other == first }
    :disputed(first) => claimants.has(first)
      and (any other in claimants { other != first })
      and every other in claimants { first <= other }
  }
}

proof fn right_for_claimants(service: Service, claimants: [Carrier], events: [Event], date: Date) {
  require is_service_of(service, claimants), are_claimants(claimants, events, date)
  claim is_right(service, events, date)
}

// True if `whole` has the events of `earlier`, and those of `day`, which are all on a later date.
spec fn adds_day(earlier: [Event], day: [Event], on: Date, whole: [Event]) -> Bool {
  (every event in earlier { event.effective < on })
    and (every event in day { event.effective == on })
    and every event: Event { whole.has(event) == (earlier.has(event) or day.has(event)) }
}

proof fn day_with_port(carrier: Carrier, earlier: [Event], day: [Event], on: Date, live: [Event]) {
  require adds_day(earlier, day, on, live), has_port_in(day)
  claim is_claimant(carrier, live)
    == (says(carrier, :port_in, day) and not says(carrier, :release, day))
}

proof fn day_without_port(
  carrier: Carrier,
  earlier: [Event],
  day: [Event],
  on: Date,
  live: [Event],
) {
  require adds_day(earlier, day, on, live), not has_port_in(day)
  claim is_claimant(carrier, live)
    == (is_claimant(carrier, earlier) and not says(carrier, :release, day))
}

proof fn one_more_day(
  before: [Carrier],
  after: [Carrier],
  done: [Event],
  day: [Event],
  stood: [Event],
  on: Date,
  date: Date,
) {
  require every event in done { event.effective < on }
  require every event in day { event.effective == on }
  require every event in stood { day.has(event) }
  require every event in day {
    stood.has(event) == every other in day { not overrides(other, event) }
  }

  require are_claimants(before, done, date), is_next(before, stood, after), on <= date
  claim are_claimants(after, done + day, date)

  earlier = in_force(done, date)
  live = in_force(done + day, date)
  prove adds_day(earlier, stood, on, live)
  prove every carrier: Carrier { after.has(carrier) == is_claimant(carrier, live) } by {
    if has_port_in(stood) {
      day_with_port(carrier, earlier, stood, on, live)
    } else {
      day_without_port(carrier, earlier, stood, on, live)
    }
  }
}

// A date that's after the first `count` changes, and before the rest, has the service that they
// left.
pub proof fn between_changes(changes: [Change], count: Int, date: Date) {
  require is_in_order(changes), 0 <= count <= changes.size
  require count == 0 or changes[count - 1].from <= date
  require count == changes.size or date < changes[count].from
  claim service_at(changes, date) == service_after(changes, count)

  if count < changes.size { between_changes(changes[..changes.size - 1], count, date) }
}

// There's only one way to write a history.
proof fn same_answers_same_change(a: [Change], b: [Change], through: Date, i: Int) {
  require is_in_order(a), has_only_real_changes(a), is_in_order(b), has_only_real_changes(b)
  require every date: Date {
    if date <= through { service_at(a, date) == service_at(b, date) }
  }

  require 0 <= i < a.size, a[i].from <= through
  decreases i
  claim i < b.size and b[i] == a[i]

  if i > 0 { same_answers_same_change(a, b, through, i - 1) }
  between_changes(a, i + 1, a[i].from)
  if i == b.size or a[i].from < b[i].from {
    between_changes(b, i, a[i].from)
  } else {
    between_changes(b, i + 1, b[i].from)
    if b[i].from < a[i].from { between_changes(a, i, b[i].from) }
  }
}

proof fn histories_agree(
  was: [Change],
  now: [Change],
  stored: [Event],
  corrected: [Event],
  through: Date,
) {
  require is_history_of(was, stored), is_history_of(now, corrected)
  require porting_rules.agree_through(stored, corrected, through)
  claim begins_with(now, was, through)

  prove every date: Date {
    if date <= through { service_at(was, date) == service_at(now, date) }
  } by {
    porting_rules.stays_right(service_at(was, date), stored, corrected, date)

    // Both are now right for the corrected events, so they're the same.
    porting_rules.only_one_is_right(service_at(was, date), service_at(now, date), corrected, date)
  }

  prove every i in 0..was.size {
    if was[i].from <= through { now.get(i) == was[i] }
  } by {
    same_answers_same_change(was, now, through, i)
  }
}

proof fn only_one_history(first: [Change], second: [Change], a: [Event], b: [Event]) {
  require is_history_of(first, a), is_history_of(second, b)
  require every event: Event { a.has(event) == b.has(event) }
  claim first == second

  prove every i in 0..first.size { second.get(i) == first[i] } by {
    histories_agree(first, second, a, b, first[i].from)
  }

  prove every i in 0..second.size { first.get(i) == second[i] } by {
    histories_agree(second, first, b, a, second[i].from)
  }
}

// True if `now` begins with all of the changes that `was` has up to this date.
spec fn begins_with(now: [Change], was: [Change], date: Date) -> Bool {
  every i, change in was {
    if change.from <= date { now.get(i) == change }
  }
}

// Events that are dated later leave a history as it was up to this date, change for change.
pub proof fn corrections_leave_earlier_history_alone(
  stored: [Event],
  corrected: [Event],
  date: Date,
) {
  require porting_rules.agree_through(stored, corrected, date)
  claim begins_with(history(corrected), history(stored), date)

  histories_agree(history(stored), history(corrected), stored, corrected, date)
}

// It doesn't matter in what order the events came, or how many times.
pub proof fn same_events_same_history(a: [Event], b: [Event]) {
  require every event: Event { a.has(event) == b.has(event) }
  claim history(a) == history(b)

  only_one_history(history(a), history(b), a, b)
}
