// Why replaying one date at a time gives the answers that porting_rules.stet defines.
part of replay

// What one date does, given its events in force. A port-in makes the past irrelevant.
spec fn is_next(before: Service, day: [Event], after: Service) -> Bool {
  if any event in day { event.action is :port_in } { return is_outcome(after, day) }
  is_released = any event in day {
    event.action is :release and before.carrier() == event.carrier
  }

  after == if is_released { :unassigned } else { before }
}

// True if `whole` has the events of `earlier`, and those of `day`, which are all on a later date.
spec fn adds_day(earlier: [Event], day: [Event], on: Date, whole: [Event]) -> Bool {
  (every event in earlier { event.effective < on })
    and (every event in day { event.effective == on })
    and every event: Event { whole.has(event) == (earlier.has(event) or day.has(event)) }
}

proof fn day_with_port(after: Service, earlier: [Event], day: [Event], on: Date, live: [Event]) {
  require adds_day(earlier, day, on, live), is_outcome(after, day)
  require any event in day { event.action is :port_in }
  claim is_outcome(after, live)

  prove every port in day { is_contender(port, live) == is_contender(port, day) }

  prove every port in day { holds_number(port, live) == holds_number(port, day) }

  prove every port in earlier { not holds_number(port, live) }
}

proof fn day_without_port(
  before: Service,
  after: Service,
  earlier: [Event],
  day: [Event],
  on: Date,
  live: [Event],
) {
  require adds_day(earlier, day, on, live), is_outcome(before, earlier), is_next(before, day, after)
  require every event in day { event.action is not :port_in }
  claim is_outcome(after, live)

  prove every port in earlier { is_contender(port, live) == is_contender(port, earlier) }

  prove every port in earlier {
    holds_number(port, live)
      == (holds_number(port, earlier) and every event in day {
        not (event.action is :release and event.carrier == port.carrier)
      })
  }
}

proof fn one_more_day(
  before: Service,
  after: Service,
  done: [Event],
  day: [Event],
  stood: [Event],
  on: Date,
  date: Date,
) {
  require every event in done { event.effective < on }
  require every event in day { event.effective == on }
  require every event in stood { day.has(event) }
  require every event in day {
    stood.has(event) == every other in day { not overrides(other, event) }
  }

  require is_right(before, done, date), is_next(before, stood, after), on <= date
  claim is_right(after, done + day, date)

  earlier = in_force(done, date)
  live = in_force(done + day, date)
  if any event in stood { event.action is :port_in } {
    day_with_port(after, earlier, stood, on, live)
  } else {
    day_without_port(before, after, earlier, stood, on, live)
  }
}

proof fn starts_its_period(changes: [Change], change: Change) {
  require is_in_order(changes), changes.has(change)
  claim service_at(changes, change.from) == change.service
}

// A date that's after the first `count` changes, and before the rest, has the service that they
// left.
pub proof fn between_changes(changes: [Change], count: Int, date: Date) {
  require is_in_order(changes), 0 <= count <= changes.size
  require count == 0 or changes[count - 1].from <= date
  require count == changes.size or date < changes[count].from
  claim service_at(changes, date) == service_after(changes, count)

  if count < changes.size { between_changes(changes[..changes.size - 1], count, date) }
}

// There's only one way to write a history.
proof fn same_answers_same_change(a: [Change], b: [Change], through: Date, i: Int) {
  require is_in_order(a), has_only_real_changes(a), is_in_order(b), has_only_real_changes(b)
  require every date: Date {
    if date <= through { service_at(a, date) == service_at(b, date) }
  }

  require 0 <= i < a.size, a[i].from <= through
  decreases i
  claim i < b.size and b[i] == a[i]

  if i > 0 { same_answers_same_change(a, b, through, i - 1) }
  between_changes(a, i + 1, a[i].from)
  if i == b.size or a[i].from < b[i].from {
    between_changes(b, i, a[i].from)
  } else {
    between_changes(b, i + 1, b[i].from)
    if b[i].from < a[i].from { between_changes(a, i, b[i].from) }
  }
}

proof fn histories_agree(
  was: [Change],
  now: [Change],
  stored: [Event],
  corrected: [Event],
  through: Date,
) {
  require is_history_of(was, stored), is_history_of(now, corrected)
  require porting_rules.agree_through(stored, corrected, through)
  claim begins_with(now, was, through)

  prove every date: Date {
    if date <= through { service_at(was, date) == service_at(now, date) }
  } by {
    porting_rules.stays_right(service_at(was, date), stored, corrected, date)
    porting_rules.only_one_is_right(service_at(was, date), service_at(now, date), corrected, date)
  }

  prove every i in 0..was.size {
    if was[i].from <= through { now.get(i) == was[i] }
  } by {
    same_answers_same_change(was, now, through, i)
  }
}

proof fn only_one_history(first: [Change], second: [Change], a: [Event], b: [Event]) {
  require is_history_of(first, a), is_history_of(second, b)
  require every event: Event { a.has(event) == b.has(event) }
  claim first == second

  prove every i in 0..first.size { second.get(i) == first[i] } by {
    histories_agree(first, second, a, b, first[i].from)
  }

  prove every i in 0..second.size { first.get(i) == second[i] } by {
    histories_agree(second, first, b, a, second[i].from)
  }
}
