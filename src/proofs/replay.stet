// Why replaying one date at a time gives the answers that porting_rules.stet defines.
part of replay

// What one date does, given its events in force. A port-in makes the past irrelevant.
spec fn is_next(before: Service, day: [Event], after: Service) -> Bool {
  if any event in day { event.action is :port_in } { return is_outcome(after, day) }
  is_released = any event in day {
    event.action is :release and before.carrier() == event.carrier
  }

  after == if is_released { :unassigned } else { before }
}

// True if `whole` has the events of `earlier`, and those of `day`, which are all on a later date.
spec fn adds_day(earlier: [Event], day: [Event], on: Date, whole: [Event]) -> Bool {
  (every event in earlier { event.effective < on })
    and (every event in day { event.effective == on })
    and every event: Event { whole.has(event) == (earlier.has(event) or day.has(event)) }
}

proof fn day_with_port(after: Service, earlier: [Event], day: [Event], on: Date, live: [Event]) {
  require adds_day(earlier, day, on, live), is_outcome(after, day)
  require any event in day { event.action is :port_in }
  claim is_outcome(after, live)

  prove every port in day { is_contender(port, live) == is_contender(port, day) }

  prove every port in day { holds_number(port, live) == holds_number(port, day) }

  prove every port in earlier { not holds_number(port, live) }
}

proof fn day_without_port(
  before: Service,
  after: Service,
  earlier: [Event],
  day: [Event],
  on: Date,
  live: [Event],
) {
  require adds_day(earlier, day, on, live), is_outcome(before, earlier), is_next(before, day, after)
  require every event in day { event.action is not :port_in }
  claim is_outcome(after, live)

  prove every port in earlier { is_contender(port, live) == is_contender(port, earlier) }

  prove every port in earlier {
    holds_number(port, live)
      == (holds_number(port, earlier) and every event in day {
        not (event.action is :release and event.carrier == port.carrier)
      })
  }
}

proof fn one_more_day(
  before: Service,
  after: Service,
  done: [Event],
  day: [Event],
  stood: [Event],
  on: Date,
  date: Date,
) {
  require every event in done { event.effective < on }
  require every event in day { event.effective == on }
  require every event in stood { day.has(event) }
  require every event in day {
    stood.has(event) == every other in day { not overrides(other, event) }
  }

  require is_right(before, done, date), is_next(before, stood, after), on <= date
  claim is_right(after, done + day, date)

  earlier = in_force(done, date)
  live = in_force(done + day, date)
  if any event in stood { event.action is :port_in } {
    day_with_port(after, earlier, stood, on, live)
  } else {
    day_without_port(before, after, earlier, stood, on, live)
  }
}

proof fn starts_its_period(changes: [Change], change: Change) {
  require is_in_order(changes), changes.has(change)
  claim service_at(changes, change.from) == change.service
}
