// Why counting a period at a time is the same as counting each date.
part of days

// The day on which the period after `count` changes ends, cut to the days that are being counted.
spec fn end_of(changes: [Change], count: Int, first: Int, stop: Int) -> Int {
  if count < 0 { return first }
  if count >= changes.size { return stop }
  max(first, min(epoch_day(changes[count].from), stop))
}

proof fn one_more_run(held: Service, events: [Event], first: Int, start: Int, end: Int) {
  require first <= start <= end
  require every day in start..end { is_right(held, events, date_of_epoch_day(day)) }
  decreases end - start
  claim every other: Service {
    number_days(other, events, first, end)
      == number_days(other, events, first, start) + if other == held { end - start } else { 0 }
  }

  if start < end { one_more_run(held, events, first, start, end - 1) }
}

proof fn one_more_period(changes: [Change], events: [Event], count: Int, first: Int, stop: Int) {
  start = end_of(changes, count - 1, first, stop)
  end = end_of(changes, count, first, stop)
  held = replay.service_after(changes, count)

  require replay.is_history_of(changes, events), 0 <= count <= changes.size
  require -719_528 <= first <= stop <= 2_932_896

  claim start <= end
  claim every other: Service {
    number_days(other, events, first, end)
      == number_days(other, events, first, start) + if other == held { end - start } else { 0 }
  }

  prove every day in start..end { is_right(held, events, date_of_epoch_day(day)) } by {
    date = date_of_epoch_day(day)
    replay.between_changes(changes, count, date)
  }

  one_more_run(held, events, first, start, end)
}

proof fn same_events_same_days(a: [Event], b: [Event], from: Int, until: Int) {
  require every event: Event { a.has(event) == b.has(event) }
  decreases until - from
  claim every service: Service {
    number_days(service, a, from, until) == number_days(service, b, from, until)
  }

  porting_rules.same_events_same_answers(a, b)
  if from < until { same_events_same_days(a, b, from, until - 1) }
}
