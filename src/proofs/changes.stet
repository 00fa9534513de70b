// Why walking two histories together finds just the dates on which they differ.
part of changes

spec fn Difference.has(self, before: Service, after: Service) -> Bool {
  service_in(@was_status, @was_carrier) == before and service_in(@status, @carrier) == after
}

// The date of the first change in either history, after the first `i` and `j`.
spec fn next_change(was: [Change], now: [Change], i: Int, j: Int) -> Date? {
  one = was.get(i) else return now.get(j)?.from
  other = now.get(j) else return one.from
  if one.from < other.from { one.from } else { other.from }
}

// True if the first `i` and `j` changes are all earlier than the rest.
spec fn is_merged(was: [Change], now: [Change], i: Int, j: Int) -> Bool {
  0 <= i <= was.size
    and 0 <= j <= now.size
    and (i == 0 or is_before_end(was[i - 1].from, next_change(was, now, i, j)))
    and (j == 0 or is_before_end(now[j - 1].from, next_change(was, now, i, j)))
}

spec fn is_in_run(date: Date, was: [Change], now: [Change], i: Int, j: Int) -> Bool {
  (if 0 < i <= was.size { was[i - 1].from <= date } else { true })
    and (if 0 < j <= now.size { now[j - 1].from <= date } else { true })
    and is_before_end(date, next_change(was, now, i, j))
}

// Between one change and the next, each history has one answer.
proof fn next_run(was: [Change], now: [Change], earlier: [Event], later: [Event], i: Int, j: Int) {
  require replay.is_history_of(was, earlier), replay.is_history_of(now, later)
  require 0 <= i <= was.size, 0 <= j <= now.size
  claim every date: Date {
    if is_in_run(date, was, now, i, j) {
      is_right(service_after(was, i), earlier, date)
        and is_right(service_after(now, j), later, date)
    }
  } by {
    if is_in_run(date, was, now, i, j) {
      replay.between_changes(was, i, date)
      replay.between_changes(now, j, date)
    }
  }
}
