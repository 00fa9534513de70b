// Compares what was known of a block at two moments, which shows what has to be billed again.
part proofs/changes

import csv
import json { Json }
import time { Date }
import ./answers { Status, date_cell, is_right_row, service_in, status_of }
import ./ledger { Ledger }
import ./numbering { Block, Line, Number, block_size, join }
import ./porting_rules { is_right }
import ./replay { Carrier, Change, Event, Service, service_after, service_at }

// The dates from `from` up to, but not including, `until`. None means no limit.
pub data Window { from: Date?, until: Date? }

// A run of dates on which a number had one answer, and has another. Every history begins as
// unassigned, so a run always has a first date.
pub data Difference {
  number: Number,
  from: Date,
  until: Date?,
  was_status: Status,
  was_carrier: Carrier?,
  status: Status,
  carrier: Carrier?,
}

pub Difference is Json { writes_null = true }

pub data BlockChanges is Json {
  block: Block,
  since: Moment,
  as_of: Moment,
  changes: List<Difference>,
}

spec fn is_before_end(date: Date, end: Date?) -> Bool {
  if end is some(until) { date < until } else { true }
}

spec fn Window.covers(self, date: Date) -> Bool {
  (@from else date) <= date and is_before_end(date, @until)
}

spec fn Difference.covers(self, date: Date) -> Bool {
  @from <= date and is_before_end(date, @until)
}

// True if the row has some date, and on each of them it has the answers that the rules give for
// these two sets of events, which differ.
spec fn Difference.is_right(self, was: [Event], now: [Event], window: Window) -> Bool {
  @covers(@from) and (@was_status, @was_carrier) != (@status, @carrier) and every date: Date {
    if @covers(date) {
      window.covers(date)
        and is_right_row(@was_status, @was_carrier, was, date)
        and is_right_row(@status, @carrier, now, date)
    }
  }
}

// True if the rules give no answer for this date that's right for both sets of events.
spec fn differ_on(date: Date, was: [Event], now: [Event]) -> Bool {
  every service: Service {
    not (is_right(service, was, date) and is_right(service, now, date))
  }
}

spec fn covers_differences(
  rows: [Difference],
  number: Number,
  was: [Event],
  now: [Event],
  window: Window,
) -> Bool {
  every date: Date {
    if window.covers(date) and differ_on(date, was, now) {
      any row in rows { row.number == number and row.covers(date) }
    }
  }
}

// True if this row ends by the time that the other begins, and the two couldn't be one row.
spec fn Difference.is_apart_before(self, other: Difference) -> Bool {
  @until is some(end)
    and end <= other.from
    and (end < other.from
      or (@was_status, @was_carrier) != (other.was_status, other.was_carrier)
      or (@status, @carrier) != (other.status, other.carrier))
}

// True if the rows are in order of number and then date, and no two overlap or could be joined.
spec fn are_apart(rows: [Difference]) -> Bool {
  every i in 0..rows.size {
    every j in i + 1..rows.size {
      rows[i].number < rows[j].number
        or (rows[i].number == rows[j].number and rows[i].is_apart_before(rows[j]))
    }
  }
}

fn first_end(a: Date?, b: Date?) -> Date? {
  date = a else return b
  min(date, b else date)
}

// Walks both histories together. Wherever either changes, so does the pair of answers, so each run
// is as long as it can be.
fn differences(
  number: Number,
  earlier: [Event],
  later: [Event],
  window: Window,
) -> List<Difference> {
  claim every row in result {
    row.number == number and row.is_right(earlier, later, window)
  }

  claim covers_differences(result, number, earlier, later, window)
  claim are_apart(result)

  (was, now) = (replay.history(earlier), replay.history(later))
  var rows = List<Difference>(), i = 0, j = 0
  proof next_run(was, now, earlier, later, 0, 0)
  while first_end(was.get(i)?.from, now.get(j)?.from) is some(start) {
    invariant is_merged(was, now, i, j)
    invariant every row in rows {
      row.number == number and row.is_right(earlier, later, window)
    }

    invariant every date: Date {
      if window.covers(date)
          and differ_on(date, earlier, later)
          and is_before_end(date, next_change(was, now, i, j)) {
        any row in rows { row.covers(date) }
      }
    }

    invariant are_apart(rows)
    invariant every row in rows {
      if next_change(was, now, i, j) is some(next) {
        row.until is some(end)
          and end <= next
          and (end < next or row.has(service_after(was, i), service_after(now, j)))
      }
    }

    if was.get(i)?.from == start { i += 1 }
    if now.get(j)?.from == start { j += 1 }
    proof next_run(was, now, earlier, later, i, j)
    (before, after) = (replay.latest_service(was[..i]), replay.latest_service(now[..j]))
    from = max(start, window.from else start)
    until = first_end(first_end(was.get(i)?.from, now.get(j)?.from), window.until)
    if before == after or (until is some(end) and end <= from) { continue }
    rows.push(Difference {
      number,
      from,
      until,
      was_status: status_of(before),
      was_carrier: before.carrier(),
      status: status_of(after),
      carrier: after.carrier(),
    })
  }

  rows
}

fn number_changes(
  ledger: Ledger,
  block: Block,
  line: Line,
  since: Moment,
  as_of: Moment,
  window: Window,
) -> List<Difference> {
  spec was = ledger.known_events(block, line, since)
  spec now = ledger.known_events(block, line, as_of)
  claim every row in result {
    row.number == join(block, line) and row.is_right(was, now, window)
  }

  claim covers_differences(result, join(block, line), was, now, window)
  claim are_apart(result)

  (earlier, later) = (ledger.events_of(block, line, since), ledger.events_of(block, line, as_of))
  proof porting_rules.same_events_same_answers(earlier, was)
  proof porting_rules.same_events_same_answers(later, now)
  differences(join(block, line), earlier, later, window)
}

pub fn block_changes(
  ledger: Ledger,
  block: Block,
  since: Moment,
  as_of: Moment,
  window: Window,
) -> BlockChanges {
  claim (result.block, result.since, result.as_of) == (block, since, as_of)

  // Rule 13. Each row is right, no date that differs is left out, and no two rows overlap.
  claim every row in result.changes {
    any line in 0..1000 {
      row.number == join(block, line)
        and row.is_right(
          ledger.known_events(block, line, since),
          ledger.known_events(block, line, as_of),
          window,
        )
    }
  }

  claim every line in 0..1000 {
    covers_differences(
      result.changes,
      join(block, line),
      ledger.known_events(block, line, since),
      ledger.known_events(block, line, as_of),
      window,
    )
  }

  claim are_apart(result.changes)

  var changes = List<Difference>()
  for next in 0..block_size {
    invariant every row in changes {
      any line in 0..next {
        row.number == join(block, line)
          and row.is_right(
            ledger.known_events(block, line, since),
            ledger.known_events(block, line, as_of),
            window,
          )
      }
    }

    invariant every line in 0..next {
      covers_differences(
        changes,
        join(block, line),
        ledger.known_events(block, line, since),
        ledger.known_events(block, line, as_of),
        window,
      )
    }

    // A later line's number sorts after those so far.
    invariant are_apart(changes)

    changes.append(number_changes(ledger, block, next, since, as_of, window))
  }

  BlockChanges { block, since, as_of, changes }
}

fn cells_of(row: Difference) -> [Text; 7] {
  [
    row.number,
    date_cell(row.from),
    date_cell(row.until),
    row.was_status.name,
    row.was_carrier else "",
    row.status.name,
    row.carrier else "",
  ]
}

pub fn sheet_of(rows: [Difference]) -> csv.Writer {
  var sheet =
    csv.Writer.for_people(',', [:codes, :general, :general, :words, :codes, :words, :codes])
  sheet.write_row(["number", "from", "until", "was_status", "was_carrier", "status", "carrier"])
  for row in rows { sheet.write_row(cells_of(row)) }
  sheet
}
