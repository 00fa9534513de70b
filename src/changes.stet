// Compares what was known of a block at two moments, which shows what has to be billed again.
import csv
import json { Json }
import time { Date }
import ./answers { Status, date_cell, status_of }
import ./ledger { Ledger }
import ./numbering { Block, Number, block_size }
import ./replay { Carrier, Change, Service }

// The dates from `from` up to, but not including, `until`. None means no limit.
pub data Window { from: Date?, until: Date? }

// A run of dates on which a number had one answer, and has another. Every history begins as
// unassigned, so a run always has a first date.
pub data Difference {
  number: Number,
  from: Date,
  until: Date?,
  was_status: Status,
  was_carrier: Carrier?,
  status: Status,
  carrier: Carrier?,
}

pub Difference is Json { writes_null = true }

pub data BlockChanges is Json {
  block: Block,
  since: Moment,
  as_of: Moment,
  changes: List<Difference>,
}

fn first_end(a: Date?, b: Date?) -> Date? {
  date = a else return b
  min(date, b else date)
}

// Walks both histories together. Wherever either changes, so does the pair of answers, so each run
// is as long as it can be.
fn differences(number: Number, was: [Change], now: [Change], window: Window) -> List<Difference> {
  var rows = List<Difference>(), i = 0, j = 0
  while first_end(was.get(i)?.from, now.get(j)?.from) is some(start) {
    if was.get(i)?.from == start { i += 1 }
    if now.get(j)?.from == start { j += 1 }
    (before, after) = (replay.latest_service(was[..i]), replay.latest_service(now[..j]))
    from = max(start, window.from else start)
    until = first_end(first_end(was.get(i)?.from, now.get(j)?.from), window.until)
    if before == after or (until is some(end) and end <= from) { continue }
    rows.push(Difference {
      number,
      from,
      until,
      was_status: status_of(before),
      was_carrier: before.carrier(),
      status: status_of(after),
      carrier: after.carrier(),
    })
  }

  rows
}

pub fn block_changes(
  ledger: Ledger,
  block: Block,
  since: Moment,
  as_of: Moment,
  window: Window,
) -> BlockChanges {
  var changes = List<Difference>()
  for line in 0..block_size {
    was = replay.history(ledger.events_of(block, line, since))
    now = replay.history(ledger.events_of(block, line, as_of))
    changes.append(differences(numbering.join(block, line), was, now, window))
  }

  BlockChanges { block, since, as_of, changes }
}

fn cells_of(row: Difference) -> [Text; 7] {
  [
    row.number,
    date_cell(row.from),
    date_cell(row.until),
    row.was_status.name,
    row.was_carrier else "",
    row.status.name,
    row.carrier else "",
  ]
}

pub fn sheet_of(rows: [Difference]) -> csv.Writer {
  var sheet =
    csv.Writer.for_people(',', [:codes, :general, :general, :words, :codes, :words, :codes])
  sheet.write_row(["number", "from", "until", "was_status", "was_carrier", "status", "carrier"])
  for row in rows { sheet.write_row(cells_of(row)) }
  sheet
}
