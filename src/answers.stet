// The answers that analysts are sent, worked out from the ledger. Given an `as_of`, they go by what
// was known at that moment.
import csv
import json { Json }
import time { Date }
import ./ledger { Ledger }
import ./numbering { Block, Line, Number, block_size }
import ./porting_rules { is_right }
import ./replay { Carrier, Change, Event, Service }

pub type Status = unassigned | served | disputed

pub table status_of(service: Service) -> Status {
  :unassigned  => :unassigned
  :served(_)   => :served
  :disputed(_) => :disputed
}

// What a reader takes a row's status and carrier to mean. It's none if they contradict each other.
pub spec fn service_in(status: Status, carrier: Carrier?) -> Service? {
  match (status, carrier) {
    (:unassigned, none) => :unassigned
    (:served, some(named)) => :served(named)
    (:disputed, some(named)) => :disputed(named)
    else => none
  }
}

pub spec fn is_right_row(status: Status, carrier: Carrier?, events: [Event], date: Date) -> Bool {
  service_in(status, carrier) is some(service) and is_right(service, events, date)
}

pub data NumberOnDate { number: Number, status: Status, carrier: Carrier? }
pub NumberOnDate is Json { writes_null = true }

pub data BlockOnDate is Json { block: Block, on: Date, numbers: List<NumberOnDate> }

fn number_on(ledger: Ledger, block: Block, line: Line, on: Date, as_of: Moment?) -> NumberOnDate {
  claim result.number == numbering.join(block, line)
  claim is_right_row(result.status, result.carrier, ledger.known_events(block, line, as_of), on)

  events = ledger.events_of(block, line, as_of)
  service = replay.service_on(events, on)
  proof porting_rules.stays_right(service, events, ledger.known_events(block, line, as_of), on)
  NumberOnDate {
    number: numbering.join(block, line),
    status: status_of(service),
    carrier: service.carrier(),
  }
}

pub fn block_on(ledger: Ledger, block: Block, on: Date, as_of: Moment?) -> BlockOnDate {
  claim result.numbers.size == 1000
  claim every line in 0..1000 { result.numbers[line].number == numbering.join(block, line) }
  claim every row in result.numbers { (row.carrier is none) == (row.status is :unassigned) }
  claim result.block == block and result.on == on

  // Each row is what the porting rules make of that number's events.
  claim every line, row in result.numbers {
    is_right_row(row.status, row.carrier, ledger.known_events(block, line, as_of), on)
  }

  numbers = List.filled_by(block_size, line => number_on(ledger, block, line, on, as_of))
  BlockOnDate { block, on, numbers }
}

// `from` is a period's first date, and `until` is the next period's. None means no limit.
pub data Period { from: Date?, until: Date?, status: Status, carrier: Carrier? }
pub Period is Json { writes_null = true }

pub data NumberHistory is Json { number: Number, periods: List<Period> }

fn period(from: Date?, until: Date?, service: Service) -> Period {
  Period { from, until, status: status_of(service), carrier: service.carrier() }
}

// True if every date is in exactly one of the periods.
spec fn cover_all_time(periods: [Period]) -> Bool {
  periods.size > 0
    and periods[0].from is none
    and periods[periods.size - 1].until is none
    and every i in 1..periods.size {
      periods[i].from is some(from)
        and periods[i - 1].until == from
        and (if periods[i].until is some(until) { from < until } else { true })
    }
}

pub spec fn Period.covers(self, date: Date) -> Bool {
  (@from else date) <= date and if @until is some(until) { date < until } else { true }
}

fn periods_of(changes: [Change]) -> List<Period> {
  proved require replay.is_in_order(changes)
  claim cover_all_time(result)
  claim result.size == changes.size + 1
  claim every i, row in result {
    row == period(changes.get(i - 1)?.from, changes.get(i)?.from, replay.service_after(changes, i))
  }

  first = period(none, changes.first()?.from, :unassigned)
  later = List.filled_by(
    changes.size,
    i => period(changes[i].from, changes.get(i + 1)?.from, changes[i].service),
  )
  [first] + later
}

pub fn number_history(ledger: Ledger, number: Number, as_of: Moment?) -> NumberHistory {
  claim cover_all_time(result.periods)
  claim every row in result.periods { (row.carrier is none) == (row.status is :unassigned) }
  claim result.number == number

  // On each of its dates, a period is what the porting rules make of the number's events.
  spec place = numbering.split(number)
  claim every row in result.periods {
    every date: Date {
      if row.covers(date) {
        is_right_row(row.status, row.carrier, ledger.known_events(place.0, place.1, as_of), date)
      }
    }
  }

  // A period only ends when the answer changes.
  claim every i in 1..result.periods.size {
    result.periods[i].status != result.periods[i - 1].status
      or result.periods[i].carrier != result.periods[i - 1].carrier
  }

  (block, line) = numbering.split(number)
  events = ledger.events_of(block, line, as_of)
  changes = replay.history(events)
  periods = periods_of(changes)
  prove every i, row in periods {
    every date: Date {
      if row.covers(date) {
        is_right(replay.service_after(changes, i), ledger.known_events(block, line, as_of), date)
      }
    }
  } by {
    replay.between_changes(changes, i, date)
    porting_rules.stays_right(
      replay.service_at(changes, date),
      events,
      ledger.known_events(block, line, as_of),
      date,
    )
  }

  NumberHistory { number, periods }
}

pub fn date_cell(date: Date?) -> Text { date.map(it => "{it}") else "" }

fn cells_of(number: Number, row: Period) -> [Text; 5] {
  [number, date_cell(row.from), date_cell(row.until), row.status.name, row.carrier else ""]
}

fn write_history(edit sheet: csv.Writer, history: NumberHistory) {
  // Each period gets one row, in order.
  claim csv.Writer.write_row.calls.size == history.periods.size
  claim before csv.Writer.write_row(_, cells) {
    history.periods.get(csv.Writer.write_row.calls.size) is some(row)
      and cells == cells_of(history.number, row)
  }

  for row in history.periods { sheet.write_row(cells_of(history.number, row)) }
}

// Returns a row for each period of each of the block's numbers.
pub fn history_sheet(ledger: Ledger, block: Block, as_of: Moment?) -> csv.Writer {
  // Each number's history is written once, in order, and is the one that it has by itself.
  claim write_history.calls.size == 1000
  claim before write_history(_, history) {
    Line.of(write_history.calls.size) is some(line)
      and history == number_history(ledger, numbering.join(block, line), as_of)
  }

  var sheet = csv.Writer.for_people(',', [:codes, :general, :general, :words, :codes])
  sheet.write_row(["number", "from", "until", "status", "carrier"])
  for line in 0..block_size {
    write_history(edit sheet, number_history(ledger, numbering.join(block, line), as_of))
  }

  sheet
}
