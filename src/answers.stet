// The answers that analysts are sent, worked out from the ledger.
import csv
import json { Json }
import time { Date }
import ./ledger { Ledger }
import ./numbering { Block, Number, block_size }
import ./replay { Carrier, Change, Service }

pub type Status = unassigned | served | disputed

table status_of(service: Service) -> Status {
  :unassigned  => :unassigned
  :served(_)   => :served
  :disputed(_) => :disputed
}

pub data NumberOnDate { number: Number, status: Status, carrier: Carrier? }
pub NumberOnDate is Json { writes_null = true }

pub data BlockOnDate is Json { block: Block, on: Date, numbers: List<NumberOnDate> }

pub fn block_on(ledger: Ledger, block: Block, on: Date) -> BlockOnDate {
  claim result.numbers.size == 1000
  claim every line in 0..1000 { result.numbers[line].number == numbering.join(block, line) }
  claim every row in result.numbers { (row.carrier is none) == (row.status is :unassigned) }

  numbers = List.filled_by(block_size, line => {
    service = replay.service_on(ledger.events_of(block, line), on)
    NumberOnDate {
      number: numbering.join(block, line),
      status: status_of(service),
      carrier: service.carrier(),
    }
  })

  BlockOnDate { block, on, numbers }
}

// `from` is a period's first date, and `until` is the next period's. None means no limit.
pub data Period { from: Date?, until: Date?, status: Status, carrier: Carrier? }
pub Period is Json { writes_null = true }

pub data NumberHistory is Json { number: Number, periods: List<Period> }

fn period(from: Date?, until: Date?, service: Service) -> Period {
  Period { from, until, status: status_of(service), carrier: service.carrier() }
}

// True if every date is in exactly one of the periods.
spec fn cover_all_time(periods: [Period]) -> Bool {
  periods.size > 0
    and periods[0].from is none
    and periods[periods.size - 1].until is none
    and every i in 1..periods.size {
      periods[i].from is some(from)
        and periods[i - 1].until == from
        and (if periods[i].until is some(until) { from < until } else { true })
    }
}

pub fn number_history(ledger: Ledger, number: Number) -> NumberHistory {
  claim cover_all_time(result.periods)
  claim every row in result.periods { (row.carrier is none) == (row.status is :unassigned) }

  (block, line) = numbering.split(number)
  changes = replay.history(ledger.events_of(block, line))
  first = period(none, changes.first()?.from, :unassigned)
  later = List.filled_by(
    changes.size,
    i => period(changes[i].from, changes.get(i + 1)?.from, changes[i].service),
  )
  NumberHistory { number, periods: [first] + later }
}

fn date_cell(date: Date?) -> Text { date.map(it => "{it}") else "" }

// Returns a row for each period of each of the block's numbers.
pub fn history_sheet(ledger: Ledger, block: Block) -> csv.Writer {
  var sheet = csv.Writer.for_people(',', [:codes, :general, :general, :words, :codes])
  sheet.write_row(["number", "from", "until", "status", "carrier"])
  for line in 0..block_size {
    number = numbering.join(block, line)
    for row in number_history(ledger, number).periods {
      sheet.write_row([
        number,
        date_cell(row.from),
        date_cell(row.until),
        row.status.name,
        row.carrier else "",
      ])
    }
  }

  sheet
}
