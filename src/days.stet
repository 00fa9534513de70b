// Counts the days that each carrier served a block's numbers, which is what it bills for.
part proofs/days

import json { Json }
import time { Date, date_of_epoch_day, epoch_day }
import ./ledger { Ledger }
import ./numbering { Block, Line, block_size }
import ./porting_rules { is_right }
import ./replay { Carrier, Change, Event, Service }

pub data CarrierDays { carrier: Carrier, served: Int, disputed: Int }

pub data DaysServed is Json {
  block: Block,
  from: Date,
  until: Date,
  as_of: Moment,
  unassigned: Int,
  carriers: List<CarrierDays>,
}

// On how many of these days the porting rules give a number this service.
spec fn number_days(service: Service, events: [Event], from: Int, until: Int) -> Int {
  decreases until - from

  if until <= from { return 0 }
  last = if is_right(service, events, date_of_epoch_day(until - 1)) { 1 } else { 0 }
  number_days(service, events, from, until - 1) + last
}

// The same, added up over the block's first `lines` numbers.
spec fn block_days(
  service: Service,
  ledger: Ledger,
  block: Block,
  lines: Int,
  from: Date,
  until: Date,
  as_of: Moment,
) -> Int {
  if not (0 < lines <= 1000) { return 0 }
  events = ledger.known_events(block, lines - 1, as_of)
  block_days(service, ledger, block, lines - 1, from, until, as_of)
    + number_days(service, events, epoch_day(from), epoch_day(until))
}

// How many days a reader finds for this service.
spec fn days_of(service: Service, unassigned: Int, carriers: [CarrierDays]) -> Int {
  match service {
    :unassigned => unassigned
    :served(carrier) => carriers.sum(row => if row.carrier == carrier { row.served } else { 0 })
    :disputed(carrier) => carriers.sum(row => if row.carrier == carrier { row.disputed } else { 0 })
  }
}

spec fn total_of(unassigned: Int, carriers: [CarrierDays]) -> Int {
  unassigned + carriers.sum(row => row.served + row.disputed)
}

// True if the carriers are in order of code, with none twice, and each has some day.
spec fn is_well_listed(carriers: [CarrierDays]) -> Bool {
  (every row in carriers { row.served + row.disputed > 0 }) and every i in 0..carriers.size {
    every j in i + 1..carriers.size { carriers[i].carrier < carriers[j].carrier }
  }
}

type Tally { unassigned: Int = 0, carriers: List<CarrierDays> = [] }
  claim is_well_listed(@carriers)

spec fn Tally.days_of(self, service: Service) -> Int { days_of(service, @unassigned, @carriers) }
spec fn Tally.total(self) -> Int { total_of(@unassigned, @carriers) }

fn Tally.add(edit self, service: Service, days: Size) {
  claim @total() == (old self).total() + days
  claim every other: Service {
    @days_of(other) == (old self).days_of(other) + if other == service { days } else { 0 }
  }

  if days == 0 { return }
  carrier = service.carrier() else {
    @unassigned += days
    return
  }

  at = @carriers.partition_point(row => row.carrier < carrier)
  if @carriers.get(at)?.carrier != carrier {
    @carriers.insert(at, CarrierDays { carrier, served: 0, disputed: 0 })
  }

  if service is :served(_) { @carriers[at].served += days } else { @carriers[at].disputed += days }
}

// Counts a period at a time, since there may be millions of dates.
fn Tally.add_number(edit self, events: [Event], from: Date, until: Date) {
  require from < until

  spec first = epoch_day(from)
  spec stop = epoch_day(until)
  claim @total() == (old self).total() + stop - first
  claim every other: Service {
    @days_of(other) == (old self).days_of(other) + number_days(other, events, first, stop)
  }

  changes = replay.history(events)
  var start = from.day_number()
  for count in 0..changes.size + 1 {
    invariant start == end_of(changes, count - 1, first, stop)
    invariant every other: Service {
      @days_of(other) == (old self).days_of(other) + number_days(other, events, first, start)
    }

    end = (changes.get(count)?.from else until).day_number().clamp(start, until.day_number())
    proof one_more_period(changes, events, count, first, stop)
    @add(replay.latest_service(changes[..count]), end - start)
    start = end
  }
}

pub fn days_served(
  ledger: Ledger,
  block: Block,
  from: Date,
  until: Date,
  as_of: Moment,
) -> DaysServed {
  require from < until

  claim (result.block, result.from, result.until, result.as_of) == (block, from, until, as_of)
  claim is_well_listed(result.carriers)

  // Rule 12.
  claim total_of(result.unassigned, result.carriers) == 1000 * (epoch_day(until) - epoch_day(from))
  claim every service: Service {
    days_of(service, result.unassigned, result.carriers)
      == block_days(service, ledger, block, 1000, from, until, as_of)
  }

  var tally = Tally {}
  for line in 0..block_size {
    invariant tally.total() == line * (epoch_day(until) - epoch_day(from))

    // The tally is right for the numbers so far.
    invariant every service: Service {
      tally.days_of(service) == block_days(service, ledger, block, line, from, until, as_of)
    }

    events = ledger.events_of(block, line, as_of)
    proof same_events_same_days(
      events,
      ledger.known_events(block, line, as_of),
      epoch_day(from),
      epoch_day(until),
    )
    tally.add_number(events, from, until)
  }

  DaysServed { block, from, until, as_of, unassigned: tally.unassigned, carriers: tally.carriers }
}
