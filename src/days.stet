// Counts the days that each carrier served a block's numbers, which is what it bills for.
import json { Json }
import time { Date }
import ./ledger { Ledger }
import ./numbering { Block, block_size }
import ./replay { Carrier, Change, Service }

pub data CarrierDays { carrier: Carrier, served: Int, disputed: Int }

pub data DaysServed is Json {
  block: Block,
  from: Date,
  until: Date,
  as_of: Moment,
  unassigned: Int,
  carriers: List<CarrierDays>,
}

// The carriers are in order of code.
data Tally { unassigned: Int = 0, carriers: List<CarrierDays> = [] }

fn Tally.add(edit self, service: Service, days: Int) {
  if days == 0 { return }
  carrier = service.carrier() else {
    @unassigned += days
    return
  }

  at = @carriers.partition_point(row => row.carrier < carrier)
  if @carriers.get(at)?.carrier != carrier {
    @carriers.insert(at, CarrierDays { carrier, served: 0, disputed: 0 })
  }

  if service is :served(_) { @carriers[at].served += days } else { @carriers[at].disputed += days }
}

// Counts a period at a time, since there may be millions of dates.
fn Tally.add_history(edit self, changes: [Change], from: Date, until: Date) {
  var start = from.day_number(), service = Service.unassigned
  for change in changes {
    end = change.from.day_number().clamp(from.day_number(), until.day_number())
    @add(service, end - start)
    start = end
    service = change.service
  }

  @add(service, until.day_number() - start)
}

pub fn days_served(
  ledger: Ledger,
  block: Block,
  from: Date,
  until: Date,
  as_of: Moment,
) -> DaysServed {
  require from < until

  var tally = Tally {}
  for line in 0..block_size {
    tally.add_history(replay.history(ledger.events_of(block, line, as_of)), from, until)
  }

  DaysServed { block, from, until, as_of, unassigned: tally.unassigned, carriers: tally.carriers }
}
