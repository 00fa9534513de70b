// Finds what a receipt warns of. It looks only at the carrier's own events, which is rule 9.
part of ledger

table precedence(action: Action) -> Int {
  :port_in  => 0
  :release  => 1
  :withdraw => 2
}

// Of one carrier's events for a number and a date, each loses to those with a higher rank.
type Rank = (Version, Int)

fn rank_of(event: Event) -> Rank { (event.version, precedence(event.action)) }

// So a port-in that loses to nothing is never an empty success.
pub proof fn unbeaten_port_in_takes_effect(port: Event, events: [Event]) {
  require events.has(port), port.action is :port_in
  require every other in events {
    if other.carrier == port.carrier and other.effective == port.effective {
      rank_of(other) <= rank_of(port)
    }
  }

  claim is_claimant(port.carrier, in_force(events, port.effective))
}

// Positions in a batch. An `overridden` report loses to one of the carrier's events that count, and
// an `unmatched` one is a withdrawal that has no port-in or release among them.
pub data Warnings { overridden: List<Int> = [], unmatched: List<Int> = [] }

pub fn Ledger.warnings(self, carrier: Carrier, block: Block, reports: [Report]) -> Warnings {
  var warnings = Warnings {}, summaries = Map<(Line, Date), DaySummary>()
  for position, report in reports {
    Report { line, effective, action, .. } = report
    summary = summaries.get_or_insert_by(
      (line, effective),
      () => @summarize_day(block, line, effective, carrier),
    )
    if summary.top is some(rank) and rank_of(report.by(carrier)) < rank {
      warnings.overridden.push(position)
    }

    if action is :withdraw and not summary.has_port_in_or_release {
      warnings.unmatched.push(position)
    }
  }

  warnings
}

// What a receipt has to know of a carrier's events for a number and a date that aren't void.
data DaySummary { top: Rank? = none, has_port_in_or_release: Bool = false }

fn Ledger.summarize_day(
  self,
  block: Block,
  line: Line,
  effective: Date,
  carrier: Carrier,
) -> DaySummary {
  var summary = DaySummary {}
  var own = @entries.all_by(it => it.content).under((block, line, effective, carrier))

  // This reads just a key's highest version of each action, since one key may have sent 100,000.
  while own.reversed().limit(1).values().first() is some(Entry { event, key_id, .. }) {
    own = @entries.all_by(it => it.content).under((block, line, effective, carrier))
    if @is_void(key_id) {
      own = own.before((block, line, effective, carrier, key_id))
      continue
    }

    rank = rank_of(event)
    summary.top = max(rank, summary.top else rank)
    if event.action is :port_in | :release { summary.has_port_in_or_release = true }
    own = own.before((block, line, effective, carrier, key_id, precedence(event.action)))
  }

  summary
}
