// The routes by which carriers submit events, and analysts see what was submitted.
import error
import json { Json }
import time { Date }
import server/http { Request, Response, SignedIn }
import server/verbs { Verbs }
import ./ledger { Report, Warnings }
import ./numbering { Block, Number }
import ./paging { Wanted }
import ./replay { Action, Carrier, Event, Version }
import ./state { database }
import ./parameters

pub fn add_routes(edit router: http.Router<Text>) {
  // This is the only route that takes a carrier's key, and it takes nothing else.
  router.with(http.Options { caller_kinds: ["team_key"], max_body: 1 << 20 }, group => {
    group.write("POST /blocks/:block/events", submit)
  })

  parameters.add_read(edit router, "GET /numbers/:number/events", list)
}

data SentEvent { number: Number, effective: Date, action: Action, version: Version = 1 }
type SentEvents = List<SentEvent> where 1 <= it.size <= 1000, "must have 1 to 1,000 events"
data Batch is Json { events: SentEvents }
data Receipt is Json { stored: Int, duplicates: Int, overridden: List<Int>, unmatched: List<Int> }

spec fn SentEvent.is_reported_as(self, block: Block, report: Report) -> Bool {
  numbering.split(@number) == (block, report.line)
    and report.effective == @effective
    and report.version == @version
    and report.action == @action
}

spec fn Batch.is_reported_as(self, block: Block, reports: [Report]) -> Bool {
  reports.size == @events.size
    and every i, sent in @events { sent.is_reported_as(block, reports[i]) }
}

fn SentEvent.to_report(self, block: Block) -> Report {
  claim succeeds == (numbering.split(@number).0 == block)
  claim if succeeds { @is_reported_as(block, result) }

  (its_block, line) = numbering.split(@number)
  error.check(its_block == block, "a number isn't in this block", code: "wrong_block")
  Report { line, effective: @effective, version: @version, action: @action }
}

fn submit(caller: SignedIn<Text>, request: Request, block: Block, batch: Batch) -> Response {
  // What's recorded is what was sent, under the carrier whose key the caller has.
  claim before ledger.Ledger.record(_, _, by, into, reports, _) {
    into == block
      and batch.is_reported_as(block, reports)
      and any ledger.submitter(_, asked) returned found {
        identical(asked, caller) and identical(found, by)
      }
  }

  database.write(request, caller, (state, tx) => {
    claim if succeeds { ledger.Ledger.record returned _ }

    state.check_has_block(block)
    reports = batch.events.map(event => event.to_report(block))
    submitter = ledger.submitter(tx, caller)
    stored = state.ledger.record(edit tx, submitter, block, reports)
    Warnings { overridden, unmatched } = state.ledger.warnings(submitter.carrier, block, reports)
    http.json_of(200, Receipt { stored, duplicates: reports.size - stored, overridden, unmatched })
  })
}

data ListedEvent is Json {
  effective: Date,
  carrier: Carrier,
  action: Action,
  version: Version,
  key_id: Text,
  received_at: Moment,
  void: Bool,
}

fn list(
  _: SignedIn<Text>,
  request: Request,
  number: Number,
  wanted: Wanted,
) -> paging.Page<ListedEvent> {
  (block, line) = numbering.split(number)
  database.read(request, state => {
    state.check_has_block(block)
    page = state.ledger.page(block, line, wanted.from, wanted.limit)
    items = page.items.map(entry => {
      Event { effective, carrier, action, version } = entry.event
      ListedEvent {
        effective,
        carrier,
        action,
        version,
        key_id: entry.key_id,
        received_at: entry.received_at,
        void: state.ledger.is_void(entry.key_id),
      }
    })

    paging.Page { items, next: page.next }
  })
}
