// The routes by which carriers submit events, and analysts see what was submitted.
import error
import json { Json }
import time { Date }
import server/http { Request, Response, SignedIn }
import server/verbs { Verbs }
import ./ledger { Report }
import ./numbering { Block, Number }
import ./paging { Wanted }
import ./replay { Action, Carrier, Event, Version }
import ./state { database }

pub fn add_routes(edit router: http.Router<Text>) {
  // This is the only route that takes a carrier's key, and it takes nothing else.
  router.with(http.Options { caller_kinds: ["team_key"], max_body: 1 << 20 }, group => {
    group.write("POST /blocks/:block/events", submit)
  })

  router.read("GET /numbers/:number/events", list)
}

data SentEvent { number: Number, effective: Date, action: Action, version: Version = 1 }
type SentEvents = List<SentEvent> where 1 <= it.size <= 1000, "must have 1 to 1,000 events"
data Batch is Json { events: SentEvents }
data Receipt is Json { stored: Int, duplicates: Int }

fn SentEvent.to_report(self, block: Block) -> Report {
  (its_block, line) = numbering.split(@number)
  error.check(its_block == block, "a number isn't in this block", code: "wrong_block")
  Report { line, effective: @effective, version: @version, action: @action }
}

fn submit(caller: SignedIn<Text>, request: Request, block: Block, batch: Batch) -> Response {
  database.write(request, caller, (state, tx) => {
    state.check_registered(block)
    reports = batch.events.map(event => event.to_report(block))
    submitter = ledger.submitter(tx, caller)
    stored = state.ledger.record(edit tx, submitter, block, reports)
    http.json_of(200, Receipt { stored, duplicates: reports.size - stored })
  })
}

data ListedEvent is Json {
  effective: Date,
  carrier: Carrier,
  action: Action,
  version: Version,
  key_id: Text,
  received_at: Moment,
}

fn list(
  _: SignedIn<Text>,
  request: Request,
  number: Number,
  wanted: Wanted,
) -> paging.Page<ListedEvent> {
  (block, line) = numbering.split(number)
  page = database.read(request, state => {
    state.check_registered(block)
    state.ledger.page(block, line, wanted.from, wanted.limit)
  })

  items = page.items.map(entry => {
    Event { effective, carrier, action, version } = entry.event
    ListedEvent {
      effective,
      carrier,
      action,
      version,
      key_id: entry.key_id,
      received_at: entry.received_at,
    }
  })

  paging.Page { items, next: page.next }
}
