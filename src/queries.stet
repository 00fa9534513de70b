// The routes by which analysts ask who served a number.
import error
import format { Flat }
import json { Json }
import logging
import system
import time { Date }
import server/cached
import server/http { Request, Response, SignedIn }
import server/saved_state
import server/sheets
import ./answers { BlockOnDate, NumberHistory }
import ./changes { BlockChanges, Window }
import ./days
import ./ledger { Ledger }
import ./moments
import ./numbering { Block, Number }
import ./parameters

pub fn add_routes(edit router: http.Router<Text>) {
  // These need memory in proportion to the stored events, and can't be asked for in parts. A fixed
  // limit would make a large enough block unreadable for good, so only the process's applies.
  router.with(http.Options { memory: system.no_limit }, group => {
    parameters.add_read(edit group, "GET /blocks/:block/serving", serving)
    parameters.add_read(edit group, "GET /numbers/:number/history", history)
    parameters.add_read(edit group, "GET /blocks/:block/history.csv", export_history)
    parameters.add_read(edit group, "GET /blocks/:block/days", count_days)
    parameters.add_read(edit group, "GET /blocks/:block/changes", list_changes)
    parameters.add_read(edit group, "GET /blocks/:block/changes.csv", export_changes)
  })
}

// A route takes just the parameters that are fields of its handler's inputs, which are these.
data OnDate is http.Query { on: Date }
data Dates is http.Query { from: Date, until: Date }

// An empty one is refused, since today's answer mustn't pass for an earlier one by mistake.
data AsOf { as_of: Moment? }
AsOf is http.Query { null_is_none = false }

data OptionalDates { from: Date?, until: Date? }
OptionalDates is http.Query { null_is_none = false }

data Comparison { since: Moment, known: Flat<AsOf>, dates: Flat<OptionalDates> }
Comparison is http.Query { null_is_none = false }

fn check_date_order(from: Date?, until: Date?) {
  if from is some(first) and until is some(end) {
    error.check(first < end, "until must be after from")
  }
}

// What an answer is remembered under. A new event in the block raises its revision, as does any
// void that's made or taken back. So what was remembered before is never asked for again, and the
// cache drops it in time.
data Question is Json { block: Block, revision: Int, on: Date, as_of: Moment? }

fn serving(
  _: SignedIn<Text>,
  request: Request,
  block: Block,
  wanted: OnDate,
  known: AsOf,
) -> BlockOnDate {
  // The reply is the cache's answer for this block, date and moment, and the block's revision now.
  claim moments.state_as_of.calls.size <= 1
  claim before cached.any_answer<Question, BlockOnDate>(_, _, asked, _) {
    any moments.state_as_of(_, as_of) returned now {
      asked.block == block
        and asked.on == wanted.on
        and asked.as_of == known.as_of
        and as_of == known.as_of
        and asked.revision == now.ledger.revision(block)
    }
  }

  claim if succeeds {
    any cached.any_answer<Question, BlockOnDate>(_, _, _, _) returned answer { answer == result }
  }

  // What's remembered under that revision is worked out from the same state.
  claim before answers.block_on(ledger, replayed, on, as_of) {
    any moments.state_as_of(_, _) returned now {
      identical(ledger, now.ledger)
        and replayed == block
        and on == wanted.on
        and as_of == known.as_of
    }
  }

  // The revision and the events come from one state, so a correction that's stored during a replay
  // can't leave an old answer under the new revision.
  state = moments.state_as_of(block, known.as_of)
  revision = state.ledger.revision(block)
  question = Question { block, revision, on: wanted.on, as_of: known.as_of }

  // `any_answer` gives everyone the same answer, which is right since every member may see it.
  cached.any_answer("block_on_date", 24h, question, () => {
    claim if succeeds {
      any answers.block_on(_, _, _, _) returned answer { answer == result }
    }

    logging.info("replay block", [("block", "{block}"), ("revision", "{question.revision}")])
    request.compute(() => answers.block_on(state.ledger, block, wanted.on, known.as_of))
  })
}

fn history(_: SignedIn<Text>, request: Request, number: Number, known: AsOf) -> Response {
  // The reply is the JSON of this number's history.
  claim before http.json_of<NumberHistory>(_, sent) {
    any answers.number_history(_, asked, as_of) returned answer {
      asked == number and as_of == known.as_of and answer == sent
    }
  }

  claim if succeeds {
    any http.json_of<NumberHistory>(_, _) returned reply { identical(reply, result) }
  }

  // The JSON is written inside the read, where a long history may run past the limit on CPU time.
  saved_state.read(request, moments.state_as_of(numbering.split(number).0, known.as_of), state => {
    claim if succeeds {
      identical(
        result,
        http.json_of(200, answers.number_history(state.ledger, number, known.as_of)),
      )
    }

    http.json_of(200, answers.number_history(state.ledger, number, known.as_of))
  })
}

fn export_history(_: SignedIn<Text>, request: Request, block: Block, known: AsOf) -> Response {
  saved_state.read(request, moments.state_as_of(block, known.as_of), state => {
    claim before answers.history_sheet(ledger, exported, as_of) {
      identical(ledger, state.ledger) and exported == block and as_of == known.as_of
    }

    sheets.download("{block}-history.csv", answers.history_sheet(state.ledger, block, known.as_of))
  })
}

fn count_days(
  _: SignedIn<Text>,
  request: Request,
  block: Block,
  dates: Dates,
  known: AsOf,
) -> days.DaysServed {
  check_date_order(dates.from, dates.until)
  as_of = known.as_of else moments.latest()
  saved_state.read(request, moments.state_as_of(block, as_of), state => {
    days.days_served(state.ledger, block, dates.from, dates.until, as_of)
  })
}

// Checks the request, and returns the moment that `since` is compared with.
fn Comparison.checked_as_of(self) -> Moment {
  check_date_order(@dates.value.from, @dates.value.until)
  as_of = @known.value.as_of else max(moments.latest(), @since)
  error.check(@since <= as_of, "since can't be after as_of")
  as_of
}

fn Comparison.changes(self, ledger: Ledger, block: Block, as_of: Moment) -> BlockChanges {
  OptionalDates { from, until } = @dates.value
  changes.block_changes(ledger, block, @since, as_of, Window { from, until })
}

fn list_changes(_: SignedIn<Text>, request: Request, block: Block, wanted: Comparison) -> Response {
  as_of = wanted.checked_as_of()
  saved_state.read(request, moments.state_as_of(block, as_of), state => {
    http.json_of(200, wanted.changes(state.ledger, block, as_of))
  })
}

fn export_changes(
  _: SignedIn<Text>,
  request: Request,
  block: Block,
  wanted: Comparison,
) -> Response {
  as_of = wanted.checked_as_of()
  saved_state.read(request, moments.state_as_of(block, as_of), state => {
    rows = wanted.changes(state.ledger, block, as_of).changes
    sheets.download("{block}-changes.csv", changes.sheet_of(rows))
  })
}
