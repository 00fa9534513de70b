// The routes by which analysts ask who served a number.
import json { Json }
import logging
import system
import time { Date }
import server/cached
import server/http { Request, Response, SignedIn }
import server/saved_state
import server/sheets
import server/verbs { Verbs }
import ./answers { BlockOnDate, NumberHistory }
import ./numbering { Block, Number }
import ./state { State, database }

pub fn add_routes(edit router: http.Router<Text>) {
  // These need memory in proportion to the stored events, and can't be asked for in parts. A fixed
  // limit would make a large enough block unreadable for good, so only the process's applies.
  router.with(http.Options { memory: system.no_limit }, group => {
    group.read("GET /blocks/:block/serving", serving)
    group.read("GET /numbers/:number/history", history)
    group.read("GET /blocks/:block/history.csv", export_history)
  })
}

data OnDate is http.Query { on: Date }

// What an answer is remembered under. Any void, or new event in the block, raises its revision, so
// what was remembered before is never asked for again, and the cache drops it in time.
data Question is Json { block: Block, revision: Int, on: Date }

fn serving(_: SignedIn<Text>, request: Request, block: Block, wanted: OnDate) -> BlockOnDate {
  // The reply is the cache's answer for this block, this date and the block's revision now.
  claim saved_state.Database.state.calls.size <= 1
  claim before cached.any_answer<Question, BlockOnDate>(_, _, asked, _) {
    any saved_state.Database<State>.state(_) returned now {
      asked.block == block
        and asked.on == wanted.on
        and asked.revision == now.ledger.revision(block)
    }
  }

  claim if succeeds {
    any cached.any_answer<Question, BlockOnDate>(_, _, _, _) returned answer { answer == result }
  }

  // What's remembered under that revision is worked out from the same state.
  claim before answers.block_on(ledger, replayed, on) {
    any saved_state.Database<State>.state(_) returned now {
      identical(ledger, now.ledger) and replayed == block and on == wanted.on
    }
  }

  // The revision and the events come from one state, so a correction that's stored during a replay
  // can't leave an old answer under the new revision.
  state = database.state()
  state.check_registered(block)
  question = Question { block, revision: state.ledger.revision(block), on: wanted.on }

  // `any_answer` gives everyone the same answer, which is right since every member may see it.
  cached.any_answer("block_on_date", 24h, question, () => {
    claim if succeeds {
      any answers.block_on(_, _, _) returned answer { answer == result }
    }

    logging.info("replay block", [("block", "{block}"), ("revision", "{question.revision}")])
    request.compute(() => answers.block_on(state.ledger, block, wanted.on))
  })
}

fn history(_: SignedIn<Text>, request: Request, number: Number) -> Response {
  // The reply is the JSON of this number's history.
  claim before http.json_of<NumberHistory>(_, sent) {
    any answers.number_history(_, asked) returned answer { asked == number and answer == sent }
  }

  claim if succeeds {
    any http.json_of<NumberHistory>(_, _) returned reply { identical(reply, result) }
  }

  // The JSON is written inside the read, where a long history may run past the limit on CPU time.
  database.read(request, state => {
    claim if succeeds {
      identical(result, http.json_of(200, answers.number_history(state.ledger, number)))
    }

    state.check_registered(numbering.split(number).0)
    http.json_of(200, answers.number_history(state.ledger, number))
  })
}

fn export_history(_: SignedIn<Text>, request: Request, block: Block) -> Response {
  database.read(request, state => {
    claim before answers.history_sheet(ledger, exported) {
      identical(ledger, state.ledger) and exported == block
    }

    state.check_registered(block)
    sheets.download("{block}-history.csv", answers.history_sheet(state.ledger, block))
  })
}
