// The routes by which analysts ask who served a number.
import json { Json }
import logging
import time { Date }
import server/cached
import server/http { Request, Response, SignedIn }
import server/sheets
import server/verbs { Verbs }
import ./answers { BlockOnDate, NumberHistory }
import ./numbering { Block, Number }
import ./state { database }

pub fn add_routes(edit router: http.Router<Text>) {
  router.read("GET /blocks/:block/serving", serving)
  router.read("GET /numbers/:number/history", history)
  router.read("GET /blocks/:block/history.csv", export_history)
}

data OnDate is http.Query { on: Date }

// What an answer is remembered under. Any new event in the block raises its revision, so what was
// remembered before is never asked for again, and the cache drops it in time.
data Question is Json { block: Block, revision: Int, on: Date }

fn serving(_: SignedIn<Text>, request: Request, block: Block, wanted: OnDate) -> BlockOnDate {
  // The revision and the events come from one state, so a correction that's stored during a replay
  // can't leave an old answer under the new revision.
  state = database.state()
  state.check_registered(block)
  question = Question { block, revision: state.ledger.revision(block), on: wanted.on }

  // `any_answer` gives everyone the same answer, which is right since every member may see it.
  cached.any_answer("block_on_date", 24h, question, () => {
    logging.info("replay block", [("block", "{block}"), ("revision", "{question.revision}")])
    request.compute(() => answers.block_on(state.ledger, block, wanted.on))
  })
}

fn history(_: SignedIn<Text>, request: Request, number: Number) -> NumberHistory {
  database.read(request, state => {
    state.check_registered(numbering.split(number).0)
    answers.number_history(state.ledger, number)
  })
}

fn export_history(_: SignedIn<Text>, request: Request, block: Block) -> Response {
  database.read(request, state => {
    state.check_registered(block)
    sheets.download("{block}-history.csv", answers.history_sheet(state.ledger, block))
  })
}
