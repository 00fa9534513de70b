// The routes by which analysts ask who served a number.
import time { Date }
import server/http { Request, SignedIn }
import server/verbs { Verbs }
import ./answers { BlockOnDate, NumberHistory }
import ./numbering { Block, Number }
import ./state { database }

pub fn add_routes(edit router: http.Router<Text>) {
  router.read("GET /blocks/:block/serving", serving)
  router.read("GET /numbers/:number/history", history)
}

data OnDate is http.Query { on: Date }

fn serving(_: SignedIn<Text>, request: Request, block: Block, wanted: OnDate) -> BlockOnDate {
  database.read(request, state => {
    state.check_registered(block)
    answers.block_on(state.ledger, block, wanted.on)
  })
}

fn history(_: SignedIn<Text>, request: Request, number: Number) -> NumberHistory {
  database.read(request, state => {
    state.check_registered(numbering.split(number).0)
    answers.number_history(state.ledger, number)
  })
}
