// The registers of blocks and of carriers. A mistyped block gets 404 everywhere, and doesn't pass
// for one whose numbers are all unassigned.
import error
import json { Json }
import server/http { Created, Reply, Request, Response, SignedIn, Staff }
import server/verbs { Verbs }
import ./numbering { Block }
import ./paging { Page, Wanted }
import ./replay { Carrier }
import ./state { Register, Registration, database }
import ./parameters

pub fn add_routes(edit router: http.Router<Text>) {
  router.write("POST /blocks", register_block)
  parameters.add_read(edit router, "GET /blocks", list_blocks)
  router.write("POST /carriers", register_carrier)
  parameters.add_read(edit router, "GET /carriers", list_carriers)
}

data NamedBlock is Json { block: Block }
data NamedCarrier is Json { carrier: Carrier }

fn register_block(admin: Staff<Text>, request: Request, new: NamedBlock) -> Response {
  database.write(request, admin, (state, tx) => {
    add(edit state.blocks, new.block, tx.now, if_taken: "that block is already registered")
    Created(new).respond()
  })
}

fn register_carrier(admin: Staff<Text>, request: Request, new: NamedCarrier) -> Response {
  database.write(request, admin, (state, tx) => {
    add(edit state.carriers, new.carrier, tx.now, if_taken: "that carrier is already registered")
    Created(new).respond()
  })
}

fn add(edit register: Register, name: Text, now: Moment, if_taken: error.Sentence) {
  if register.has(name) { fail error.conflict(if_taken, code: "taken") }
  register.insert(name, Registration { registered_at: now })
}

fn list_blocks(_: SignedIn<Text>, request: Request, wanted: Wanted) -> Page<NamedBlock> {
  database.read(request, state => list(state.blocks, wanted, block => NamedBlock { block }))
}

fn list_carriers(_: SignedIn<Text>, request: Request, wanted: Wanted) -> Page<NamedCarrier> {
  database.read(request, state => list(state.carriers, wanted, carrier => NamedCarrier { carrier }))
}

fn list<Item: Owned>(register: Register, wanted: Wanted, named: fn(Text) -> Item) -> Page<Item> {
  paging.reply(register.all().page(wanted.from, wanted.limit, (name, _) => named(name)))
}
