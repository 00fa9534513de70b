// The register of blocks. A mistyped block gets 404 everywhere, and doesn't pass for one whose
// numbers are all unassigned.
import error
import json { Json }
import server/http { Created, Reply, Request, Response, SignedIn, Staff }
import server/verbs { Verbs }
import ./numbering { Block }
import ./paging { Wanted }
import ./state { database, Registration }

pub fn add_routes(edit router: http.Router<Text>) {
  router.write("POST /blocks", register)
  router.read("GET /blocks", list)
}

data NamedBlock is Json { block: Block }

fn register(admin: Staff<Text>, request: Request, new: NamedBlock) -> Response {
  database.write(request, admin, (state, tx) => {
    if state.blocks.has(new.block) {
      fail error.conflict("that block is already registered", code: "taken")
    }

    state.blocks.insert(new.block, Registration { registered_at: tx.now })
    Created(new).respond()
  })
}

fn list(_: SignedIn<Text>, request: Request, wanted: Wanted) -> paging.Page<NamedBlock> {
  database.read(request, state => {
    paging.reply(state.blocks.all()
      .page(wanted.from, wanted.limit, (block, _) => NamedBlock { block }))
  })
}
