// The routes by which an admin voids a key or takes that back, and a member lists a key's voids.
// The ledger keeps the voids.
import server/http { Request, Response, SignedIn, Staff }
import server/verbs { Verbs }
import ./carrier_keys
import ./ledger
import ./paging { Wanted }
import ./replay { Carrier }
import ./state { database }
import ./parameters

pub fn add_routes(edit router: http.Router<Text>) {
  router.write("POST /carriers/:carrier/keys/:id/void", void_key)
  router.write("DELETE /carriers/:carrier/keys/:id/void", take_back_void)
  parameters.add_read(edit router, "GET /carriers/:carrier/keys/:id/voids", list_voids)
}

fn void_key(admin: Staff<Text>, request: Request, carrier: Carrier, id: Str) -> Response {
  database.write(request, admin, (state, tx) => {
    claim if succeeds { state.ledger.is_void(id) }
    claim before ledger.Ledger.void(_, its_carrier, key_id, _) {
      its_carrier == carrier and key_id == id
    }

    carrier_keys.revoke(edit tx, carrier, id)
    state.ledger.void(carrier, id, tx.now)
    http.empty(204)
  })
}

// The void revoked the key, and it stays revoked.
fn take_back_void(admin: Staff<Text>, request: Request, carrier: Carrier, id: Str) -> Response {
  database.write(request, admin, (state, tx) => {
    claim if succeeds { not state.ledger.is_void(id) }
    claim identical(tx.members, old tx.members)
    claim before ledger.Ledger.take_back_void(_, key_id, _) { key_id == id }

    carrier_keys.check_issued_to(tx.members, carrier, id)
    state.ledger.take_back_void(id, tx.now)
    http.empty(204)
  })
}

fn list_voids(
  _: SignedIn<Text>,
  request: Request,
  carrier: Carrier,
  id: Str,
  wanted: Wanted,
) -> paging.Page<ledger.ListedVoid> {
  carrier_keys.check_issued_to(database.members(), carrier, id)
  database.read(request, state => paging.of_list(id, state.ledger.voids_of(id), wanted))
}
