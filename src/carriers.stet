// The register of carriers, and the keys that their systems submit events with. A carrier is a team
// of server/api_keys, so its keys outlast the admin who issued them.
import error
import format
import json { Json }
import system
import server/account
import server/api_keys
import server/http { Created, Reply, Request, Response, SignedIn, Staff }
import server/members
import server/saved_state { Tx }
import server/verbs { Verbs }
import ./ledger
import ./paging { Wanted }
import ./replay { Carrier }
import ./state { database, Registration }

pub fn add_routes(edit router: http.Router<Text>) {
  router.write("POST /carriers", register)
  router.read("GET /carriers", list)
  router.with(members.slow, group => group.write("POST /carriers/:carrier/keys", issue_key))
  router.read("GET /carriers/:carrier/keys", list_keys)
  router.write("DELETE /carriers/:carrier/keys/:id", revoke_key)
  router.write("POST /carriers/:carrier/keys/:id/void", void_key)
  router.write("DELETE /carriers/:carrier/keys/:id/void", take_back_void)
  router.read("GET /carriers/:carrier/keys/:id/voids", list_voids)
}

data NamedCarrier is Json { carrier: Carrier }

fn register(admin: Staff<Text>, request: Request, new: NamedCarrier) -> Response {
  database.write(request, admin, (state, tx) => {
    if state.carriers.has(new.carrier) {
      fail error.conflict("that carrier is already registered", code: "taken")
    }

    state.carriers.insert(new.carrier, Registration { registered_at: tx.now })
    Created(new).respond()
  })
}

fn list(_: SignedIn<Text>, request: Request, wanted: Wanted) -> paging.Page<NamedCarrier> {
  database.read(request, state => {
    page =
      state.carriers.all().page(wanted.from, wanted.limit, (carrier, _) => NamedCarrier { carrier })
    paging.reply(page)
  })
}

// Ten minutes after logging in, an admin has to send their password too.
data NewKey is Json { label: Text, password: account.Password? = none }

fn issue_key(admin: Staff<Text>, request: Request, carrier: Carrier, new: NewKey) -> Response {
  api_keys.create(
    request,
    http.caller_of_staff(admin),
    new.password,
    new.label,
    database,
    password_grace: 10m,
    (state, _, key) => {
      _ = error.found(state.carriers.get(carrier))
      Created(key).respond()
    },
    rights: :team(carrier),
    max_keys: system.no_limit,  // At a limit, the library would delete the revoked keys.
  )
}

data ListedKey { key: format.Flat<api_keys.Key>, void: Bool, voided_at: Moment? }
ListedKey is Json { writes_null = true }

data KeyList is Json { items: List<ListedKey> }

fn list_keys(_: Staff<Text>, carrier: Carrier) -> KeyList {
  // The keys are read last, so that one that's void is always shown as revoked too.
  state = database.state()
  _ = error.found(state.carriers.get(carrier))
  keys = api_keys.list(database.members(), :team(carrier))
  KeyList {
    items: keys.map(key => {
      voided_at = state.ledger.voided_at(key.id)
      ListedKey { key: format.Flat(key), void: voided_at is not none, voided_at }
    }),
  }
}

fn revoke_key(admin: Staff<Text>, request: Request, carrier: Carrier, id: Str) -> Response {
  database.write(request, admin, (_, tx) => {
    revoke(edit tx, carrier, id)
    http.empty(204)
  })
}

fn find_key(all: members.Members, carrier: Carrier, id: Str) -> api_keys.Key {
  keys = api_keys.list(all, :team(carrier))
  error.found(keys.first_where(it => it.id == id))
}

// A revoked key stays listed, so that an admin can tell which system sent its events. The library
// would give 404 for revoking it again.
fn revoke(edit tx: Tx, carrier: Carrier, id: Str) {
  if not find_key(tx.members, carrier, id).revoked {
    api_keys.revoke(edit tx, :team(carrier), id, keep_listed: true)
  }
}

fn void_key(admin: Staff<Text>, request: Request, carrier: Carrier, id: Str) -> Response {
  database.write(request, admin, (state, tx) => {
    claim if succeeds { state.ledger.is_void(id) }
    claim before ledger.Ledger.void(_, its_carrier, key_id, _) {
      its_carrier == carrier and key_id == id
    }

    revoke(edit tx, carrier, id)
    state.ledger.void(carrier, id, tx.now)
    http.empty(204)
  })
}

// The void revoked the key, and it stays revoked.
fn take_back_void(admin: Staff<Text>, request: Request, carrier: Carrier, id: Str) -> Response {
  database.write(request, admin, (state, tx) => {
    claim if succeeds { not state.ledger.is_void(id) }
    claim identical(tx.members, old tx.members)
    claim before ledger.Ledger.take_back_void(_, key_id, _) { key_id == id }

    _ = find_key(tx.members, carrier, id)
    state.ledger.take_back_void(id, tx.now)
    http.empty(204)
  })
}

fn list_voids(
  _: SignedIn<Text>,
  request: Request,
  carrier: Carrier,
  id: Str,
  wanted: Wanted,
) -> paging.Page<ledger.Void> {
  _ = find_key(database.members(), carrier, id)
  database.read(request, state => paging.of_list(id, state.ledger.voids_of(id), wanted))
}
