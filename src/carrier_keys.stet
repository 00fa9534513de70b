// The keys that carriers' systems submit events with. A carrier is a team of server/api_keys, so
// its keys outlast the admin who issued them.
import error
import format
import json { Json }
import system
import server/account
import server/api_keys
import server/http { Created, Reply, Request, Response, Staff }
import server/members
import server/saved_state { Tx }
import server/verbs { Verbs }
import ./replay { Carrier }
import ./state { database }
import ./parameters

pub fn add_routes(edit router: http.Router<Text>) {
  router.with(members.slow, group => group.write("POST /carriers/:carrier/keys", issue_key))
  parameters.add_read(edit router, "GET /carriers/:carrier/keys", list_keys)
  router.write("DELETE /carriers/:carrier/keys/:id", revoke_key)
}

// Ten minutes after logging in, an admin has to send their password too.
data NewKey is Json { label: Text, password: account.Password? = none }

fn issue_key(admin: Staff<Text>, request: Request, carrier: Carrier, new: NewKey) -> Response {
  api_keys.create(
    request,
    http.caller_of_staff(admin),
    new.password,
    new.label,
    database,
    password_grace: 10m,
    (state, _, key) => {
      state.check_has_carrier(carrier)
      Created(key).respond()
    },
    rights: :team(carrier),
    max_keys: system.no_limit,  // At a limit, the library would delete the revoked keys.
  )
}

data ListedKey { key: format.Flat<api_keys.Key>, void: Bool, voided_at: Moment? }
ListedKey is Json { writes_null = true }

data KeyList is Json { items: List<ListedKey> }

fn list_keys(_: Staff<Text>, carrier: Carrier) -> KeyList {
  // The keys are read last, so that one that's void is always shown as revoked too.
  state = database.state()
  state.check_has_carrier(carrier)
  keys = api_keys.list(database.members(), :team(carrier))
  KeyList {
    items: keys.map(key => {
      voided_at = state.ledger.voided_at(key.id)
      ListedKey { key: format.Flat(key), void: voided_at is not none, voided_at }
    }),
  }
}

fn revoke_key(admin: Staff<Text>, request: Request, carrier: Carrier, id: Str) -> Response {
  database.write(request, admin, (_, tx) => {
    revoke(edit tx, carrier, id)
    http.empty(204)
  })
}

// A revoked key stays listed, so that an admin can tell which system sent its events. The library
// would give 404 for revoking it again.
pub fn revoke(edit tx: Tx, carrier: Carrier, id: Str) {
  key = error.found(find(tx.members, carrier, id))
  if not key.revoked {
    api_keys.revoke(edit tx, :team(carrier), id, keep_listed: true)
  }
}

pub fn check_issued_to(all: members.Members, carrier: Carrier, id: Str) {
  if find(all, carrier, id) is none { fail error.not_found() }
}

fn find(all: members.Members, carrier: Carrier, id: Str) -> api_keys.Key? {
  api_keys.list(all, :team(carrier)).first_where(key => key.id == id)
}
