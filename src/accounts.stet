// People's accounts. Nobody joins by themselves: an admin adds the analysts, and removes members.
import format
import json { Json }
import server/account
import server/http { Anyone, NoLimit, Request, Response, SignedIn, Staff }
import server/members
import server/verbs { Verbs }
import ./paging { Wanted }
import ./state { database }
import ./parameters

pub fn add_routes(edit router: http.Router<Text>) {
  router.write("POST /logout", log_out)
  parameters.add_read(edit router, "GET /members", list)
  router.write("DELETE /members/:id", remove)

  // These hash a password, so they get a longer time limit.
  router.with(members.slow, group => {
    group.write("POST /login", log_in)
    group.write("POST /password", change_password)
    group.write("POST /members", add_analyst)
  })
}

// server/members limits the guesses itself.
fn log_in(_: Anyone<NoLimit>, request: Request) -> Response {
  members.log_in_by_name(request, database)
}

fn log_out(caller: SignedIn<Text>, request: Request) -> Response {
  members.log_out(request, caller, database)
}

data PasswordChange is Json { password: account.Password, new_password: account.Password }

fn change_password(caller: SignedIn<Text>, request: Request, change: PasswordChange) -> Response {
  members.new_password(
    request,
    caller,
    change.password,
    change.new_password,
    database,
    (_, member) => { member.to_response() },
  )
}

data NewAnalyst is Json { name: Text, password: Text }

fn add_analyst(admin: Staff<Text>, request: Request, new: NewAnalyst) -> Response {
  hash = members.hash_password(new.password, database)
  database.write(request, admin, (state, tx) => {
    analyst = members.add_account(edit tx, new.name, hash, database)
    state.creators.insert(analyst.id, tx.caller_id)
    analyst.to_member().to_response(201)
  })
}

data ListedMember { member: format.Flat<members.Member>, creator: Text? }
ListedMember is Json { writes_null = true }

fn list(_: Staff<Text>, wanted: Wanted) -> paging.Page<ListedMember> {
  // The creators are read last, so that a member who's just been added is shown with theirs.
  page = database.members().list(wanted.from, wanted.limit)
  state = database.state()
  items = page.items.map(member => {
    ListedMember { member: format.Flat(member), creator: state.creators.get(member.id) }
  })

  paging.Page { items, next: page.next }
}

// The library only removes a member of lower rank than the caller, so there's always an admin left.
fn remove(admin: Staff<Text>, request: Request, id: Str) -> Response {
  database.write(request, admin, (_, tx) => {
    members.remove_account(edit tx, id, members.as_staff(admin), database)
    http.empty(204)
  })
}
