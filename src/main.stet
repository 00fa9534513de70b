// Stores carriers' porting events, and answers who served each number in a block on a date.
// NOTES.md lists the rules that must always hold.

import cores
import settings
import system
import server/auth
import server/cached
import server/config
import server/http
import server/mailbox
import server/members
import server/saved_state
import ./accounts
import ./carrier_keys
import ./events
import ./ledger
import ./moments
import ./parameters
import ./queries
import ./registers
import ./state { admin_role, database }
import ./voids

// Only the route whose claims tie an answer to its block's revision may remember one.
claim never uses cached.any_answer except [queries.serving]

// Only the route whose claims tie a batch to its request and its key may record one.
claim never uses ledger.Ledger.record except [events.submit]

// A void holds until it's taken back by this route, which checks the key and its carrier.
claim never uses ledger.Ledger.take_back_void except [voids.take_back_void]

// Rule 15. Only a read that's added this way refuses the parameters that it doesn't take.
claim never uses http.Router.reads except [parameters.add_read]
claim never uses http.Router.reads_with_access
claim never uses http.Router.streams
claim never uses http.Router.streams_with_access

fn add_routes(edit router: http.Router<Text>) {
  // Every other route needs a session or a key.
  claim before http.Router.adds(_, route, _) {
    route.entry is :credential | :staff
      or route.text == "POST /login"
      or route.text == "GET /healthz"
  }

  accounts.add_routes(edit router)
  registers.add_routes(edit router)
  carrier_keys.add_routes(edit router)
  voids.add_routes(edit router)
  events.add_routes(edit router)
  queries.add_routes(edit router)
  router.background(moments.keep_settling)
  router.health("/healthz", () => true)
}

fn sign_in(request: http.SignInRequest) -> auth.SignIn<Text> {
  members.identify_caller(request, database.members())
}

fn main() {
  system.private_file_modes()  // so that this machine's other users can't read what it saves
  host = settings.host("HOST") else "127.0.0.1"
  port = settings.port("PORT") else 8080
  admin_rank = settings.int("ADMIN_RANK", min: admin_role) else admin_role
  http_config = http.Config {
    max_body: 65_536,
    staff_role: admin_role,
    logged_params: ["block", "carrier", "id"],  // The log shows these for each write.
  }

  // Check the settings first, since opening the data may upgrade it, and that can't be undone.
  http_config.validate(host)
  with saved_state.Store = database.open(), moments.Settling = mailbox.new() {
    moments.settle_older_data()
    members.add_admin_from_env("ADMIN_NAME", "ADMIN_PASSWORD", database, admin_rank)
    cores.each(config.core_count(port), _ => {
      http.serve(
        host,
        port,
        http_config,
        sign_in,
        http.coded_errors,
        add_routes,
        store: database.upkeep(),
      )
    })
  }
}
