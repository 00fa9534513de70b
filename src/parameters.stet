// Refuses a read that's given a parameter that it doesn't take. The library would ignore that, and
// today's answer could then pass for the one as of a moment.
import error
import url
import server/http

// A read that isn't listed takes none.
table taken_by(route: Str) -> List<Str> {
  "/blocks" or "/carriers" or "/members" => ["from", "limit"]
  "/numbers/:number/events"              => ["from", "limit"]
  "/carriers/:carrier/keys/:id/voids"    => ["from", "limit"]
  "/numbers/:number/history"             => ["as_of"]
  "/blocks/:block/history.csv"           => ["as_of"]
  "/blocks/:block/serving"               => ["on", "as_of"]
  "/blocks/:block/days"                  => ["from", "until", "as_of"]
  "/blocks/:block/changes"               => ["since", "from", "until", "as_of"]
  "/blocks/:block/changes.csv"           => ["since", "from", "until", "as_of"]
  else                                   => []
}

fn check(route: Str, target: Str) {
  query = target.cut('?').1 else return
  taken = taken_by(route)
  if url.parse_query(query).first_where(it => not taken.has(it.name)) is some(other) {
    fail error.with_field(error.bad_request("isn't a parameter of this route"), other.name)
  }
}

// The usual order of refusals, with that one after 401 and 403, and before a route's own 404.
pub data CheckedAfterCaller {}

pub CheckedAfterCaller is http.Order<Text> {
  fn answer(self, edit arrived: http.Arrived<Text>, steps: http.OrderSteps<Text>) -> http.Response {
    arrived.require_path()
    route = arrived.require_route()
    if not route.writes {
      arrived.require_caller()
      check(arrived.pattern(route), arrived.request().target())
    }

    arrived.run(steps, route)
  }
}
