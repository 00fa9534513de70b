// Refuses a read that's given a parameter that it doesn't take, which is rule 15. The library would
// ignore that, and today's answer could then pass for the one as of a moment.
import error
import format
import json
import serving
import url
import server/http { Input }
import server/marks
import server/verbs { Caller, Route, Verbs }

// Adds a read as `router.read` does. It takes just the parameters that are fields of its handler's
// `http.Query` inputs, so a handler that has no such input takes none.
pub inline fn add_read<Who: Caller<Text>, Inputs: record of Input + HasParameters, Result: http.Reply>(
  edit router: http.Router<Text>,
  route: Route<http.Reads, Text, Checked<Who, Inputs>, Inputs, Result>,
  handler: exposed fn(
    Who,
    ..Inputs,
  ) -> Result fails error.Error | json.Error allowing serving.Traceless and marks.InRead and marks.Markup,
) {
  from handler

  router.read(route, (checked, ..inputs) => handler(checked.caller, ..inputs))
}

pub trait HasParameters { const names: List<Str> }

every http.Query is HasParameters {
  names = format.names_of<Self, http.InQuery>()
}

every other type is HasParameters {
  names = []
}

fn check_parameters<Inputs: record of Input + HasParameters>(request: http.Request) {
  query = request.target().cut('?').1 else return
  var taken = List<Str>()
  for _<One> in Inputs { taken.extend(One.names) }
  if url.parse_query(query).first_where(it => not taken.has(it.name)) is some(other) {
    fail error.with_field(error.bad_request("isn't a parameter of this route"), other.name)
  }
}

// The handler's own caller, once the parameters are checked. The check is made here since a caller
// enters after 401 and 403, and before any input is read, which could give 404.
pub check Checked<Who, Inputs> { caller: Who }

pub Checked<Who: Caller<Text>, Inputs: record of Input + HasParameters> is Caller<Text> {
  checks = Who.checks
  role = Who.role
  never_refuses = Who.never_refuses

  fn enter(by: Who.By, request: http.Request) {
    Who.enter(by, request)
    check_parameters<Inputs>(request)
  }

  fn admit(take by: Who.By, given: Who.Given, edit tx: Who.Tx) -> Self {
    Checked { caller: Who.admit(by, given, edit tx) }
  }
}
