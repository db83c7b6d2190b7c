// Adds a GET that refuses any name in its query that its handler doesn't take. The server library
// would skip it, so a mistyped hold or search would silently get another answer.
import error
import format
import url
import server/http { Input, Reply, SignedIn }
import server/verbs { Verbs }

// Use this in place of `router.read`. The route takes the fields of each `http.Query` that its
// handler has as a parameter, and no other names.
pub inline fn read<Inputs: record of Input + Named, Result: Reply>(
  edit router: http.Router<Text>,
  route: verbs.Route<http.Reads, Text, Asker<Inputs>, Inputs, Result>,
  handler: exposed fn(SignedIn<Text>, ..Inputs) -> Result fails error.Error,
) {
  from handler

  router.read(route, (asker: Asker<Inputs>, ..inputs) => handler(asker.caller, ..inputs))
}

// Someone who's signed in, and whose query has only names that these inputs take. As a caller, it's
// checked after the login and before any input is read.
pub type Asker<Inputs> { caller: SignedIn<Text> }

pub Asker<Inputs: record of Input + Named> is verbs.Caller<Text> {
  checks = []

  fn enter(_caller: SignedIn<Text>, request: http.Request) {
    query = request.target().cut('?').1 else return
    check_names(query, names_taken_by<Inputs>())
  }

  fn admit(take caller: SignedIn<Text>, _given: (), edit _tx: verbs.NoDatabase) -> Self {
    Asker { caller }
  }
}

fn check_names(query: Str, taken: [Str]) {
  if url.parse_query(query).first_where(sent => not taken.has(sent.name)) is some(unknown) {
    refusal = error.bad_request("isn't a known field", code: "unknown_name")
    fail error.with_field(refusal, unknown.name)
  }
}

// The names that one of a handler's inputs reads from the query.
pub trait Named { const query_names: List<Str> }

every http.Query is Named {
  query_names = format.names_of<Self, http.InQuery>()
}

every other type is Named {
  query_names = []
}

fn names_taken_by<Inputs: record of Input + Named>() -> List<Str> {
  var names = List<Str>()
  for _<Parameter> in Inputs { names.extend(Parameter.query_names) }
  names
}
