// Refuses a GET whose query has a name that its route doesn't take. The server library would skip
// it, so a mistyped hold or search would silently get another answer.
import error
import url
import server/http

// A route that isn't listed takes none.
fn names_taken_by(route: Str) -> List<Text> {
  match route {
    "/people" | "/libraries" | "/libraries/:id/lines" => ["from", "limit"]
    "/libraries/:id/takes" => ["from", "limit", "awaiting_review"]
    "/libraries/:id/index" => ["from", "limit", "transition", "pitch", "mood"]
    "/libraries/:id/cuts" => ["from", "limit", "transition", "pitch", "mood", "untimed"]
    "/libraries/:id/prompt" => ["pitch", "mood"]
    else => []
  }
}

fn check_names(route: Str, target: Str) {
  query = target.cut('?').1 else return
  taken = names_taken_by(route)
  if url.parse_query(query).first_where(sent => not taken.has(sent.name)) is some(unknown) {
    refusal = error.bad_request("isn't a known field", code: "unknown_name")
    fail error.with_field(refusal, unknown.name)
  }
}

// The usual order of a request's steps, with that check just before its inputs are read. /healthz
// is answered before any of them.
pub data KnownNamesOnly {}

pub KnownNamesOnly is http.Order<Text> {
  fn answer(self, edit arrived: http.Arrived<Text>, steps: http.OrderSteps<Text>) -> http.Response {
    arrived.require_path()
    route = arrived.require_route()
    if route.method == "GET" or route.method == "HEAD" {
      if route.needs_caller { arrived.require_caller() }
      check_names(arrived.pattern(route), arrived.request().target())
    }

    arrived.run(steps, route)
  }
}
