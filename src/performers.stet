// Each performer's daily limit.
import server/http { Request, Response, SignedIn }
import server/verbs { Verbs }
import ./daily_limit { DailyLimit }
import ./state { database }

pub fn add_routes(edit router: http.Router<Text>) {
  router.read("GET /performers/:id/limit", show_limit)

  // allow(mass-assignment): every field of a limit is the performer's to set
  router.write("PUT /performers/:id/limit", set_limit)
}

fn show_limit(caller: SignedIn<Text>, request: Request, id: Str) -> DailyLimit {
  database.read(request, state => state.limit(state.viewer(caller), id))
}

fn set_limit(caller: SignedIn<Text>, request: Request, id: Str, limit: DailyLimit) -> Response {
  database.write(request, caller, (state, tx) => {
    state.writer(tx).permit(:set_limit_of(id))
    state.set_limit(id, limit)
    http.json_of(200, limit)
  })
}
