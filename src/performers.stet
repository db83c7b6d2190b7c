// Each performer's daily limit.
import json { Json }
import server/http { Request, Response, SignedIn }
import server/verbs { Verbs }
import ./daily_limit { DailyLimit, ZoneName }
import ./state { database }
import ./styles { DemandingChange }

pub fn add_routes(edit router: http.Router<Text>) {
  router.read("GET /performers/:id/limit", show_limit)
  router.write("PUT /performers/:id/limit", set_limit)
}

fn show_limit(caller: SignedIn<Text>, request: Request, id: Str) -> DailyLimit {
  database.read(request, state => state.limit(state.viewer(caller), id))
}

// What's left out stays as it was.
data NewLimit {
  demanding_takes: Size,
  time_zone: ZoneName? = none,
  demanding: DemandingChange = DemandingChange {},
}

NewLimit is Json { null_is_none = false }

fn set_limit(caller: SignedIn<Text>, request: Request, id: Str, new: NewLimit) -> Response {
  database.write(request, caller, (state, tx) => {
    writer = state.writer(tx)
    writer.permit(:set_limit_of(id))

    current = state.limit(writer, id)
    limit = DailyLimit {
      demanding_takes: new.demanding_takes,
      time_zone: new.time_zone else current.time_zone,
      demanding: current.demanding.changed_by(new.demanding),
    }

    state.set_limit(id, limit)
    http.json_of(200, limit)
  })
}
