// Each performer's daily limit.
import json { Json }
import server/http { Request, Response, SignedIn }
import server/verbs { Verbs }
import ./daily_limit { DailyLimit, ZoneName }
import ./moods { Mood }
import ./queries
import ./state { database, State, Viewer }
import ./styles { Demanding, DemandingChange }

pub fn add_routes(edit router: http.Router<Text>) {
  queries.read(edit router, "GET /performers/:id/limit", show_limit)

  // A reply may be sent back, and it can list each of 256 long moods twice.
  router.with(http.Options { max_body: 128 << 10 }, group => {
    group.write("PUT /performers/:id/limit", set_limit)
  })
}

data LimitView is Json {
  demanding_takes: Size,
  time_zone: Text,
  demanding: Demanding,
  unmatched_moods: List<Mood>,
}

fn view_of(state: State, viewer: Viewer, id: Str) -> LimitView {
  DailyLimit { demanding_takes, time_zone, demanding } = state.limit(viewer, id)
  unmatched_moods = state.unmatched_moods(viewer, id)
  LimitView { demanding_takes, time_zone, demanding, unmatched_moods }
}

fn show_limit(caller: SignedIn<Text>, request: Request, id: Str) -> LimitView {
  database.read(request, state => view_of(state, state.viewer(caller), id))
}

// What's left out stays as it was.
data NewLimit {
  demanding_takes: Size,
  time_zone: ZoneName? = none,
  demanding: DemandingChange = DemandingChange {},
  unmatched_moods: json.RawJson? = none,  // This is ignored, so that a reply can be sent back.
}

NewLimit is Json { null_is_none = false }

fn set_limit(caller: SignedIn<Text>, request: Request, id: Str, new: NewLimit) -> Response {
  database.write(request, caller, (state, tx) => {
    writer = state.writer(tx)
    writer.permit(:set_limit_of(id))

    current = state.limit(writer, id)
    limit = DailyLimit {
      demanding_takes: new.demanding_takes,
      time_zone: new.time_zone else current.time_zone,
      demanding: current.demanding.changed_by(new.demanding),
    }

    state.set_limit(id, limit)
    http.json_of(200, view_of(state, writer, id))
  })
}
