// Starting, reviewing and listing takes.
import json { Json }
import server/http { Created, Later, Reply, Request, Response, SignedIn }
import server/verbs { Verbs }
import ./lines { LineView }
import ./moods { Mood }
import ./paging { Page, PageQuery }
import ./queries
import ./review { NewReview, Review }
import ./state { database, permit_ahead, Take }
import ./styles { Pitch, Style }

pub fn add_routes(edit router: http.Router<Text>) {
  router.write("POST /libraries/:id/takes", start)
  queries.read(edit router, "GET /libraries/:id/takes", list)
  queries.read(edit router, "GET /libraries/:id/takes/:take_id", show)

  // A long line may have 600 parts.
  router.with(http.Options { max_body: 1 << 20 }, group => {
    // allow(mass-assignment): every field of a review is the engineer's to set
    group.write("PUT /libraries/:id/takes/:take_id/review", set_review)
  })
}

data TakeView is Json {
  id: Text,
  line: LineView,
  pitch: Pitch,
  mood: Mood,
  is_demanding: Bool,
  started_at: Moment,
  review: Review?,
}

fn view_of(id: Str, attempt: Take) -> TakeView {
  TakeView {
    id,
    line: lines.view_of(attempt.line_id, attempt.line),
    pitch: attempt.style.pitch,
    mood: attempt.style.mood,
    is_demanding: attempt.is_demanding,
    started_at: attempt.started_at,
    review: attempt.review,
  }
}

data NewTake is Json { line_id: Text, pitch: Pitch, mood: Mood }

// This is called before the performer begins, so that a refusal still spares their voice.
fn start(caller: SignedIn<Text>, request: Request, id: Str, new: NewTake) -> Response {
  database.write(request, caller, (state, tx) => {
    writer = state.writer(tx)
    library = state.library(writer, id)
    writer.permit(:record(library.performer_id))

    take_id = tx.new_id()
    style = Style { pitch: new.pitch, mood: new.mood }
    state.start_take(library, take_id, new.line_id, style, tx.now)
    Created(view_of(take_id, state.find_take(library, take_id))).respond()
  })
}

fn set_review(
  caller: SignedIn<Text>,
  request: Request,
  id: Str,
  take_id: Str,
  sent: Later<NewReview>,
) -> Response {
  permit_ahead(caller, id, :review)
  review = sent.read()
  database.write(request, caller, (state, tx) => {
    writer = state.writer(tx)
    library = state.library(writer, id)
    writer.permit(:review)
    state.set_review(library, take_id, review)
    http.json_of(200, view_of(take_id, state.find_take(library, take_id)))
  })
}

data TakeFilter is http.Query { awaiting_review: Bool = false }

fn list(
  caller: SignedIn<Text>,
  request: Request,
  id: Str,
  query: PageQuery,
  only: TakeFilter,
) -> Page<TakeView> {
  database.read(request, state => {
    rows = state.takes_of(state.library(state.viewer(caller), id))
    page = rows.page(query.from, query.limit, ((_, take_id), attempt) => {
      if only.awaiting_review and attempt.review is not none {
        none
      } else {
        view_of(take_id, attempt)
      }
    })

    Page { items: page.items, next: page.next }
  })
}

fn show(caller: SignedIn<Text>, request: Request, id: Str, take_id: Str) -> TakeView {
  database.read(request, state => {
    library = state.library(state.viewer(caller), id)
    view_of(take_id, state.find_take(library, take_id))
  })
}
