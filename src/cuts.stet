// The cut list, which has one place for each transition, pitch and mood in the index, and the
// pins that overrule its choices.
import json { Json }
import server/http { Request, Response, SignedIn }
import server/verbs { Verbs }
import ./bookmark
import ./index { Search }
import ./moods { Mood }
import ./paging { Page, PageQuery }
import ./places { Place }
import ./queries
import ./sounds { Transition }
import ./state { database, OpenLibrary, State }
import ./styles { Pitch, Style }

pub fn add_routes(edit router: http.Router<Text>) {
  queries.read(edit router, "GET /libraries/:id/cuts", list)
  router.write("PUT /libraries/:id/takes/:take_id/pins/:position", pin)
  router.write("DELETE /libraries/:id/takes/:take_id/pins/:position", unpin)
}

data Cut is Json {
  transition: Transition,
  pitch: Pitch,
  mood: Mood,
  take_id: Text,
  recording: Text,
  position: Int,
  is_pinned: Bool,
  start_ms: Int,
  boundary_ms: Int?,
  end_ms: Int,
}

fn Cut.style(self) -> Style { Style { pitch: @pitch, mood: @mood } }

spec fn Cut.shows(self, place: Place, state: State, library: OpenLibrary) -> Bool {
  state.stored_take(library, place.take_id) is some(attempt)
    and @transition == place.clip.transition
    and @pitch == attempt.style.pitch
    and @mood == attempt.style.mood
    and @take_id == place.take_id
    and @recording == attempt.review?.recording
    and @position == place.clip.position
    and @is_pinned == place.is_pinned
    and @start_ms == place.clip.start_ms
    and @boundary_ms == place.clip.boundary_ms
    and @end_ms == place.clip.end_ms
}

// Whether the voice can safely be built from this audio.
spec fn Cut.is_accepted(self, state: State, library: OpenLibrary) -> Bool {
  attempt = state.stored_take(library, @take_id) else return false
  review = attempt.review else return false
  attempt.style == @style()
    and attempt.line.pronunciation.has_at(@position, @transition)
    and review.recording == @recording
    and any part in review.parts {
      part.accepts(@position, attempt.style) and part.start_ms <= @start_ms < @end_ms <= part.end_ms
    }
}

fn cut_at(state: State, library: OpenLibrary, place: Place) -> Cut {
  claim if succeeds { result.shows(place, state, library) }
  claim if succeeds and place.is_usable(state, library, result.style()) {
    result.is_accepted(state, library)
  }

  attempt = state.find_take(library, place.take_id)
  Cut {
    transition: place.clip.transition,
    pitch: attempt.style.pitch,
    mood: attempt.style.mood,
    take_id: place.take_id,
    recording: attempt.review?.recording else panic("a usable place has been reviewed"),
    position: place.clip.position,
    is_pinned: place.is_pinned,
    start_ms: place.clip.start_ms,
    boundary_ms: place.clip.boundary_ms,
    end_ms: place.clip.end_ms,
  }
}

data CutFilter is http.Query { untimed: Bool = false }

fn list(
  caller: SignedIn<Text>,
  request: Request,
  id: Str,
  query: PageQuery,
  search: Search,
  only: CutFilter,
) -> Page<Cut> {
  database.read(request, state => {
    page_of(state, state.library(state.viewer(caller), id), query, search, only)
  })
}

// A page reads the takes of just the styles that it reaches, or a full library would take hours.
fn page_of(
  state: State,
  library: OpenLibrary,
  query: PageQuery,
  search: Search,
  only: CutFilter,
) -> Page<Cut> {
  claim if succeeds {
    every cut in result.items {
      library.needs.has(cut.style()) and any place: Place {
        cut.shows(place, state, library) and place.is_best(state, library, cut.style())
      }
    }
  }

  claim if succeeds { result.items.all(cut => cut.is_accepted(state, library)) }

  so_far = bookmark.read(library, query.from)
  var items = List<Cut>()
  for style in library.needs.styles() {
    if not style.matches(search.pitch, search.mood) { continue }
    if so_far?.has_finished(style) == true { continue }

    chosen = places.choose(state, library, style).values()
    for place in chosen.sorted_by(it => it.clip.transition.labels()) {
      transition = place.clip.transition
      if search.transition is some(wanted) and transition != wanted { continue }
      if only.untimed and place.clip.boundary_ms is not none { continue }
      if so_far?.has_passed(style, transition) == true { continue }

      if items.size == query.limit {
        last = items[items.size - 1]
        return Page { items, next: bookmark.cursor_after(library, last.style(), last.transition) }
      }

      items.push(cut_at(state, library, place))
    }
  }

  Page { items, next: none }
}

// ## Pins

fn pin(caller: SignedIn<Text>, request: Request, id: Str, take_id: Str, position: Int) -> Response {
  database.write(request, caller, (state, tx) => {
    writer = state.writer(tx)
    library = state.library(writer, id)
    writer.permit(:pin)
    clip = state.pin(library, take_id, position)
    http.json_of(200, cut_at(state, library, Place { take_id, clip, is_pinned: true }))
  })
}

fn unpin(
  caller: SignedIn<Text>,
  request: Request,
  id: Str,
  take_id: Str,
  position: Int,
) -> Response {
  database.write(request, caller, (state, tx) => {
    writer = state.writer(tx)
    library = state.library(writer, id)
    writer.permit(:pin)
    state.unpin(library, take_id, position)
    http.empty(204)
  })
}
