// The index of where every usable transition was recorded. It's worked out from the reviews each
// time, so it can't disagree with them.
import json { Json }
import server/http { Request, SignedIn }
import server/verbs { Verbs }
import ./paging { Page, PageQuery }
import ./review { Clip }
import ./sounds { Transition }
import ./state { database, Take }
import ./styles { Mood, Pitch }

pub fn add_routes(edit router: http.Router<Text>) { router.read("GET /libraries/:id/index", show) }

// One take's usable transitions.
data Entry is Json {
  take_id: Text,
  recording: Text,
  line_id: Text,
  pronunciation: Text,
  pitch: Pitch,
  mood: Mood,
  transitions: List<Clip>,
}

data Search is http.Query { transition: Transition?, pitch: Pitch?, mood: Mood? }

fn show(
  caller: SignedIn<Text>,
  request: Request,
  id: Str,
  query: PageQuery,
  search: Search,
) -> Page<Entry> {
  database.read(request, state => {
    library = state.library(state.viewer(caller), id)
    page = state.takes_of(library).page(query.from, query.limit, ((_, take_id), attempt) => {
      if library.needs.has(attempt.style) { entry_of(take_id, attempt, search) } else { none }
    })

    Page { items: page.items, next: page.next }
  })
}

// Returns none if nothing that's usable in the take matches the search.
fn entry_of(take_id: Str, attempt: Take, search: Search) -> Entry? {
  review = try attempt.review
  if not attempt.style.matches(search.pitch, search.mood) { return none }

  var transitions = review.clips(attempt.line.pronunciation, attempt.style)
  if search.transition is some(wanted) { transitions.retain(clip => clip.transition == wanted) }
  if transitions.is_empty() { return none }

  Entry {
    take_id,
    recording: review.recording,
    line_id: attempt.line_id,
    pronunciation: attempt.line.pronunciation.spelling,
    pitch: attempt.style.pitch,
    mood: attempt.style.mood,
    transitions,
  }
}
