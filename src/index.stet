// The index of where every usable transition was recorded. It's worked out from the reviews each
// time, so it can't disagree with them.
import json { Json }
import server/http { Request, SignedIn }
import ./moods { Mood }
import ./paging { Page, PageQuery }
import ./queries
import ./review { Clip }
import ./sounds { Transition }
import ./state { database, OpenLibrary, State, Take }
import ./styles { Needs, Pitch, Style }

pub fn add_routes(edit router: http.Router<Text>) {
  queries.read(edit router, "GET /libraries/:id/index", show)
}

// One take's usable transitions.
data Entry is Json {
  take_id: Text,
  recording: Text,
  line_id: Text,
  pronunciation: Text,
  pitch: Pitch,
  mood: Mood,
  transitions: List<Clip>,
}

pub data Search { transition: Transition?, pitch: Pitch?, mood: Mood? }
pub Search is http.Query

fn show(
  caller: SignedIn<Text>,
  request: Request,
  id: Str,
  query: PageQuery,
  search: Search,
) -> Page<Entry> {
  database.read(request, state => {
    page_of(state, state.library(state.viewer(caller), id), query, search)
  })
}

// This is enough for a page of the usual size, even if every line is as long as it can be.
const max_page_bytes = 2 << 20

// The store decides which takes are on which page, so it's only tested that none is skipped.
fn page_of(state: State, library: OpenLibrary, query: PageQuery, search: Search) -> Page<Entry> {
  claim every entry in result.items {
    state.stored_take(library, entry.take_id) is some(attempt)
      and entry_of(entry.take_id, attempt, library.needs, search) == entry
  }

  page = state.takes_of(library).page(query.from, query.limit, ((_, take_id), attempt) => {
    entry_of(take_id, attempt, library.needs, search)
  }, max_bytes: max_page_bytes)

  prove every entry in page.items {
    any key: (Text, Text) {
      state.takes_of(library).plan.rows.get(key) is some(attempt)
        and identical(entry_of(key.1, attempt, library.needs, search), some(entry))
    }
  }

  prove every entry in page.items {
    any key: (Text, Text) {
      state.stored_take(library, key.1) is some(attempt)
        and identical(entry_of(key.1, attempt, library.needs, search), some(entry))
    }
  }

  prove every id: Text, attempt: Take {
    if entry_of(id, attempt, library.needs, search) is some(entry) { entry.take_id == id }
  }

  Page { items: page.items, next: page.next }
}

spec fn Search.wants(self, transition: Transition, style: Style) -> Bool {
  (@transition else transition) == transition
    and (@pitch else style.pitch) == style.pitch
    and (@mood else style.mood) == style.mood
}

// Returns none if nothing that's usable in the take is needed and matches the search.
fn entry_of(take_id: Str, attempt: Take, needs: Needs, search: Search) -> Entry? {
  claim every clip: Clip {
    is_wanted = needs.has(attempt.style) and search.wants(clip.transition, attempt.style)
    is_listed = result is some(entry) and entry.transitions.has(clip)
    is_listed == (is_wanted and attempt.has_usable(clip))
  }

  // It says where they were recorded.
  claim if result is some(entry) {
    not entry.transitions.is_empty()
      and entry.take_id == take_id
      and entry.recording == attempt.review?.recording
      and entry.line_id == attempt.line_id
      and entry.pronunciation == attempt.line.pronunciation.spelling
      and Style { pitch: entry.pitch, mood: entry.mood } == attempt.style
  }

  // Nothing that the engineer rejected ends up in the voice.
  claim if result is some(entry) and attempt.review is some(judged) {
    every part in judged.parts {
      part.verdict == :accepted or not entry.transitions.any(clip => part.touches(clip))
    }
  }

  review = try attempt.review
  if not needs.has(attempt.style) { return none }
  if not attempt.style.matches(search.pitch, search.mood) { return none }

  var transitions = review.clips(attempt.line.pronunciation, attempt.style)
  if search.transition is some(wanted) { transitions.retain(clip => clip.transition == wanted) }
  if transitions.is_empty() { return none }

  Entry {
    take_id,
    recording: review.recording,
    line_id: attempt.line_id,
    pronunciation: attempt.line.pronunciation.spelling,
    pitch: attempt.style.pitch,
    mood: attempt.style.mood,
    transitions,
  }
}
