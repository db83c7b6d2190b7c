// How far a library has got in each of its styles.
import json { Json }
import server/http { Request, SignedIn }
import ./coverage
import ./moods { Mood }
import ./queries
import ./sounds { Transition }
import ./state { database }
import ./styles { Pitch }

pub fn add_routes(edit router: http.Router<Text>) {
  queries.read(edit router, "GET /libraries/:id/progress", show)
}

data StyleProgress {
  pitch: Pitch,
  mood: Mood,
  usable: Int,
  awaiting_review: Int,
  missing: List<Transition>,
}

// `needed` is the number of transitions that each style needs.
data Progress is Json { needed: Int, styles: List<StyleProgress> }

fn show(caller: SignedIn<Text>, request: Request, id: Str) -> Progress {
  database.read(request, state => {
    library = state.library(state.viewer(caller), id)
    var in_lines = Set<Transition>()
    for row in state.lines_of(library) {
      in_lines.extend(row.read(line => line.pronunciation.transitions()))
    }

    needed = in_lines.keys()
    by_style = coverage.of_library(state, library).map(covered => StyleProgress {
      pitch: covered.style.pitch,
      mood: covered.style.mood,
      usable: covered.count(needed, :usable),
      awaiting_review: covered.count(needed, :awaiting_review),
      missing: covered.missing(needed),
    })

    Progress { needed: needed.size, styles: by_style }
  })
}
