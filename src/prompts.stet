// The prompt. Reading it saves nothing, so it's never out of date, and it uses up none of the
// performer's limit.
import json { Json }
import server/http { Request, SignedIn }
import server/verbs { Verbs }
import ./coverage
import ./lines { LineView }
import ./planner { Candidate }
import ./sounds { Transition }
import ./state { database, OpenLibrary, State }
import ./styles { Mood, Pitch }

pub fn add_routes(edit router: http.Router<Text>) { router.read("GET /libraries/:id/prompt", show) }

data Prompt { line: LineView, pitch: Pitch, mood: Mood, is_demanding: Bool, adds: List<Transition> }
data PromptReply is Json { status: Text, demanding_takes_left: Int, prompt: Prompt? }

fn show(caller: SignedIn<Text>, request: Request, id: Str) -> PromptReply {
  now = Clock.now()
  database.read(request, state => reply_for(state, state.library(state.viewer(caller), id), now))
}

fn reply_for(state: State, library: OpenLibrary, now: Moment) -> PromptReply {
  candidates =
    state.lines_of(library).map(row => row.read(line => Candidate(row.key().1, line.pronunciation)))
  coverages = coverage.of_library(state, library)
  allowance = state.allowance(library, now)
  next = planner.next(candidates, coverages, library.needs, allowance)

  var reply = PromptReply {
    status: status_of(next),
    demanding_takes_left: allowance.left(),
    prompt: none,
  }

  if next is :record(choice) {
    (chosen, covered) = (candidates[choice.line_at], coverages[choice.style_at])
    reply.prompt = Prompt {
      line: lines.view_of(chosen.line_id, state.line(library, chosen.line_id)),
      pitch: covered.style.pitch,
      mood: covered.style.mood,
      is_demanding: allowance.is_demanding(library.needs, covered.style),
      adds: covered.missing(chosen.transitions),
    }
  }

  reply
}

table status_of(next: planner.Next) -> Str {
  :record(_)           => "record"
  :daily_limit_reached => "daily_limit_reached"
  :awaiting_review     => "awaiting_review"
  :complete            => "complete"
}
