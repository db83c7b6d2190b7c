// The prompt. Reading it saves nothing, so it's never out of date, and it uses up none of the
// performer's limit.
part proofs/prompts

import json { Json }
import server/http { Request, SignedIn }
import ./coverage { Coverage, Status, stored_status }
import ./holds { Hold, no_hold }
import ./lines { LineView }
import ./moods { Mood }
import ./planner { Bounds, Candidate }
import ./queries
import ./sounds { Transition }
import ./state { database, Line, OpenLibrary, State }
import ./styles { Pitch, Style }

pub fn add_routes(edit router: http.Router<Text>) {
  queries.read(edit router, "GET /libraries/:id/prompt", show)
}

data Prompt { line: LineView, pitch: Pitch, mood: Mood, is_demanding: Bool, adds: List<Transition> }
data PromptReply is Json { status: Text, demanding_takes_left: Int, prompt: Prompt? }

fn show(caller: SignedIn<Text>, request: Request, id: Str, hold: Hold) -> PromptReply {
  now = Clock.now()
  database.read(request, state => {
    library = state.library(state.viewer(caller), id)
    hold.check_needed(library.needs)
    reply_for(state, library, hold, now)
  })
}

// The missing transitions that recording `line` in `style` would add.
spec fn would_add(state: State, library: OpenLibrary, line: Line, style: Style) -> [Transition] {
  line.pronunciation.transitions()
    .filter(transition => stored_status(state, library, style, transition) == :missing)
}

// Whether a transition in one of the library's lines has this status, in a style that it needs and
// that's within the hold.
spec fn needs_any(state: State, library: OpenLibrary, hold: Hold, status: Status) -> Bool {
  any id: Text, style: Style, transition: Transition {
    state.stored_line(library, id) is some(line)
      and line.pronunciation.has(transition)
      and library.needs.has(style)
      and hold.allows(style)
      and stored_status(state, library, style, transition) == status
  }
}

// Whether anything that the library needs isn't usable yet, whatever is held.
spec fn has_gap(state: State, library: OpenLibrary) -> Bool {
  needs_any(state, library, no_hold, :missing)
    or needs_any(state, library, no_hold, :awaiting_review)
}

// These claims are about the stored rows and the reply, so they cover all that lies between.
fn reply_for(state: State, library: OpenLibrary, hold: Hold, now: Moment) -> PromptReply {
  // The prompt names one of the library's lines, a style that it needs, and just what they'd add.
  claim succeeds
    and if result.prompt is some(prompt) {
      style = Style { pitch: prompt.pitch, mood: prompt.mood }
      state.stored_line(library, prompt.line.id) is some(line)
        and prompt.line == lines.view_of(prompt.line.id, line)
        and library.needs.has(style)
        and prompt.adds == would_add(state, library, line, style)
        and not prompt.adds.is_empty()
    }

  // It's never for another pitch or mood than the one that's held.
  claim succeeds
    and if result.prompt is some(prompt) {
      (hold.pitch else prompt.pitch) == prompt.pitch and (hold.mood else prompt.mood) == prompt.mood
    }

  // Nobody is prompted for a take that would then be refused.
  claim succeeds
    and if result.prompt is some(prompt) {
      style = Style { pitch: prompt.pitch, mood: prompt.mood }
      state.accepts_take(library, prompt.line.id, style, now)
    }

  // It's demanding only while the performer has takes left.
  claim succeeds and result.demanding_takes_left == state.allowance(library, now).left()
  claim succeeds
    and if result.prompt is some(prompt) {
      style = Style { pitch: prompt.pitch, mood: prompt.mood }
      prompt.is_demanding == state.allowance(library, now).is_demanding(library.needs, style)
        and (result.demanding_takes_left > 0 or not prompt.is_demanding)
    }

  // Nothing demanding is asked of someone who can't lower their limit.
  claim succeeds and (state.can_set_limit(library.performer_id) or result.demanding_takes_left == 0)

  // If anything within the hold and the limit would add something, there's a prompt that's at least
  // as good, unless the library is full.
  claim succeeds and every id: Text, style: Style {
    allowed = Bounds { hold, allowance: state.allowance(library, now), needs: library.needs }
    is_open = library.needs.has(style) and allowed.is_open(style)
    if is_open and not state.is_full(library) and state.stored_line(library, id) is some(line) {
      gain = would_add(state, library, line, style).size
      gain == 0
        or (result.prompt is some(prompt)
          and gain * prompt.line.syllables <= prompt.adds.size * line.pronunciation.syllables)
    }
  }

  claim succeeds
    and result.status
      == if result.prompt is not none {
        "record"
      } else if state.is_full(library) and needs_any(state, library, no_hold, :missing) {
        "library_full"
      } else if needs_any(state, library, hold, :missing) {
        "daily_limit_reached"
      } else if needs_any(state, library, hold, :awaiting_review) {
        "awaiting_review"
      } else if has_gap(state, library) {
        "hold_complete"
      } else {
        "complete"
      }

  candidates = candidates_of(state, library)
  coverages = coverage.of_library(state, library)

  prove every covered in coverages {
    every candidate in candidates {
      state.stored_line(library, candidate.line_id) is some(line)
        and covered.missing(candidate.transitions) == would_add(state, library, line, covered.style)
        and planner.gain_of(candidate, covered)
          == would_add(state, library, line, covered.style).size
    }
  } by {
    gains_agree(state, library, candidate, covered)
  }

  // The status rests on what's missing and on what's waiting, within the hold and in all.
  proof statuses_agree(state, library, candidates, coverages, hold, :missing)
  proof statuses_agree(state, library, candidates, coverages, hold, :awaiting_review)
  proof statuses_agree(state, library, candidates, coverages, no_hold, :missing)
  proof statuses_agree(state, library, candidates, coverages, no_hold, :awaiting_review)

  allowance = state.allowance(library, now)
  bounds = Bounds { hold, allowance, needs: library.needs }
  next = planner.next(candidates, coverages, bounds, state.is_full(library))

  proof best_of_stored(state, library, candidates, coverages, bounds, next)

  var reply = PromptReply {
    status: status_of(next),
    demanding_takes_left: allowance.left(),
    prompt: none,
  }

  if next is :record(choice) {
    (chosen, covered) = (candidates[choice.line_at], coverages[choice.style_at])
    reply.prompt = Prompt {
      line: lines.view_of(chosen.line_id, state.line(library, chosen.line_id)),
      pitch: covered.style.pitch,
      mood: covered.style.mood,
      is_demanding: allowance.is_demanding(library.needs, covered.style),
      adds: covered.missing(chosen.transitions),
    }
  }

  reply
}

spec fn is_stored(candidate: Candidate, state: State, library: OpenLibrary) -> Bool {
  state.stored_line(library, candidate.line_id) is some(line)
    and candidate.syllables == line.pronunciation.syllables
    and candidate.transitions == line.pronunciation.transitions()
}

spec fn are_all_lines(candidates: [Candidate], state: State, library: OpenLibrary) -> Bool {
  candidates.all(candidate => is_stored(candidate, state, library)) and every id: Text {
    if state.stored_line(library, id) is not none {
      any candidate in candidates { candidate.line_id == id }
    }
  }
}

// Oldest first, which settles a tie between lines.
fn candidates_of(state: State, library: OpenLibrary) -> List<Candidate> {
  claim are_all_lines(result, state, library)
  claim every at in 1..result.size { result[at - 1].line_id < result[at].line_id }

  var candidates = List<Candidate>()
  for row in state.lines_of(library) {
    invariant every candidate in candidates { is_stored(candidate, state, library) }
    invariant every id: Text {
      is_read = _rest.rows_left().get((library.id, id)) is none
      if is_read and state.stored_line(library, id) is not none {
        any candidate in candidates { candidate.line_id == id }
      }
    }

    invariant every at in 1..candidates.size { candidates[at - 1].line_id < candidates[at].line_id }
    invariant every id: Text {
      if _rest.rows_left().get((library.id, id)) is not none and candidates.last() is some(last) {
        last.line_id < id
      }
    }

    candidates.push(row.read(line => Candidate(row.key().1, line.pronunciation)))
  }

  candidates
}

table status_of(next: planner.Next) -> Str {
  :record(_)           => "record"
  :library_full        => "library_full"
  :daily_limit_reached => "daily_limit_reached"
  :awaiting_review     => "awaiting_review"
  :hold_complete       => "hold_complete"
  :complete            => "complete"
}
