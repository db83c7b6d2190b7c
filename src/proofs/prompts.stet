// Lemmas that carry the planner's claims, which are about lists, over to the stored rows.
part of prompts

proof fn gains_agree(state: State, library: OpenLibrary, candidate: Candidate, covered: Coverage) {
  require is_stored(candidate, state, library), covered.is_of(state, library)
  claim state.stored_line(library, candidate.line_id) is some(line)
    and covered.missing(candidate.transitions) == would_add(state, library, line, covered.style)
    and planner.gain_of(candidate, covered) == would_add(state, library, line, covered.style).size

  filter_is(candidate.transitions, transition => covered.status(transition) == :missing)
}

proof fn statuses_agree(
  state: State,
  library: OpenLibrary,
  candidates: [Candidate],
  coverages: [Coverage],
  hold: Hold,
  status: Status,
) {
  require are_all_lines(candidates, state, library)
  require every covered in coverages {
    covered.is_of(state, library) and library.needs.has(covered.style)
  }

  require every style: Style {
    if library.needs.has(style) {
      any covered in coverages { covered.style == style }
    }
  }

  claim planner.is_anything(candidates, coverages, hold, status)
    == needs_any(state, library, hold, status)
}

// Whether `next` is a prompt that adds as much for its length as this gain does, if it's any.
spec fn is_as_good(next: planner.Next, gain: Int, syllables: Int) -> Bool {
  gain == 0 or (next is :record(chosen) and gain * chosen.syllables <= chosen.gain * syllables)
}

proof fn best_of_stored(
  state: State,
  library: OpenLibrary,
  candidates: [Candidate],
  coverages: [Coverage],
  bounds: Bounds,
  next: planner.Next,
) {
  require are_all_lines(candidates, state, library)
  require every covered in coverages { covered.is_of(state, library) }
  require every style: Style {
    if library.needs.has(style) {
      any covered in coverages { covered.style == style }
    }
  }

  require every covered in coverages {
    every candidate in candidates {
      if bounds.is_open(covered.style) and not state.is_full(library) {
        is_as_good(next, planner.gain_of(candidate, covered), candidate.syllables)
      }
    }
  }

  claim every id: Text, style: Style {
    is_open = library.needs.has(style) and bounds.is_open(style)
    if is_open and not state.is_full(library) and state.stored_line(library, id) is some(line) {
      is_as_good(next, would_add(state, library, line, style).size, line.pronunciation.syllables)
    }
  }

  prove every covered in coverages {
    every candidate in candidates {
      state.stored_line(library, candidate.line_id) is some(line)
        and planner.gain_of(candidate, covered)
          == would_add(state, library, line, covered.style).size
    }
  } by {
    gains_agree(state, library, candidate, covered)
  }
}
