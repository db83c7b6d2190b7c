// Lemmas that carry the planner's claims, which are about lists, over to the stored rows.
part of prompts

proof fn gains_agree(state: State, library: OpenLibrary, candidate: Candidate, covered: Coverage) {
  require is_stored(candidate, state, library), covered.is_of(state, library)
  claim state.stored_line(library, candidate.line_id) is some(line)
    and covered.missing(candidate.transitions) == would_add(state, library, line, covered.style)
    and planner.gain_of(candidate, covered) == would_add(state, library, line, covered.style).size

  filter_is(candidate.transitions, transition => covered.status(transition) == :missing)
}

proof fn statuses_agree(
  state: State,
  library: OpenLibrary,
  candidates: [Candidate],
  coverages: [Coverage],
  hold: Hold,
  status: Status,
) {
  require are_all_lines(candidates, state, library)
  require every covered in coverages {
    covered.is_of(state, library) and library.needs.has(covered.style)
  }

  require every style: Style {
    if library.needs.has(style) {
      any covered in coverages { covered.style == style }
    }
  }

  claim planner.is_anything(candidates, coverages, hold, status)
    == needs_any(state, library, hold, status)
}
