// A library's stored lines.
part of state

pub type LineText = Text
  where not it.is_blank() and it.char_count() <= 400, "must have 1 to 400 characters"

pub data Line { text: LineText, pronunciation: Pronunciation }

const max_lines = 10_000

// Claims in other modules read a line by this, which shares no walk with the code.
pub spec fn State.stored_line(self, library: OpenLibrary, id: Text) -> Line? {
  @lines.row((library.id, id))
}

pub fn State.line(self, library: OpenLibrary, id: Str) -> Line {
  error.found(@lines.get((library.id, id)))
}

// Oldest first.
pub fn State.lines_of(self, library: OpenLibrary) -> store.Iter<(Text, Text), Line> {
  from self
  claim not result.has_started

  @lines.all().under(library.id)
}

pub fn State.add_line(edit self, library: OpenLibrary, id: Str, take line: Line) {
  @lines.insert((library.id, id), line)
}

pub fn State.remove_line(edit self, library: OpenLibrary, id: Str) {
  @lines.remove((library.id, id))
}

fn keep_line_rules(before: State, after: State, edit tx: Tx) {
  // Lines that were stored before this rule may break it, and so may the takes of those.
  as_spoken = after.lines.all_new_values(
    before.lines,
    line => line.pronunciation,
    spoken => spoken.carried_final() is none,
  )
  tx.guard_rule("a new line has no final that moves to the next syllable", as_spoken)

  lines_fit = after.lines.all_changes(
    before.lines,
    ((library_id, _), _, _) => after.lines.count_under(library_id) <= max_lines,
  )
  tx.guard_rule("the lines fit", lines_fit, message: "A library has at most 10,000 lines.")
}
