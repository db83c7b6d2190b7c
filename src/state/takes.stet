// A library's stored takes, and how one is started.
part of state

// A take has its own copy of its line, which the producer may remove. `take` is a reserved word, so
// a variable that holds one is called `attempt`.
pub data Take {
  line_id: Text,
  line: Line,
  style: Style,
  performer_id: Text,
  is_demanding: Bool,
  started_at: Moment,
  review: Review? = none,
}

pub spec fn Take.has_usable(self, clip: Clip) -> Bool {
  @review is some(review) and review.makes_usable(clip, @line.pronunciation, @style)
}

// Its usable transitions, whether or not the library still needs its style.
pub fn Take.clips(self) -> List<Clip> {
  claim every clip: Clip { result.has(clip) == @has_usable(clip) }

  review = @review else return []
  review.clips(@line.pronunciation, @style)
}

const max_takes = 50_000

data TakeIndexes {
  demanding: store.Index<(Text, Moment)>,
  spans: store.Index<(Text, Int)>,
  styles: store.Index<(Text, Int, Text)>,
}

fn style_key_of(library_id: Str, style: Style) -> (Text, Int, Text) {
  (library_id, style.pitch.semitones_above_c0, style.mood.name)
}

TakeIndexes is store.Indexes<(Text, Text), Take> {
  fn add_keys(edit self, key: (Text, Text), attempt: Take) {
    @styles.add(style_key_of(key.0, attempt.style))
    if attempt.is_demanding { @demanding.add((attempt.performer_id, attempt.started_at)) }
    if span_key_of(key.0, attempt) is some(span_key) { @spans.add(span_key) }
  }
}

// ## Reading them

// Claims in other modules read a take by this, which shares no walk with the code.
pub spec fn State.stored_take(self, library: OpenLibrary, id: Text) -> Take? {
  @takes.row((library.id, id))
}

pub fn State.find_take(self, library: OpenLibrary, id: Str) -> Take {
  error.found(@takes.get((library.id, id)))
}

// Oldest first.
pub fn State.takes_of(self, library: OpenLibrary) -> store.Iter<(Text, Text), Take> {
  from self
  claim not result.has_started

  @takes.all().under(library.id)
}

// The ids of its takes in one style.
pub fn State.takes_in(self, library: OpenLibrary, style: Style) -> List<Text> {
  claim every id: Text {
    result.has(id) == (@stored_take(library, id)?.style == style)
  }

  @takes.all_with_key(it => it.styles, style_key_of(library.id, style)).keys().map(key => key.1)
}

// Unlike `find_take`, this doesn't copy the take.
pub fn State.clips_of(self, library: OpenLibrary, take_id: Str) -> List<Clip> {
  claim @stored_take(library, take_id) is some(attempt)
    and every clip: Clip { result.has(clip) == attempt.has_usable(clip) }

  @takes.read((library.id, take_id), attempt => attempt.clips())
    else panic("the id came from `takes_in`")
}

// No take is ever removed, so a library that's full stays so.
pub fn State.is_full(self, library: OpenLibrary) -> Bool {
  claim result == (@takes.count_under(library.id) >= 50_000)

  @takes.count_under(library.id) >= max_takes
}

// ## Starting one

// Whether this take would be started and saved, for a caller who may record.
pub spec fn State.accepts_take(
  self,
  library: OpenLibrary,
  line_id: Text,
  style: Style,
  now: Moment,
) -> Bool {
  @stored_line(library, line_id) is not none
    and library.needs.has(style)
    and @allowance(library, now).permits(library.needs, style)
    and @takes.count_under(library.id) < 50_000
}

pub fn State.start_take(
  edit self,
  library: OpenLibrary,
  id: Str,
  line_id: Str,
  style: Style,
  now: Moment,
) {
  // The rules would be kept by refusing every take, so this says that a valid one is accepted.
  spec today = (old self).allowance(library, now)
  claim succeeds
    == ((old self).stored_line(library, line_id) is not none
      and library.needs.has(style)
      and today.permits(library.needs, style))

  // The prompt is held to `accepts_take`, so that has to have every reason for a refusal. The quota
  // is left to the rules.
  claim (succeeds and (old @takes).count_under(library.id) < max_takes)
    == (old self).accepts_take(library, line_id, style, now)

  claim if succeeds {
    @stored_take(library, id) is some(started)
      and started.line_id == line_id
      and started.line == @stored_line(library, line_id)
      and started.style == style
      and started.review is none
  }

  line = @line(library, line_id)
  if not library.needs.has(style) {
    fail error.conflict("the library doesn't need that pitch and mood", code: "not_needed")
  }

  is_demanding = @check_limit(library, style, now)
  performer_id = library.performer_id
  attempt = Take { line_id, line, style, performer_id, is_demanding, started_at: now }
  @takes.insert((library.id, id), attempt)
}

fn keep_take_rules(before: State, after: State, edit tx: Tx) {
  takes_stand = after.takes.all_changes(before.takes, (_, old_take, new_take) => {
    was = old_take else return true
    new_take is some(edited) and edited == Take { ..was, review: edited.review }
  })

  kept_takes_stand = tx.keeps_rule("a take is never removed or rewritten", takes_stand)
  proved require kept_takes_stand

  takes_fit = after.takes.all_changes(
    before.takes,
    ((id, _), _, _) => after.takes.count_under(id) <= max_takes,
  )
  tx.guard_rule("the takes fit", takes_fit, message: "A library has at most 50,000 takes.")
}
