// The stored data, and the rules that every change to it has to follow. The tables are private, so
// routes get their rows through state/access.stet.
part state/access
part state/libraries
part state/limits
part state/lines
part state/overlaps
part state/pins
part state/privacy

import error
import server/http
import server/saved_state { Tx }
import server/store
import ./daily_limit { Allowance, DailyLimit, Day }
import ./index
import ./pronunciation { Pronunciation }
import ./review { Clip, NewReview, Review, Span }
import ./sounds { Transition }
import ./styles { Mood, Needs, Style }

// A take has its own copy of its line, which the producer may remove. `take` is a reserved word, so
// a variable that holds one is called `attempt`.
pub data Take {
  line_id: Text,
  line: Line,
  style: Style,
  performer_id: Text,
  is_demanding: Bool,
  started_at: Moment,
  review: Review? = none,
}

// Its usable transitions, whether or not the library still needs its style.
pub fn Take.clips(self) -> List<Clip> {
  claim every clip: Clip { result.has(clip) == index.is_usable_in(self, clip) }

  review = @review else return []
  review.clips(@line.pronunciation, @style)
}

// That of its review, or 0 if it has none.
fn Take.revision(self) -> Int { @review?.revision else 0 }

const max_takes = 50_000

data TakeIndexes {
  demanding: store.Index<(Text, Moment)>,
  spans: store.Index<(Text, Int)>,
  styles: store.Index<(Text, Int, Text)>,
}

fn style_key_of(library_id: Str, style: Style) -> (Text, Int, Text) {
  (library_id, style.pitch.semitones_above_c0, style.mood.name)
}

TakeIndexes is store.Indexes<(Text, Text), Take> {
  fn add_keys(edit self, key: (Text, Text), attempt: Take) {
    @styles.add(style_key_of(key.0, attempt.style))
    if attempt.is_demanding { @demanding.add((attempt.performer_id, attempt.started_at)) }
    if span_key_of(key.0, attempt) is some(span_key) { @spans.add(span_key) }
  }
}

pub type State {
  roles: store.Table<Text, List<Role>> = store.Table(),  // by person
  libraries: store.Table<Text, Library, store.InMemory, LibraryIndexes> = store.Table(),
  lines: store.Table<(Text, Text), Line> = store.Table(),  // by library and id
  limits: store.Table<Text, DailyLimit> = store.Table(),   // by performer
  takes: store.Table<(Text, Text), Take, store.InMemory, TakeIndexes> = store.Table(),
  pins: store.Table<PinKey, Pin, store.InMemory, PinIndexes> = store.Table(),
}

pub State is store.Tables

pub const database = saved_state.Database<State>.new()

pub State is saved_state.Stored {
  keeps_members = true

  // This runs after every change, whichever route made it. If a rule is broken, nothing is saved.
  // Where one has a `proved require`, it's also proved that no route breaks it.
  fn rules(before: State, after: State, edit tx: Tx) {
    State { takes, pins, .. } = after

    keep_access_rules(before, after, edit tx)
    keep_library_rules(before, after, edit tx)
    keep_line_rules(before, after, edit tx)
    keep_limit_rules(before, after, edit tx)

    takes_stand = takes.all_changes(before.takes, (_, old_take, new_take) => {
      was = old_take else return true
      new_take is some(edited) and edited == Take { ..was, review: edited.review }
    })

    kept_takes_stand = tx.keeps_rule("a take is never removed or rewritten", takes_stand)
    proved require kept_takes_stand

    // So a revision never comes twice, and one that's still current hasn't been replaced.
    in_turn = takes.all_changes(before.takes, (_, old_take, new_take) => {
      (was, now) = (old_take?.review, new_take?.review)
      was == now or (now?.revision else 0) - 1 == (was?.revision else 0)
    })

    kept_in_turn = tx.keeps_rule("a review is the revision after the one that it replaces", in_turn)
    proved require kept_in_turn

    // Reviews that were stored before this rule may overlap, so it's about those that change.
    one_verdict = takes.all_changes(before.takes, ((library_id, id), _, new_take) => {
      review = new_take?.review else return true
      after.overlapping_take(library_id, id, review) is none
    })

    kept_one_verdict = tx.keeps_rule("no two takes have a verdict on the same audio", one_verdict)
    proved require kept_one_verdict

    takes_fit =
      takes.all_changes(before.takes, ((id, _), _, _) => takes.count_under(id) <= max_takes)
    tx.guard_rule("the takes fit", takes_fit, message: "A library has at most 50,000 takes.")

    // A new pin could break this, and so could a new review.
    pins_usable = pins.all_changes(before.pins, (key, _, new_pin) => {
      new_pin is none or not after.stale_pins(key.0, key.1).has(key)
    })
      and takes.all_changes(before.takes, ((library_id, id), old_take, _) => {
        old_take is none or after.stale_pins(library_id, id).is_empty()
      })

    kept_pins_usable = tx.keeps_rule("a pin is on a usable place", pins_usable)
    proved require kept_pins_usable

    // A unique index would refuse to open old pins whose moods have since become one.
    one_pin = pins.all_changes(before.pins, (key, _, new_pin) => {
      pin = new_pin else return true
      after.pins_like(key.0, pin).all(other => other == key)
    })

    kept_one_pin = tx.keeps_rule("a new pin is its cut's only one", one_pin)
    proved require kept_one_pin
  }
}

// ## Changing rows

// Whether this take would be started and saved, for a caller who may record.
pub spec fn State.accepts_take(
  self,
  library: OpenLibrary,
  line_id: Text,
  style: Style,
  now: Moment,
) -> Bool {
  @stored_line(library, line_id) is not none
    and library.needs.has(style)
    and @allowance(library, now).permits(library.needs, style)
    and @takes.count_under(library.id) < 50_000
}

pub fn State.start_take(
  edit self,
  library: OpenLibrary,
  id: Str,
  line_id: Str,
  style: Style,
  now: Moment,
) {
  // The rules would be kept by refusing every take, so this says that a valid one is accepted.
  spec today = (old self).allowance(library, now)
  claim succeeds
    == ((old self).stored_line(library, line_id) is not none
      and library.needs.has(style)
      and today.permits(library.needs, style))

  // The prompt is held to `accepts_take`, so that has to have every reason for a refusal. The quota
  // is left to the rules.
  claim (succeeds and (old @takes).count_under(library.id) < max_takes)
    == (old self).accepts_take(library, line_id, style, now)

  claim if succeeds {
    @stored_take(library, id) is some(started)
      and started.line_id == line_id
      and started.line == @stored_line(library, line_id)
      and started.style == style
      and started.review is none
  }

  line = @line(library, line_id)
  if not library.needs.has(style) {
    fail error.conflict("the library doesn't need that pitch and mood", code: "not_needed")
  }

  is_demanding = @check_limit(library, style, now)
  performer_id = library.performer_id
  attempt = Take { line_id, line, style, performer_id, is_demanding, started_at: now }
  @takes.insert((library.id, id), attempt)
}

// This replaces any earlier review, and removes the pins that it leaves unusable.
pub fn State.set_review(edit self, library: OpenLibrary, take_id: Str, sent: NewReview) {
  spec current = (old self).stored_take(library, take_id)?.review?.revision else 0
  spec verdicts = Review { recording: sent.recording, parts: sent.parts }
  claim succeeds
    == ((old self).stored_take(library, take_id) is some(judged)
      and (sent.revision else current) == current
      and not (old self).is_judged_elsewhere(library.id, take_id, verdicts)
      and every part in sent.parts { part.last_sound < judged.line.pronunciation.sounds.size })
  claim if succeeds {
    @stored_take(library, take_id)?.review is some(stored)
      and stored.recording == sent.recording
      and stored.parts == sent.parts
      and stored.revision == current + 1
  }

  // Nobody's verdict is lost to a sender who says that they had read another.
  claim if sent.revision is some(seen) and seen != current { identical(self, old self) }
  claim @takes.differs_only_at(old @takes, (library.id, take_id))

  // A pin stays unless it's in this take and the new review leaves its place unusable.
  claim every key: PinKey {
    was = (old @pins).row(key)
    is_lost = succeeds
      and key.0 == library.id
      and key.1 == take_id
      and was is some(pin)
      and @stored_take(library, take_id) is some(judged)
      and not pin.fits(judged, key.2)
    @pins.row(key) == if is_lost { none } else { was }
  }

  var attempt = @find_take(library, take_id)
  if sent.revision is some(seen) and seen != attempt.revision() {
    fail error.conflict("that isn't the review's current revision", code: "review_changed")
  }

  review = Review { recording: sent.recording, parts: sent.parts, revision: attempt.revision() + 1 }
  error.check(
    review.fits(attempt.line.pronunciation),
    "a part goes past the line's last sound",
    code: "bad_part",
  )

  if @overlapping_take(library.id, take_id, review) is some(other_id) {
    reason =
      error.any_text("take {other_id} has a verdict on some of those times in that recording")
    fail error.conflict(reason, code: "recording_overlap")
  }

  attempt.review = review
  @takes.put((library.id, take_id), attempt)
  @remove_pins(@stale_pins(library.id, take_id))
}
