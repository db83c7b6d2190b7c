// These tests break each rule in `State.rules` on purpose. The routes never do, so nothing else
// would notice if a rule were weakened or removed.

import json
import ./review { Part, Revision }

fn library_for(performer_id: Str) -> Library {
  needs = json.decode<Needs>(`{"pitches":["C4"],"moods":["calm"],"demanding":{"pitches":["C4"]}}`)
  Library { name: "Voice", performer_id, needs }
}

// A studio with a library, and one person in each role, whose id is the role's name.
pub fn staffed() -> State {
  var state = State {}
  for role in Role.all { state.set_roles(role.name, [role]) }
  state.add_library("voice", library_for("performer"))
  state
}

// One of its libraries, as the engineer sees it.
pub fn opened(state: State, library_id: Str) -> OpenLibrary {
  state.library(state.writer(saved_state.fake_tx("engineer", Moment.epoch(), 0)), library_id)
}

// Returns whether the rules let `user_id` make this edit.
fn is_allowed(before: State, user_id: Str, make_edit: fn(edit State)) -> Bool {
  role = if user_id == "admin" { admin_role } else { 0 }
  var after = copy before, tx = saved_state.fake_tx(user_id, Moment.epoch(), role)
  make_edit(edit after)
  saved_state.run_rules(before, after, edit tx)
  tx.broken_rule is none
}

// Everyone whom the rules let make this edit.
fn who_may(before: State, make_edit: fn(edit State)) -> List<Text> {
  everyone: List<Text> = ["admin", "producer", "engineer", "performer", "stranger", ""]
  everyone.filter(user_id => is_allowed(before, user_id, make_edit))
}

fn short_line() -> Line {
  Line { text: "가", pronunciation: pronunciation.parse("가") }
}

fn demanding_take() -> Take {
  Take {
    line_id: "1",
    line: short_line(),
    style: library_for("performer").needs.styles()[0],
    performer_id: "performer",
    is_demanding: true,
    started_at: Moment.epoch(),
  }
}

// The performer has made one demanding take today.
fn after_one_take(limit: Size) -> State {
  var state = staffed()
  state.set_limit("performer", DailyLimit { demanding_takes: limit })
  state.takes.insert(("voice", "first"), demanding_take())
  state
}

fn may_add(before: State, added: [Take]) -> Bool {
  is_allowed(before, "engineer", state => {
    for id, attempt in added { state.takes.insert(("voice", "{id}"), attempt) }
  })
}

test "a review is the revision after the one that it replaces, and is never removed" {
  key = ("voice", "first")
  (stored, sent) = (each(0..=2), each(0..=4))
  var before = staffed()
  before.takes.insert(key, at_revision(stored, "old.wav"))
  edited = at_revision(sent, "new.wav")
  expect is_allowed(before, "engineer", state => state.takes.put(key, edited))
    == (sent == stored + 1 or (sent == 0 and stored == 0))
}

// At 0, it has no review.
fn at_revision(number: Int, recording: Str) -> Take {
  review = Revision.of(number).map(revision => Review { recording, parts: [], revision })
  Take { ..demanding_take(), review }
}

// ## Pins

fn accepted_take() -> Take {
  part = Part { verdict: :accepted, first_sound: 0, last_sound: 1, start_ms: 0, end_ms: 200 }
  with_review(Review { recording: "a.wav", parts: [part] })
}

fn pin_for_go() -> Pin {
  Pin { style: demanding_take().style, transition: Transition { first: :g, second: :a } }
}

test "a pin is on a usable place" {
  var before = staffed()
  before.takes.insert(("voice", "first"), accepted_take())
  pin = pin_for_go()
  sad = json.decode<Needs>(`{"pitches":["C4"],"moods":["sad"]}`).styles()[0]
  expect who_may(before, state => state.pins.put(("voice", "first", 1), pin)).is_empty()
  expect who_may(before, state => state.pins.put(("voice", "nothing", 0), pin)).is_empty()
  for misfiled in [
    Pin { ..pin, style: sad },
    Pin { ..pin, transition: Transition { first: :n, second: :a } },
  ] {
    expect who_may(before, state => state.pins.put(("voice", "first", 0), misfiled)).is_empty()
  }

  before.pins.put(("voice", "first", 0), pin)
  rejected = with_review(Review { ..judged("a.wav", [(0, 200)]), revision: 2 })
  expect who_may(before, state => state.takes.put(("voice", "first"), rejected)).is_empty()
}

test "a new pin is its cut's only one, though two that are already stored stay" {
  var before = staffed()
  for id in ["first", "second", "third"] { before.takes.insert(("voice", id), accepted_take()) }
  pin = pin_for_go()
  before.pins.put(("voice", "first", 0), pin)
  expect who_may(before, state => state.pins.put(("voice", "third", 0), pin)).is_empty()

  before.pins.put(("voice", "second", 0), pin)
  expect is_allowed(before, "engineer", state => state.pins.remove(("voice", "first", 0)))
}

// ## Takes that share a recording

// Each part has one sound, and lies between a pair of these times.
fn judged(recording: Str, times: [(Int, Int)]) -> Review {
  var parts = List<Part>()
  for at, (start_ms, end_ms) in times {
    parts.push(Part { verdict: :rejected, first_sound: at, last_sound: at, start_ms, end_ms })
  }

  Review { recording, parts }
}

fn with_review(take review: Review) -> Take { Take { ..demanding_take(), review } }

fn as_sent(review: Review) -> NewReview {
  NewReview { recording: review.recording, parts: review.parts }
}

test "no two takes have a verdict on the same audio" {
  var before = after_one_take(limit: 9)
  before.takes.insert(("voice", "other"), with_review(judged("a.wav", [(100, 200), (300, 400)])))
  (start_ms, end_ms) = (each(199, 200), each(300, 301))
  attempt = with_review(judged("a.wav", [(start_ms, end_ms)]))

  is_apart = start_ms == 200 and end_ms == 300
  expect is_allowed(before, "engineer", state => state.takes.put(("voice", "first"), attempt))
    == is_apart
  expect may_add(before, [attempt]) == is_apart
}

test "an overlap that's already stored stays, until one of its takes is reviewed again" {
  (long, short) = (judged("a.wav", [(0, 9_000)]), judged("a.wav", [(100, 200)]))
  var state = after_one_take(limit: 9)
  state.takes.insert(("voice", "long"), with_review(long))
  state.takes.insert(("voice", "short"), with_review(short))
  library = opened(state, "voice")

  elsewhere = with_review(judged("a.wav", [(9_000, 9_100)]))
  expect is_allowed(state, "engineer", after => after.takes.put(("voice", "first"), elsewhere))
  expect state.overlapping_take("voice", "first", judged("a.wav", [(8_000, 8_100)])) == "long"
  expect state.set_review(library, "short", as_sent(short)) fails error.Error { status: 409, .. }

  state.set_review(library, "long", as_sent(judged("a.wav", [(200, 9_000)])))
  state.set_review(library, "short", as_sent(short))
}

// Within a millisecond of a power of 16, up to the latest time that a part can have.
type Power = Int where 0 <= it <= 14
type Nudge = Int where -1 <= it <= 1
data Edge { power: Power, nudge: Nudge }

data Placed {
  in_other_library: Bool,
  in_other_recording: Bool,
  is_respelled: Bool,
  edges: [Edge; 4],
}

fn Placed.library_id(self) -> Text {
  if @in_other_library { "voice 2" } else { "voice" }
}

fn Placed.review(self) -> Review {
  times = Set.of(@edges.map(edge => 16.pow(edge.power) + edge.nudge))
    .keys()
    .filter(ms => Size.of(ms) is not none)
    .sorted()
  pairs = List.filled_by(times.size / 2, at => (times[2 * at], times[2 * at + 1]))
  name = if @in_other_recording { "é.wav2" } else { "é.wav" }
  judged(if @is_respelled { " {name.replace("é", "e\u{301}")}\t" } else { name }, pairs)
}

// These reviews are stored unchecked, as old ones were.
test "the search for an overlap agrees with a scan" (takes: [Placed; 6]) {
  var state = State {}
  for id, placed in takes {
    state.takes.insert((placed.library_id(), "{id}"), with_review(placed.review()))
  }

  for id, placed in takes {
    var clashing = List<Text>()
    for other_id, other in takes {
      is_near = other_id != id
        and other.in_other_library == placed.in_other_library
        and other.in_other_recording == placed.in_other_recording
      shares_time = placed.review().parts.any(ours => {
        other.review().parts
          .any(theirs => max(ours.start_ms, theirs.start_ms) < min(ours.end_ms, theirs.end_ms))
      })

      if is_near and shares_time { clashing.push("{other_id}") }
    }

    found = state.overlapping_take(placed.library_id(), "{id}", placed.review())
    expect if found is some(other_id) { clashing.has(other_id) } else { clashing.is_empty() }
  }
}
