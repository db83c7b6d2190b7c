// What the tests in state/ share. Those break each rule on purpose. The routes never do, so nothing
// else would notice if a rule were weakened or removed.

import json

fn library_for(performer_id: Str) -> Library {
  needs = json.decode<Needs>(`{"pitches":["C4"],"moods":["calm"],"demanding":{"pitches":["C4"]}}`)
  Library { name: "Voice", performer_id, needs }
}

// A studio with a library, and one person in each role, whose id is the role's name.
pub fn staffed() -> State {
  var state = State {}
  for role in Role.all { state.set_roles(role.name, [role]) }
  state.add_library("voice", library_for("performer"))
  state
}

// One of its libraries, as the engineer sees it.
pub fn opened(state: State, library_id: Str) -> OpenLibrary {
  state.library(state.writer(saved_state.fake_tx("engineer", Moment.epoch(), 0)), library_id)
}

// Returns whether the rules let `user_id` make this edit.
fn is_allowed(before: State, user_id: Str, make_edit: fn(edit State)) -> Bool {
  role = if user_id == "admin" { admin_role } else { 0 }
  var after = copy before, tx = saved_state.fake_tx(user_id, Moment.epoch(), role)
  make_edit(edit after)
  saved_state.run_rules(before, after, edit tx)
  tx.broken_rule is none
}

// Everyone whom the rules let make this edit.
fn who_may(before: State, make_edit: fn(edit State)) -> List<Text> {
  everyone: List<Text> = ["admin", "producer", "engineer", "performer", "stranger", ""]
  everyone.filter(user_id => is_allowed(before, user_id, make_edit))
}

fn short_line() -> Line {
  Line { text: "가", pronunciation: pronunciation.parse("가") }
}

fn demanding_take() -> Take {
  Take {
    line_id: "1",
    line: short_line(),
    style: library_for("performer").needs.styles()[0],
    performer_id: "performer",
    is_demanding: true,
    started_at: Moment.epoch(),
  }
}

// The performer has made one demanding take today.
fn after_one_take(limit: Size) -> State {
  var state = staffed()
  state.set_limit("performer", DailyLimit { demanding_takes: limit })
  state.takes.insert(("voice", "first"), demanding_take())
  state
}

fn may_add(before: State, added: [Take]) -> Bool {
  is_allowed(before, "engineer", state => {
    for id, attempt in added { state.takes.insert(("voice", "{id}"), attempt) }
  })
}

// Each part has one sound, and lies between a pair of these times.
fn judged(recording: Str, times: [(Int, Int)]) -> Review {
  var parts = List<Part>()
  for at, (start_ms, end_ms) in times {
    parts.push(Part { verdict: :rejected, first_sound: at, last_sound: at, start_ms, end_ms })
  }

  Review { recording, parts }
}

fn with_review(take review: Review) -> Take { Take { ..demanding_take(), review } }

fn accepted_take() -> Take {
  part = Part { verdict: :accepted, first_sound: 0, last_sound: 1, start_ms: 0, end_ms: 200 }
  with_review(Review { recording: "a.wav", parts: [part] })
}

fn pin_for_go() -> Pin {
  Pin { style: demanding_take().style, transition: Transition { first: :g, second: :a } }
}
