// These tests break each rule in `State.rules` on purpose. The routes never do, so nothing else
// would notice if a rule were weakened or removed.

import json

fn library_for(performer_id: Str) -> Library {
  needs = json.decode<Needs>(`{"pitches":["C4"],"moods":["calm"]}`)
  Library { name: "Voice", performer_id, needs }
}

// A studio with a library, and one person in each role, whose id is the role's name.
fn staffed() -> State {
  var state = State {}
  for role in Role.all { state.set_roles(role.name, [role]) }
  state.add_library("voice", library_for("performer"))
  state
}

// Returns whether the rules let `user_id` make this edit.
fn is_allowed(before: State, user_id: Str, make_edit: fn(edit State)) -> Bool {
  role = if user_id == "admin" { admin_role } else { 0 }
  var after = copy before, tx = saved_state.fake_tx(user_id, Moment.epoch(), role)
  make_edit(edit after)
  saved_state.run_rules(before, after, edit tx)
  tx.broken_rule is none
}

// Everyone whom the rules let make this edit.
fn who_may(before: State, make_edit: fn(edit State)) -> List<Text> {
  everyone: List<Text> = ["admin", "producer", "engineer", "performer", "stranger", ""]
  everyone.filter(user_id => is_allowed(before, user_id, make_edit))
}

test "only the admin gives roles" {
  expect who_may(staffed(), state => state.set_roles("stranger", [:producer])) == ["admin"]
}

test "only a producer plans a library" {
  library = library_for("performer")
  expect who_may(staffed(), state => state.add_library("second", library)) == ["producer"]
}

test "a library keeps its performer" {
  library = library_for("stranger")
  expect who_may(staffed(), state => state.libraries.put("voice", library)).is_empty()
  expect who_may(staffed(), state => state.libraries.remove("voice")).is_empty()
}

fn short_line() -> Line {
  Line { text: "가", pronunciation: pronunciation.parse("가") }
}

test "only a producer supplies lines" {
  line = short_line()
  expect who_may(staffed(), state => state.lines.insert(("voice", "1"), line)) == ["producer"]
}

test "a library has at most 10,000 lines" {
  (line, count) = (short_line(), each(10_000, 10_001))
  fits = is_allowed(staffed(), "producer", state => {
    for id in 0..count { state.lines.insert(("voice", "{id}"), line) }
  })

  expect fits == (count == 10_000)
}

test "only the performer sets their limit" {
  limit = DailyLimit { demanding_takes: 9 }
  expect who_may(staffed(), state => state.set_limit("performer", limit)) == ["performer"]
}
