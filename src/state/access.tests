import json

test "only the admin gives roles" {
  expect who_may(staffed(), state => state.set_roles("stranger", [:producer])) == ["admin"]
}

test "only a producer plans a library" {
  library = library_for("performer")
  expect who_may(staffed(), state => state.add_library("second", library)) == ["producer"]
}

test "only a producer supplies lines" {
  line = short_line()
  expect who_may(staffed(), state => state.lines.insert(("voice", "1"), line)) == ["producer"]
}

test "only the performer sets their limit" {
  limit = DailyLimit { demanding_takes: 9 }
  expect who_may(staffed(), state => state.set_limit("performer", limit)) == ["performer"]
}

fn easy_needs() -> Needs { json.decode<Needs>(`{"pitches":["C4"],"moods":["calm"]}`) }

test "only an engineer or its performer starts a take" {
  attempt = demanding_take()
  var before = after_one_take(limit: 2)
  before.set_roles("stranger", [:performer])
  expect who_may(before, state => state.takes.insert(("voice", "1"), attempt))
    == ["engineer", "performer"]

  before.set_roles("performer", [])
  before.libraries.put("voice", Library { ..library_for("performer"), needs: easy_needs() })
  easy = Take { ..attempt, is_demanding: false }
  expect who_may(before, state => state.takes.insert(("voice", "1"), easy)) == ["engineer"]
}

test "only an engineer reviews a take" {
  reviewed = Take { ..demanding_take(), review: Review { parts: [] } }
  expect who_may(after_one_take(limit: 1), state => state.takes.put(("voice", "first"), reviewed))
    == ["engineer"]
}

test "only an engineer pins or unpins" {
  key: PinKey = ("voice", "first", 0)
  pin = pin_for_go()
  var before = staffed()
  before.takes.insert(("voice", "first"), accepted_take())
  expect who_may(before, state => state.pins.put(key, pin)) == ["engineer"]

  before.pins.put(key, pin)
  expect who_may(before, state => state.pins.remove(key)) == ["engineer"]
}
