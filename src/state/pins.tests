import json

test "a pin is on a usable place" {
  var before = staffed()
  before.takes.insert(("voice", "first"), accepted_take())
  pin = pin_for_go()
  sad = json.decode<Needs>(`{"pitches":["C4"],"moods":["sad"]}`).styles()[0]
  expect who_may(before, state => state.pins.put(("voice", "first", 1), pin)).is_empty()
  expect who_may(before, state => state.pins.put(("voice", "nothing", 0), pin)).is_empty()
  for misfiled in [
    Pin { ..pin, style: sad },
    Pin { ..pin, transition: Transition { first: :n, second: :a } },
  ] {
    expect who_may(before, state => state.pins.put(("voice", "first", 0), misfiled)).is_empty()
  }

  before.pins.put(("voice", "first", 0), pin)
  rejected = with_review(Review { ..judged("a.wav", [(0, 200)]), revision: 2 })
  expect who_may(before, state => state.takes.put(("voice", "first"), rejected)).is_empty()
}

test "a new pin is its cut's only one, though two that are already stored stay" {
  var before = staffed()
  for id in ["first", "second", "third"] { before.takes.insert(("voice", id), accepted_take()) }
  pin = pin_for_go()
  before.pins.put(("voice", "first", 0), pin)
  expect who_may(before, state => state.pins.put(("voice", "third", 0), pin)).is_empty()

  before.pins.put(("voice", "second", 0), pin)
  expect is_allowed(before, "engineer", state => state.pins.remove(("voice", "first", 0)))
}
