test "a library has at most 50,000 takes, which can still be reviewed, and which fill no other" {
  attempt = demanding_take()
  var before = after_one_take(limit: 60_000)
  before.add_library("voice 2", library_for("performer"))
  for id in 2..=49_999 { before.takes.insert(("voice", "earlier {id}"), attempt) }
  expect may_add(before, [attempt])

  before.takes.insert(("voice", "last"), attempt)
  expect not may_add(before, [attempt])
  expect before.allowance_of("performer", Moment.epoch()).left() == 10_000  // So that isn't why.

  reviewed = Take { ..attempt, review: Review { parts: [] } }
  expect is_allowed(before, "engineer", state => state.takes.put(("voice", "last"), reviewed))
  expect is_allowed(before, "engineer", state => state.takes.insert(("voice 2", "1"), attempt))
}

test "a take is never removed or rewritten" {
  before = after_one_take(limit: 2)
  key = ("voice", "first")
  easier = Take { ..demanding_take(), is_demanding: false }
  expect who_may(before, state => state.takes.remove(key)).is_empty()
  expect who_may(before, state => state.takes.put(key, easier)).is_empty()
}
