test "a new line has no final that moves to the next syllable, but a stored one is still recorded" {
  line = Line {
    text: "국어",
    pronunciation: Pronunciation.read("국어") else panic("it's still read"),
  }

  var before = staffed()
  expect who_may(before, state => state.lines.insert(("voice", "1"), line)).is_empty()

  before.lines.insert(("voice", "1"), line)
  before.set_limit("performer", DailyLimit { demanding_takes: 1 })
  expect may_add(before, [Take { ..demanding_take(), line }])
  expect is_allowed(before, "producer", state => state.lines.remove(("voice", "1")))
}

test "a library has at most 10,000 lines" {
  (line, count) = (short_line(), each(10_000, 10_001))
  fits = is_allowed(staffed(), "producer", state => {
    for id in 0..count { state.lines.insert(("voice", "{id}"), line) }
  })

  expect fits == (count == 10_000)
}
