fn as_sent(review: Review) -> NewReview {
  NewReview { recording: review.recording, parts: review.parts }
}

test "no two takes have a verdict on the same audio" {
  var before = after_one_take(limit: 9)
  before.takes.insert(("voice", "other"), with_review(judged("a.wav", [(100, 200), (300, 400)])))
  (start_ms, end_ms) = (each(199, 200), each(300, 301))
  attempt = with_review(judged("a.wav", [(start_ms, end_ms)]))

  is_apart = start_ms == 200 and end_ms == 300
  expect is_allowed(before, "engineer", state => state.takes.put(("voice", "first"), attempt))
    == is_apart
  expect may_add(before, [attempt]) == is_apart
}

test "an overlap that's already stored stays, until one of its takes is reviewed again" {
  (long, short) = (judged("a.wav", [(0, 9_000)]), judged("a.wav", [(100, 200)]))
  var state = after_one_take(limit: 9)
  state.takes.insert(("voice", "long"), with_review(long))
  state.takes.insert(("voice", "short"), with_review(short))
  library = opened(state, "voice")

  elsewhere = with_review(judged("a.wav", [(9_000, 9_100)]))
  expect is_allowed(state, "engineer", after => after.takes.put(("voice", "first"), elsewhere))
  expect state.overlapping_take("voice", "first", judged("a.wav", [(8_000, 8_100)])) == "long"
  expect state.set_review(library, "short", as_sent(short)) fails error.Error { status: 409, .. }

  state.set_review(library, "long", as_sent(judged("a.wav", [(200, 9_000)])))
  state.set_review(library, "short", as_sent(short))
}

// Within a millisecond of a power of 16, up to the latest time that a part can have.
type Power = Int where 0 <= it <= 14
type Nudge = Int where -1 <= it <= 1
data Edge { power: Power, nudge: Nudge }

data Placed {
  in_other_library: Bool,
  in_other_recording: Bool,
  is_respelled: Bool,
  edges: [Edge; 4],
}

fn Placed.library_id(self) -> Text {
  if @in_other_library { "voice 2" } else { "voice" }
}

fn Placed.review(self) -> Review {
  times = Set.of(@edges.map(edge => 16.pow(edge.power) + edge.nudge))
    .keys()
    .filter(ms => Size.of(ms) is not none)
    .sorted()
  pairs = List.filled_by(times.size / 2, at => (times[2 * at], times[2 * at + 1]))
  name = if @in_other_recording { "é.wav2" } else { "é.wav" }
  judged(if @is_respelled { " {name.replace("é", "e\u{301}")}\t" } else { name }, pairs)
}

// These reviews are stored unchecked, as old ones were.
test "the search for an overlap agrees with a scan" (takes: [Placed; 6]) {
  var state = State {}
  for id, placed in takes {
    state.takes.insert((placed.library_id(), "{id}"), with_review(placed.review()))
  }

  for id, placed in takes {
    var clashing = List<Text>()
    for other_id, other in takes {
      is_near = other_id != id
        and other.in_other_library == placed.in_other_library
        and other.in_other_recording == placed.in_other_recording
      shares_time = placed.review().parts.any(ours => {
        other.review().parts
          .any(theirs => max(ours.start_ms, theirs.start_ms) < min(ours.end_ms, theirs.end_ms))
      })

      if is_near and shares_time { clashing.push("{other_id}") }
    }

    found = state.overlapping_take(placed.library_id(), "{id}", placed.review())
    expect if found is some(other_id) { clashing.has(other_id) } else { clashing.is_empty() }
  }
}
