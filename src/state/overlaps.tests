import tasks
import server/scenarios { kill }
import ../sent_reviews { SentReview, accepting_nothing, judging }
import ../studio { Studio, calm_a3, with_studio }

// ## On the server

fn rejecting_soup(start_ms: Int, end_ms: Int, recording: Str = "001.wav") -> SentReview {
  judging("rejected", sounds: (0, 5), ms: (start_ms, end_ms), recording: recording)
}

fn accepting_value(start_ms: Int, end_ms: Int) -> SentReview {
  judging("accepted", sounds: (0, 3), ms: (start_ms, end_ms), recording: "001.wav")
}

// Starts a take of 궁물 and one of 가치, and returns their ids.
fn soup_and_value(it: Studio) -> (Text, Text) {
  soup = it.start_take(it.add_line("궁물"), "A3").text_at("id")
  (soup, it.start_take(it.add_line("가치"), "A3").text_at("id"))
}

test "audio that one take's review rejects can't be accepted in another's" with scenarios {
  with_studio(calm_a3, it => {
    (soup, value) = soup_and_value(it)
    expect it.review(soup, rejecting_soup(100, 900)).status() == 200
    for body in [accepting_value(100, 700), accepting_value(899, 1_500)] {
      refusal = it.review(value, body)
      expect refusal.status() == 409 and refusal.text_at("error") == "recording_overlap"
      expect refusal.text_at("message").contains(soup)
    }

    waiting = it.engineer.get("{it.library}/takes?awaiting_review=true")
    expect waiting.int_at("items.size") == 1 and waiting.text_at("items.0.id") == value
    expect it.engineer.get("{it.library}/index").int_at("items.size") == 0

    expect it.review(value, accepting_value(900, 1_500)).status() == 200
    index = it.engineer.get("{it.library}/index")
    expect index.int_at("items.size") == 1 and index.int_at("items.0.transitions.size") == 3
    expect [0, 1, 2].map(at => index.text_at("items.0.transitions.{at}.transition"))
      == ["ㄱ>ㅏ", "ㅏ>ㅊ", "ㅊ>ㅣ"]
  })
}

test "rejected audio can't be accepted under another spelling of its recording's name"
    with scenarios {
  with_studio(calm_a3, it => {
    line = it.add_line("가치")
    [first, second] = [0, 1].map(_ => it.start_take(line, "A3").text_at("id")) else panic("two")
    (whole_name, in_letters) = ("녹음.wav", "\u{1102}\u{1169}\u{11a8}\u{110b}\u{1173}\u{11b7}.wav")
    expect it.review(first, judging("rejected", (0, 3), (0, 800), whole_name)).status() == 200
    for name in [in_letters, "녹음.wav ", "\u{3000}{in_letters}\n"] {
      refusal = it.review(second, judging("accepted", (0, 3), (0, 800), name))
      expect refusal.status() == 409 and refusal.text_at("error") == "recording_overlap"
      expect refusal.text_at("message").contains(first)
    }

    // The studio opens the file by its name, so that's shown just as it was sent.
    for name in [in_letters, " 녹음.wav "] {
      expect it.review(second, judging("accepted", (0, 3), (800, 1_600), name)).status() == 200
      expect it.engineer.get("{it.library}/takes/{second}").text_at("review.recording") == name
      for list in ["index", "cuts"] {
        expect it.engineer.get("{it.library}/{list}").text_at("items.0.recording") == name
      }

      expect it.review(first, judging("rejected", (0, 3), (0, 801), whole_name)).status() == 409
    }
  })
}

test "a review holds its times, in one recording of one library, until it's replaced"
    with scenarios {
  with_studio(calm_a3, it => {
    (soup, value) = soup_and_value(it)
    expect it.review(soup, rejecting_soup(100, 900)).status() == 200
    expect it.review(value, accepting_value(900, 1_500)).status() == 200
    expect it.review(soup, rejecting_soup(200, 900)).status() == 200
    expect it.review(soup, accepting_nothing).status() == 200
    expect it.review(value, accepting_value(100, 700)).status() == 200

    kill()
    scenarios.start([])
    expect it.review(soup, rejecting_soup(100, 900)).status() == 409
    expect it.engineer.get("{it.library}/takes/{soup}").int_at("review.parts.size") == 0
    for name in [
      "002.wav",
      "001.WAV",
      "./001.wav",
      "001 .wav",
      "\u{feff}001.wav",
      "001.wa",
      "001.wav\u{0}",
    ] {
      expect it.review(soup, rejecting_soup(100, 900, recording: name)).status() == 200
    }

    second = it.with_another_library(calm_a3)
    expect second.review(soup_and_value(second).1, accepting_value(100, 700)).status() == 200
  })
}

test "of clashing reviews that are sent at once, only one is stored" with scenarios {
  with_studio(calm_a3, it => {
    line = it.add_line("가치")
    take_ids = [0, 1, 2].map(_ => it.start_take(line, "A3").text_at("id"))
    statuses = simulate(only: [], () => {
      tasks.map_index(3, at => it.review(take_ids[at], accepting_value(at, 700)).status())
    })

    expect statuses.sorted() == [200, 409, 409]
    expect it.engineer.get("{it.library}/index").int_at("items.size") == 1
  })
}

test "overlaps are judged by the parts' times, and not by their timings" with scenarios {
  with_studio(calm_a3, it => {
    (soup, value) = soup_and_value(it)
    timings = [(100, 160), (160, 400), (420, 500), (500, 950)]
    expect it.review(value, accepting_value(0, 1_000).timed(timings)).status() == 200
    expect it.review(soup, rejecting_soup(950, 2_000)).text_at("error") == "recording_overlap"
  })
}

// ## The rule and the search

fn as_sent(review: Review) -> NewReview {
  NewReview { recording: review.recording, parts: review.parts }
}

test "no two takes have a verdict on the same audio" {
  var before = after_one_take(limit: 9)
  before.takes.insert(("voice", "other"), with_review(judged("a.wav", [(100, 200), (300, 400)])))
  (start_ms, end_ms) = (each(199, 200), each(300, 301))
  attempt = with_review(judged("a.wav", [(start_ms, end_ms)]))

  is_apart = start_ms == 200 and end_ms == 300
  expect is_allowed(before, "engineer", state => state.takes.put(("voice", "first"), attempt))
    == is_apart
  expect may_add(before, [attempt]) == is_apart
}

test "an overlap that's already stored stays, until one of its takes is reviewed again" {
  (long, short) = (judged("a.wav", [(0, 9_000)]), judged("a.wav", [(100, 200)]))
  var state = after_one_take(limit: 9)
  state.takes.insert(("voice", "long"), with_review(long))
  state.takes.insert(("voice", "short"), with_review(short))
  library = opened(state, "voice")

  elsewhere = with_review(judged("a.wav", [(9_000, 9_100)]))
  expect is_allowed(state, "engineer", after => after.takes.put(("voice", "first"), elsewhere))
  expect state.overlapping_take("voice", "first", judged("a.wav", [(8_000, 8_100)])) == "long"
  expect state.set_review(library, "short", as_sent(short)) fails error.Error { status: 409, .. }

  state.set_review(library, "long", as_sent(judged("a.wav", [(200, 9_000)])))
  state.set_review(library, "short", as_sent(short))
}

// Within a millisecond of a power of 16, up to the latest time that a part can have.
type Power = Int where 0 <= it <= 14
type Nudge = Int where -1 <= it <= 1
data Edge { power: Power, nudge: Nudge }

data Placed {
  in_other_library: Bool,
  in_other_recording: Bool,
  is_respelled: Bool,
  edges: [Edge; 4],
}

fn Placed.library_id(self) -> Text {
  if @in_other_library { "voice 2" } else { "voice" }
}

fn Placed.review(self) -> Review {
  times = Set.of(@edges.map(edge => 16.pow(edge.power) + edge.nudge))
    .keys()
    .filter(ms => Size.of(ms) is not none)
    .sorted()
  pairs = List.filled_by(times.size / 2, at => (times[2 * at], times[2 * at + 1]))
  name = if @in_other_recording { "é.wav2" } else { "é.wav" }
  judged(if @is_respelled { " {name.replace("é", "e\u{301}")}\t" } else { name }, pairs)
}

// These reviews are stored unchecked, as old ones were.
test "the search for an overlap agrees with a scan" (takes: [Placed; 6]) {
  var state = State {}
  for id, placed in takes {
    state.takes.insert((placed.library_id(), "{id}"), with_review(placed.review()))
  }

  for id, placed in takes {
    var clashing = List<Text>()
    for other_id, other in takes {
      is_near = other_id != id
        and other.in_other_library == placed.in_other_library
        and other.in_other_recording == placed.in_other_recording
      shares_time = placed.review().parts.any(ours => {
        other.review().parts
          .any(theirs => max(ours.start_ms, theirs.start_ms) < min(ours.end_ms, theirs.end_ms))
      })

      if is_near and shares_time { clashing.push("{other_id}") }
    }

    found = state.overlapping_take(placed.library_id(), "{id}", placed.review())
    expect if found is some(other_id) { clashing.has(other_id) } else { clashing.is_empty() }
  }
}
