import tasks
import server/scenarios { kill }
import ./sent_reviews { SentReview, accepting, accepting_nothing, judging, timings_of }
import ./studio { Studio, calm_a3, calm_c4, hire, take_body, with_studio }

with scenarios

test "an engineer or the library's performer starts a take" {
  with_studio(calm_c4, it => {
    (path, body) = ("{it.library}/takes", take_body(it.add_line("가치"), "C4"))
    expect it.engineer.post(path, body).status() == 201
    expect it.performer.post(path, body).status() == 201
    expect it.producer.post(path, body).status() == 403
    expect hire("bo", "performer").client.post(path, body).status() == 404
    expect it.producer.get(path).int_at("items.size") == 2
  })
}

test "a take is of one of the library's lines, at a pitch and mood that it needs" {
  with_studio(calm_c4, it => {
    line = it.add_line("가치")
    expect it.start_take("nothing", "C4").status() == 404
    expect it.start_take(line, "D4").text_at("error") == "not_needed"
    expect it.start_take(line, "C4", "sad").text_at("error") == "not_needed"
  })
}

test "a take outlasts its line" {
  with_studio(calm_c4, it => {
    line = it.add_line("가치")
    take_id = it.start_take(line, "C4").text_at("id")
    _ = it.producer.delete("{it.library}/lines/{line}")
    expect it.engineer.get("{it.library}/takes/{take_id}").text_at("line.text") == "가치"
  })
}

// ## Reviews

test "only an engineer reviews a take, which waits until then" {
  with_studio(calm_c4, it => {
    take_id = it.start_take(it.add_line("가치"), "C4").text_at("id")
    for other in [it.producer, it.performer] {
      expect other.put(it.review_path(take_id), json.encode(accepting(0, 3))).status() == 403
    }

    waiting = "{it.library}/takes?awaiting_review=true"
    expect it.engineer.get(waiting).text_at("items.0.id") == take_id
    expect it.review(take_id, accepting(0, 3)).text_at("review.recording") == "a.wav"
    expect it.engineer.get(waiting).int_at("items.size") == 0
  })
}

test "a review has to fit its take" {
  with_studio(calm_c4, it => {
    take_id = it.start_take(it.add_line("가치"), "C4").text_at("id")
    for body in [
      accepting(0, 4),
      accepting(-1, 3),
      accepting(2, 1),
      accepting(0, 3, recording: " "),
    ] {
      expect it.review(take_id, body).status() == 400
    }

    expect it.engineer.put(it.review_path(take_id), `{}`).status() == 400
    expect it.review("nothing", accepting(0, 3)).status() == 404
  })
}

// ## Timings

const aligned: List<(Int, Int)> = [(100, 160), (160, 400), (420, 500), (500, 950)]

test "a take shows its timings as they were sent, until a review leaves them out" {
  with_studio(calm_a3, it => {
    take_id = it.start_take(it.add_line("가치"), "A3").text_at("id")
    review = accepting_value(each(0, 100), each(950, 1_000))
    expect it.review(take_id, review.timed(aligned)).status() == 200

    kill()
    scenarios.start([])
    shown = it.performer.get("{it.library}/takes/{take_id}")
    expect shown.json_at("review.parts.0.timings") == json.encode(timings_of(aligned))
    expect it.review(take_id, review).json_at("review") == json.encode(review.with_revision(2))

    with_null = `{"recording":"001.wav","parts":[{"verdict":"accepted",`
      + `"first_sound":0,"last_sound":3,"start_ms":0,"end_ms":950,"timings":null}]}`
    expect it.engineer.put(it.review_path(take_id), with_null).json_at("review")
      == json.encode(accepting_value(0, 950).with_revision(3))
  })
}

test "timings that don't fit are refused by their part's name, and change nothing" {
  with_studio(calm_a3, it => {
    take_id = it.start_take(it.add_line("가치"), "A3").text_at("id")
    (review, late) = (accepting_value(0, 1_000), accepting_value(101, 1_000))
    stored = it.review(take_id, review.timed(aligned)).body
    rejecting = judging("rejected", sounds: (0, 3), ms: (0, 1_000), recording: "001.wav")
    for body in [
      review.timed(aligned[..3]),
      review.timed([]),
      review.timed([(100, 160), (160, 400), (420, 500), (500, 950), (950, 960)]),
      review.timed([(100, 160), (150, 400), (420, 500), (500, 950)]),
      review.timed([(100, 160), (160, 160), (420, 500), (500, 950)]),
      review.timed([(100, 160), (160, 400), (420, 500), (500, 1_001)]),
      review.timed([(-1, 160), (160, 400), (420, 500), (500, 950)]),
      review.timed(aligned.reversed()),
      late.timed(aligned),
      rejecting.timed(aligned),
      rejecting.timed([]),
    ] {
      refusal = it.review(take_id, body)
      expect refusal.status() == 400 and refusal.text_at("field").starts_with("parts[0]")
      expect it.engineer.get("{it.library}/takes/{take_id}").body == stored
    }

    two_parts = accepting(0, 1).also_accepting(sounds: (2, 3), ms: (400, 1_000))
    expect it.review(take_id, two_parts.timed(aligned)).text_at("field") == "parts[1]"
    expect it.review(take_id, two_parts.timed(aligned[2..])).status() == 200
  })
}

test "overlaps are judged by the parts' times, and not by their timings" {
  with_studio(calm_a3, it => {
    (soup, value) = soup_and_value(it)
    expect it.review(value, accepting_value(0, 1_000).timed(aligned)).status() == 200
    expect it.review(soup, rejecting_soup(950, 2_000)).text_at("error") == "recording_overlap"
  })
}

// ## Revisions

const even: List<(Int, Int)> = [(0, 200), (200, 400), (400, 600), (600, 800)]

fn whole(verdict: Str) -> SentReview {
  judging(verdict, sounds: (0, 3), ms: (0, 800), recording: "a.wav")
}

fn expect_changed(reply: scenarios.Reply) {
  expect reply.status() == 409 and reply.text_at("error") == "review_changed"
}

fn shown_revision(it: Studio, take_id: Str) -> Int {
  it.engineer.get("{it.library}/takes/{take_id}").int_at("review.revision")
}

test "an aligner who sends back what it read doesn't undo a rejection that came since" {
  with_studio(calm_a3, it => {
    take_id = it.start_take(it.add_line("가치"), "A3").text_at("id")
    seen = json.decode_strict<SentReview>(it.review(take_id, whole("accepted")).json_at("review"))
    expect it.review(take_id, whole("rejected")).status() == 200

    expect_changed(it.review(take_id, seen.timed(even)))
    expect it.engineer.get("{it.library}/cuts").int_at("items.size") == 0
  })
}

test "a review replaces only the revision that it names, and a refusal changes nothing" {
  with_studio(calm_a3, it => {
    take_id = it.start_take(it.add_line("가치"), "A3").text_at("id")
    (first, with_timings) = (whole("accepted").with_revision(0), whole("accepted").timed(even))
    expect_changed(it.review(take_id, with_timings.with_revision(1)))
    expect it.review(take_id, first).int_at("review.revision") == 1
    expect_changed(it.review(take_id, first))
    expect it.review(take_id, whole("rejected")).int_at("review.revision") == 2
    for other in [1, 3, -1] {
      expect_changed(it.review(take_id, with_timings.with_revision(other)))
    }

    kill()
    scenarios.start([])
    expect shown_revision(it, take_id) == 2
    for list in ["index", "cuts"] {
      expect it.engineer.get("{it.library}/{list}").int_at("items.size") == 0
    }

    expect it.review(take_id, with_timings.with_revision(2)).int_at("review.revision") == 3
    cuts = it.engineer.get("{it.library}/cuts?transition={"ㄱ>ㅏ".percent_encode()}")
    expect cuts.int_at("items.0.start_ms") == 0 and cuts.int_at("items.0.end_ms") == 400
    expect it.engineer.get("{it.library}/cuts").int_at("items.size") == 3

    expect it.pin(take_id, 0).status() == 200 and shown_revision(it, take_id) == 3
    expect_changed(it.review(take_id, whole("rejected").with_revision(2)))
    expect it.engineer.get("{it.library}/cuts").json_at("items.0.is_pinned") == "true"

    unnamed = json.object()
      .put("recording", "a.wav")
      .put("parts", with_timings.parts)
      .put("revision", json.Tree.null)
    expect it.engineer.put(it.review_path(take_id), unnamed.finish()).int_at("review.revision") == 4
  })
}

test "of ten reviews that are sent at once with one revision, only one is stored" {
  with_studio(calm_a3, it => {
    take_id = it.start_take(it.add_line("가치"), "A3").text_at("id")
    (review, revision) = (whole("accepted").timed(even), each(0, 3))
    for _ in 0..revision { expect it.review(take_id, review).status() == 200 }

    replies = simulate(only: [], () => {
      tasks.map_index(10, _ => it.review(take_id, review.with_revision(revision)))
    })

    refusals = replies.filter(reply => reply.status() != 200)
    for refusal in refusals { expect_changed(refusal) }
    expect refusals.size == 9 and shown_revision(it, take_id) == revision + 1
  })
}

// ## Takes that share a recording

fn rejecting_soup(start_ms: Int, end_ms: Int, recording: Str = "001.wav") -> SentReview {
  judging("rejected", sounds: (0, 5), ms: (start_ms, end_ms), recording: recording)
}

fn accepting_value(start_ms: Int, end_ms: Int) -> SentReview {
  judging("accepted", sounds: (0, 3), ms: (start_ms, end_ms), recording: "001.wav")
}

// Starts a take of 궁물 and one of 가치, and returns their ids.
fn soup_and_value(it: Studio) -> (Text, Text) {
  soup = it.start_take(it.add_line("궁물"), "A3").text_at("id")
  (soup, it.start_take(it.add_line("가치"), "A3").text_at("id"))
}

test "audio that one take's review rejects can't be accepted in another's" {
  with_studio(calm_a3, it => {
    (soup, value) = soup_and_value(it)
    expect it.review(soup, rejecting_soup(100, 900)).status() == 200
    for body in [accepting_value(100, 700), accepting_value(899, 1_500)] {
      refusal = it.review(value, body)
      expect refusal.status() == 409 and refusal.text_at("error") == "recording_overlap"
      expect refusal.text_at("message").contains(soup)
    }

    waiting = it.engineer.get("{it.library}/takes?awaiting_review=true")
    expect waiting.int_at("items.size") == 1 and waiting.text_at("items.0.id") == value
    expect it.engineer.get("{it.library}/index").int_at("items.size") == 0

    expect it.review(value, accepting_value(900, 1_500)).status() == 200
    index = it.engineer.get("{it.library}/index")
    expect index.int_at("items.size") == 1 and index.int_at("items.0.transitions.size") == 3
    expect [0, 1, 2].map(at => index.text_at("items.0.transitions.{at}.transition"))
      == ["ㄱ>ㅏ", "ㅏ>ㅊ", "ㅊ>ㅣ"]
  })
}

test "rejected audio can't be accepted under another spelling of its recording's name" {
  with_studio(calm_a3, it => {
    line = it.add_line("가치")
    [first, second] = [0, 1].map(_ => it.start_take(line, "A3").text_at("id")) else panic("two")
    (whole_name, in_letters) = ("녹음.wav", "\u{1102}\u{1169}\u{11a8}\u{110b}\u{1173}\u{11b7}.wav")
    expect it.review(first, judging("rejected", (0, 3), (0, 800), whole_name)).status() == 200
    for name in [in_letters, "녹음.wav ", "\u{3000}{in_letters}\n"] {
      refusal = it.review(second, judging("accepted", (0, 3), (0, 800), name))
      expect refusal.status() == 409 and refusal.text_at("error") == "recording_overlap"
      expect refusal.text_at("message").contains(first)
    }

    // The studio opens the file by its name, so that's shown just as it was sent.
    for name in [in_letters, " 녹음.wav "] {
      expect it.review(second, judging("accepted", (0, 3), (800, 1_600), name)).status() == 200
      expect it.engineer.get("{it.library}/takes/{second}").text_at("review.recording") == name
      for list in ["index", "cuts"] {
        expect it.engineer.get("{it.library}/{list}").text_at("items.0.recording") == name
      }

      expect it.review(first, judging("rejected", (0, 3), (0, 801), whole_name)).status() == 409
    }
  })
}

test "a review holds its times, in one recording of one library, until it's replaced" {
  with_studio(calm_a3, it => {
    (soup, value) = soup_and_value(it)
    expect it.review(soup, rejecting_soup(100, 900)).status() == 200
    expect it.review(value, accepting_value(900, 1_500)).status() == 200
    expect it.review(soup, rejecting_soup(200, 900)).status() == 200
    expect it.review(soup, accepting_nothing).status() == 200
    expect it.review(value, accepting_value(100, 700)).status() == 200

    kill()
    scenarios.start([])
    expect it.review(soup, rejecting_soup(100, 900)).status() == 409
    expect it.engineer.get("{it.library}/takes/{soup}").int_at("review.parts.size") == 0
    for name in [
      "002.wav",
      "001.WAV",
      "./001.wav",
      "001 .wav",
      "\u{feff}001.wav",
      "001.wa",
      "001.wav\u{0}",
    ] {
      expect it.review(soup, rejecting_soup(100, 900, recording: name)).status() == 200
    }

    second = it.with_another_library(calm_a3)
    expect second.review(soup_and_value(second).1, accepting_value(100, 700)).status() == 200
  })
}

test "of clashing reviews that are sent at once, only one is stored" {
  with_studio(calm_a3, it => {
    line = it.add_line("가치")
    take_ids = [0, 1, 2].map(_ => it.start_take(line, "A3").text_at("id"))
    statuses = simulate(only: [], () => {
      tasks.map_index(3, at => it.review(take_ids[at], accepting_value(at, 700)).status())
    })

    expect statuses.sorted() == [200, 409, 409]
    expect it.engineer.get("{it.library}/index").int_at("items.size") == 1
  })
}
