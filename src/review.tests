import server/scenarios { kill }
import ./sent_reviews { SentReview, accepting, judging, timings_of }
import ./studio { calm_a3, with_studio }

// Each sound lasts 100 ms.
fn part_of(verdict: Verdict, first: Size, last: Size) -> Part {
  Part {
    verdict,
    first_sound: first,
    last_sound: last,
    start_ms: first * 100,
    end_ms: (last + 1) * 100,
  }
}

test "parts can't share a sound or an instant" {
  expect Parts.of([part_of(:accepted, 0, 2), Part { ..part_of(:rejected, 2, 3), start_ms: 300 }])
    is none
  expect Parts.of([part_of(:accepted, 0, 1), Part { ..part_of(:rejected, 2, 3), start_ms: 199 }])
    is none
}

test "a recording's name has at most 1,000 bytes" with scenarios {
  with_studio(calm_a3, it => {
    take_id = it.start_take(it.add_line("가치"), "A3").text_at("id")
    for (letter, most) in [("a", 1_000), ("가", 333)] {
      expect it.review(take_id, accepting(0, 3, letter.repeat(most))).status() == 200
      refusal = it.review(take_id, accepting(0, 3, letter.repeat(most + 1)))
      expect refusal.status() == 400 and refusal.text_at("field") == "recording"
    }
  })
}

// ## Timings

const aligned: List<(Int, Int)> = [(100, 160), (160, 400), (420, 500), (500, 950)]

fn accepting_all(start_ms: Int, end_ms: Int) -> SentReview {
  judging("accepted", sounds: (0, 3), ms: (start_ms, end_ms), recording: "001.wav")
}

test "a take shows its timings as they were sent, until a review leaves them out" with scenarios {
  with_studio(calm_a3, it => {
    take_id = it.start_take(it.add_line("가치"), "A3").text_at("id")
    review = accepting_all(each(0, 100), each(950, 1_000))
    expect it.review(take_id, review.timed(aligned)).status() == 200

    kill()
    scenarios.start([])
    shown = it.performer.get("{it.library}/takes/{take_id}")
    expect shown.json_at("review.parts.0.timings") == json.encode(timings_of(aligned))
    expect it.review(take_id, review).json_at("review") == json.encode(review.with_revision(2))

    with_null = `{"recording":"001.wav","parts":[{"verdict":"accepted",`
      + `"first_sound":0,"last_sound":3,"start_ms":0,"end_ms":950,"timings":null}]}`
    expect it.engineer.put(it.review_path(take_id), with_null).json_at("review")
      == json.encode(accepting_all(0, 950).with_revision(3))
  })
}

test "timings that don't fit are refused by their part's name, and change nothing" with scenarios {
  with_studio(calm_a3, it => {
    take_id = it.start_take(it.add_line("가치"), "A3").text_at("id")
    (review, late) = (accepting_all(0, 1_000), accepting_all(101, 1_000))
    stored = it.review(take_id, review.timed(aligned)).body
    cuts = it.engineer.get("{it.library}/cuts").body
    rejecting = judging("rejected", sounds: (0, 3), ms: (0, 1_000), recording: "001.wav")
    for body in [
      review.timed(aligned[..3]),
      review.timed([]),
      review.timed([(100, 160), (160, 400), (420, 500), (500, 950), (950, 960)]),
      review.timed([(100, 160), (150, 400), (420, 500), (500, 950)]),
      review.timed([(100, 160), (160, 160), (420, 500), (500, 950)]),
      review.timed([(100, 160), (160, 400), (420, 500), (500, 1_001)]),
      review.timed([(-1, 160), (160, 400), (420, 500), (500, 950)]),
      review.timed(aligned.reversed()),
      late.timed(aligned),
      rejecting.timed(aligned),
      rejecting.timed([]),
    ] {
      refusal = it.review(take_id, body)
      expect refusal.status() == 400 and refusal.text_at("field").starts_with("parts[0]")
      expect it.engineer.get("{it.library}/takes/{take_id}").body == stored
      expect it.engineer.get("{it.library}/cuts").body == cuts
    }

    two_parts = accepting(0, 1).also_accepting(sounds: (2, 3), ms: (400, 1_000))
    expect it.review(take_id, two_parts.timed(aligned)).text_at("field") == "parts[1]"
    expect it.review(take_id, two_parts.timed(aligned[2..])).status() == 200
  })
}
