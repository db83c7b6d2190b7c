import json
import tasks
import server/scenarios { kill }
import ../sent_reviews { SentReview, judging }
import ../studio { Studio, calm_a3, with_studio }

// ## Revisions, on the server

const even: List<(Int, Int)> = [(0, 200), (200, 400), (400, 600), (600, 800)]

fn whole(verdict: Str) -> SentReview {
  judging(verdict, sounds: (0, 3), ms: (0, 800), recording: "a.wav")
}

fn expect_changed(reply: scenarios.Reply) {
  expect reply.status() == 409 and reply.text_at("error") == "review_changed"
}

fn shown_revision(it: Studio, take_id: Str) -> Int {
  it.engineer.get("{it.library}/takes/{take_id}").int_at("review.revision")
}

test "an aligner who sends back what it read doesn't undo a rejection that came since"
    with scenarios {
  with_studio(calm_a3, it => {
    take_id = it.start_take(it.add_line("가치"), "A3").text_at("id")
    seen = json.decode_strict<SentReview>(it.review(take_id, whole("accepted")).json_at("review"))
    expect it.review(take_id, whole("rejected")).status() == 200

    expect_changed(it.review(take_id, seen.timed(even)))
    expect it.engineer.get("{it.library}/cuts").int_at("items.size") == 0
  })
}

test "a review replaces only the revision that it names, and a refusal changes nothing"
    with scenarios {
  with_studio(calm_a3, it => {
    take_id = it.start_take(it.add_line("가치"), "A3").text_at("id")
    (first, with_timings) = (whole("accepted").with_revision(0), whole("accepted").timed(even))
    expect_changed(it.review(take_id, with_timings.with_revision(1)))
    expect it.review(take_id, first).int_at("review.revision") == 1
    expect_changed(it.review(take_id, first))
    expect it.review(take_id, whole("rejected")).int_at("review.revision") == 2
    for other in [1, 3, -1] {
      expect_changed(it.review(take_id, with_timings.with_revision(other)))
    }

    kill()
    scenarios.start([])
    expect shown_revision(it, take_id) == 2
    for list in ["index", "cuts"] {
      expect it.engineer.get("{it.library}/{list}").int_at("items.size") == 0
    }

    expect it.review(take_id, with_timings.with_revision(2)).int_at("review.revision") == 3
    cuts = it.engineer.get("{it.library}/cuts?transition={"ㄱ>ㅏ".percent_encode()}")
    expect cuts.int_at("items.0.start_ms") == 0 and cuts.int_at("items.0.end_ms") == 400
    expect it.engineer.get("{it.library}/cuts").int_at("items.size") == 3

    expect it.pin(take_id, 0).status() == 200 and shown_revision(it, take_id) == 3
    expect_changed(it.review(take_id, whole("rejected").with_revision(2)))
    expect it.engineer.get("{it.library}/cuts").json_at("items.0.is_pinned") == "true"

    unnamed = json.object()
      .put("recording", "a.wav")
      .put("parts", with_timings.parts)
      .put("revision", json.Tree.null)
    expect it.engineer.put(it.review_path(take_id), unnamed.finish()).int_at("review.revision") == 4
  })
}

test "of ten reviews that are sent at once with one revision, only one is stored" with scenarios {
  with_studio(calm_a3, it => {
    take_id = it.start_take(it.add_line("가치"), "A3").text_at("id")
    (review, revision) = (whole("accepted").timed(even), each(0, 3))
    for _ in 0..revision { expect it.review(take_id, review).status() == 200 }

    replies = simulate(only: [], () => {
      tasks.map_index(10, _ => it.review(take_id, review.with_revision(revision)))
    })

    refusals = replies.filter(reply => reply.status() != 200)
    for refusal in refusals { expect_changed(refusal) }
    expect refusals.size == 9 and shown_revision(it, take_id) == revision + 1
  })
}

test "a wrong revision is refused first, then a sound past the end, and then an overlap"
    with scenarios {
  with_studio(calm_a3, it => {
    line = it.add_line("가치")
    expect it.review(it.start_take(line, "A3").text_at("id"), whole("accepted")).status() == 200

    second = it.start_take(line, "A3").text_at("id")
    too_long = judging("accepted", sounds: (0, 4), ms: (0, 800), recording: "a.wav")
    for (review, status, code) in [
      (too_long.with_revision(1), 409, "review_changed"),
      (too_long.with_revision(0), 400, "bad_part"),
      (whole("accepted").with_revision(0), 409, "recording_overlap"),
    ] {
      refusal = it.review(second, review)
      expect refusal.status() == status and refusal.text_at("error") == code
    }
  })
}

// ## The rule

test "a review is the revision after the one that it replaces, and is never removed" {
  key = ("voice", "first")
  (stored, sent) = (each(0..=2), each(0..=4))
  var before = staffed()
  before.takes.insert(key, at_revision(stored, "old.wav"))
  edited = at_revision(sent, "new.wav")
  expect is_allowed(before, "engineer", state => state.takes.put(key, edited))
    == (sent == stored + 1 or (sent == 0 and stored == 0))
}

// At 0, it has no review.
fn at_revision(number: Int, recording: Str) -> Take {
  review = review.Revision.of(number).map(revision => Review { recording, parts: [], revision })
  Take { ..demanding_take(), review }
}
