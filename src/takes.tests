import tasks
import server/scenarios { kill, move_clock }
import ./studio {
  Studio, accepting, accepting_nothing, calm_c4, hard_c5, hire, new_library, take_body, with_studio,
}

with scenarios

test "an engineer or the library's performer starts a take" {
  with_studio(calm_c4, it => {
    (path, body) = ("{it.library}/takes", take_body(it.add_line("가치"), "C4"))
    expect it.engineer.post(path, body).status() == 201
    expect it.performer.post(path, body).status() == 201
    expect it.producer.post(path, body).status() == 403
    expect hire("bo", "performer").client.post(path, body).status() == 404
    expect it.producer.get(path).int_at("items.size") == 2
  })
}

test "a take is of one of the library's lines, at a pitch and mood that it needs" {
  with_studio(calm_c4, it => {
    line = it.add_line("가치")
    expect it.start_take("nothing", "C4").status() == 404
    expect it.start_take(line, "D4").text_at("error") == "not_needed"
    expect it.start_take(line, "C4", "sad").text_at("error") == "not_needed"
  })
}

test "a take outlasts its line" {
  with_studio(calm_c4, it => {
    line = it.add_line("가치")
    take_id = it.start_take(line, "C4").text_at("id")
    _ = it.producer.delete("{it.library}/lines/{line}")
    expect it.engineer.get("{it.library}/takes/{take_id}").text_at("line.text") == "가치"
  })
}

// ## Reviews

test "only an engineer reviews a take, which waits until then" {
  with_studio(calm_c4, it => {
    take_id = it.start_take(it.add_line("가치"), "C4").text_at("id")
    for other in [it.producer, it.performer] {
      expect other.put("{it.library}/takes/{take_id}/review", accepting(0, 3)).status() == 403
    }

    waiting = "{it.library}/takes?awaiting_review=true"
    expect it.engineer.get(waiting).text_at("items.0.id") == take_id
    expect it.review(take_id, accepting(0, 3)).text_at("review.recording") == "a.wav"
    expect it.engineer.get(waiting).int_at("items.size") == 0
  })
}

test "a review has to fit its take" {
  with_studio(calm_c4, it => {
    take_id = it.start_take(it.add_line("가치"), "C4").text_at("id")
    for body in [
      accepting(0, 4),
      accepting(-1, 3),
      accepting(2, 1),
      accepting(0, 3, recording: " "),
      "\{}",
    ] {
      expect it.review(take_id, body).status() == 400
    }

    expect it.review("nothing", accepting(0, 3)).status() == 404
  })
}

// ## The daily limit

test "a rejected take still counts toward the limit" {
  with_studio(hard_c5, it => {
    line = it.add_line("가치")
    it.set_limit(1)
    expect it.review(it.start_take(line, "C5").text_at("id"), accepting_nothing).status() == 200
    expect it.start_take(line, "C5").status() == 409
  })
}

test "demanding takes stop at the limit, even after a restart, and easy ones go on" {
  with_studio(hard_c5, it => {
    line = it.add_line("가치")
    expect it.start_take(line, "C5").text_at("error") == "daily_limit_reached"

    it.set_limit(2)
    expect ["C4", "C5", "C5", "C5", "C4"].map(pitch => it.start_take(line, pitch).status())
      == [201, 201, 201, 409, 201]

    kill()
    scenarios.start([])
    expect it.start_take(line, "C5").status() == 409

    it.set_limit(1)  // This is below what they've already done.
    expect ["C5", "C4"].map(pitch => it.start_take(line, pitch).status()) == [409, 201]
  })
}

test "one limit covers all of a performer's libraries, and nobody else's" {
  with_studio(hard_c5, it => {
    second_id = new_library(it.producer, it.performer_id, hard_c5).text_at("id")
    second = Studio { ..it, library: "/libraries/{second_id}" }
    other = Studio("other", hard_c5)
    it.set_limit(1)
    other.set_limit(1)
    expect [it, second, other].map(each => each.start_take(each.add_line("가"), "C5").status())
      == [201, 409, 201]
  })
}

test "what a performer finds demanding counts, whatever the producer says" {
  with_studio(calm_c4, it => {
    limit = `{"demanding_takes":1,"demanding":{"moods":["Calm"]}}`
    _ = it.performer.put("/performers/{it.performer_id}/limit", limit)
    line = it.add_line("가치")
    expect it.start_take(line, "C4").json_at("is_demanding") == "true"
    expect it.start_take(line, "C4").status() == 409
  })
}

test "a performer who lowers their limit keeps their marks and their zone" {
  with_studio(calm_c4, it => {
    path = "/performers/{it.performer_id}/limit"
    limit = `{"demanding_takes":1,"time_zone":"America/New_York","demanding":{"moods":["calm"]}}`
    expect it.performer.put(path, limit).status() == 200

    it.set_limit(0)
    expect it.start_take(it.add_line("가치"), "C4").status() == 409
    expect it.performer.get(path).text_at("time_zone") == "America/New_York"
  })
}

test "a producer who adds a mood keeps the library's marks" {
  with_studio(hard_c5, it => {
    needs = `{"pitches":["C5","C4"],"moods":["calm","sad"]}`
    expect it.producer.put("{it.library}/needs", needs).status() == 200

    line = it.add_line("가치")
    expect it.prompt().text_at("prompt.pitch") == "C4"
    expect it.start_take(line, "C5", "sad").status() == 409
  })
}

// A scene begins just after 18:00 in Seoul, which is 04:00 in New York.
test "the count starts again at midnight in the performer's latest zone" {
  with_studio(hard_c5, it => {
    line = it.add_line("가치")
    it.set_limit(1)
    expect it.start_take(line, "C5").status() == 201
    move_clock(5h + 50m)
    expect it.start_take(line, "C5").status() == 409
    move_clock(10m)
    expect it.start_take(line, "C5").status() == 201

    in_new_york = `{"demanding_takes":2,"time_zone":"America/New_York"}`
    _ = it.performer.put("/performers/{it.performer_id}/limit", in_new_york)
    move_clock(13h)
    expect it.start_take(line, "C5").status() == 409
    move_clock(1h)
    expect it.start_take(line, "C5").status() == 201
  })
}

test "takes that are started at once don't get past the limit" {
  with_studio(hard_c5, it => {
    line = it.add_line("가치")
    it.set_limit(2)
    statuses = simulate(only: [], () => tasks.map_index(4, _ => it.start_take(line, "C5").status()))
    expect statuses.sorted() == [201, 201, 409, 409]
  })
}
