import server/scenarios
import ./sent_reviews { accepting }
import ./studio { calm_c4, hire, take_body, with_studio }

with scenarios

test "an engineer or the library's performer starts a take" {
  with_studio(calm_c4, it => {
    (path, body) = ("{it.library}/takes", take_body(it.add_line("가치"), "C4"))
    expect it.engineer.post(path, body).status() == 201
    expect it.performer.post(path, body).status() == 201
    expect it.producer.post(path, body).status() == 403
    expect hire("bo", "performer").client.post(path, body).status() == 404
    expect it.producer.get(path).int_at("items.size") == 2
  })
}

test "a take is of one of the library's lines, at a pitch and mood that it needs" {
  with_studio(calm_c4, it => {
    line = it.add_line("가치")
    expect it.start_take("nothing", "C4").status() == 404
    expect it.start_take(line, "D4").text_at("error") == "not_needed"
    expect it.start_take(line, "C4", "sad").text_at("error") == "not_needed"
  })
}

test "a take outlasts its line" {
  with_studio(calm_c4, it => {
    line = it.add_line("가치")
    take_id = it.start_take(line, "C4").text_at("id")
    _ = it.producer.delete("{it.library}/lines/{line}")
    expect it.engineer.get("{it.library}/takes/{take_id}").text_at("line.text") == "가치"
  })
}

// ## Reviews

test "only an engineer reviews a take, which waits until then" {
  with_studio(calm_c4, it => {
    take_id = it.start_take(it.add_line("가치"), "C4").text_at("id")
    for other in [it.producer, it.performer] {
      expect other.put(it.review_path(take_id), json.encode(accepting(0, 3))).status() == 403
    }

    waiting = "{it.library}/takes?awaiting_review=true"
    expect it.engineer.get(waiting).text_at("items.0.id") == take_id
    expect it.review(take_id, accepting(0, 3)).text_at("review.recording") == "a.wav"
    expect it.engineer.get(waiting).int_at("items.size") == 0
  })
}

test "a review has to fit its take" {
  with_studio(calm_c4, it => {
    take_id = it.start_take(it.add_line("가치"), "C4").text_at("id")
    for body in [
      accepting(0, 4),
      accepting(-1, 3),
      accepting(2, 1),
      accepting(0, 3, recording: " "),
    ] {
      expect it.review(take_id, body).status() == 400
    }

    expect it.engineer.put(it.review_path(take_id), `{}`).status() == 400
    expect it.review("nothing", accepting(0, 3)).status() == 404
  })
}
