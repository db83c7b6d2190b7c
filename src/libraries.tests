import json
import server/scenarios { kill, start }
import ./studio { calm_a3, calm_c4, hire, join, new_library, with_studio }

with scenarios

test "a producer makes a library and changes its needs, which survive a crash" {
  with_studio(calm_c4, it => {
    expect it.producer.put("{it.library}/needs", `{"pitches":["Bb3"],"moods":["Sad"]}`).status()
      == 200

    kill()
    start([])
    shown = it.performer.get(it.library)
    expect shown.json_at("needs.pitches") == `["A#3"]` and shown.json_at("needs.moods") == `["sad"]`
  })
}

test "a library needs a performer, a pitch and a mood" {
  with_studio(calm_c4, it => {
    no_mood = `{"pitches":["C4"],"moods":[]}`
    expect new_library(it.producer, join("ann").id, calm_c4).text_at("error") == "bad_performer"
    expect new_library(it.producer, it.performer_id, no_mood).text_at("error") == "bad_needs"
    expect it.producer.put("{it.library}/needs", no_mood).text_at("error") == "bad_needs"
  })
}

test "a library's name has at most 200 characters" {
  with_studio(calm_a3, it => {
    for (length, status) in [(200, 201), (201, 400)] {
      body = json.object()
        .put("name", "가".repeat(length))
        .put("performer_id", it.performer_id)
        .object("needs", json.object().put("pitches", ["A3"]).put("moods", ["calm"]))
      expect it.producer.post("/libraries", body.finish()).status() == status
    }
  })
}

test "only a producer plans a library" {
  with_studio(calm_c4, it => {
    for other in [it.engineer, it.performer] {
      expect new_library(other, it.performer_id, calm_c4).status() == 403
      expect other.put("{it.library}/needs", calm_c4).status() == 403
    }
  })
}

test "a library is seen by producers, engineers and its own performer" {
  with_studio(calm_c4, it => {
    for insider in [it.producer, it.engineer, it.performer] {
      expect insider.get("/libraries").int_at("items.size") == 1
    }

    for outsider in [hire("bo", "performer").client, join("ann").client] {
      expect outsider.get("/libraries").int_at("items.size") == 0
      expect outsider.get(it.library).status() == 404
    }
  })
}
