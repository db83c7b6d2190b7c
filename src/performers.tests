import json
import server/scenarios
import ./studio { calm_a3, calm_c4, hire, log_in, new_library, with_studio }

with scenarios

test "only the performer sets their limit, which is zero until then" {
  with_studio(calm_c4, it => {
    (path, colleague) = ("/performers/{it.performer_id}/limit", hire("bo", "performer").client)
    for other in [log_in("admin").client, it.producer, it.engineer, colleague] {
      expect other.put(path, `{"demanding_takes":99}`).status() == 403
    }

    expect it.engineer.get(path).int_at("demanding_takes") == 0
    it.set_limit(5)
    expect it.engineer.get(path).int_at("demanding_takes") == 5
    expect colleague.get(path).status() == 404
    expect it.engineer.get("/performers/nobody/limit").status() == 404
  })
}

test "a limit is a count, in a real time zone" {
  with_studio(calm_c4, it => {
    for body in [`{}`, `{"demanding_takes":-1}`, `{"demanding_takes":1,"time_zone":"Mars"}`] {
      expect it.performer.put("/performers/{it.performer_id}/limit", body).status() == 400
    }
  })
}

test "a marked mood that none of the performer's own libraries needs is pointed out" {
  with_studio(`{"pitches":["C4"],"moods":["calm","angry"]}`, it => {
    _ = new_library(it.producer, hire("bo", "performer").id, `{"pitches":["C4"],"moods":["sad"]}`)
    path = "/performers/{it.performer_id}/limit"
    expect it.performer.get(path).json_at("unmatched_moods") == "[]"

    marking = `{"demanding_takes":0,"demanding":{"moods":["angy","Calm","sad"]}}`
    reply = it.performer.put(path, marking)
    expect reply.json_at("unmatched_moods") == `["angy","sad"]`
    expect it.performer.get(path).body == reply.body

    again = it.performer.put(path, reply.body)
    expect again.status() == 200 and again.body == reply.body

    _ = it.producer.put("{it.library}/needs", `{"pitches":["C4"],"moods":["calm","angry","sad"]}`)
    expect it.engineer.get(path).json_at("unmatched_moods") == `["angy"]`
  })
}

test "a mood that's marked twice is listed twice, and a null changes no limit or mark" {
  with_studio(calm_a3, it => {
    path = "/performers/{it.performer_id}/limit"
    marking = `{"demanding_takes":0,"demanding":{"moods":["sad","calm","angy","SAD"]}}`
    marked = it.performer.put(path, marking)
    expect marked.json_at("unmatched_moods") == `["sad","angy","sad"]`

    for (body, field) in [
      (`{"demanding_takes":3,"time_zone":null}`, "time_zone"),
      (`{"demanding_takes":3,"demanding":null}`, "demanding"),
      (`{"demanding_takes":3,"demanding":{"moods":null}}`, "demanding.moods"),
    ] {
      refusal = it.performer.put(path, body)
      expect refusal.status() == 400 and refusal.text_at("field") == field
      expect it.performer.get(path).body == marked.body
    }
  })
}

test "whatever is sent as unmatched_moods is ignored" {
  with_studio(calm_c4, it => {
    for sent in [`["sad"]`, `[""]`, "null", "7"] {
      body = `{"demanding_takes":1,"unmatched_moods":` + sent + "}"
      reply = it.performer.put("/performers/{it.performer_id}/limit", body)
      expect reply.json_at("unmatched_moods") == "[]" and reply.int_at("demanding.moods.size") == 0
    }
  })
}

// JSON spells this character in six bytes.
test "the longest reply can be sent back" {
  with_studio(calm_c4, it => {
    marks = json.object()
      .put("pitches", List.filled(256, "C#4"))
      .put("moods", List.filled(256, "\u{1}".repeat(40)))
    path = "/performers/{it.performer_id}/limit"
    body = json.object().put("demanding_takes", 1).object("demanding", marks).finish()
    reply = it.performer.put(path, body)
    expect reply.int_at("unmatched_moods.size") == 256
    expect it.performer.put(path, reply.body).status() == 200
  })
}
