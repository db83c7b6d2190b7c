import server/scenarios
import ./studio { calm_c4, hire, log_in, with_studio }

with scenarios

test "only the performer sets their limit, which is zero until then" {
  with_studio(calm_c4, it => {
    (path, colleague) = ("/performers/{it.performer_id}/limit", hire("bo", "performer").client)
    for other in [log_in("admin").client, it.producer, it.engineer, colleague] {
      expect other.put(path, `{"demanding_takes":99}`).status() == 403
    }

    expect it.engineer.get(path).int_at("demanding_takes") == 0
    it.set_limit(5)
    expect it.engineer.get(path).int_at("demanding_takes") == 5
    expect colleague.get(path).status() == 404
    expect it.engineer.get("/performers/nobody/limit").status() == 404
  })
}

test "a limit is a count, in a real time zone" {
  with_studio(calm_c4, it => {
    for body in [`{}`, `{"demanding_takes":-1}`, `{"demanding_takes":1,"time_zone":"Mars"}`] {
      expect it.performer.put("/performers/{it.performer_id}/limit", body).status() == 400
    }
  })
}
