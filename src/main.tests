// Tests of the whole server: faults, who can reach what, and a search for requests that break a
// rule.
import json
import tasks
import server/access_test { Customer }
import server/request_search
import server/scenarios { Reply }
import ./studio { Studio, accepting, hard_c5, log_in, take_body, with_server, with_studio }

with scenarios

fn start_with_key(it: Studio, line_id: Str, key: Int) -> Reply {
  client = it.engineer.with_header("idempotency-key", "key-{key}")
  client.post("{it.library}/takes", take_body(line_id, "C5"))
}

// Each run has a different fault: a crash, a power loss, a full disk or a failed sync.
test "whatever fails, an acknowledged take is kept, and a retry doesn't use up the limit" {
  set_time_limit(2m)
  with_studio(hard_c5, it => {
    line = it.add_line("가치")
    it.set_limit(2)
    replies = simulate(() => tasks.map_index(2, key => start_with_key(it, line, key)))

    saved = it.engineer.get("{it.library}/takes")
    for reply in replies {
      if reply.end is :status(201) { expect saved.contains(reply.text_at("id")) }
    }

    expect [0, 1, 2].map(key => start_with_key(it, line, key).status()) == [201, 201, 409]
    expect it.engineer.get("{it.library}/takes").int_at("items.size") == 2
  })
}

// The server keeps performers apart, while producers and engineers work with all of them. The next
// two tests find each route by themselves. If one can't make a request work, send that route one
// here.
fn set_up_performer(name: Str) -> Customer {
  needs = hard_c5.replace(`"calm"`, `"calm",` + json.quote(name))
  it = Studio(name, needs)
  limit = `{"demanding_takes":2,"demanding":{"moods":["` + name + `"]}}`
  _ = it.performer.put("/performers/{it.performer_id}/limit", limit)
  lines = `{"lines":[{"text":"` + name + `","pronunciation":"가치"}]}`
  line = it.producer.post("{it.library}/lines", lines).text_at("ids.0")
  take_id = it.performer.post("{it.library}/takes", take_body(line, "C4")).text_at("id")
  _ = it.start_take(line, "C5")
  _ = it.review(take_id, accepting(0, 2, recording: "{name}.wav"))
  _ = it.producer.put("{it.library}/needs", needs)

  (admin, spare) = (log_in("admin").client, log_in("{name}-performer").client)
  Customer {
    people: [it.performer],
    staff: [it.producer, it.engineer, admin],
    staff_only: [
      "/people/*",
      "POST /libraries",
      "PUT /libraries/:id/needs",
      "POST DELETE /libraries/:id/lines/*",
      "PUT /libraries/:id/takes/:take_id/review",
    ],
    leavers: [(spare, spare.new_request("POST", "/logout", ""))],
  }
}

test "no route lets a performer see or change another's work" {
  set_time_limit(10m)
  access_test.run(with_server, set_up_performer)
}

// This fails if a generated request breaks a rule in state.stet, causes a panic or gets a 500.
test "no sequence of requests breaks a rule" (seed: request_search.Seed) {
  request_search.run(with_server, seed, set_up_performer)
}
