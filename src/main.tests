// Tests of the whole server: faults, who can reach what, and a search for requests that break a
// rule.
import json
import tasks
import server/access_test { Customer }
import server/request_search
import server/scenarios { Reply }
import server/two_worlds
import ./sent_reviews { accepting }
import ./studio {
  Studio, calm_a3, hard_c5, hire, join, lines_body, log_in, new_library, take_body, with_server,
  with_studio,
}

with scenarios

fn start_with_key(it: Studio, line_id: Str, key: Int) -> Reply {
  client = it.engineer.with_header("idempotency-key", "key-{key}")
  client.post("{it.library}/takes", take_body(line_id, "C5"))
}

// Each run has a different fault: a crash, a power loss, a full disk or a failed sync.
test "whatever fails, an acknowledged take is kept, and a retry doesn't use up the limit" {
  set_time_limit(2m)
  with_studio(hard_c5, it => {
    line = it.add_line("가치")
    it.set_limit(2)
    replies = simulate(() => tasks.map_index(2, key => start_with_key(it, line, key)))

    saved = it.engineer.get("{it.library}/takes")
    for reply in replies {
      if reply.end is :status(201) { expect saved.contains(reply.text_at("id")) }
    }

    expect [0, 1, 2].map(key => start_with_key(it, line, key).status()) == [201, 201, 409]
    expect it.engineer.get("{it.library}/takes").int_at("items.size") == 2
  })
}

// The server keeps performers apart, while producers and engineers work with all of them. The next
// two tests find each route by themselves. If one can't make a request work, send that route one
// here.
fn set_up_performer(name: Str) -> Customer {
  needs = hard_c5.replace(`"calm"`, `"calm",` + json.quote(name))
  it = Studio(name, needs)
  limit = `{"demanding_takes":2,"demanding":{"moods":["` + name + `"]}}`
  _ = it.performer.put("/performers/{it.performer_id}/limit", limit)
  lines = `{"lines":[{"text":"` + name + `","pronunciation":"가치"}]}`
  line = it.producer.post("{it.library}/lines", lines).text_at("ids.0")
  take_id = it.performer.post("{it.library}/takes", take_body(line, "C4")).text_at("id")
  _ = it.start_take(line, "C5")
  review = accepting(0, 2, recording: "{name}.wav")
  _ = it.review(take_id, review.timed([(0, 90), (100, 190), (200, 290)]))
  _ = it.pin(take_id, 0)
  _ = it.producer.put("{it.library}/needs", needs)

  (admin, spare) = (log_in("admin").client, log_in("{name}-performer").client)
  Customer {
    people: [it.performer],
    staff: [it.producer, it.engineer, admin],
    staff_only: [
      "/people/*",
      "POST /libraries",
      "PUT /libraries/:id/needs",
      "POST DELETE /libraries/:id/lines/*",
      "PUT /libraries/:id/takes/:take_id/review",
      "/libraries/:id/takes/:take_id/pins/:position",
    ],
    leavers: [(spare, spare.new_request("POST", "/logout", ""))],
  }
}

test "no route lets a performer see or change another's work" {
  set_time_limit(10m)
  access_test.run(with_server, set_up_performer)
}

// This fails if a generated request breaks a rule in state/, causes a panic or gets a 500.
test "no sequence of requests breaks a rule" (seed: request_search.Seed) {
  request_search.run(with_server, seed, set_up_performer)
}

// A search would try every id and word in all three of their inputs, which is more than a test has
// room for. So the outsiders send these in the scene.
const pin_routes: [Str; 2] = [
  "PUT /libraries/:id/takes/:take_id/pins/:position",
  "DELETE /libraries/:id/takes/:take_id/pins/:position",
]

// This would catch a leak through a count, a page's cursor or the wording of a refusal.
test "neither another performer nor a newcomer can tell what a performer has done" {
  set_time_limit(10m)
  two_worlds.run(with_server, except: pin_routes, worlds => {
    (ann, bo) = (Studio("ann", hard_c5), Studio("bo", hard_c5))
    for it in [ann, bo] { it.set_limit(2) }
    own_take = bo.start_take(bo.add_line("가치"), "C5").text_at("id")
    _ = bo.review(own_take, accepting(0, 1))
    take_id = ann.start_take(ann.add_line("가치"), "C5").text_at("id")

    outsiders = [bo.performer, join("newcomer").client]
    hidden = worlds.secretly(owner: ann.performer, outsiders: outsiders, () => {
      ann.set_limit(7)
      expect ann.start_take(ann.add_line("강물"), "C5").status() == 201
      expect ann.review(take_id, accepting(0, 3)).status() == 200
      expect ann.pin(take_id, 1).status() == 200
      expect ann.producer.put("{ann.library}/needs", hard_c5.replace("C4", "D4")).status() == 200
      new_library(ann.producer, ann.performer_id, hard_c5)
    })

    worlds.also_get(["/libraries?limit=1"])
    hidden_library = "/libraries/{hidden.text_at("id")}"
    for outsider in outsiders {
      _ = outsider.put("{hidden_library}/needs", hard_c5)
      for library in [ann.library, bo.library, hidden_library] {
        for place in ["{take_id}/pins/1", "{take_id}/pins/2", "{own_take}/pins/0"] {
          _ = outsider.put("{library}/takes/{place}", "")
          _ = outsider.delete("{library}/takes/{place}")
        }
      }
    }
  })
}

test "each route takes a body of up to its own size, and not a byte more" {
  with_studio(calm_a3, it => {
    take_id = it.start_take(it.add_line("가치"), "A3").text_at("id")
    limit = "/performers/{it.performer_id}/limit"
    for (sender, method, path, body, size, status) in [
      (it.producer, "PUT", "{it.library}/needs", "{calm_a3}", 65_536, 200),
      (it.performer, "PUT", limit, `{"demanding_takes":1}`, 131_072, 200),
      (it.engineer, "PUT", it.review_path(take_id), json.encode(accepting(0, 3)), 1_048_576, 200),
      (it.producer, "POST", "{it.library}/lines", lines_body(["가"]), 4_194_304, 201),
    ] {
      padded = body + " ".repeat(size - body.size)
      expect sender.call(method, path, padded).status() == status
      refusal = sender.call(method, path, "{padded} ")
      expect refusal.status() == 413 and refusal.text_at("error") == "too_large"
    }
  })
}

// Putting a long run of accents in order takes more time than a request may use.
test "megabytes of accents are refused like any other text that's too long" {
  with_studio(hard_c5, it => {
    take_id = it.start_take(it.add_line("가치"), "C4").text_at("id")
    accents = "\u{315}\u{300}\u{316}".repeat(170_000)
    lines = `{"lines":[{"text":"가","pronunciation":"` + accents.repeat(4) + `"}]}`
    review = accepting(0, 1).heard_as(accents)

    newcomer = join("newcomer").client
    expect newcomer.post("{it.library}/lines", lines).status() == 404
    expect newcomer.put(it.review_path(take_id), json.encode(review)).status() == 404
    expect it.producer.post("{it.library}/lines", lines).status() == 400
    expect it.review(take_id, review).status() == 400
  })
}

// Each request here has a body that would get 400 if it were read.
test "a route that takes a large body doesn't read it for a caller whom it will refuse" {
  with_studio(hard_c5, it => {
    take_id = it.start_take(it.add_line("가치"), "C4").text_at("id")
    (lines, review) = ("{it.library}/lines", it.review_path(take_id))
    body = each("[", "\{}", lines_body(["not Hangul"]))

    for outsider in [join("newcomer").client, hire("bo", "performer").client] {
      expect outsider.post(lines, body).status() == 404
      expect outsider.put(review, body).status() == 404
    }

    expect [it.performer, it.engineer, it.producer].map(by => by.post(lines, body).status())
      == [403, 403, 400]
    expect [it.performer, it.producer, it.engineer].map(by => by.put(review, body).status())
      == [403, 403, 400]
  })
}
