import server/scenarios
import ./studio { with_studio }

with scenarios

const two_pitches = `{"pitches":["A3","F#4"],"moods":["calm"]}`

fn expect_unknown(reply: scenarios.Reply, name: Str) {
  expect reply.status() == 400 and reply.text_at("error") == "unknown_name"
  expect reply.text_at("field") == name
}

test "a mistyped name in a query is refused, and one that's spelled right isn't" {
  with_studio(two_pitches, it => {
    _ = it.add_line("가치")
    for (query, name) in [
      ("prompt?pich=F%234", "pich"),
      ("prompt?Pitch=Gb4", "Pitch"),
      ("prompt?pich=", "pich"),
      ("cuts?untimd=true", "untimd"),
      ("index?mod=sad", "mod"),
      ("progress?pitch=A3", "pitch"),
    ] {
      expect_unknown(it.engineer.get("{it.library}/{query}"), name)
    }

    held = it.engineer.get("{it.library}/prompt?pitch=F%234")
    expect ["line.text", "pitch", "mood"].map(field => held.text_at("prompt.{field}"))
      == ["가치", "F#4", "calm"]
    expect it.engineer.get("{it.library}/cuts?untimed=true&limit=10&from=").status() == 200
    expect scenarios.anonymous().get("/healthz?x=1").status() == 200
  })
}

// Every name that any route takes, and some that none does.
const names: List<Text> = [
  "from", "limit", "transition", "pitch", "mood", "untimed", "awaiting_review", "Limit", "id",
  "limit ", "limit[]", "높이",
]

// This finds each route by itself. A value that isn't UTF-8 fits no type, so a route that reads a
// name refuses it in some other way, and a 200 means that the name was ignored.
test "no GET ignores a name in its query" {
  with_studio(two_pitches, it => {
    take_id = it.start_take(it.add_line("가치"), "A3").text_at("id")
    var taken = List<Text>()
    for (method, route) in scenarios.served_routes().sorted() {
      if method != "GET" or route == "/healthz" { continue }
      path = route
        .replace("/libraries/:id", it.library)
        .replace(":take_id", take_id)
        .replace(":id", it.performer_id)

      var known = List<Text>()
      for name in names {
        reply = it.producer.get("{path}?{name.percent_encode()}=%FF")
        expect reply.status() == 400 and reply.text_at("field") == name
        if reply.text_at("error") != "unknown_name" { known.push(name) }
      }

      valid = known.map(name => "{name}=&").join("")
      for name in names.filter(other => not known.has(other)) {
        for ending in ["", "=", "=1"] {
          expect_unknown(it.producer.get("{path}?{valid}{name.percent_encode()}{ending}"), name)
        }
      }

      taken.push("{route} {known.join(" ")}".trim())
    }

    expect taken == [
      "/libraries from limit",
      "/libraries/:id",
      "/libraries/:id/cuts from limit transition pitch mood untimed",
      "/libraries/:id/index from limit transition pitch mood",
      "/libraries/:id/lines from limit",
      "/libraries/:id/progress",
      "/libraries/:id/prompt pitch mood",
      "/libraries/:id/takes from limit awaiting_review",
      "/libraries/:id/takes/:take_id",
      "/people from limit",
      "/performers/:id/limit",
    ]
  })
}

test "a query's names are judged after the route and the login, and only in a read" {
  with_studio(two_pitches, it => {
    expect it.engineer.get("/nowhere?x=1").status() == 404
    expect it.engineer.get("/login?x=1").status() == 405
    expect scenarios.anonymous().get("{it.library}/prompt?x=1").status() == 401
    expect_unknown(it.engineer.get("/libraries/nothing/prompt?pitch=H9&x=1&y=1"), "x")
    expect it.engineer.call("HEAD", "{it.library}/prompt?x=1", "").status() == 400
    expect it.producer.put("{it.library}/needs?x=1", two_pitches).status() == 200
    for query in ["", "&", "%70itch=A3", "&pitch=A3&"] {
      expect it.engineer.get("{it.library}/prompt?{query}").status() == 200
    }
  })
}
