import server/scenarios
import ./studio { with_studio }

with scenarios

const two_pitches = `{"pitches":["A3","F#4"],"moods":["calm"]}`

fn expect_unknown(reply: scenarios.Reply, name: Str) {
  expect reply.status() == 400 and reply.text_at("error") == "unknown_name"
  expect reply.text_at("field") == name
}

test "a mistyped name in a query is refused, and one that's spelled right isn't" {
  with_studio(two_pitches, it => {
    _ = it.add_line("가치")
    for (query, name) in [
      ("prompt?pich=F%234", "pich"),
      ("prompt?Pitch=Gb4", "Pitch"),
      ("prompt?pich=", "pich"),
      ("cuts?untimd=true", "untimd"),
      ("index?mod=sad", "mod"),
      ("progress?pitch=A3", "pitch"),
    ] {
      expect_unknown(it.engineer.get("{it.library}/{query}"), name)
    }

    held = it.engineer.get("{it.library}/prompt?pitch=F%234")
    expect ["line.text", "pitch", "mood"].map(field => held.text_at("prompt.{field}"))
      == ["가치", "F#4", "calm"]
    expect it.engineer.get("{it.library}/cuts?untimed=true&limit=10&from=").status() == 200
    expect scenarios.anonymous().get("/healthz?x=1").status() == 200
  })
}
