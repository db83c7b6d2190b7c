import server/scenarios { Reply, move_clock }
import ./sent_reviews { accepting }
import ./studio { Studio, hire, needs_of, with_studio }

with scenarios

const four_styles = `{"pitches":["A3","F#4"],"moods":["calm","sad"]}`

// ## One session, in which each case goes on from the one before

fn hold_each_way(it: Studio) {
  for (query, expected) in [
    ("", "궁물 A3 calm"),
    ("pitch=F%234", "궁물 F#4 calm"),
    ("mood=sad", "궁물 A3 sad"),
    ("pitch=F%234&mood=sad", "궁물 F#4 sad"),
  ] {
    expect it.offered(query) == expected
    expect it.prompt(query).json_at("prompt.adds") == `["ㄱ>ㅜ","ㅜ>_ㅇ","_ㅇ>ㅁ","ㅁ>ㅜ","ㅜ>_ㄹ"]`
  }

  expect it.prompt("pitch=Gb4&mood=SAD").body == it.prompt("pitch=F%234&mood=sad").body
  expect it.prompt("pitch=&mood=").body == it.prompt().body
}

fn expect_not_needed(it: Studio, query: Str) {
  reply = it.prompt(query)
  expect reply.status() == 409 and reply.text_at("error") == "not_needed"
}

fn hold_wrongly(it: Studio) {
  malformed = it.prompt("pitch=H3")
  expect malformed.status() == 400 and malformed.text_at("field") == "pitch"
  for query in ["pitch=C4", "mood=angry", "pitch=A3&mood=angry"] { expect_not_needed(it, query) }
}

// Returns the take's id.
fn hold_while_waiting(it: Studio, soup_line: Str) -> Text {
  take_id = it.start_take(soup_line, "A3", "calm").text_at("id")
  expect it.offered("pitch=A3&mood=calm") == "가치 A3 calm"
  expect it.prompt("pitch=A3&mood=calm").json_at("prompt.adds") == `["ㄱ>ㅏ","ㅏ>ㅊ","ㅊ>ㅣ"]`
  expect it.offered("pitch=A3") == "궁물 A3 sad"
  expect it.offered("mood=calm") == "궁물 F#4 calm"
  expect it.offered() == "궁물 A3 sad"
  take_id
}

fn hold_after_reviews(it: Studio, take_id: Str) {
  expect it.review(take_id, accepting(0, 1)).status() == 200
  expect it.offered("pitch=A3&mood=calm") == "궁물 A3 calm"
  expect it.prompt("pitch=A3&mood=calm").json_at("prompt.adds")
    == `["ㅜ>_ㅇ","_ㅇ>ㅁ","ㅁ>ㅜ","ㅜ>_ㄹ"]`

  // Both lines now add three transitions in two syllables.
  expect it.review(take_id, accepting(0, 2)).status() == 200
  expect it.offered("pitch=A3&mood=calm") == "가치 A3 calm"
}

fn hold_as_needs_change(it: Studio, value_line: Str) {
  needs = "{it.library}/needs"
  expect it.producer.put(needs, needs_of(["A3"], ["calm", "sad"])).status() == 200
  expect_not_needed(it, "pitch=F%234")

  expect it.producer.put(needs, four_styles).status() == 200
  expect it.offered("pitch=F%234") == "궁물 F#4 calm"
  expect it.start_take(value_line, "A3", "sad").status() == 201
}

test "a held prompt is the best line at that pitch or in that mood, for that one request" {
  with_studio(four_styles, it => {
    (value_line, soup_line) = (it.add_line("가치"), it.add_line("궁물"))
    hold_each_way(it)
    hold_wrongly(it)
    hold_after_reviews(it, hold_while_waiting(it, soup_line))
    hold_as_needs_change(it, value_line)
  })
}

// ## Refusals

test "a malformed hold is refused in the same words as the index's search" {
  with_studio(four_styles, it => {
    for (query, field) in [
      ("pitch=a3", "pitch"),
      ("pitch=A9&mood=angry", "pitch"),
      ("mood=%20", "mood"),
      ("pitch=C4&mood={"a".repeat(41)}", "mood"),
    ] {
      reply = it.prompt(query)
      expect reply.status() == 400 and reply.text_at("field") == field
      expect reply.text_at("message")
        == it.performer.get("{it.library}/index?{query}").text_at("message")
    }

    // The rest of a search is refused here.
    expect it.prompt("transition=na&limit=0").text_at("error") == "unknown_name"
  })
}

test "an outsider can't use a hold to learn what a library needs" {
  with_studio(four_styles, it => {
    outsider = hire("bo", "performer").client
    for query in ["pitch=A3", "pitch=C4", "mood=sad", "mood=angry"] {
      expect outsider.get("{it.library}/prompt?{query}").status() == 404
    }
  })
}

// ## With nothing to offer

test "a hold that's finished doesn't call the library complete until all of it is" {
  with_studio(`{"pitches":["A3"],"moods":["calm","sad"]}`, it => {
    queries = ["mood=calm", "mood=sad", "pitch=A3"]
    expect queries.all(query => it.offered(query) == "complete")

    line = it.add_line("가")
    calm = it.start_take(line, "A3", "calm").text_at("id")
    expect queries.map(query => it.offered(query)) == ["awaiting_review", "가 A3 sad", "가 A3 sad"]

    _ = it.review(calm, accepting(0, 1))
    expect queries.map(query => it.offered(query)) == ["hold_complete", "가 A3 sad", "가 A3 sad"]

    sad = it.start_take(line, "A3", "sad").text_at("id")
    expect queries.map(query => it.offered(query))
      == ["hold_complete", "awaiting_review", "awaiting_review"]

    _ = it.review(sad, accepting(0, 1, "b.wav"))
    expect queries.all(query => it.offered(query) == "complete")
  })
}

test "a hold doesn't get past the daily limit, and isn't stopped by what's demanding outside it" {
  with_studio(
    `{"pitches":["E5","A3"],"moods":["calm","sad"],"demanding":{"pitches":["E5"]}}`,
    it => {
      line = it.add_line("가")
      it.set_limit(1)
      expect it.offered("mood=sad") == "가 E5 sad"

      _ = it.start_take(line, "E5", "calm")
      expect it.offered("pitch=E5") == "daily_limit_reached"
      expect it.offered("mood=sad") == "가 A3 sad"

      _ = it.start_take(line, "A3", "calm")
      expect it.offered("mood=calm") == "awaiting_review"

      move_clock(24h)
      expect it.offered("pitch=E5") == "가 E5 sad"
    },
  )
}
