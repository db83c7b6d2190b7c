import json
import server/scenarios { move_clock }
import ./state { Library, opened, staffed }
import ./styles { Needs }
import ./sent_reviews { accepting }
import ./studio { Studio, calm_a3, calm_c4, hard_c5, with_studio }
import ./pronunciation

with scenarios

test "the prompt adds the most for its length, and not the most in all" {
  with_studio(calm_c4, it => {
    // 9 in 5, 5 in 2, 3 in 3
    for text in ["가나다라마", "강물", "난난난"] { _ = it.add_line(text) }
    expect it.offered() == "강물 C4 calm"
    expect it.prompt().json_at("prompt.adds") == `["ㄱ>ㅏ","ㅏ>_ㅇ","_ㅇ>ㅁ","ㅁ>ㅜ","ㅜ>_ㄹ"]`
  })
}

test "a tie goes to the line that adds more, and then to the older one" {
  with_studio(calm_c4, it => {
    for text in ["물", "하늘", "사랑"] { _ = it.add_line(text) }  // 2 in 1, 4 in 2, 4 in 2
    expect it.offered() == "하늘 C4 calm"
  })
}

test "a line is prompted again only for what the engineer didn't accept" {
  with_studio(calm_c4, it => {
    line = it.add_line("가치")
    first = it.start_take(line, "C4").text_at("id")
    expect it.offered() == "awaiting_review"

    _ = it.review(first, accepting(0, 2))
    expect it.prompt().json_at("prompt.adds") == `["ㅊ>ㅣ"]`

    // The last transition's two sounds are now both accepted, but in different takes.
    _ = it.review(it.start_take(line, "C4").text_at("id"), accepting(3, 3, "b.wav"))
    expect it.prompt().json_at("prompt.adds") == `["ㅊ>ㅣ"]`

    _ = it.review(it.start_take(line, "C4").text_at("id"), accepting(2, 3, "c.wav"))
    expect it.offered() == "complete"
  })
}

test "a line that adds nothing is never prompted, even if it was never recorded" {
  with_studio(calm_c4, it => {
    expect it.offered() == "complete"
    _ = it.review(it.start_take(it.add_line("가치"), "C4").text_at("id"), accepting(0, 3))
    for text in ["치", "아", "치, 가"] { _ = it.add_line(text) }
    expect it.offered() == "complete"
  })
}

test "at the limit, only easy takes are prompted until the next day" {
  with_studio(hard_c5, it => {
    (sky, water) = (it.add_line("하늘"), it.add_line("물"))
    it.set_limit(1)
    expect it.offered() == "하늘 C5 calm" and it.prompt().int_at("demanding_takes_left") == 1

    _ = it.start_take(sky, "C5")
    expect it.offered() == "하늘 C4 calm"
    for line in [sky, water] { _ = it.start_take(line, "C4") }
    expect it.offered() == "daily_limit_reached"

    move_clock(24h)
    expect it.offered() == "물 C5 calm"
  })
}

// ## Choosing between moods

// Starts each take that's prompted. Returns those, and then the status that it stopped at.
fn follow_prompts(it: Studio) -> List<Text> {
  var followed = List<Text>()
  loop {
    reply = it.prompt()
    if reply.text_at("status") != "record" { return followed + [reply.text_at("status")] }

    (pitch, mood) = (reply.text_at("prompt.pitch"), reply.text_at("prompt.mood"))
    started = it.start_take(reply.text_at("prompt.line.id"), pitch, mood)
    expect started.json_at("is_demanding") == reply.json_at("prompt.is_demanding")
    followed.push("{reply.text_at("prompt.line.text")} {pitch} {mood}")
  }
}

test "the prompt is in the mood where a line adds most, even if that's listed last" {
  with_studio(`{"pitches":["C4"],"moods":["calm","sad"]}`, it => {
    _ = it.review(it.start_take(it.add_line("가치"), "C4", "calm").text_at("id"), accepting(0, 1))
    expect it.prompt().json_at("prompt.adds") == `["ㄱ>ㅏ","ㅏ>ㅊ","ㅊ>ㅣ"]`
    expect follow_prompts(it) == ["가치 C4 sad", "가치 C4 calm", "awaiting_review"]
  })
}

test "a tie goes to the first pitch, then to the first mood, and only then to the older line" {
  with_studio(`{"pitches":["D4","C4"],"moods":["sad","calm"]}`, it => {
    for text in ["나", "가"] { _ = it.add_line(text) }
    expect follow_prompts(it) == [
      "나 D4 sad", "가 D4 sad", "나 D4 calm", "가 D4 calm",
      "나 C4 sad", "가 C4 sad", "나 C4 calm", "가 C4 calm",
      "awaiting_review",
    ]
  })
}

test "a mood that the producer or the performer marked is prompted only up to the limit" {
  needs = `{"pitches":["C4"],"moods":["angry","sad","calm"],"demanding":{"moods":["angry"]}}`
  with_studio(needs, it => {
    _ = it.add_line("가")
    limit = `{"demanding_takes":1,"demanding":{"moods":["sad"]}}`
    _ = it.performer.put("/performers/{it.performer_id}/limit", limit)
    expect follow_prompts(it) == ["가 C4 angry", "가 C4 calm", "daily_limit_reached"]

    move_clock(24h)
    expect follow_prompts(it) == ["가 C4 sad", "awaiting_review"]
  })
}

// ## A full library
// These edit a State directly, since 50,000 requests would be slow.

// A library with the lines 궁물 and 가치, and 49,999 unreviewed takes of 궁물 at A3.
fn nearly_full(needs: Str) -> (State, OpenLibrary) {
  var state = staffed()
  state.add_library("full", Library {
    name: "Voice",
    performer_id: "performer",
    needs: json.decode<Needs>(needs),
  })

  library = opened(state, "full")
  for text in ["궁물", "가치"] {
    state.add_line(library, text, Line { text, pronunciation: pronunciation.parse(text) })
  }

  for id in 1..=49_999 { record_soup(edit state, library, "{id}") }
  (state, library)
}

fn record_soup(edit state: State, library: OpenLibrary, id: Str) {
  state.start_take(library, id, "궁물", library.needs.styles()[0], Moment.epoch())
}

test "a full library prompts nothing, and says so while anything is missing" {
  var (state, library) = nearly_full(calm_a3)
  expect reply_for(state, library, no_hold, Moment.epoch()).prompt?.line.text == "가치"

  record_soup(edit state, library, "last")
  full = reply_for(state, library, no_hold, Moment.epoch())
  expect full.status == "library_full" and full.prompt is none

  state.remove_line(library, "가치")
  expect reply_for(state, library, no_hold, Moment.epoch()).status == "awaiting_review"
}

test "a full library says so, even if the daily limit also stops what's missing" {
  var (state, library) =
    nearly_full(`{"pitches":["A3","E5"],"moods":["calm"],"demanding":{"pitches":["E5"]}}`)
  state.remove_line(library, "가치")
  expect reply_for(state, library, no_hold, Moment.epoch()).status == "daily_limit_reached"

  record_soup(edit state, library, "last")
  expect reply_for(state, library, no_hold, Moment.epoch()).status == "library_full"
}

test "a full library says so while anything is missing, even outside the hold" {
  var (state, library) = nearly_full(`{"pitches":["A3","E5"],"moods":["calm"]}`)
  state.remove_line(library, "가치")
  (low, high) = (Hold { pitch: library.needs.pitches[0] }, Hold { pitch: library.needs.pitches[1] })
  expect reply_for(state, library, low, Moment.epoch()).status == "awaiting_review"
  expect reply_for(state, library, high, Moment.epoch()).status == "record"

  record_soup(edit state, library, "last")
  for hold in [low, high] {
    full = reply_for(state, library, hold, Moment.epoch())
    expect full.status == "library_full" and full.prompt is none
  }
}
