import server/scenarios { move_clock }
import ./studio { Studio, accepting, calm_c4, hard_c5, with_studio }

with scenarios

// The line and the pitch that are prompted, or else the reason that there are none.
fn prompted(it: Studio) -> Text {
  reply = it.prompt()
  if reply.text_at("status") != "record" { return reply.text_at("status") }
  "{reply.text_at("prompt.line.text")} at {reply.text_at("prompt.pitch")}"
}

test "the prompt adds the most for its length, and not the most in all" {
  with_studio(calm_c4, it => {
    // 9 in 5, 5 in 2, 3 in 3
    for text in ["가나다라마", "강물", "난난난"] { _ = it.add_line(text) }
    expect prompted(it) == "강물 at C4"
    expect it.prompt().json_at("prompt.adds") == `["ㄱ>ㅏ","ㅏ>_ㅇ","_ㅇ>ㅁ","ㅁ>ㅜ","ㅜ>_ㄹ"]`
  })
}

test "a tie goes to the line that adds more, and then to the older one" {
  with_studio(calm_c4, it => {
    for text in ["물", "하늘", "사랑"] { _ = it.add_line(text) }  // 2 in 1, 4 in 2, 4 in 2
    expect prompted(it) == "하늘 at C4"
  })
}

test "a line is prompted again only for what the engineer didn't accept" {
  with_studio(calm_c4, it => {
    line = it.add_line("가치")
    first = it.start_take(line, "C4").text_at("id")
    expect prompted(it) == "awaiting_review"

    _ = it.review(first, accepting(0, 2))
    expect it.prompt().json_at("prompt.adds") == `["ㅊ>ㅣ"]`

    // The last transition's two sounds are now both accepted, but in different takes.
    _ = it.review(it.start_take(line, "C4").text_at("id"), accepting(3, 3))
    expect it.prompt().json_at("prompt.adds") == `["ㅊ>ㅣ"]`

    _ = it.review(it.start_take(line, "C4").text_at("id"), accepting(2, 3))
    expect prompted(it) == "complete"
  })
}

test "a line that adds nothing is never prompted, even if it was never recorded" {
  with_studio(calm_c4, it => {
    expect prompted(it) == "complete"
    _ = it.review(it.start_take(it.add_line("가치"), "C4").text_at("id"), accepting(0, 3))
    for text in ["치", "아", "치, 가"] { _ = it.add_line(text) }
    expect prompted(it) == "complete"
  })
}

test "at the limit, only easy takes are prompted until the next day" {
  with_studio(hard_c5, it => {
    (sky, water) = (it.add_line("하늘"), it.add_line("물"))
    it.set_limit(1)
    expect prompted(it) == "하늘 at C5" and it.prompt().int_at("demanding_takes_left") == 1

    _ = it.start_take(sky, "C5")
    expect prompted(it) == "하늘 at C4"
    for line in [sky, water] { _ = it.start_take(line, "C4") }
    expect prompted(it) == "daily_limit_reached"

    move_clock(24h)
    expect prompted(it) == "물 at C5"
  })
}
