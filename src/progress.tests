import server/scenarios
import ./sent_reviews { accepting, accepting_nothing }
import ./studio { Studio, with_studio }

with scenarios

const two_moods = `{"pitches":["C4"],"moods":["calm","sad"]}`

// How many are usable, how many await review, and which are missing.
fn standing(it: Studio, style: Int) -> (Int, Int, Text) {
  (shown, at) = (it.producer.get("{it.library}/progress"), "styles.{style}")
  (shown.int_at("{at}.usable"), shown.int_at("{at}.awaiting_review"), shown.json_at("{at}.missing"))
}

test "a take counts once it's accepted, and only in its own style" {
  with_studio(two_moods, it => {
    take_id = it.start_take(it.add_line("가치"), "C4").text_at("id")
    expect standing(it, style: 0) == (0, 3, "[]")

    _ = it.review(take_id, accepting(0, 2))
    expect standing(it, style: 0) == (2, 0, `["ㅊ>ㅣ"]`)
    expect standing(it, style: 1) == (0, 0, `["ㄱ>ㅏ","ㅏ>ㅊ","ㅊ>ㅣ"]`)
  })
}

test "a transition stays usable until its last accepted part is withdrawn" {
  with_studio(two_moods, it => {
    take_ids = ["가", "가!"].map(text => it.start_take(it.add_line(text), "C4").text_at("id"))
    expect it.producer.get("{it.library}/progress").int_at("needed") == 1
    for take_id in take_ids {
      _ = it.review(take_id, accepting(0, 1, "{take_id}.wav"))
      expect standing(it, style: 0) == (1, 0, "[]")
    }

    _ = it.review(take_ids[0], accepting_nothing)
    expect standing(it, style: 0) == (1, 0, "[]")
    _ = it.review(take_ids[1], accepting_nothing)
    expect standing(it, style: 0) == (0, 0, `["ㄱ>ㅏ"]`)
  })
}
