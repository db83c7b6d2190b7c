import server/scenarios
import ./studio { accepting, accepting_nothing, calm_c4, with_studio }

with scenarios

const four_styles = `{"pitches":["C4","F#4"],"moods":["calm","슬픔"]}`

test "the index says where a transition is, for as long as its part is accepted" {
  with_studio(calm_c4, it => {
    take_id = it.start_take(it.add_line("가치"), "C4").text_at("id")
    expect it.producer.get("{it.library}/index").int_at("items.size") == 0

    _ = it.review(take_id, accepting(1, 2, recording: "day1/007.wav"))
    listed = it.producer.get("{it.library}/index")
    expect listed.text_at("items.0.take_id") == take_id
    expect listed.text_at("items.0.recording") == "day1/007.wav"
    expect listed.json_at("items.0.transitions")
      == `[{"transition":"ㅏ>ㅊ","position":1,"start_ms":100,"end_ms":300}]`

    _ = it.review(take_id, accepting_nothing)
    expect it.producer.get("{it.library}/index").int_at("items.size") == 0
  })
}

test "a search finds every place that a transition was recorded" {
  with_studio(four_styles, it => {
    line = it.add_line("나나")
    for pitch in ["C4", "F#4"] {
      for mood in ["calm", "슬픔"] {
        _ = it.review(it.start_take(line, pitch, mood).text_at("id"), accepting(0, 3))
      }
    }

    search = "{it.library}/index?transition={"ㄴ>ㅏ".percent_encode()}"
    found = it.engineer.get(search)
    expect found.int_at("items.size") == 4 and found.int_at("items.0.transitions.size") == 2

    narrowed = it.engineer.get("{search}&pitch=Gb4&mood={"슬픔".percent_encode()}")
    expect narrowed.int_at("items.size") == 1
    expect narrowed.json_at("items.0") == found.json_at("items.3")
    expect it.engineer.get("{it.library}/index?transition=na").status() == 400
  })
}

test "a take is in the index only while the library needs its pitch and mood" {
  with_studio(four_styles, it => {
    _ = it.review(it.start_take(it.add_line("가"), "F#4").text_at("id"), accepting(0, 1))
    _ = it.producer.put("{it.library}/needs", calm_c4)
    expect it.producer.get("{it.library}/index").int_at("items.size") == 0
    _ = it.producer.put("{it.library}/needs", four_styles)
    expect it.producer.get("{it.library}/index").int_at("items.size") == 1
  })
}
