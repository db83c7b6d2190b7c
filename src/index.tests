import server/scenarios
import ./sent_reviews { accepting, accepting_nothing, judging }
import ./studio { Studio, calm_c4, with_studio }

with scenarios

const with_korean_mood = `{"pitches":["C4","F#4"],"moods":["calm","슬픔"]}`

test "the index says where a transition is, for as long as its part is accepted" {
  with_studio(calm_c4, it => {
    take_id = it.start_take(it.add_line("가치"), "C4").text_at("id")
    expect it.producer.get("{it.library}/index").int_at("items.size") == 0

    _ = it.review(take_id, accepting(1, 2, recording: "day1/007.wav"))
    listed = it.producer.get("{it.library}/index")
    expect listed.text_at("items.0.take_id") == take_id
    expect listed.text_at("items.0.recording") == "day1/007.wav"
    expect listed.json_at("items.0.transitions")
      == `[{"transition":"ㅏ>ㅊ","position":1,"start_ms":100,"end_ms":300}]`

    _ = it.review(take_id, accepting_nothing)
    expect it.producer.get("{it.library}/index").int_at("items.size") == 0
  })
}

test "a transition in a timed part runs from its first sound's start to its second's end" {
  with_studio(calm_c4, it => {
    take_id = it.start_take(it.add_line("가치"), "C4").text_at("id")
    whole = judging("accepted", sounds: (0, 3), ms: (0, 1_000), recording: "a.wav")
    _ = it.review(take_id, whole.timed([(100, 160), (160, 400), (420, 500), (500, 950)]))
    expect it.producer.get("{it.library}/index").json_at("items.0.transitions")
      == `[{"transition":"ㄱ>ㅏ","position":0,"start_ms":100,"boundary_ms":160,"end_ms":400},`
        + `{"transition":"ㅏ>ㅊ","position":1,"start_ms":160,"boundary_ms":420,"end_ms":500},`
        + `{"transition":"ㅊ>ㅣ","position":2,"start_ms":420,"boundary_ms":500,"end_ms":950}]`

    // A part's timings begin with its own first sound, and say nothing of another part's.
    two_parts = accepting(0, 1).also_accepting(sounds: (2, 3), ms: (400, 1_000))
    _ = it.review(take_id, two_parts.timed([(420, 500), (510, 950)]))
    expect it.producer.get("{it.library}/index").json_at("items.0.transitions")
      == `[{"transition":"ㄱ>ㅏ","position":0,"start_ms":0,"end_ms":200},`
        + `{"transition":"ㅊ>ㅣ","position":2,"start_ms":420,"boundary_ms":510,"end_ms":950}]`
  })
}

test "a search finds every place that a transition was recorded" {
  with_studio(with_korean_mood, it => {
    line = it.add_line("나나")
    for pitch in ["C4", "F#4"] {
      for mood in ["calm", "슬픔"] {
        take_id = it.start_take(line, pitch, mood).text_at("id")
        _ = it.review(take_id, accepting(0, 3, "{take_id}.wav"))
      }
    }

    search = "{it.library}/index?transition={"ㄴ>ㅏ".percent_encode()}"
    found = it.engineer.get(search)
    expect found.int_at("items.size") == 4 and found.int_at("items.0.transitions.size") == 2

    narrowed = it.engineer.get("{search}&pitch=Gb4&mood={"슬픔".percent_encode()}")
    expect narrowed.int_at("items.size") == 1
    expect narrowed.json_at("items.0") == found.json_at("items.3")
    expect it.engineer.get("{it.library}/index?transition=na").status() == 400
  })
}

test "a take is in the index only while the library needs its pitch and mood" {
  with_studio(with_korean_mood, it => {
    _ = it.review(it.start_take(it.add_line("가"), "F#4").text_at("id"), accepting(0, 1))
    _ = it.producer.put("{it.library}/needs", calm_c4)
    expect it.producer.get("{it.library}/index").int_at("items.size") == 0
    _ = it.producer.put("{it.library}/needs", with_korean_mood)
    expect it.producer.get("{it.library}/index").int_at("items.size") == 1
  })
}

// ## Pages

data Listed is Json { recording: Text }

// The recordings on each page.
fn pages_of(it: Studio, query: Str) -> List<Text> {
  pages = studio.all_pages<Listed>(it.producer, "{it.library}/index?{query}")
  pages.map(page => page.map(entry => entry.recording).join(" "))
}

test "each usable take is on just one page, whatever lies between them" {
  with_studio(with_korean_mood, it => {
    (go, me) = (it.add_line("가"), it.add_line("나"))
    for number, (line, pitch) in [(go, "C4"), (me, "C4"), (go, "F#4"), (me, "C4"), (go, "C4")] {
      _ = it.review(it.start_take(line, pitch).text_at("id"), accepting(0, 1, "{number}"))
      _ = it.review(it.start_take(line, pitch).text_at("id"), accepting_nothing)
      _ = it.start_take(line, pitch)
    }

    expect pages_of(it, "limit=1") == ["0", "1", "2", "3", "4"]
    expect pages_of(it, "limit=2") == ["0 1", "2 3", "4"]
    expect pages_of(it, "limit=5") == ["0 1 2 3 4"]
    expect pages_of(it, "limit=2&pitch=C4") == ["0 1", "3 4"]
    expect pages_of(it, "limit=2&transition={"ㄱ>ㅏ".percent_encode()}") == ["0 2", "4"]
    expect pages_of(it, "limit=2&pitch=D4") == [""]
  })
}

test "a page has 50 takes unless more are asked for, and at most 200" {
  set_time_limit(2m)
  with_studio(calm_c4, it => {
    line = it.add_line("가")
    names = List.filled_by(201, number => "{number}")
    for name in names {
      _ = it.review(it.start_take(line, "C4").text_at("id"), accepting(0, 1, name))
    }

    expect pages_of(it, "pitch=C4") == names.chunks(50).map(page => page.join(" "))
    expect pages_of(it, "limit=200") == names.chunks(200).map(page => page.join(" "))
    expect it.producer.get("{it.library}/index?limit=201").status() == 400
  })
}

test "a page has room for 50 takes of the longest line" {
  set_time_limit(2m)
  with_studio(calm_c4, it => {
    line = it.add_line("강".repeat(200))
    for number in 0..50 {
      _ = it.review(it.start_take(line, "C4").text_at("id"), accepting(0, 599, "{number}"))
    }

    expect pages_of(it, "pitch=C4").size == 1
  })
}

test "a review that changes between two pages makes the index skip no other take" {
  with_studio(calm_c4, it => {
    line = it.add_line("가")
    take_ids = [0, 1, 2].map(_ => it.start_take(line, "C4").text_at("id"))
    for take_id in take_ids { _ = it.review(take_id, accepting(0, 1, "{take_id}.wav")) }

    cursor = it.producer.get("{it.library}/index?limit=1").text_at("next")
    _ = it.review(take_ids[0], accepting_nothing)
    second = it.producer.get("{it.library}/index?limit=1&from={cursor}")
    expect second.text_at("items.0.take_id") == take_ids[1]
  })
}
