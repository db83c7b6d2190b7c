import server/scenarios
import ./studio { calm_a3, calm_c4, lines_body, with_studio }

with scenarios

test "a line is split by its pronunciation, and not by its spelling" {
  with_studio(calm_c4, it => {
    body = `{"lines":[{"text":"같이","pronunciation":"가치"}]}`
    expect it.producer.post("{it.library}/lines", body).status() == 201

    listed = it.performer.get("{it.library}/lines")
    expect listed.text_at("items.0.text") == "같이" and listed.int_at("items.0.sounds.size") == 4
    expect listed.json_at("items.0.sounds.2") == `{"position":2,"sound":"ㅊ","syllable":"치"}`
  })
}

test "one bad pronunciation refuses its whole batch, and is pointed out" {
  with_studio(calm_c4, it => {
    reply = it.producer.post("{it.library}/lines", lines_body(["가치", "나 같이"]))
    expect reply.status() == 400 and reply.text_at("field") == "lines[1].pronunciation"
    expect reply.contains("character 3")
    expect it.producer.get("{it.library}/lines").int_at("items.size") == 0
  })
}

test "a spelling whose final would move to the next syllable is refused, and is pointed out" {
  with_studio(calm_c4, it => {
    path = "{it.library}/lines"
    for (spelling, number) in [("한국어", 2), ("밥을", 1), ("일요일", 1)] {
      reply = it.producer.post(path, lines_body(["가치", spelling]))
      expect reply.status() == 400 and reply.text_at("error") == "bad_pronunciation"
      expect reply.text_at("field") == "lines[1].pronunciation"
      expect reply.contains("character {number} ")
    }

    expect it.producer.get(path).int_at("items.size") == 0
    spoken = lines_body(["구거", "강아지", "아이", "밥 안", "밥,아"])
    expect it.producer.post(path, spoken).status() == 201
  })
}

test "a character that's refused by itself is named ahead of a final that moves" {
  with_studio(calm_a3, it => {
    for (spelling, reason) in [
      ("국어 같이", "character 4 has a final that's never spoken"),
      ("국어 a", "character 4 isn't a Hangul syllable"),
      ("국어", "character 1 has a final that moves"),
    ] {
      refusal = it.producer.post("{it.library}/lines", lines_body([spelling]))
      expect refusal.status() == 400 and refusal.text_at("error") == "bad_pronunciation"
      expect refusal.text_at("message").contains(reason)
    }
  })
}

test "a line's text has at most 400 characters" {
  with_studio(calm_a3, it => {
    for (length, status) in [(400, 201), (401, 400)] {
      body = `{"lines":[{"text":"` + "가".repeat(length) + `","pronunciation":"가"}]}`
      expect it.producer.post("{it.library}/lines", body).status() == status
    }
  })
}

test "a batch has up to 1,000 lines, and a pronunciation up to 200 characters" {
  with_studio(calm_c4, it => {
    path = "{it.library}/lines"
    statuses = [0, 1_000, 1_001].map(
      size => it.producer.post(path, lines_body(List.filled(size, "가"))).status()
    )
    expect statuses == [400, 201, 400]
    expect it.producer.post(path, lines_body(["강".repeat(201)])).contains("over 200 characters")
  })
}

test "only a producer adds or removes a line" {
  with_studio(calm_c4, it => {
    path = "{it.library}/lines/{it.add_line("가치")}"
    for other in [it.engineer, it.performer] {
      expect other.post("{it.library}/lines", lines_body(["가치"])).status() == 403
      expect other.delete(path).status() == 403
    }

    expect it.producer.delete(path).status() == 204
    expect it.producer.delete(path).status() == 404
  })
}

test "lines come in pages, in the order that they were added" {
  with_studio(calm_c4, it => {
    _ = it.producer.post("{it.library}/lines", lines_body(["다", "가", "나"]))
    first = it.producer.get("{it.library}/lines?limit=2")
    expect first.text_at("items.0.text") == "다" and first.text_at("items.1.text") == "가"

    second = it.producer.get("{it.library}/lines?limit=2&from={first.text_at("next")}")
    expect second.text_at("items.0.text") == "나" and second.json_at("next") == "null"
  })
}
