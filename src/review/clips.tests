fn style_of(pitch: Str, mood: Str) -> Style {
  Style {
    pitch: Pitch.read(pitch) else panic("a bad pitch"),
    mood: Mood.read(mood) else panic("a bad mood"),
  }
}

fn usable(text: Str, take parts: Parts) -> Text {
  clips =
    Review { recording: "a.wav", parts }.clips(pronunciation.parse(text), style_of("C4", "calm"))
  clips.map(clip => "{clip.transition}").join(" ")
}

test "a transition needs both of its sounds accepted" {
  expect usable("가치", [part_of(:accepted, 0, 3)]) == "ㄱ>ㅏ ㅏ>ㅊ ㅊ>ㅣ"
  expect usable("가치", [part_of(:accepted, 0, 2), part_of(:rejected, 3, 3)]) == "ㄱ>ㅏ ㅏ>ㅊ"
  expect usable("가치", [part_of(:accepted, 1, 2)]) == "ㅏ>ㅊ"
  expect usable("가치", [part_of(:accepted, 1, 1)]) == ""
  expect usable("가치", [part_of(:rejected, 0, 3)]) == ""
}

test "a transition doesn't span two accepted parts, or a pause" {
  expect usable("가치", [part_of(:accepted, 0, 1), part_of(:accepted, 2, 3)]) == "ㄱ>ㅏ ㅊ>ㅣ"
  expect usable("가, 치", [part_of(:accepted, 0, 3)]) == "ㄱ>ㅏ ㅊ>ㅣ"
}

test "a part that was heard at another pitch or mood isn't usable" {
  heard = style_of(each("C4", "D4"), each("calm", "sad"))
  judged = Part { ..part_of(:accepted, 0, 1), pitch: heard.pitch, mood: heard.mood }
  expect usable("가", [judged]) == if heard == style_of("C4", "calm") { "ㄱ>ㅏ" } else { "" }
}
