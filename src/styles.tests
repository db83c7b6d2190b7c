fn pitch_name(text: Str) -> Text? { "{try Pitch.read(text)}" }

test pitch_name {
  "C0"  => "C0"
  "B8"  => "B8"
  "F#4" => "F#4"
  "Gb4" => "F#4"
}

expect Pitch.read(each("", "4", "C", "C9", "H4", "C-1", "C10", "c4", "도4", "C４")) is none

test "a pitch reads back from its name" (pitch: Pitch) { expect Pitch.read("{pitch}") == pitch }

test "a style is demanding if its pitch or its mood is" {
  needs = json.decode<Needs>(
    `{"pitches":["C4","C5"],"moods":["calm","angry"],"demanding":{"pitches":["C5"],"moods":["angry"]}}`
  )
  expect needs.problem() is none
  expect needs.styles().map(style => "{style.pitch} {style.mood} {needs.demanding.covers(style)}")
    == ["C4 calm false", "C4 angry true", "C5 calm true", "C5 angry true"]
}

test "needs that make no sense are refused" {
  text = each(
    `{"pitches":[],"moods":["calm"]}`,
    `{"pitches":["C4"],"moods":[]}`,
    `{"pitches":["C#4","Db4"],"moods":["calm"]}`,
    `{"pitches":["C4"],"moods":["calm","Calm"]}`,
    `{"pitches":["C4"],"moods":["angry"],"demanding":{"moods":["angy"]}}`,
    `{"pitches":["C4"],"moods":["angry"],"demanding":{"pitches":["C5"]}}`,
  )
  expect json.decode<Needs>(text).problem() is not none
}

fn fits(pitch_count: Size, mood_count: Size) -> Bool {
  pitches = List.filled_by(pitch_count, step => Pitch { semitones_above_c0: step })
  moods = List.filled_by(mood_count, number => Mood.read("mood {number}") else panic("it's a mood"))
  Needs { pitches, moods }.problem() is none
}

test "a library has at most 256 styles" {
  expect fits(16, 16) and fits(1, 256)
  expect not fits(2, 129)
}
