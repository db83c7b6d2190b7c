fn pitch_name(text: Str) -> Text? { "{try Pitch.read(text)}" }

test pitch_name {
  "C0"  => "C0"
  "B8"  => "B8"
  "F#4" => "F#4"
  "Gb4" => "F#4"
}

expect Pitch.read(each("", "4", "C", "C9", "H4", "C-1", "C10", "c4", "도4", "C４")) is none

test "a pitch reads back from its name" (pitch: Pitch) { expect Pitch.read("{pitch}") == pitch }

test "a mood is the same however it's typed" {
  expect Mood.read(" Angry ") == Mood { name: "angry" }
  expect Mood.read(unicode.nfd("슬픔")) == Mood { name: "슬픔" }
  expect Mood.read(each("", "  ", "a".repeat(41))) is none
}

test "a mood reads back as it's saved" (text: Text) {
  if Mood.read(text) is some(mood) { expect Mood.read("{mood}") == mood }
}

fn mood_of(text: Str) -> Mood { Mood.read(text) else panic("it's a mood") }

fn all_characters() -> List<Char> {
  List.filled_by(0x110000, code => Char.of(u32(code))).filter_map(it => it)
}

test "an invisible character makes no difference to a mood, wherever it is" {
  for hidden in all_characters().filter(character => unicode.is_default_ignorable(character)) {
    expect Mood.read("{hidden} \u{1112}{hidden}\u{116a}{hidden}남 {hidden}") == mood_of("화남")
    expect Mood.read("{hidden} {hidden}") is none
  }
}

// The capital of a dotless ı is also that of i, and those two are different letters.
test "a mood matches its own capitals in every script, and the longest can be sent back" {
  for letter in all_characters() {
    if letter == 'ı' or not (unicode.is_lower(letter) or unicode.is_upper(letter)) { continue }
    for text in ["a{letter}", "{letter}a", "{letter}".repeat(20)] {
      mood = mood_of(text)
      for spelling in [unicode.upper(text), unicode.lower(text), unicode.nfd(text), "{mood}"] {
        expect Mood.read(spelling) == mood
      }
    }

    if letter == 'İ' { continue }  // It has always counted as two, an i and a dot.
    longest = mood_of("{letter}".repeat(40))
    expect Mood.read("{longest}") == longest

    // Forty of these are another spelling of twenty ß or ﬀ.
    pairs_up = ["s", "f"].any(half => longest.name == half.repeat(40))
    expect (Mood.read("{longest}a") is none) == not pairs_up
  }
}

// These join, split or change with their neighbors when they're composed or their case changes.
const awkward: List<Text> = [
  "s",
  "t",
  "f",
  "i",
  "ß",
  "ẞ",
  "ſ",
  "ﬃ",
  "ﬆ",
  "σ",
  "ς",
  "α",
  "ᾳ",
  "և",
  "\u{301}",
  "\u{323}",
  "\u{1112}",
  "\u{116a}",
  " ",
  "-",
]

type Awkward = Int where 0 <= it < 20
data Typed { letter: Awkward, is_capital: Bool, hides: Bool }

test "every spelling of a mood is that mood, and so is the one that's shown" (
  letters: [Typed; 40],
  length: Awkward,
) {
  chosen = letters.last_items(40 - 2 * length)
  plain = chosen.map(it => awkward[it.letter]).join("")
  mood = Mood.read(plain) else {
    expect plain.is_blank()
    return
  }

  respelled = chosen.map(it => {
    small = awkward[it.letter]

    // An accent that follows ᾳ is on its α, so ΑΙ would move it to another letter.
    letter = if it.is_capital { unicode.upper(small).replace("ΑΙ", "ᾼ") } else { small }
    if it.hides { "{letter}\u{34f}\u{3164}" } else { letter }
  })

  expect Mood.read(respelled.join("")) == mood and Mood.read("{mood}") == mood
}

test "other look-alikes are different moods" {
  for (one, other) in [
    ("calm", "c\u{430}lm"),
    ("calm", "ｃａｌｍ"),
    ("süß", "suß"),
    ("süß", "süs"),
    ("sıcak", "sicak"),
    ("화남", "화 남"),
    ("화 남", "화\u{a0}남"),
  ] {
    expect mood_of(one) != mood_of(other)
  }
}

expect "{mood_of(each("θυμός", "ΘΥΜΌΣ"))}" == "θυμός"

test "a style is demanding if its pitch or its mood is" {
  needs = json.decode<Needs>(
    `{"pitches":["C4","C5"],"moods":["calm","angry"],"demanding":{"pitches":["C5"],"moods":["angry"]}}`
  )
  expect needs.problem() is none
  expect needs.styles().map(style => "{style.pitch} {style.mood} {needs.demanding.covers(style)}")
    == ["C4 calm false", "C4 angry true", "C5 calm true", "C5 angry true"]
}

test "needs that make no sense are refused" {
  text = each(
    `{"pitches":[],"moods":["calm"]}`,
    `{"pitches":["C4"],"moods":[]}`,
    `{"pitches":["C#4","Db4"],"moods":["calm"]}`,
    `{"pitches":["C4"],"moods":["calm","Calm"]}`,
    `{"pitches":["C4"],"moods":["angry"],"demanding":{"moods":["angy"]}}`,
    `{"pitches":["C4"],"moods":["angry"],"demanding":{"pitches":["C5"]}}`,
  )
  expect json.decode<Needs>(text).problem() is not none
}

fn fits(pitch_count: Size, mood_count: Size) -> Bool {
  pitches = List.filled_by(pitch_count, step => Pitch { semitones_above_c0: step })
  moods = List.filled_by(mood_count, number => Mood { name: "mood {number}" })
  Needs { pitches, moods }.problem() is none
}

test "a library has at most 256 styles" {
  expect fits(16, 16) and fits(1, 256)
  expect not fits(2, 129)
}
