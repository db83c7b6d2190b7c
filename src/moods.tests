import json
import server/scenarios
import ./sent_reviews { accepting }
import ./studio { calm_a3, needs_of, new_library, with_studio }

test "a mood is the same however it's typed" {
  expect Mood.read(" Angry ") == Mood { name: "angry" }
  expect Mood.read(unicode.nfd("슬픔")) == Mood { name: "슬픔" }
  expect Mood.read(each("", "  ", "a".repeat(41))) is none
}

test "a mood reads back as it's saved" (text: Text) {
  if Mood.read(text) is some(mood) { expect Mood.read("{mood}") == mood }
}

fn mood_of(text: Str) -> Mood { Mood.read(text) else panic("it's a mood") }

fn all_characters() -> List<Char> {
  List.filled_by(0x110000, code => Char.of(u32(code))).filter_map(it => it)
}

test "an invisible character makes no difference to a mood, wherever it is" {
  for hidden in all_characters().filter(character => unicode.is_default_ignorable(character)) {
    expect Mood.read("{hidden} \u{1112}{hidden}\u{116a}{hidden}남 {hidden}") == mood_of("화남")
    expect Mood.read("{hidden} {hidden}") is none
  }
}

// The capital of a dotless ı is also that of i, and those two are different letters.
test "a mood matches its own capitals in every script, and the longest can be sent back" {
  for letter in all_characters() {
    if letter == 'ı' or not (unicode.is_lower(letter) or unicode.is_upper(letter)) { continue }
    for text in ["a{letter}", "{letter}a", "{letter}".repeat(20)] {
      mood = mood_of(text)
      for spelling in [unicode.upper(text), unicode.lower(text), unicode.nfd(text), "{mood}"] {
        expect Mood.read(spelling) == mood
      }
    }

    if letter == 'İ' { continue }  // It has always counted as two, an i and a dot.
    longest = mood_of("{letter}".repeat(40))
    expect Mood.read("{longest}") == longest

    // Forty of these are another spelling of twenty ß or ﬀ.
    pairs_up = ["s", "f"].any(half => longest.name == half.repeat(40))
    expect (Mood.read("{longest}a") is none) == not pairs_up
  }
}

// These join, split or change with their neighbors when they're composed or their case changes.
const awkward: List<Text> = [
  "s",
  "t",
  "f",
  "i",
  "ß",
  "ẞ",
  "ſ",
  "ﬃ",
  "ﬆ",
  "σ",
  "ς",
  "α",
  "ᾳ",
  "և",
  "\u{301}",
  "\u{323}",
  "\u{1112}",
  "\u{116a}",
  " ",
  "-",
]

type Awkward = Int where 0 <= it < 20
data Typed { letter: Awkward, is_capital: Bool, hides: Bool }

test "every spelling of a mood is that mood, and so is the one that's shown" (
  letters: [Typed; 40],
  length: Awkward,
) {
  chosen = letters.last_items(40 - 2 * length)
  plain = chosen.map(it => awkward[it.letter]).join("")
  mood = Mood.read(plain) else {
    expect plain.is_blank()
    return
  }

  respelled = chosen.map(it => {
    small = awkward[it.letter]

    // An accent that follows ᾳ is on its α, so ΑΙ would move it to another letter.
    letter = if it.is_capital { unicode.upper(small).replace("ΑΙ", "ᾼ") } else { small }
    if it.hides { "{letter}\u{34f}\u{3164}" } else { letter }
  })

  expect Mood.read(respelled.join("")) == mood and Mood.read("{mood}") == mood
}

test "other look-alikes are different moods" {
  for (one, other) in [
    ("calm", "c\u{430}lm"),
    ("calm", "ｃａｌｍ"),
    ("süß", "suß"),
    ("süß", "süs"),
    ("sıcak", "sicak"),
    ("화남", "화 남"),
    ("화 남", "화\u{a0}남"),
  ] {
    expect mood_of(one) != mood_of(other)
  }
}

expect "{mood_of(each("θυμός", "ΘΥΜΌΣ"))}" == "θυμός"

test "the search for letters that are spelled out misses none" {
  for letter in all_characters() {
    expect Int(letter) <= 0xFFFF or unicode.fold_full("{letter}").char_count() == 1
  }

  expect not spelled_out.any(letters => letters.contains("?"))
}

// ## On the server
// Every route takes the spellings of one mood as one.

fn marking(moods: [Str]) -> Text {
  json.object()
    .put("demanding_takes", 0)
    .object("demanding", json.object().put("moods", moods))
    .finish()
}

test "a marked mood is protected, however the library, the take or the hold spells it"
    with scenarios {
  with_studio(needs_of(["A3"], ["\u{feff}화남", "süß"]), it => {
    line = it.add_line("가치")
    limit = it.performer.put("/performers/{it.performer_id}/limit", marking(["화남", "SÜSS"]))
    expect it.prompt().text_at("status") == "daily_limit_reached"
    expect limit.json_at("unmatched_moods") == "[]"

    for mood in ["화남", "\u{feff}화남", "화\u{200b}남", "süß", "SÜSS", "SÜẞ", "süss"] {
      refusal = it.start_take(line, "A3", mood)
      expect refusal.status() == 409 and refusal.text_at("error") == "daily_limit_reached"
      held = it.performer.get("{it.library}/prompt?mood={mood.percent_encode()}")
      expect held.text_at("status") == "daily_limit_reached"
    }
  })
}

test "needs can't list one mood in two spellings" with scenarios {
  with_studio(calm_a3, it => {
    for moods in [["süß", "SÜSS"], ["화남", "\u{feff}화남"]] {
      for refusal in [
        it.producer.put("{it.library}/needs", needs_of(["A3"], moods)),
        new_library(it.producer, it.performer_id, needs_of(["A3"], moods)),
      ] {
        expect refusal.status() == 400 and refusal.text_at("error") == "bad_needs"
      }
    }
  })
}

test "a mood with nothing visible is refused wherever it's sent" with scenarios {
  with_studio(calm_a3, it => {
    line = it.add_line("가치")
    take_id = it.start_take(line, "A3").text_at("id")
    for mood in ["\u{200b}", "\u{feff} \u{3164}"] {
      expect it.review(take_id, accepting(0, 1).heard_as(mood)).status() == 400
      expect it.start_take(line, "A3", mood).status() == 400
      expect it.producer.put("{it.library}/needs", needs_of(["A3"], [mood])).status() == 400
      expect new_library(it.producer, it.performer_id, needs_of(["A3"], [mood])).status() == 400
      expect it.performer.put("/performers/{it.performer_id}/limit", marking([mood])).status()
        == 400
      for list in ["prompt", "index", "cuts"] {
        expect it.producer.get("{it.library}/{list}?mood={mood.percent_encode()}").status() == 400
      }
    }
  })
}
