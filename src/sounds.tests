import unicode

fn labels(syllable: Char) -> Text { split(syllable).map(sound => sound.label).join(" ") }

test labels {
  '가' => "ㄱ ㅏ"
  '한' => "ㅎ ㅏ _ㄴ"
  '아' => "ㅏ"
  '왕' => "ㅘ _ㅇ"
  '꿀' => "ㄲ ㅜ _ㄹ"
}

test "what isn't a whole syllable is refused" {
  expect split(each('a', 'ㄱ', '\u{abff}', '\u{d7a4}')) fails :not_hangul
}

// Unicode's own tables say which letters each syllable has, so this shares no arithmetic with
// `split`.
test "every syllable splits into the letters that Unicode gives it" {
  spoken_finals = Map.of_pairs([
    ('\u{11a8}', "_ㄱ"),
    ('\u{11ab}', "_ㄴ"),
    ('\u{11ae}', "_ㄷ"),
    ('\u{11af}', "_ㄹ"),
    ('\u{11b7}', "_ㅁ"),
    ('\u{11b8}', "_ㅂ"),
    ('\u{11bc}', "_ㅇ"),
  ])

  for code in 0xac00..=0xd7a3 {
    syllable = Char.of(u32(code)) else panic("the range has only syllables")
    letters = unicode.nfd("{syllable}").char_list()
    if letters.size == 3 and not spoken_finals.has(letters[2]) {
      expect split(syllable) fails :unspoken_final
      continue
    }

    spoken = letters.filter(letter => letter != '\u{110b}')
    expected = spoken.map(letter => "{spoken_finals.get(letter) else "{letter}"}").join(" ")
    expect unicode.nfkd(labels(syllable)) == unicode.nfkd(expected)
  }
}

test "a final carries over just where Unicode has one other than ㅇ before an initial ㅇ" {
  for code in 0xac00..=0xd7a3 {
    syllable = Char.of(u32(code)) else panic("the range has only syllables")
    letters = unicode.nfd("{syllable}").char_list()
    expect carries_over(syllable, '아') == (letters.size == 3 and letters[2] != '\u{11bc}')
    expect carries_over('국', syllable) == (letters[0] == '\u{110b}')
  }
}

test "a transition reads back from its text" (transition: Transition) {
  expect Transition.read("{transition}") == transition
}

expect Transition.read(each("", "ㄱ", "ㄱ>", "ㅇ>ㅏ", "ㄱ>ㅏ>ㄴ")) is none

test "transitions sort by their labels as they do by the code points of their text" {
  all = Sound.all.flat_map(first => Sound.all.map(second => Transition { first, second }))
  expect all.sorted_by(it => it.labels()) == all.sorted_by(it => "{it}".char_list())
}
