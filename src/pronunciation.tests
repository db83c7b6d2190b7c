fn transitions_of(text: Str) -> Text { parse(text).transitions().map(each => "{each}").join(" ") }

test transitions_of {
  "가치"    => "ㄱ>ㅏ ㅏ>ㅊ ㅊ>ㅣ"
  "안녕"    => "ㅏ>_ㄴ _ㄴ>ㄴ ㄴ>ㅕ ㅕ>_ㅇ"
  "아이"    => "ㅏ>ㅣ"
  "아"      => ""
  "나나나"  => "ㄴ>ㅏ ㅏ>ㄴ"
  "가 나"   => "ㄱ>ㅏ ㅏ>ㄴ ㄴ>ㅏ"
  "가, 나!" => "ㄱ>ㅏ ㄴ>ㅏ"
  "…아. 이" => ""
}

test "spaces and punctuation aren't syllables" { expect parse("네, 조아요!").syllables == 4 }

test "separate letters are read as their syllable" {
  expect parse("\u{1112}\u{1161}\u{11ab}") == parse("한")
}

test "a refusal says which character is at fault" {
  expect parse("나 같이") fails :bad_character(3, :unspoken_final)
  expect parse("3시") fails :bad_character(1, :not_hangul)
}

fn carried_in(text: Str) -> Int? { parse(text).carried_final() }

test carried_in {
  "국어"                                       => 1
  "나, 한국어 밥을"                            => 5
  "가\u{1100}\u{116e}\u{11a8}\u{110b}\u{1165}" => 2
  "국 어"                                      => none
  "국…어"                                      => none
  "강아지"                                     => none
  "궁물"                                       => none
}

test "a pronunciation has a syllable, and up to 200 characters" {
  expect parse(each("", " ", "?!")) fails :no_syllables
  expect parse("강".repeat(200)).sounds.size == 600
  expect parse("강".repeat(201)) fails :too_long
}

test "any text is refused, or reads back as it's saved" (text: Text) {
  if Pronunciation.read("가{text}") is some(parsed) {
    expect Pronunciation.read("{parsed}") == parsed
  }
}
