// The sounds of Korean, how a Hangul syllable splits into them, and the transitions between them.

// A consonant sounds different at the end of a syllable, so that's another sound, whose label
// begins with "_".
pub table Sound | label: Str {
  g             | "ㄱ"
  kk            | "ㄲ"
  n             | "ㄴ"
  d             | "ㄷ"
  tt            | "ㄸ"
  r             | "ㄹ"
  m             | "ㅁ"
  b             | "ㅂ"
  pp            | "ㅃ"
  s             | "ㅅ"
  ss            | "ㅆ"
  j             | "ㅈ"
  jj            | "ㅉ"
  ch            | "ㅊ"
  k             | "ㅋ"
  t             | "ㅌ"
  p             | "ㅍ"
  h             | "ㅎ"
  a             | "ㅏ"
  ae            | "ㅐ"
  ya            | "ㅑ"
  yae           | "ㅒ"
  eo            | "ㅓ"
  e             | "ㅔ"
  yeo           | "ㅕ"
  ye            | "ㅖ"
  o             | "ㅗ"
  wa            | "ㅘ"
  wae           | "ㅙ"
  oe            | "ㅚ"
  yo            | "ㅛ"
  u             | "ㅜ"
  wo            | "ㅝ"
  we            | "ㅞ"
  wi            | "ㅟ"
  yu            | "ㅠ"
  eu            | "ㅡ"
  ui            | "ㅢ"
  i             | "ㅣ"
  final_k       | "_ㄱ"
  final_n       | "_ㄴ"
  final_t       | "_ㄷ"
  final_l       | "_ㄹ"
  final_m       | "_ㅁ"
  final_p       | "_ㅂ"
  final_ng      | "_ㅇ"
}

pub proof fn have_distinct_labels() {
  claim every first: Sound, second: Sound {
    if first.label == second.label { first == second }
  }
}

// ## Syllables
// Unicode numbers the syllables by their initial, then their vowel, and then their final.

const initials: List<Sound?> = of_letters("ㄱㄲㄴㄷㄸㄹㅁㅂㅃㅅㅆㅇㅈㅉㅊㅋㅌㅍㅎ")
const vowels: List<Sound?> = of_letters("ㅏㅐㅑㅒㅓㅔㅕㅖㅗㅘㅙㅚㅛㅜㅝㅞㅟㅠㅡㅢㅣ")
const final_count = 28
const no_final = 0
const final_ng = 21

// An initial ㅇ is silent, so it has no sound.
fn of_letters(letters: Str) -> List<Sound?> {
  letters.char_list().map(letter => with_label("{letter}"))
}

pub type SyllableError = not_hangul | unspoken_final

// Returns a syllable's sounds in the order that they're spoken.
pub fn split(syllable: Char) -> List<Sound> {
  if syllable is not '가'..='힣' { fail SyllableError.not_hangul }

  number = Int(syllable) - Int('가')
  initial = initials[number / final_count / vowels.size]
  vowel = vowels[number / final_count % vowels.size]
  [initial, vowel, final_sound(number % final_count)].filter_map(sound => sound)
}

// Only seven finals are ever spoken. Any other shows that the text is a spelling and not a
// pronunciation, and what it sounds like would depend on its neighbors.
fn final_sound(number: Int) -> Sound? {
  match number {
    0 => none
    1 => :final_k
    4 => :final_n
    7 => :final_t
    8 => :final_l
    16 => :final_m
    17 => :final_p
    21 => :final_ng
    else => fail SyllableError.unspoken_final
  }
}

// Whether `syllable` has a final that would be spoken as the initial of `next`, as 국어 is said
// 구거. A silent initial draws over any final but ㅇ.
pub fn carries_over(syllable: Char, next: Char) -> Bool {
  if syllable is not '가'..='힣' or next is not '가'..='힣' { return false }

  final = (Int(syllable) - Int('가')) % final_count
  initial = initials[(Int(next) - Int('가')) / final_count / vowels.size]
  final != no_final and final != final_ng and initial is none
}

// ## Transitions

// Two neighboring sounds, written as in "ㄱ>ㅏ".
pub data Transition { first: Sound, second: Sound }

pub Transition is Shown {
  fn text(self) -> Text { "{@first.label}>{@second.label}" }
}

// These sort as the written transitions do, since no label begins with another.
pub fn Transition.labels(self) -> (Str, Str) { (@first.label, @second.label) }

pub Transition is FromText {
  misfit = "must be two sounds with > between them"

  fn read(text: Str) -> Transition? {
    (first, second) = text.cut('>')
    Transition { first: try with_label(first), second: try with_label(try second) }
  }
}

fn with_label(label: Str) -> Sound? { Sound.all.first_where(sound => sound.label == label) }
