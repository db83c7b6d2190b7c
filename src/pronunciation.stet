// How a line is spoken. The producer spells that out in Hangul, as "가치" for 같이.
import ./sounds { Sound, SyllableError, Transition }
import ./typed_text

pub const max_characters = 200

pub data SpokenSound { sound: Sound, syllable: Char, follows_pause: Bool }

// A sound's position is its index in `sounds`.
pub type Pronunciation {
  pub readonly spelling: Text,
  pub readonly syllables: SyllableCount,
  pub readonly sounds: List<SpokenSound>,
}

pub type SyllableCount = Int where 1 <= it <= max_characters

// Characters are numbered from 1.
pub type PronunciationError =
  | no_syllables
  | too_long
  | bad_character(number: Int, why: SyllableError)

// Words run together across a space, but punctuation is a pause.
fn is_pause(character: Char) -> Bool { character is ',' | '.' | '?' | '!' | '…' }

pub fn parse(text: Str) -> Pronunciation {
  spelling = typed_text.compose(text, max_characters) else fail PronunciationError.too_long

  var spoken = List<SpokenSound>(), count = 0, follows_pause = false
  for index, character in spelling.char_list() {
    if character == ' ' { continue }
    if is_pause(character) {
      follows_pause = true
      continue
    }

    parts = sounds.split(character) catch why {
      fail PronunciationError.bad_character(number: index + 1, why: why)
    }

    for sound in parts {
      spoken.push(SpokenSound { sound, syllable: character, follows_pause })
      follows_pause = false
    }

    count += 1
  }

  if count == 0 { fail PronunciationError.no_syllables }
  Pronunciation { spelling, syllables: count, sounds: spoken }
}

// The number of the first character whose final would move to the next syllable, which shows that
// this is a spelling. `parse` lets that pass, because it also reads lines that were stored with
// one.
pub fn Pronunciation.carried_final(self) -> Int? {
  characters = @spelling.char_list()
  for next in 1..characters.size {
    if sounds.carries_over(characters[next - 1], characters[next]) { return next }
  }

  none
}

// Only the spelling is saved.
pub Pronunciation is Shown {
  fn text(self) -> Text { @spelling }
}

pub Pronunciation is FromText {
  fn read(text: Str) -> Pronunciation? {
    parse(text) catch _ { none }
  }
}

pub spec fn Pronunciation.has_at(self, position: Int, transition: Transition) -> Bool {
  0 <= position < @sounds.size - 1
    and @sounds[position].sound == transition.first
    and @sounds[position + 1].sound == transition.second
    and not @sounds[position + 1].follows_pause
}

pub spec fn Pronunciation.has(self, transition: Transition) -> Bool {
  any position in 0..@sounds.size { @has_at(position, transition) }
}

// The transition from the sound at `position` to the next, unless a pause or the end comes first.
pub fn Pronunciation.transition_at(self, position: Size) -> Transition? {
  claim every transition: Transition { (result == transition) == @has_at(position, transition) }

  first = try @sounds.get(position)
  second = try @sounds.get(position + 1)
  if second.follows_pause { none } else { Transition { first: first.sound, second: second.sound } }
}

// Each of its transitions once, in the order that they first come.
pub fn Pronunciation.transitions(self) -> List<Transition> {
  claim never panics
  claim every transition: Transition { result.has(transition) == @has(transition) }
  claim every transition in result { result.count(other => other == transition) == 1 }

  var found = List<Transition>()
  for position in 0..@sounds.size {
    if @transition_at(position) is some(transition) { found.push_unique(transition) }
  }

  found
}
