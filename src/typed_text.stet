// Text that people type, which some systems send with each syllable or accent in separate parts.
import unicode

// No character in Unicode is composed of more.
const max_parts = 4

// Puts the parts together, or returns none if that leaves too many characters. Composing a long run
// of accents is slow, so text that can't fit is refused first.
pub fn compose(text: Str, max_characters: Size) -> Text? {
  claim before unicode.nfc(given) { given.char_count() <= max_parts * max_characters }
  claim if result is some(composed) { composed.char_count() <= max_characters }

  if text.char_count() > max_parts * max_characters { return none }
  composed = unicode.nfc(text)
  if composed.char_count() <= max_characters { composed } else { none }
}

// For text whose type already keeps it short.
pub fn compose_short(text: Str) -> Text {
  proved require text.size <= 1_000

  unicode.nfc(text)
}
