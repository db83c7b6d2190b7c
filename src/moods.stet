// Moods, and which spellings are the same one.
import unicode
import ./typed_text

// The studio's own word for a mood. Case, invisible characters and the spaces around it are
// dropped, so that a performer who finds "Angry" demanding is protected in a library that says
// "angry".
pub type Mood { pub readonly name: Text }

pub Mood is Shown {
  fn text(self) -> Text { @name }
}

pub Mood is FromText {
  misfit = "must have 1 to 40 characters"

  fn read(text: Str) -> Mood? {
    name = try mood_name(text)
    if name.is_empty() or is_too_long(name) { none } else { Mood { name } }
  }

  // A mood with nothing visible could once be stored. It needs a name that a request can give.
  fn read_saved(text: Str) -> Mood? {
    name = try mood_name(text)
    Mood { name: if name.is_empty() { "(invisible)" } else { name } }
  }
}

const max_mood_length = 40

// ## One name for every spelling

// The name that all of a mood's spellings share, or none if it's far too long.
fn mood_name(text: Str) -> Text? {
  var visible = ""
  for character in text.chars {
    if not unicode.is_default_ignorable(character) { visible.push_char(character) }
  }

  // Folding turns the iota under a Greek letter into a letter of its own, which would take over any
  // accent that was typed after it. So this first settles each accent on its letter. It lowers
  // before it composes, since some small letters compose where their capitals don't.
  whole = try typed_text.compose(unicode.lower(unicode.trim(visible)), 3 * max_mood_length)

  // This is what makes ß match SS, and ﬁ match FI. It makes up to three characters of one, which is
  // why the steps around it allow three times the length.
  folded = unicode.fold_full(whole)

  // Folded text isn't fit to show, so it's lowered and composed again. Lowering a Σ puts back the ς
  // that ends a Greek word, and composing rejoins any accent that folding parted from its letter.
  typed_text.compose(unicode.lower(folded.replace("σ", "Σ")), 3 * max_mood_length)
}

// ## Length
// A mood is as long as its shortest spelling. Otherwise forty ß would fit, but the eighty s that
// they're shown as couldn't be sent back.

fn is_too_long(name: Str) -> Bool {
  if name.char_count() <= max_mood_length { return false }

  // "?" stands for the one letter. It's only counted, so any character would do that's in no entry.
  var shortest: Text = name
  for letters in spelled_out { shortest = shortest.replace(letters, "?") }
  shortest.char_count() > max_mood_length
}

// What a name has in place of one letter, as it has ss for ß. The longest come first, so that ffi
// counts as ﬃ, and not as ﬀ and i.
const spelled_out: List<Text> = find_spelled_out()

fn find_spelled_out() -> List<Text> {
  var found = Set<Text>()

  // No later character folds to several, so a build needn't try a million more. moods.tests does.
  for code in 0..=0xFFFF {
    letter = Char.of(u32(code)) else continue
    if unicode.fold_full("{letter}").char_count() == 1 { continue }
    if mood_name("{letter}") is some(name) and name.char_count() > 1 { found.add(name) }
  }

  found.keys().sorted_by(name => -name.char_count())
}
