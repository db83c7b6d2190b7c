// A style is a pitch and a mood. A library needs each transition in each of its styles.
import json { Json }
import server/store
import ./moods { Mood }

// A note from C0 to B8, such as "F#4". It's kept as a number, so that Gb4 is the same pitch.
pub data Pitch { semitones_above_c0: Semitones }
pub type Semitones = Int where 0 <= it < 9 * 12

const sharp_names: [Str; 12] = ["C", "C#", "D", "D#", "E", "F", "F#", "G", "G#", "A", "A#", "B"]
const flat_names: [Str; 12] = ["C", "Db", "D", "Eb", "E", "F", "Gb", "G", "Ab", "A", "Bb", "B"]

pub Pitch is Shown {
  fn text(self) -> Text {
    "{sharp_names[@semitones_above_c0 % 12]}{@semitones_above_c0 / 12}"
  }
}

pub Pitch is FromText {
  misfit = "must be a note from C0 to B8, such as F#4 or Bb3"

  fn read(text: Str) -> Pitch? {
    digit = text.last_bytes(1)
    octave = try digit.to_int()
    if not 0 <= octave <= 8 { return none }
    name = text.trim_suffix(digit)
    step = try (sharp_names.find(name) else flat_names.find(name))
    Pitch { semitones_above_c0: octave * 12 + step }
  }
}

pub data Style { pitch: Pitch, mood: Mood }

// A pitch or a mood that isn't given matches any.
pub fn Style.matches(self, pitch: Pitch?, mood: Mood?) -> Bool {
  (pitch is none or pitch == @pitch) and (mood is none or mood == @mood)
}

pub const max_styles = 256

pub type Pitches = List<Pitch> where it.size <= max_styles
pub type Moods = List<Mood> where it.size <= max_styles

// The pitches and the moods that are hard on a voice.
pub data Demanding { pitches: Pitches = [], moods: Moods = [] }
pub Demanding is Json

pub fn Demanding.covers(self, style: Style) -> Bool {
  @pitches.has(style.pitch) or @moods.has(style.mood)
}

// A list that's left out stays as it was, so that nobody loses a mark without asking to.
pub data DemandingChange { pitches: Pitches? = none, moods: Moods? = none }
pub DemandingChange is Json { null_is_none = false }

pub fn Demanding.changed_by(self, change: DemandingChange) -> Demanding {
  Demanding { pitches: change.pitches else @pitches, moods: change.moods else @moods }
}

// The styles that a producer asks for, which are each pitch in each mood.
pub data Needs { pitches: Pitches, moods: Moods, demanding: Demanding = Demanding {} }
pub Needs is Json

// Needs that were stored when fewer spellings counted as one, so they may list a mood twice.
data NeedsV1 { pitches: Pitches, moods: Moods, demanding: Demanding = Demanding {} }
pub NeedsV1 is store.Row

pub Needs is store.Row {
  version = 2

  fn upgrade(take old: NeedsV1) -> Needs {
    var moods = List<Mood>()
    for mood in old.moods { moods.push_unique(mood) }
    Needs { pitches: old.pitches, moods, demanding: old.demanding }
  }
}

// Says what's wrong with these needs, if anything.
pub fn Needs.problem(self) -> Literal? {
  if @pitches.is_empty() or @moods.is_empty() { return "a library needs a pitch and a mood" }
  if @pitches.size * @moods.size > max_styles { return "there are too many pitches and moods" }
  if has_repeats(@pitches) or has_repeats(@moods) { return "a pitch or a mood is listed twice" }

  // A mistyped mark would leave the performer unprotected.
  marks_fit = @demanding.pitches.all(pitch => @pitches.has(pitch))
    and @demanding.moods.all(mood => @moods.has(mood))
  if marks_fit { none } else { "a demanding pitch or mood isn't one of the library's" }
}

fn has_repeats<T: Equal>(items: [T]) -> Bool {
  items.any(item => items.count(other => other == item) > 1)
}

pub fn Needs.has(self, style: Style) -> Bool {
  // Other claims rest on this, and the index and the prompt have to agree on what's needed.
  claim result == @styles().has(style)

  @pitches.has(style.pitch) and @moods.has(style.mood)
}

// In the producer's order, by pitch and then by mood.
pub fn Needs.styles(self) -> List<Style> {
  claim every style: Style {
    result.has(style) == (@pitches.has(style.pitch) and @moods.has(style.mood))
  }

  claim result.size == @pitches.size * @moods.size
  claim every pitch_at, pitch in @pitches {
    every mood_at, mood in @moods {
      result[pitch_at * @moods.size + mood_at] == Style { pitch, mood }
    }
  }

  @pitches.flat_map(pitch => @moods.map(mood => Style { pitch, mood }))
}
