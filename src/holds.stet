// A hold keeps one request's prompt to a pitch, a mood or both. It's never stored.
import error
import server/http
import ./moods { Mood }
import ./styles { Needs, Pitch, Style }

pub data Hold { pitch: Pitch? = none, mood: Mood? = none }
pub Hold is http.Query

pub const no_hold = Hold {}

pub fn Hold.allows(self, style: Style) -> Bool {
  // The prompt's claims rest on this.
  claim result
    == ((@pitch else style.pitch) == style.pitch and (@mood else style.mood) == style.mood)

  style.matches(@pitch, @mood)
}

pub fn Hold.check_needed(self, needs: Needs) {
  // Only a hold is ever refused, and just when the library needs no style within it.
  claim if self == no_hold { succeeds }
  claim if not needs.pitches.is_empty() and not needs.moods.is_empty() {
    succeeds == any style: Style { needs.has(style) and @allows(style) }
  }

  if @pitch is some(pitch) and not needs.pitches.has(pitch) {
    fail error.conflict("the library doesn't need that pitch", code: "not_needed")
  }

  if @mood is some(mood) and not needs.moods.has(mood) {
    fail error.conflict("the library doesn't need that mood", code: "not_needed")
  }

  prove if not needs.pitches.is_empty() and not needs.moods.is_empty() {
    first = Style { pitch: @pitch else needs.pitches[0], mood: @mood else needs.moods[0] }
    needs.has(first) and @allows(first)
  }
}
