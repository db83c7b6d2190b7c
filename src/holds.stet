// A hold keeps one request's prompt to a pitch, a mood or both. It's never stored.
import server/http
import ./styles { Mood, Pitch, Style }

pub data Hold { pitch: Pitch? = none, mood: Mood? = none }
pub Hold is http.Query

pub const no_hold = Hold {}

pub fn Hold.allows(self, style: Style) -> Bool {
  // The prompt's claims rest on this.
  claim result
    == ((@pitch else style.pitch) == style.pitch and (@mood else style.mood) == style.mood)

  style.matches(@pitch, @mood)
}
