// Where a page of the cut list ended. Cuts aren't stored, so the store's cursors don't apply.
import codec
import json { Json }
import sha256
import ./moods { Mood }
import ./sounds { Transition }
import ./state { OpenLibrary }
import ./styles { Pitch, Style }

// The producer may drop or reorder the needs between two pages. So this names the pitches and moods
// that have been read, since a position among them could then skip some that haven't.
pub type Bookmark {
  library_id: Text,
  earlier_pitches: List<Pitch>,
  earlier_moods: List<Text>,  // digests, of those read at this pitch
  style: Style,
  transition: Transition,
}

Bookmark is Json

// In full, 255 moods could be too long for a URL.
fn digest_of(mood: Mood) -> Text { codec.base64_url(sha256.sha256("{mood}")[..9]) }

// The cursor for the cuts that follow this one.
pub fn cursor_after(library: OpenLibrary, style: Style, transition: Transition) -> Text {
  earlier_moods = items_before(library.needs.moods, style.mood).map(mood => digest_of(mood))
  codec.base64_url(json.encode(Bookmark {
    library_id: library.id,
    earlier_pitches: items_before(library.needs.pitches, style.pitch),
    earlier_moods,
    style,
    transition,
  }))
}

fn items_before<T: Equal>(items: [T], item: T) -> [T] {
  items[..items.find(item) else panic("a cut is in a style that its library needs")]
}

// Anything that isn't one of this library's cursors asks for the first page, as in any other list.
pub fn read(library: OpenLibrary, cursor: Str) -> Bookmark? {
  encoded = try codec.from_base64_exact(cursor, codec.base64_url_safe)
  bookmark = try json.try_decode<Bookmark>(try encoded.utf8())
  if bookmark.library_id == library.id { bookmark } else { none }
}

pub fn Bookmark.has_finished(self, style: Style) -> Bool {
  @earlier_pitches.has(style.pitch)
    or (style.pitch == @style.pitch and @earlier_moods.has(digest_of(style.mood)))
}

// Whether this cut has been read, in a style that hasn't been finished.
pub fn Bookmark.has_passed(self, style: Style, transition: Transition) -> Bool {
  style == @style and transition.labels() <= @transition.labels()
}
