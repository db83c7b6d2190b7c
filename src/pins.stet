// The places that an engineer has pinned. A pin holds no times, so a new review changes those.
part of state

// A place is a library, a take and a position.
type PinKey = (Text, Text, Int)

// Which cut the place is pinned for. The take says so too, but an index sees only this row.
pub data Pin { style: Style, transition: Transition }

data PinIndexes { cuts: store.Index<(Text, Int, Text, Text)> }

fn cut_key_of(library_id: Str, pin: Pin) -> (Text, Int, Text, Text) {
  (library_id, pin.style.pitch.semitones_above_c0, "{pin.style.mood}", "{pin.transition}")
}

PinIndexes is store.Indexes<PinKey, Pin> {
  fn add_keys(edit self, key: PinKey, pin: Pin) { @cuts.add_unique(cut_key_of(key.0, pin)) }
}

pub fn State.pinned_positions(self, library: OpenLibrary, take_id: Str) -> List<Int> {
  @pins.all().under((library.id, take_id)).keys().map(key => key.2)
}

// This replaces any other pin for the same cut, and returns what's at the place.
pub fn State.pin(edit self, library: OpenLibrary, take_id: Str, position: Int) -> Clip {
  attempt = @find_take(library, take_id)
  clips = if library.needs.has(attempt.style) { attempt.clips() } else { [] }
  clip = clips.first_where(it => it.position == position)
    else fail error.conflict("that place isn't in the index", code: "not_usable")

  pin = Pin { style: attempt.style, transition: clip.transition }
  if @pins.find(it => it.cuts, cut_key_of(library.id, pin)) is some((key, _)) { @pins.remove(key) }
  @pins.put((library.id, take_id, position), pin)
  clip
}

pub fn State.unpin(edit self, library: OpenLibrary, take_id: Str, position: Int) {
  if not @takes.has((library.id, take_id)) { fail error.not_found() }
  @pins.remove((library.id, take_id, position))
}

// A take's pins whose places aren't usable. The needs have no say, so a hidden pin can return.
fn State.stale_pins(self, library_id: Str, take_id: Str) -> List<PinKey> {
  pinned = @pins.all().under((library_id, take_id)).keys()
  if pinned.is_empty() { return [] }  // This spares most reviews the rest.

  attempt = @takes.get((library_id, take_id)) else return pinned
  clips = attempt.clips()
  pinned.filter(key => {
    pin = @pins.get(key)
    is_usable = clips.any(clip => clip.position == key.2 and clip.transition == pin?.transition)
    not is_usable or pin?.style != attempt.style
  })
}
