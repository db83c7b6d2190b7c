// The places that an engineer has pinned. A pin holds no times, so a new review changes those.
part of state

// A place is a library, a take and a position.
type PinKey = (Text, Text, Int)

// Which cut the place is pinned for. The take says so too, but an index sees only this row.
pub data Pin { style: Style, transition: Transition }

// A library, a pitch, a mood and a transition's two sounds.
type CutKey = (Text, Int, Text, Text, Text)

data PinIndexes { cuts: store.Index<CutKey> }

fn cut_key_of(library_id: Str, pin: Pin) -> CutKey {
  (first, second) = pin.transition.labels()
  (library_id, pin.style.pitch.semitones_above_c0, pin.style.mood.name, first, second)
}

PinIndexes is store.Indexes<PinKey, Pin> {
  fn add_keys(edit self, key: PinKey, pin: Pin) { @cuts.add(cut_key_of(key.0, pin)) }
}

pub spec fn State.stored_pin(self, library: OpenLibrary, take_id: Text, position: Int) -> Pin? {
  @pins.row((library.id, take_id, position))
}

// Whether the take has this pin's transition at that position, and it's usable in the pin's style.
spec fn Pin.fits(self, attempt: Take, position: Int) -> Bool {
  review = attempt.review else return false
  attempt.style == @style
    and attempt.line.pronunciation.has_at(position, @transition)
    and review.parts.any(part => part.accepts(position, @style))
}

fn Pin.is_usable_in(self, attempt: Take, position: Int) -> Bool {
  claim result == @fits(attempt, position)

  attempt.style == @style
    and attempt.clips().any(clip => clip.position == position and clip.transition == @transition)
}

pub fn State.pinned_positions(self, library: OpenLibrary, take_id: Str) -> List<Int> {
  claim every position: Int {
    result.has(position) == (@stored_pin(library, take_id, position) is not none)
  }

  @pins.all().under((library.id, take_id)).keys().map(key => key.2)
}

// The library's pins for the same cut. There's at most one, unless they were stored under
// spellings that have since become one mood.
fn State.pins_like(self, library_id: Str, pin: Pin) -> List<PinKey> {
  claim every key: PinKey {
    result.has(key) == (key.0 == library_id and @pins.row(key) == pin)
  }

  proof sounds.have_distinct_labels()
  @pins.all_with_key(it => it.cuts, cut_key_of(library_id, pin)).keys()
}

// This replaces any other pin for the same cut, and returns what's at the place.
pub fn State.pin(edit self, library: OpenLibrary, take_id: Str, position: Int) -> Clip {
  claim succeeds
    == (@stored_take(library, take_id) is some(judged)
      and library.needs.has(judged.style)
      and any found: Clip { found.position == position and judged.has_usable(found) })

  claim if succeeds {
    @stored_take(library, take_id) is some(judged)
      and result.position == position
      and judged.has_usable(result)
      and @stored_pin(library, take_id, position)
        == Pin { style: judged.style, transition: result.transition }
  }

  // Its rivals go, and every other pin stays.
  claim every key: PinKey {
    if succeeds and key != (library.id, take_id, position) {
      was = (old @pins).row(key)
      is_rival = key.0 == library.id and was == @stored_pin(library, take_id, position)
      @pins.row(key) == if is_rival { none } else { was }
    }
  }

  claim identical(self, State { ..old self, pins: @pins })

  attempt = @find_take(library, take_id)
  clips = if library.needs.has(attempt.style) { attempt.clips() } else { [] }
  clip = clips.first_where(it => it.position == position)
    else fail error.conflict("that place isn't in the index", code: "not_usable")

  pin = Pin { style: attempt.style, transition: clip.transition }
  @remove_pins(@pins_like(library.id, pin))
  @pins.put((library.id, take_id, position), pin)
  clip
}

pub fn State.unpin(edit self, library: OpenLibrary, take_id: Str, position: Int) {
  claim succeeds == (@stored_take(library, take_id) is not none)
  claim if succeeds { @stored_pin(library, take_id, position) is none }
  claim @pins.differs_only_at(old @pins, (library.id, take_id, position))
  claim identical(self, State { ..old self, pins: @pins })

  if not @takes.has((library.id, take_id)) { fail error.not_found() }
  @pins.remove((library.id, take_id, position))
}

// A take's pins whose places aren't usable. The needs have no say, so a hidden pin can return.
fn State.stale_pins(self, library_id: Str, take_id: Str) -> List<PinKey> {
  claim every key: PinKey {
    result.has(key)
      == (key.0 == library_id
        and key.1 == take_id
        and @pins.row(key) is some(pin)
        and not (@takes.row((library_id, take_id)) is some(judged) and pin.fits(judged, key.2)))
  }

  pinned = @pins.all().under((library_id, take_id)).keys()
  attempt = @takes.get((library_id, take_id)) else return pinned
  pinned.filter(key => @pins.get(key) is some(pin) and not pin.is_usable_in(attempt, key.2))
}

fn State.remove_pins(edit self, keys: [PinKey]) {
  claim identical(self, State { ..old self, pins: @pins })
  claim every key: PinKey {
    @pins.row(key) == if keys.has(key) { none } else { (old @pins).row(key) }
  }

  for removed in keys { @pins.remove(removed) }
}

fn keep_pin_rules(before: State, after: State, edit tx: Tx) {
  // A new pin could break this, and so could a new review.
  pins_usable = after.pins.all_changes(before.pins, (key, _, new_pin) => {
    new_pin is none or not after.stale_pins(key.0, key.1).has(key)
  })
    and after.takes.all_changes(before.takes, ((library_id, id), old_take, _) => {
      old_take is none or after.stale_pins(library_id, id).is_empty()
    })

  kept_pins_usable = tx.keeps_rule("a pin is on a usable place", pins_usable)
  proved require kept_pins_usable

  // A unique index would refuse to open old pins whose moods have since become one.
  one_pin = after.pins.all_changes(before.pins, (key, _, new_pin) => {
    pin = new_pin else return true
    after.pins_like(key.0, pin).all(other => other == key)
  })

  kept_one_pin = tx.keeps_rule("a new pin is its cut's only one", one_pin)
  proved require kept_one_pin
}
