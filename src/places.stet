// Chooses the one place that each transition is cut from. It's worked out from the reviews each
// time, so it can't disagree with the index.
import ./index
import ./review { Clip }
import ./sounds { Transition }
import ./state { OpenLibrary, State }
import ./styles { Style }

// A take, and one of its usable transitions.
pub data Place { take_id: Text, clip: Clip, is_pinned: Bool }

// Whether the index has this place, for as long as the library needs its style.
pub spec fn Place.is_usable(self, state: State, library: OpenLibrary, style: Style) -> Bool {
  state.stored_take(library, @take_id) is some(attempt)
    and attempt.style == style
    and index.is_usable_in(attempt, @clip)
}

// The studio's steps for choosing, in order. A take that was started earlier has a lower id.
pub spec fn Place.outranks(self, other: Place) -> Bool {
  if @is_pinned != other.is_pinned { return @is_pinned }

  (ours, theirs) = (@clip, other.clip)
  match (ours.shorter_sound_ms, theirs.shorter_sound_ms) {
    (some(_), none) => return true
    (none, some(_)) => return false
    (some(our_ms), some(their_ms)) => if our_ms != their_ms { return our_ms > their_ms }
    (none, none) => {
      (our_ms, their_ms) = (ours.end_ms - ours.start_ms, theirs.end_ms - theirs.start_ms)
      if our_ms != their_ms { return our_ms < their_ms }
    }
  }

  if @take_id != other.take_id { @take_id < other.take_id } else { ours.position < theirs.position }
}

// The lowest is the best. This takes a place's fields, so that a loser's id is never copied.
fn rank_of(take_id: Str, clip: Clip, is_pinned: Bool) -> (Bool, Bool, Int, Str, Int) {
  match clip.shorter_sound_ms {
    some(shorter_ms) => (not is_pinned, false, -shorter_ms, take_id, clip.position)
    none => (not is_pinned, true, clip.end_ms - clip.start_ms, take_id, clip.position)
  }
}

// The place to cut each transition that's usable in this style.
pub fn choose(state: State, library: OpenLibrary, style: Style) -> Map<Transition, Place> {
  var best = Map<Transition, Place>()
  for take_id in state.takes_in(library, style) {
    pinned = state.pinned_positions(library, take_id)
    for clip in state.clips_of(library, take_id) {
      is_pinned = pinned.has(clip.position)
      is_beaten = best.get(clip.transition) is some(held)
        and rank_of(held.take_id, held.clip, held.is_pinned) <= rank_of(take_id, clip, is_pinned)
      if not is_beaten { best[clip.transition] = Place { take_id, clip, is_pinned } }
    }
  }

  best
}
