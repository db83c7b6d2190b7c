// Chooses the one place that each transition is cut from. It's worked out from the reviews each
// time, so it can't disagree with the index.
import ./review { Clip }
import ./sounds { Transition }
import ./state { OpenLibrary, State }
import ./styles { Style }

// A take, and one of its usable transitions.
pub data Place { take_id: Text, clip: Clip, is_pinned: Bool }

// Whether the index has this place, for as long as the library needs its style, and it says
// truly whether it's pinned.
pub spec fn Place.is_usable(self, state: State, library: OpenLibrary, style: Style) -> Bool {
  state.stored_take(library, @take_id) is some(attempt)
    and @is_pinned == (state.stored_pin(library, @take_id, @clip.position) is not none)
    and attempt.style == style
    and attempt.has_usable(@clip)
}

// The studio's steps for choosing, in order. A take that was started earlier has a lower id.
pub spec fn Place.outranks(self, other: Place) -> Bool {
  if @is_pinned != other.is_pinned { return @is_pinned }

  (ours, theirs) = (@clip, other.clip)
  match (ours.shorter_sound_ms, theirs.shorter_sound_ms) {
    (some(_), none) => return true
    (none, some(_)) => return false
    (some(our_ms), some(their_ms)) => if our_ms != their_ms { return our_ms > their_ms }
    (none, none) => {
      (our_ms, their_ms) = (ours.end_ms - ours.start_ms, theirs.end_ms - theirs.start_ms)
      if our_ms != their_ms { return our_ms < their_ms }
    }
  }

  if @take_id != other.take_id { @take_id < other.take_id } else { ours.position < theirs.position }
}

pub spec fn Place.is_best(self, state: State, library: OpenLibrary, style: Style) -> Bool {
  @is_usable(state, library, style) and every rival: Place {
    if rival.clip.transition == @clip.transition and rival.is_usable(state, library, style) {
      not rival.outranks(self)
    }
  }
}

// The lowest is the best. This takes a place's fields, so that a loser's id is never copied.
fn rank_of(take_id: Str, clip: Clip, is_pinned: Bool) -> (Bool, Bool, Int, Str, Int) {
  match clip.shorter_sound_ms {
    some(shorter_ms) => (not is_pinned, false, -shorter_ms, take_id, clip.position)
    none => (not is_pinned, true, clip.end_ms - clip.start_ms, take_id, clip.position)
  }
}

// The place to cut each transition that's usable in this style.
pub fn choose(state: State, library: OpenLibrary, style: Style) -> Map<Transition, Place> {
  claim every transition, chosen in result {
    chosen.clip.transition == transition and chosen.is_usable(state, library, style)
  }

  // No transition is left out, and no place is better than the one that's chosen.
  claim every place: Place {
    if place.is_usable(state, library, style) {
      result.get(place.clip.transition) is some(chosen) and not place.outranks(chosen)
    }
  }

  var best = Map<Transition, Place>()
  take_ids = state.takes_in(library, style)
  for done, take_id in take_ids {
    invariant every place: Place {
      if place.is_usable(state, library, style) and take_ids[..done].has(place.take_id) {
        has_considered(best, place)
      }
    }

    consider(
      edit best,
      take_id,
      state.clips_of(library, take_id),
      state.pinned_positions(library, take_id),
    )
  }

  best
}

// Whether this place has been chosen, or another that it doesn't outrank.
spec fn has_considered(best: Map<Transition, Place>, place: Place) -> Bool {
  best.get(place.clip.transition) is some(chosen) and not place.outranks(chosen)
}

spec fn Place.is_among(self, take_id: Str, clips: [Clip], pinned: [Int]) -> Bool {
  @take_id == take_id and clips.has(@clip) and @is_pinned == pinned.has(@clip.position)
}

// Lets each of one take's places replace the best so far.
fn consider(edit best: Map<Transition, Place>, take_id: Str, clips: [Clip], pinned: [Int]) {
  claim every transition, chosen in best {
    (old best).get(transition) == chosen
      or (chosen.clip.transition == transition and chosen.is_among(take_id, clips, pinned))
  }

  claim every place: Place {
    if has_considered(old best, place) or place.is_among(take_id, clips, pinned) {
      has_considered(best, place)
    }
  }

  for done, clip in clips {
    invariant every place: Place {
      if has_considered(old best, place) or place.is_among(take_id, clips[..done], pinned) {
        has_considered(best, place)
      }
    }

    is_pinned = pinned.has(clip.position)
    is_beaten = best.get(clip.transition) is some(held)
      and rank_of(held.take_id, held.clip, held.is_pinned) <= rank_of(take_id, clip, is_pinned)
    if not is_beaten { best[clip.transition] = Place { take_id, clip, is_pinned } }
  }
}
