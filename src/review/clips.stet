// Which of a take's transitions are usable, and where they are in its recording. The prompt, the
// index and the cuts all rest on this.
part of review

// A usable transition. `position` is that of its first sound. In a timed part, it runs from that
// sound's start to the next one's end, and `boundary_ms` is where the next one starts. Otherwise
// the times are those of the whole part.
pub data Clip {
  transition: Transition,
  position: Size,
  start_ms: Size,
  boundary_ms: Size? = none,
  end_ms: Size,
  // The other times don't give this, since there may be a gap before the boundary.
  shorter_sound_ms: Size? = none,
}

pub Clip is Json { skip shorter_sound_ms }

// ## What's usable
// The claims use these, which share no code with the search below.

// Whether a take of `spoken` that was meant to be in `style` has this clip's transition at its
// position, with both sounds in one accepted part, which gives it its times.
pub spec fn Review.makes_usable(self, clip: Clip, spoken: Pronunciation, style: Style) -> Bool {
  spoken.has_at(clip.position, clip.transition) and any part in @parts {
    part.accepts(clip.position, style) and part.gives_times_of(clip)
  }
}

// Whether this is an accepted part, in the style asked for, that has both the sound at `position`
// and the next.
pub spec fn Part.accepts(self, position: Int, style: Style) -> Bool {
  @verdict == :accepted
    and @first_sound <= position
    and position + 1 <= @last_sound
    and (@pitch else style.pitch) == style.pitch
    and (@mood else style.mood) == style.mood
}

// Whether the clip has the times that this part gives to the two sounds at its position.
pub spec fn Part.gives_times_of(self, clip: Clip) -> Bool {
  timed = @timings else {
    is_untimed = clip.boundary_ms is none and clip.shorter_sound_ms is none
    return is_untimed and clip.start_ms == @start_ms and clip.end_ms == @end_ms
  }

  first = timed.get(clip.position - @first_sound) else return false
  second = timed.get(clip.position - @first_sound + 1) else return false
  clip.start_ms == first.start_ms
    and clip.boundary_ms == second.start_ms
    and clip.end_ms == second.end_ms
    and clip.shorter_sound_ms is some(shorter)
    and shorter == min(first.end_ms - first.start_ms, second.end_ms - second.start_ms)
}

pub spec fn Part.encloses(self, clip: Clip) -> Bool {
  @start_ms <= clip.start_ms < clip.end_ms <= @end_ms
    and if clip.boundary_ms is some(boundary_ms) { clip.start_ms < boundary_ms < clip.end_ms }
}

pub spec fn Part.touches(self, clip: Clip) -> Bool {
  shares_a_sound = @first_sound <= clip.position + 1 and clip.position <= @last_sound
  shares_a_sound or (@start_ms < clip.end_ms and clip.start_ms < @end_ms)
}

// ## Finding them

// The usable transitions of a take of `spoken` that was meant to be in `style`.
pub fn Review.clips(self, spoken: Pronunciation, style: Style) -> List<Clip> {
  // Each is really there, inside one accepted part, which gives it its times.
  claim every clip in result { spoken.has_at(clip.position, clip.transition) }
  claim every clip in result {
    any part in @parts {
      part.accepts(clip.position, style) and part.gives_times_of(clip)
    }
  }

  // None is left out.
  claim every part in @parts {
    every position: Size, transition: Transition {
      if part.accepts(position, style) and spoken.has_at(position, transition) {
        result.has(part.clip_at(position, transition))
      }
    }
  }

  // Its times never stray outside that part.
  claim every clip in result {
    any part in @parts { part.accepts(clip.position, style) and part.encloses(clip) }
  }

  // The studio is never sent to a sound or an instant that the engineer rejected.
  claim every clip in result {
    every part in @parts {
      if part.verdict == :rejected { not part.touches(clip) }
    }
  }

  var clips = List<Clip>()
  for part in @parts {
    if not part.is_usable(style) { continue }
    for position in part.first_sound..part.last_sound {
      transition = spoken.transition_at(position) else continue
      clips.push(part.clip_at(position, transition))
    }
  }

  clips
}

fn Part.is_usable(self, style: Style) -> Bool {
  @verdict is :accepted and style.matches(@pitch, @mood)
}

fn Part.clip_at(self, position: Size, transition: Transition) -> Clip {
  require @first_sound <= position < @last_sound
  claim every clip: Clip {
    (result == clip)
      == (clip.transition == transition and clip.position == position and @gives_times_of(clip))
  }

  timed = @timings else return Clip { transition, position, start_ms: @start_ms, end_ms: @end_ms }
  (first, second) = (timed[position - @first_sound], timed[position - @first_sound + 1])
  Clip {
    transition,
    position,
    start_ms: first.start_ms,
    boundary_ms: second.start_ms,
    end_ms: second.end_ms,
    shorter_sound_ms: min(first.end_ms - first.start_ms, second.end_ms - second.start_ms),
  }
}
