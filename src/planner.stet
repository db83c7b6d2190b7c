// Chooses what to record next.
import ./coverage { Coverage, Status }
import ./daily_limit { Allowance }
import ./holds { Hold, no_hold }
import ./pronunciation { Pronunciation, SyllableCount }
import ./sounds { Transition }
import ./styles { Needs, Style }

// A line, with its transitions worked out once for all of the styles.
pub data Candidate { line_id: Text, syllables: SyllableCount, transitions: List<Transition> }

pub fn Candidate.new(line_id: Str, spoken: Pronunciation) -> Candidate {
  Candidate { line_id, syllables: spoken.syllables, transitions: spoken.transitions() }
}

// A line and a style, by their places in the lists that `next` was given. `gain` is the number of
// missing transitions that recording it would add.
pub data Choice { line_at: Size, style_at: Size, gain: Size, syllables: SyllableCount }

pub type Next =
  | record(Choice)
  | library_full
  | daily_limit_reached
  | awaiting_review
  | hold_complete
  | complete

// The hold and the daily limit, which together say which styles may be prompted.
pub data Bounds { hold: read Hold, allowance: read Allowance, needs: read Needs }

fn Bounds.allow(self, style: Style) -> Bool {
  @hold.allows(style) and @allowance.permits(@needs, style)
}

pub fn next(lines: [Candidate], coverages: [Coverage], bounds: Bounds, is_full: Bool) -> Next {
  // Unless the library is full, the prompt is the best choice, or else there's no choice at all.
  claim if result is :record(chosen) {
    is_best(chosen, lines, coverages, bounds)
  } else {
    is_full or is_best(none, lines, coverages, bounds)
  }

  // With no prompt, a full library is the reason if anything is missing, or else the limit is if
  // that's within the hold, and otherwise the reviews are.
  claim (result is :library_full) == (is_full and is_anything(lines, coverages, no_hold, :missing))
  claim (result is :record(_) | :daily_limit_reached)
    == (not is_full and is_anything(lines, coverages, bounds.hold, :missing))
  claim if result is :awaiting_review {
    is_anything(lines, coverages, bounds.hold, :awaiting_review)
  }

  // A performer who has takes left is never told that they've reached their limit.
  claim if result is :daily_limit_reached {
    bounds.allowance.used >= bounds.allowance.limit.demanding_takes
  }

  // The performer isn't sent home from a library that has a gap.
  claim (result is :complete) == every covered in coverages {
    every line in lines {
      every transition in line.transitions { covered.status(transition) == :usable }
    }
  }

  if is_full and has_any(lines, coverages, no_hold, :missing) { return :library_full }
  if best_choice(lines, coverages, bounds) is some(chosen) { return :record(chosen) }
  if has_any(lines, coverages, bounds.hold, :missing) { return :daily_limit_reached }
  if has_any(lines, coverages, bounds.hold, :awaiting_review) { return :awaiting_review }

  // All that's within the hold is usable, but the rest of the library may not be.
  has_gap = bounds.hold != no_hold
    and (has_any(lines, coverages, no_hold, :missing)
      or has_any(lines, coverages, no_hold, :awaiting_review))
  if has_gap { :hold_complete } else { :complete }
}

fn best_choice(lines: [Candidate], coverages: [Coverage], bounds: Bounds) -> Choice? {
  claim is_best(result, lines, coverages, bounds)

  var best: Choice? = none
  for style_at, covered in coverages {
    invariant is_best(best, lines, coverages[..style_at], bounds)

    if not bounds.allow(covered.style) { continue }
    choice = best_line(lines, covered, style_at) else continue
    if choice.beats(best) { best = choice }
  }

  best
}

// The best choice in one style.
fn best_line(lines: [Candidate], covered: Coverage, style_at: Size) -> Choice? {
  claim if result is some(chosen) { chosen.style_at == style_at and chosen.adds(lines, covered) }
  claim is_unbeaten(result, lines, covered, style_at)

  var best: Choice? = none
  for line_at, line in lines {
    invariant is_unbeaten(best, lines[..line_at], covered, style_at)

    gain = covered.count(line.transitions, :missing)
    if gain == 0 { continue }
    choice = Choice { line_at, style_at, gain, syllables: line.syllables }
    if choice.beats(best) { best = choice }
  }

  best
}

// Compares gain per syllable, without rounding. Of two that are equal, the one that adds more saves
// takes.
fn Choice.beats(self, best: Choice?) -> Bool {
  other = best else return true
  (ours, theirs) = (i128(@gain) * other.syllables, i128(other.gain) * @syllables)
  ours > theirs or (ours == theirs and @gain > other.gain)
}

fn has_any(lines: [Candidate], coverages: [Coverage], hold: Hold, status: Status) -> Bool {
  claim result == is_anything(lines, coverages, hold, status)

  coverages.any(covered => {
    hold.allows(covered.style) and lines.any(line => covered.count(line.transitions, status) > 0)
  })
}

// ## What the claims mean
// These are written apart from the code above, so that one slip can't change both.

// Whether `best` adds something in an open style, and no line in any open style should be preferred
// to it. If it's none, no such line adds anything.
spec fn is_best(best: Choice?, lines: [Candidate], coverages: [Coverage], bounds: Bounds) -> Bool {
  is_real = if best is some(chosen) {
    chosen.style_at < coverages.size
      and bounds.is_open(coverages[chosen.style_at].style)
      and chosen.adds(lines, coverages[chosen.style_at])
  }

  is_real and every style_at, covered in coverages {
    if bounds.is_open(covered.style) { is_unbeaten(best, lines, covered, style_at) }
  }
}

// Whether a style is within the hold and the performer's limit.
pub spec fn Bounds.is_open(self, style: Style) -> Bool {
  @hold.allows(style) and @allowance.permits(@needs, style)
}

// Whether its line adds something, and it has that line's true gain and length.
spec fn Choice.adds(self, lines: [Candidate], covered: Coverage) -> Bool {
  @line_at < lines.size
    and @gain == gain_of(lines[@line_at], covered)
    and @gain > 0
    and @syllables == lines[@line_at].syllables
}

// Whether no line in this style should be preferred to `best`.
spec fn is_unbeaten(best: Choice?, lines: [Candidate], covered: Coverage, style_at: Int) -> Bool {
  every line_at, line in lines {
    if best is some(chosen) {
      not is_better(line, covered, chosen)
        and not wins_tie(line, covered, line_at, style_at, chosen)
    } else {
      gain_of(line, covered) == 0
    }
  }
}

pub spec fn gain_of(line: Candidate, covered: Coverage) -> Int {
  line.transitions.count(transition => covered.status(transition) == :missing)
}

// Whether `line` would add more for its length than `chosen` does.
spec fn is_better(line: Candidate, covered: Coverage, chosen: Choice) -> Bool {
  gain_of(line, covered) * chosen.syllables > chosen.gain * line.syllables
}

// Whether `line` adds as much for its length as `chosen` does, and should have been preferred. A
// tie goes to the one that adds more, then to the earlier style, and then to the earlier line.
spec fn wins_tie(
  line: Candidate,
  covered: Coverage,
  line_at: Int,
  style_at: Int,
  chosen: Choice,
) -> Bool {
  gain = gain_of(line, covered)
  is_earlier =
    style_at < chosen.style_at or (style_at == chosen.style_at and line_at < chosen.line_at)
  gain * chosen.syllables == chosen.gain * line.syllables
    and (gain > chosen.gain or (gain == chosen.gain and is_earlier))
}

// Whether any line's transition has this status in any style within the hold.
pub spec fn is_anything(
  lines: [Candidate],
  coverages: [Coverage],
  hold: Hold,
  status: Status,
) -> Bool {
  any covered in coverages {
    hold.allows(covered.style) and any line in lines {
      any transition in line.transitions { covered.status(transition) == status }
    }
  }
}
