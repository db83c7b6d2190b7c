// Chooses what to record next.
import ./coverage { Coverage, Status }
import ./daily_limit { Allowance }
import ./holds { Hold, no_hold }
import ./pronunciation { Pronunciation, SyllableCount }
import ./sounds { Transition }
import ./styles { Needs }

// A line, with its transitions worked out once for all of the styles.
pub data Candidate { line_id: Text, syllables: SyllableCount, transitions: List<Transition> }

pub fn Candidate.new(line_id: Str, spoken: Pronunciation) -> Candidate {
  Candidate { line_id, syllables: spoken.syllables, transitions: spoken.transitions() }
}

// A line and a style, by their places in the lists that `next` was given. `gain` is the number of
// missing transitions that recording it would add.
pub data Choice { line_at: Size, style_at: Size, gain: Size, syllables: SyllableCount }

// Compares gain per syllable, without rounding. Of two that are equal, the one that adds more saves
// takes.
fn Choice.beats(self, other: Choice) -> Bool {
  (ours, theirs) = (i128(@gain) * other.syllables, i128(other.gain) * @syllables)
  ours > theirs or (ours == theirs and @gain > other.gain)
}

pub type Next =
  | record(Choice)
  | library_full
  | daily_limit_reached
  | awaiting_review
  | hold_complete
  | complete

pub spec fn gain_of(line: Candidate, covered: Coverage) -> Int {
  line.transitions.count(transition => covered.status(transition) == :missing)
}

// Whether `line` would add more for its length than `chosen` does.
spec fn is_better(line: Candidate, covered: Coverage, chosen: Choice) -> Bool {
  gain_of(line, covered) * chosen.syllables > chosen.gain * line.syllables
}

// Whether `line` adds as much for its length as `chosen` does, and should have been preferred. A
// tie goes to the one that adds more, then to the earlier style, and then to the earlier line.
spec fn wins_tie(
  line: Candidate,
  covered: Coverage,
  line_at: Int,
  style_at: Int,
  chosen: Choice,
) -> Bool {
  gain = gain_of(line, covered)
  is_earlier =
    style_at < chosen.style_at or (style_at == chosen.style_at and line_at < chosen.line_at)
  gain * chosen.syllables == chosen.gain * line.syllables
    and (gain > chosen.gain or (gain == chosen.gain and is_earlier))
}

// Whether the best choice so far is at least as good as `line`.
spec fn is_matched(
  line: Candidate,
  covered: Coverage,
  line_at: Int,
  style_at: Int,
  best: Choice?,
) -> Bool {
  leader = best else return gain_of(line, covered) == 0
  not is_better(line, covered, leader) and not wins_tie(line, covered, line_at, style_at, leader)
}

// Whether any line's transition has this status in any style within the hold.
pub spec fn is_anything(
  lines: [Candidate],
  coverages: [Coverage],
  hold: Hold,
  status: Status,
) -> Bool {
  any covered in coverages {
    hold.allows(covered.style) and any line in lines {
      any transition in line.transitions { covered.status(transition) == status }
    }
  }
}

pub fn next(
  lines: [Candidate],
  coverages: [Coverage],
  needs: Needs,
  hold: Hold,
  allowance: Allowance,
  is_full: Bool,
) -> Next {
  // What's prompted adds something, and is within the hold and the performer's limit.
  claim if result is :record(chosen) {
    chosen.line_at < lines.size
      and chosen.style_at < coverages.size
      and chosen.gain == gain_of(lines[chosen.line_at], coverages[chosen.style_at])
      and chosen.gain > 0
      and chosen.syllables == lines[chosen.line_at].syllables
      and hold.allows(coverages[chosen.style_at].style)
      and allowance.permits(needs, coverages[chosen.style_at].style)
  }

  // Nothing within both is better, and there's a prompt whenever anything could be added.
  claim every covered in coverages {
    every line in lines {
      is_open = hold.allows(covered.style) and allowance.permits(needs, covered.style)
      if not is_full and is_open and gain_of(line, covered) > 0 {
        result is :record(chosen) and not is_better(line, covered, chosen)
      }
    }
  }

  // Nothing within both should have won a tie with it.
  claim if result is :record(chosen) {
    every style_at, covered in coverages {
      every line_at, line in lines {
        if hold.allows(covered.style) and allowance.permits(needs, covered.style) {
          not wins_tie(line, covered, line_at, style_at, chosen)
        }
      }
    }
  }

  // With no prompt, a full library is the reason if anything is missing, or else the limit is if
  // that's within the hold, and otherwise the reviews are.
  claim (result is :library_full) == (is_full and is_anything(lines, coverages, no_hold, :missing))
  claim (result is :record(_) | :daily_limit_reached)
    == (not is_full and is_anything(lines, coverages, hold, :missing))
  claim if result is :awaiting_review { is_anything(lines, coverages, hold, :awaiting_review) }

  // A performer who has takes left is never told that they've reached their limit.
  claim if result is :daily_limit_reached { allowance.used >= allowance.limit.demanding_takes }

  // The performer isn't sent home from a library that has a gap.
  claim (result is :complete) == every covered in coverages {
    every line in lines {
      every transition in line.transitions { covered.status(transition) == :usable }
    }
  }

  if is_full and has_any(lines, coverages, no_hold, :missing) { return :library_full }

  var best: Choice? = none
  for style_at, covered in coverages {
    // Nothing that's been looked at should be preferred to `best`.
    invariant every earlier in 0..style_at {
      every at, line in lines {
        if hold.allows(coverages[earlier].style)
            and allowance.permits(needs, coverages[earlier].style) {
          is_matched(line, coverages[earlier], at, earlier, best)
        }
      }
    }

    if not hold.allows(covered.style) or not allowance.permits(needs, covered.style) { continue }
    for line_at, line in lines {
      invariant if best is some(leader) {
        leader.style_at < style_at or (leader.style_at == style_at and leader.line_at < line_at)
      }

      invariant every earlier in 0..style_at {
        every at, other in lines {
          if hold.allows(coverages[earlier].style)
              and allowance.permits(needs, coverages[earlier].style) {
            is_matched(other, coverages[earlier], at, earlier, best)
          }
        }
      }

      invariant every at in 0..line_at { is_matched(lines[at], covered, at, style_at, best) }

      gain = covered.count(line.transitions, :missing)
      if gain == 0 { continue }
      choice = Choice { line_at, style_at, gain, syllables: line.syllables }
      if best is some(leader) and not choice.beats(leader) { continue }
      best = choice
    }
  }

  if best is some(chosen) { return :record(chosen) }
  if has_any(lines, coverages, hold, :missing) { return :daily_limit_reached }
  if has_any(lines, coverages, hold, :awaiting_review) { return :awaiting_review }

  // All that's within the hold is usable, but the rest of the library may not be.
  has_gap = hold != no_hold
    and (has_any(lines, coverages, no_hold, :missing)
      or has_any(lines, coverages, no_hold, :awaiting_review))
  if has_gap { :hold_complete } else { :complete }
}

fn has_any(lines: [Candidate], coverages: [Coverage], hold: Hold, status: Status) -> Bool {
  claim result == is_anything(lines, coverages, hold, status)

  coverages.any(covered => {
    hold.allows(covered.style) and lines.any(line => covered.count(line.transitions, status) > 0)
  })
}
