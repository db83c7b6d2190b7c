// Chooses what to record next.
import ./coverage { Coverage, Status }
import ./daily_limit { Allowance }
import ./pronunciation { Pronunciation, SyllableCount }
import ./sounds { Transition }
import ./styles { Needs }

// A line, with its transitions worked out once for all of the styles.
pub data Candidate { line_id: Text, syllables: SyllableCount, transitions: List<Transition> }

pub fn Candidate.new(line_id: Str, spoken: Pronunciation) -> Candidate {
  Candidate { line_id, syllables: spoken.syllables, transitions: spoken.transitions() }
}

// A line and a style, by their places in the lists that `next` was given. `gain` is the number of
// missing transitions that recording it would add.
pub data Choice { line_at: Size, style_at: Size, gain: Size, syllables: SyllableCount }

// Compares gain per syllable, without rounding. Of two that are equal, the one that adds more saves
// takes.
fn Choice.beats(self, other: Choice) -> Bool {
  (ours, theirs) = (i128(@gain) * other.syllables, i128(other.gain) * @syllables)
  ours > theirs or (ours == theirs and @gain > other.gain)
}

pub type Next = record(Choice) | daily_limit_reached | awaiting_review | complete

pub fn next(lines: [Candidate], coverages: [Coverage], needs: Needs, allowance: Allowance) -> Next {
  var best: Choice? = none
  for style_at, covered in coverages {
    if not allowance.permits(needs, covered.style) { continue }
    for line_at, line in lines {
      gain = covered.count(line.transitions, :missing)
      if gain == 0 { continue }
      choice = Choice { line_at, style_at, gain, syllables: line.syllables }
      if best is some(leader) and not choice.beats(leader) { continue }
      best = choice
    }
  }

  if best is some(chosen) { return :record(chosen) }
  if has_any(lines, coverages, :missing) { return :daily_limit_reached }
  if has_any(lines, coverages, :awaiting_review) { :awaiting_review } else { :complete }
}

fn has_any(lines: [Candidate], coverages: [Coverage], status: Status) -> Bool {
  coverages.any(covered => lines.any(line => covered.count(line.transitions, status) > 0))
}
