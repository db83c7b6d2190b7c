// Which transitions a library has in each style. It's worked out from the takes and never stored,
// so a changed review takes effect at once.
import ./review { Clip }
import ./sounds { Sound, Transition }
import ./state { OpenLibrary, State, Take }
import ./styles { Style }

pub type Status = missing | awaiting_review | usable

const sound_count = Sound.all.size

// Choosing a prompt looks up every line's transitions in every style, so this is an array by first
// and second sound, and not a Map.
pub type Coverage {
  pub readonly style: Style,
  statuses: [[Status; sound_count]; sound_count] = [[:missing; sound_count]; sound_count],
}

pub fn Coverage.new(take style: Style) -> Coverage {
  claim every transition: Transition { result.status(transition) == :missing }

  Coverage { style }
}

pub fn Coverage.status(self, transition: Transition) -> Status {
  @statuses[Int(transition.first)][Int(transition.second)]
}

fn Coverage.set(edit self, transition: Transition, status: Status) {
  @statuses[Int(transition.first)][Int(transition.second)] = status
}

fn Coverage.mark_usable(edit self, clips: [Clip]) {
  claim @style == old @style
  claim every transition: Transition {
    is_marked = clips.any(clip => clip.transition == transition)
    @status(transition) == if is_marked { :usable } else { (old self).status(transition) }
  }

  for clip in clips { @set(clip.transition, :usable) }
}

fn Coverage.mark_waiting(edit self, transitions: [Transition]) {
  claim @style == old @style
  claim every transition: Transition {
    was = (old self).status(transition)
    is_marked = was == :missing and transitions.has(transition)
    @status(transition) == if is_marked { :awaiting_review } else { was }
  }

  for transition in transitions {
    if @status(transition) is :missing { @set(transition, :awaiting_review) }
  }
}

spec fn makes_usable(attempt: Take, transition: Transition) -> Bool {
  review = attempt.review else return false
  spoken = attempt.line.pronunciation
  any part in review.parts {
    any position in 0..spoken.sounds.size {
      part.accepts(position, attempt.style) and spoken.has_at(position, transition)
    }
  }
}

// A take in another style changes nothing.
pub fn Coverage.add(edit self, attempt: Take) {
  claim @style == old @style
  claim every transition: Transition {
    was = (old self).status(transition)
    is_waiting = attempt.review is none and attempt.line.pronunciation.has(transition)
    @status(transition)
      == if attempt.style != @style {
        was
      } else if makes_usable(attempt, transition) {
        :usable
      } else if is_waiting and was == :missing {
        :awaiting_review
      } else {
        was
      }
  }

  if attempt.style != @style { return }

  spoken = attempt.line.pronunciation
  if attempt.review is some(review) {
    @mark_usable(review.clips(spoken, attempt.style))
  } else {
    @mark_waiting(spoken.transitions())
  }
}

pub fn Coverage.missing(self, transitions: [Transition]) -> List<Transition> {
  transitions.filter(transition => @status(transition) is :missing)
}

pub fn Coverage.count(self, transitions: [Transition], status: Status) -> Size {
  transitions.count(transition => @status(transition) == status)
}

// One for each style that the library needs.
pub fn of_library(state: State, library: OpenLibrary) -> List<Coverage> {
  var coverages = library.needs.styles().map(style => Coverage(style))
  for row in state.takes_of(library) {
    attempt = row.value()
    for edit coverage in coverages { coverage.add(attempt) }
  }

  coverages
}
