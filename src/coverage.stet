// Which transitions a library has in each style. It's worked out from the takes and never stored,
// so a changed review takes effect at once.
import ./sounds { Sound, Transition }
import ./state { OpenLibrary, State, Take }
import ./styles { Style }

pub type Status = missing | awaiting_review | usable

const sound_count = Sound.all.size

// Choosing a prompt looks up every line's transitions in every style, so this is an array by first
// and second sound, and not a Map.
pub type Coverage {
  pub readonly style: Style,
  statuses: [[Status; sound_count]; sound_count] = [[:missing; sound_count]; sound_count],
}

pub fn Coverage.new(take style: Style) -> Coverage { Coverage { style } }

pub fn Coverage.status(self, transition: Transition) -> Status {
  @statuses[Int(transition.first)][Int(transition.second)]
}

fn Coverage.set(edit self, transition: Transition, status: Status) {
  @statuses[Int(transition.first)][Int(transition.second)] = status
}

// A take in another style changes nothing.
pub fn Coverage.add(edit self, attempt: Take) {
  if attempt.style != @style { return }

  spoken = attempt.line.pronunciation
  if attempt.review is some(review) {
    for clip in review.clips(spoken, attempt.style) { @set(clip.transition, :usable) }
  } else {
    for transition in spoken.transitions() {
      if @status(transition) is :missing { @set(transition, :awaiting_review) }
    }
  }
}

pub fn Coverage.missing(self, transitions: [Transition]) -> List<Transition> {
  transitions.filter(transition => @status(transition) is :missing)
}

pub fn Coverage.count(self, transitions: [Transition], status: Status) -> Size {
  transitions.count(transition => @status(transition) == status)
}

// One for each style that the library needs.
pub fn of_library(state: State, library: OpenLibrary) -> List<Coverage> {
  var coverages = library.needs.styles().map(style => Coverage(style))
  for row in state.takes_of(library) {
    attempt = row.value()
    for edit coverage in coverages { coverage.add(attempt) }
  }

  coverages
}
