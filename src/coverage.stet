// Which transitions a library has in each style. It's worked out from the takes and never stored,
// so a changed review takes effect at once.
import ./review { Clip }
import ./sounds { Sound, Transition }
import ./state { OpenLibrary, State, Take }
import ./styles { Style }

pub type Status = missing | awaiting_review | usable

const sound_count = Sound.all.size

// Choosing a prompt looks up every line's transitions in every style, so this is an array by first
// and second sound, and not a Map.
pub type Coverage {
  pub readonly style: Style,
  statuses: [[Status; sound_count]; sound_count] = [[:missing; sound_count]; sound_count],
}

pub fn Coverage.new(take style: Style) -> Coverage {
  claim every transition: Transition { result.status(transition) == :missing }

  Coverage { style }
}

pub fn Coverage.status(self, transition: Transition) -> Status {
  @statuses[Int(transition.first)][Int(transition.second)]
}

fn Coverage.set(edit self, transition: Transition, status: Status) {
  @statuses[Int(transition.first)][Int(transition.second)] = status
}

fn Coverage.mark_usable(edit self, clips: [Clip]) {
  claim @style == old @style
  claim every transition: Transition {
    is_marked = clips.any(clip => clip.transition == transition)
    @status(transition) == if is_marked { :usable } else { (old self).status(transition) }
  }

  for clip in clips { @set(clip.transition, :usable) }
}

fn Coverage.mark_waiting(edit self, transitions: [Transition]) {
  claim @style == old @style
  claim every transition: Transition {
    was = (old self).status(transition)
    is_marked = was == :missing and transitions.has(transition)
    @status(transition) == if is_marked { :awaiting_review } else { was }
  }

  for transition in transitions {
    if @status(transition) is :missing { @set(transition, :awaiting_review) }
  }
}

spec fn makes_usable(attempt: Take, transition: Transition) -> Bool {
  review = attempt.review else return false
  spoken = attempt.line.pronunciation
  any part in review.parts {
    any position in 0..spoken.sounds.size {
      part.accepts(position, attempt.style) and spoken.has_at(position, transition)
    }
  }
}

spec fn keeps_waiting(attempt: Take, transition: Transition) -> Bool {
  attempt.review is none and attempt.line.pronunciation.has(transition)
}

// Whether this is `before` with one more take counted. A take in another style changes nothing.
spec fn Coverage.follows(self, before: Coverage, attempt: Take) -> Bool {
  @style == before.style and every transition: Transition {
    was = before.status(transition)
    @status(transition)
      == if attempt.style != @style {
        was
      } else if makes_usable(attempt, transition) {
        :usable
      } else if keeps_waiting(attempt, transition) and was == :missing {
        :awaiting_review
      } else {
        was
      }
  }
}

pub fn Coverage.add(edit self, attempt: Take) {
  claim @follows(old self, attempt)

  if attempt.style != @style { return }

  spoken = attempt.line.pronunciation
  if attempt.review is some(review) {
    @mark_usable(review.clips(spoken, attempt.style))
  } else {
    @mark_waiting(spoken.transitions())
  }
}

pub fn Coverage.missing(self, transitions: [Transition]) -> List<Transition> {
  transitions.filter(transition => @status(transition) is :missing)
}

pub fn Coverage.count(self, transitions: [Transition], status: Status) -> Size {
  transitions.count(transition => @status(transition) == status)
}

// ## A library's coverage

// What a library's stored takes say of one transition in one style, leaving out those in `unread`.
spec fn status_so_far(
  state: State,
  library: OpenLibrary,
  style: Style,
  transition: Transition,
  unread: SpecMap<(Text, Text), Take>,
) -> Status {
  is_usable = any id: Text {
    unread.get((library.id, id)) is none
      and state.stored_take(library, id) is some(attempt)
      and attempt.style == style
      and makes_usable(attempt, transition)
  }

  is_waiting = any id: Text {
    unread.get((library.id, id)) is none
      and state.stored_take(library, id) is some(attempt)
      and attempt.style == style
      and keeps_waiting(attempt, transition)
  }

  if is_usable { :usable } else if is_waiting { :awaiting_review } else { :missing }
}

// What all of them say.
pub spec fn stored_status(
  state: State,
  library: OpenLibrary,
  style: Style,
  transition: Transition,
) -> Status {
  opaque
  status_so_far(state, library, style, transition, unread: SpecMap())
}

pub spec fn Coverage.is_of(self, state: State, library: OpenLibrary) -> Bool {
  every transition: Transition {
    @status(transition) == stored_status(state, library, @style, transition)
  }
}

// One for each style that the library needs.
pub fn of_library(state: State, library: OpenLibrary) -> List<Coverage> {
  claim result.map(covered => covered.style) == library.needs.styles()

  // Every take of this library is counted, and no other.
  claim every covered in result { covered.is_of(state, library) }

  var coverages = library.needs.styles().map(style => Coverage(style))
  for row in state.takes_of(library) {
    invariant every covered in coverages {
      every transition: Transition {
        covered.status(transition)
          == status_so_far(state, library, covered.style, transition, _rest.rows_left())
      }
    }

    attempt = row.value()
    spec before = coverages
    for at, edit coverage in coverages {
      invariant coverages.size == before.size
      invariant every later in at..before.size { coverages[later] == before[later] }
      invariant every done in 0..at { coverages[done].follows(before[done], attempt) }

      coverage.add(attempt)
    }
  }

  coverages
}
