// Finds another take that has a verdict on a review's audio.
part of state

// ## Comparing two reviews

// What all spellings of a recording's name share, or none if the review names none. It's never
// shown, since it may not open the file.
fn recording_key_of(review: Review) -> Text? {
  // Names are one if they differ only in the spaces around them, or in how they're composed.
  claim (result is none) == unicode.trim(review.recording).is_empty()
  claim if result is some(key) { key == unicode.nfc(unicode.trim(review.recording)) }

  // So no verdict escapes comparison.
  claim review.parts.is_empty() or result is not none

  name = unicode.trim(review.recording)
  if name.is_empty() { none } else { typed_text.compose_short(name) }
}

spec fn share_time(ours: Part, theirs: Part) -> Bool {
  ours.start_ms < theirs.end_ms and theirs.start_ms < ours.end_ms
}

proof fn are_in_order(parts: Parts) {
  claim every later in 0..parts.size {
    every earlier in 0..later { parts[earlier].end_ms <= parts[later].start_ms }
  }
}

// Whether both give a verdict on some instant of one recording.
spec fn share_audio(review: Review, other: Review) -> Bool {
  recording_key_of(review) is some(key)
    and recording_key_of(other) == key
    and any ours in review.parts {
      any theirs in other.parts { share_time(ours, theirs) }
    }
}

fn overlap(review: Review, other: Review) -> Bool {
  claim result == share_audio(review, other)

  // Both lists are in order, so the part that ends first can be passed.
  proof are_in_order(review.parts)
  proof are_in_order(other.parts)

  var ours = 0, theirs = 0
  while ours < review.parts.size and theirs < other.parts.size {
    // No part that's been passed shares time with any of the other review's.
    invariant every i, our_part in review.parts {
      every j, their_part in other.parts {
        if i < ours or j < theirs { not share_time(our_part, their_part) }
      }
    }

    if review.parts[ours].end_ms <= other.parts[theirs].start_ms {
      ours += 1
    } else if other.parts[theirs].end_ms <= review.parts[ours].start_ms {
      theirs += 1
    } else {
      // This comes last, since a search may pass thousands of reviews and composing is slow.
      return recording_key_of(review) is some(key) and recording_key_of(other) == key
    }
  }

  false
}

// ## Searching a library
// An index of the reviews' spans spares this from reading every take of a long recording.

// Whether another take in the library has a verdict on any of this review's audio.
spec fn State.is_judged_elsewhere(self, library_id: Text, take_id: Text, review: Review) -> Bool {
  any id: Text {
    id != take_id
      and @takes.row((library_id, id))?.review is some(other)
      and share_audio(review, other)
  }
}

// The stretch of its recording that a review's parts lie in, with any gaps between them.
data Span { start_ms: Size, end_ms: Size }

fn span_of(review: Review) -> Span? {
  claim every part in review.parts {
    result is some(span) and span.start_ms <= part.start_ms and part.end_ms <= span.end_ms
  }

  Span { start_ms: (try review.parts.first()).start_ms, end_ms: (try review.parts.last()).end_ms }
}

// A reviewed take is indexed by this group, and then by the start of its span. The bound on the
// span's length says how far back to look for one that reaches a given time. Looking at just the
// one before wouldn't do, since spans can overlap: one may lie between another's parts, and old
// reviews weren't compared.
//
// It's one text because the prover found no proof about a range of keys with over two parts.
fn group_of(library_id: Str, recording_key: Str, length_bound: Size) -> Text {
  "{library_id} {length_bound} {recording_key}"
}

// The last is the longest that a span can be.
const length_bounds: List<Size> = List.filled_by(15, power => 16.pow(power))

fn length_bound_of(span: Span) -> Size {
  claim never panics
  claim length_bounds.has(result) and span.end_ms - span.start_ms <= result

  length_bounds.first_where(bound => span.end_ms - span.start_ms <= bound)
    else panic("no span is longer than the last bound")
}

fn span_key_of(library_id: Str, attempt: Take) -> (Text, Int)? {
  review = try attempt.review
  span = try span_of(review)
  (group_of(library_id, try recording_key_of(review), length_bound_of(span)), span.start_ms)
}

spec fn starts_in(
  key: (Text, Text),
  attempt: Take,
  group: Str,
  from_ms: Int,
  before_ms: Int,
) -> Bool {
  span_key_of(key.0, attempt) is some(span_key)
    and span_key.0 == group
    and from_ms <= span_key.1 < before_ms
}

type TakesBySpan = store.Iter<(Text, Text), Take, store.InMemory, store.ByIndex<(Text, Int)>>

// A group's takes whose spans start in this range of times.
fn State.takes_starting(self, group: Str, from_ms: Int, before_ms: Int) -> TakesBySpan {
  from self
  claim not result.has_started
  claim every key: (Text, Text) {
    if @takes.row(key) is some(attempt) and starts_in(key, attempt, group, from_ms, before_ms) {
      result.keys().has(key)
    }
  }

  spans = @takes.all_by(it => it.spans)
  spans.from((group, from_ms)).before((group, before_ms))
}

// Returns the id of a take that `is_judged_elsewhere` would find.
fn State.overlapping_take(self, library_id: Str, take_id: Str, review: Review) -> Text? {
  claim (result is not none) == @is_judged_elsewhere(library_id, take_id, review)
  claim if result is some(id) {
    id != take_id
      and @takes.row((library_id, id))?.review is some(other)
      and share_audio(review, other)
  }

  span = try span_of(review)
  recording_key = try recording_key_of(review)
  for at, bound in length_bounds {
    invariant every id: Text {
      if id != take_id
          and @takes.row((library_id, id))?.review is some(other)
          and span_of(other) is some(theirs) {
        not length_bounds[..at].has(length_bound_of(theirs)) or not share_audio(review, other)
      }
    }

    group = group_of(library_id, recording_key, bound)
    for (_, id) in @takes_starting(group, span.start_ms - bound, span.end_ms).keys() {
      if id == take_id { continue }

      overlaps = @takes.read((library_id, id), attempt => {
        attempt.review is some(other) and overlap(review, other)
      })

      if overlaps == true { return id }
    }
  }

  none
}
