// Finds another take that has a verdict on a review's audio, without reading every take of a long
// recording.
part of state

// Whether another take in the library has a verdict on any of this review's audio.
spec fn State.is_judged_elsewhere(self, library_id: Text, take_id: Text, review: Review) -> Bool {
  any id: Text {
    id != take_id
      and @takes.row((library_id, id))?.review is some(other)
      and review.shares_audio_with(other)
  }
}

// A reviewed take is indexed by this group, and then by the start of its span. The bound on the
// span's length says how far back to look for one that reaches a given time. Looking at just the
// one before wouldn't do, since spans can overlap: one may lie between another's parts, and old
// reviews weren't compared.
//
// It's one text because the prover found no proof about a range of keys with over two parts.
fn group_of(library_id: Str, recording_key: Str, length_bound: Size) -> Text {
  "{library_id} {length_bound} {recording_key}"
}

// The last is the longest that a span can be.
const length_bounds: List<Size> = List.filled_by(15, power => 16.pow(power))

fn length_bound_of(span: Span) -> Size {
  claim never panics
  claim length_bounds.has(result) and span.end_ms - span.start_ms <= result

  length_bounds.first_where(bound => span.end_ms - span.start_ms <= bound)
    else panic("no span is longer than the last bound")
}

fn span_key_of(library_id: Str, attempt: Take) -> (Text, Int)? {
  review = try attempt.review
  span = try review.span()
  (group_of(library_id, try review.recording_key(), length_bound_of(span)), span.start_ms)
}

spec fn starts_in(
  key: (Text, Text),
  attempt: Take,
  group: Str,
  from_ms: Int,
  before_ms: Int,
) -> Bool {
  span_key_of(key.0, attempt) is some(span_key)
    and span_key.0 == group
    and from_ms <= span_key.1 < before_ms
}

type TakesBySpan = store.Iter<(Text, Text), Take, store.InMemory, store.ByIndex<(Text, Int)>>

// A group's takes whose spans start in this range of times.
fn State.takes_starting(self, group: Str, from_ms: Int, before_ms: Int) -> TakesBySpan {
  from self
  claim not result.has_started
  claim every key: (Text, Text) {
    if @takes.row(key) is some(attempt) and starts_in(key, attempt, group, from_ms, before_ms) {
      result.keys().has(key)
    }
  }

  spans = @takes.all_by(it => it.spans)
  spans.from((group, from_ms)).before((group, before_ms))
}

// Returns the id of a take that `is_judged_elsewhere` would find.
fn State.overlapping_take(self, library_id: Str, take_id: Str, review: Review) -> Text? {
  claim (result is not none) == @is_judged_elsewhere(library_id, take_id, review)
  claim if result is some(id) {
    id != take_id
      and @takes.row((library_id, id))?.review is some(other)
      and review.shares_audio_with(other)
  }

  span = try review.span()
  recording_key = try review.recording_key()
  for at, bound in length_bounds {
    invariant every id: Text {
      if id != take_id
          and @takes.row((library_id, id))?.review is some(other)
          and other.span() is some(theirs) {
        not length_bounds[..at].has(length_bound_of(theirs)) or not review.shares_audio_with(other)
      }
    }

    group = group_of(library_id, recording_key, bound)
    for (_, id) in @takes_starting(group, span.start_ms - bound, span.end_ms).keys() {
      if id == take_id { continue }

      overlaps = @takes.read((library_id, id), attempt => {
        attempt.review is some(other) and review.overlaps(other)
      })

      if overlaps == true { return id }
    }
  }

  none
}
