test "a review is the revision after the one that it replaces, and is never removed" {
  key = ("voice", "first")
  (stored, sent) = (each(0..=2), each(0..=4))
  var before = staffed()
  before.takes.insert(key, at_revision(stored, "old.wav"))
  edited = at_revision(sent, "new.wav")
  expect is_allowed(before, "engineer", state => state.takes.put(key, edited))
    == (sent == stored + 1 or (sent == 0 and stored == 0))
}

// At 0, it has no review.
fn at_revision(number: Int, recording: Str) -> Take {
  review = review.Revision.of(number).map(revision => Review { recording, parts: [], revision })
  Take { ..demanding_take(), review }
}
