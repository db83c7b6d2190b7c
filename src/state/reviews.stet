// Storing a take's review. review.stet has its shape.
part of state

// That of its review, or 0 if it has none.
fn Take.revision(self) -> Int { @review?.revision else 0 }

// This replaces any earlier review, and removes the pins that it leaves unusable.
pub fn State.set_review(edit self, library: OpenLibrary, take_id: Str, sent: NewReview) {
  spec current = (old self).stored_take(library, take_id)?.review?.revision else 0
  spec verdicts = Review { recording: sent.recording, parts: sent.parts }
  claim succeeds
    == ((old self).stored_take(library, take_id) is some(judged)
      and (sent.replaces else current) == current
      and not (old self).is_judged_elsewhere(library.id, take_id, verdicts)
      and every part in sent.parts { part.last_sound < judged.line.pronunciation.sounds.size })
  claim if succeeds {
    @stored_take(library, take_id)?.review is some(stored)
      and stored.recording == sent.recording
      and stored.parts == sent.parts
      and stored.revision == current + 1
  }

  // Nobody's verdict is lost to a sender who says that they had read another.
  claim if sent.replaces is some(seen) and seen != current { identical(self, old self) }
  claim @takes.differs_only_at(old @takes, (library.id, take_id))

  // A pin stays unless it's in this take and the new review leaves its place unusable.
  claim every key: PinKey {
    was = (old @pins).row(key)
    is_lost = succeeds
      and key.0 == library.id
      and key.1 == take_id
      and was is some(pin)
      and @stored_take(library, take_id) is some(judged)
      and not pin.fits(judged, key.2)
    @pins.row(key) == if is_lost { none } else { was }
  }

  var attempt = @find_take(library, take_id)
  if sent.replaces is some(seen) and seen != attempt.revision() {
    fail error.conflict("that isn't the review's current revision", code: "review_changed")
  }

  review = sent.numbered(attempt.revision() + 1)
  error.check(
    review.fits(attempt.line.pronunciation),
    "a part goes past the line's last sound",
    code: "bad_part",
  )

  if @overlapping_take(library.id, take_id, review) is some(other_id) {
    reason =
      error.any_text("take {other_id} has a verdict on some of those times in that recording")
    fail error.conflict(reason, code: "recording_overlap")
  }

  attempt.review = review
  @takes.put((library.id, take_id), attempt)
  @remove_pins(@stale_pins(library.id, take_id))
}

fn keep_review_rules(before: State, after: State, edit tx: Tx) {
  // So a revision never comes twice, and one that's still current hasn't been replaced.
  in_turn = after.takes.all_changes(before.takes, (_, old_take, new_take) => {
    (was, now) = (old_take?.review, new_take?.review)
    was == now or (now?.revision else 0) - 1 == (was?.revision else 0)
  })

  kept_in_turn = tx.keeps_rule("a review is the revision after the one that it replaces", in_turn)
  proved require kept_in_turn

  // Reviews that were stored before this rule may overlap, so it's about those that change.
  one_verdict = after.takes.all_changes(before.takes, ((library_id, id), _, new_take) => {
    review = new_take?.review else return true
    after.overlapping_take(library_id, id, review) is none
  })

  kept_one_verdict = tx.keeps_rule("no two takes have a verdict on the same audio", one_verdict)
  proved require kept_one_verdict
}
