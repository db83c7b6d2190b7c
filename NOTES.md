# Notes

## Open questions
- How should a stored mood with nothing visible be shown? A request can't name it as it was, so its
  prompt couldn't be recorded or its mark sent back. It's now the mood `(invisible)`.
- What if two spellings of one mood each had a pin for the same transition? Both pins stay, and the cut
  is the better of the two by the usual steps. Unpinning one leaves the other, and pinning again leaves
  just the new pin.

## Rules that must always hold
1. A transition counts only when both of its sounds lie in one accepted part of one take, at the
   pitch and mood that the take was for.
2. A line that adds nothing is never prompted.
3. No line that the performer may record, within the hold if there is one, adds more for its length
   than the one that's prompted.
4. A performer is never prompted for, or put through, more demanding takes in a day than their limit.
5. Nobody but the performer sets that limit.
6. The index shows every usable transition, and nothing that was rejected.
7. A library is called complete only when every transition that it needs is usable.
8. A performer's libraries and limit are seen only by them, the producers and the engineers.
9. A demanding mark is removed only by a request that sends its list without it.
10. Nobody is prompted for, or put through, a demanding take while unable to change their own limit.
11. No review is ever stored that gives a verdict on audio that another take in its library has a
    verdict on.
12. The cut list has exactly one cut for each transition, pitch and mood in the index, and no others.
13. Every cut, pinned or not, lies within one part that's accepted now, at that pitch and mood.
14. A pinned place stays the cut until an engineer unpins it, pins another, or reviews it as unusable.
15. A held prompt is never for another pitch or mood.
16. A review that names an older revision never replaces a newer one, even when requests race.
17. Spellings of one mood, or of one recording's name, count as one in every rule.
18. Someone who has been replaced as admin can never give roles again.

## Other rules
- A take is demanding if its pitch or its mood is marked as demanding, by the producer for the
  library or by the performer for themselves. Neither can undo the other's mark.
- A performer's limit is zero until they've set one.
- A transition whose take waits for the engineer doesn't count as recorded, but it isn't prompted
  again either, unless the engineer then leaves it out. So recording can run ahead of reviewing.
- A library needs the transitions in its lines, at each of its pitches in each of its moods. The
  service doesn't report Korean transitions that no line has.
- Silence isn't a sound. There is no transition into a line, out of it or across a pause.
- A line's length is the number of syllables in its pronunciation.
- A part that came out at another pitch or mood doesn't count, even if the library needs that one
  too. Otherwise a demanding take could be started as an easy one, and get past the limit.
- A syllable's sounds are its initial, its vowel and its final. An initial ㅇ is silent, a compound
  vowel such as ㅘ is one sound, and a final consonant is another sound than the same initial.
- A pronunciation has only Hangul syllables, spaces and `, . ? ! …`. A transition crosses a space, but
  punctuation is a pause.
- A pronunciation with a final other than ㄱ ㄴ ㄷ ㄹ ㅁ ㅂ ㅇ is refused. So is a new line in which
  a final other than ㅇ comes directly before an initial ㅇ, with no space or pause between them. A
  stored line like that can still be recorded. Otherwise a pronunciation is taken as written, and no
  sound change is applied to it. If a line also has a character that's refused by itself, that one is
  named first.
- A transition that comes twice in a line adds one, and is in the index twice.
- A tie for the prompt goes to the line that adds more, then to the pitch and the mood that the
  producer listed first, and then to the older line.
- A library whose lines have no transitions, or that has no lines, is complete.
- A library that has 50,000 takes and is missing anything has the status `library_full` and no prompt,
  whatever the daily limit or the hold. It still shows the performer's `demanding_takes_left`.
- With a hold, `daily_limit_reached` and `awaiting_review` are about just the pitches and moods within
  it. If all of those are usable, the status is `hold_complete`, or `complete` if the whole library is.
- A hold lasts for one request, and its values are read as the index's search reads them. One that
  names a pitch or a mood that the library doesn't need gets 409 `not_needed`, even if it's full.
- An unknown name in a query is refused after a missing login's 401, and ahead of a malformed value, a
  403 or an unknown id's 404. The first such name is the one in `field`. HEAD is treated as GET is, and
  other methods' queries are ignored.
- Reading the prompt reserves nothing. Any line may be recorded, prompted or not, at a pitch and mood
  that the library needs.
- Whether a take is demanding is settled when it's started. It counts toward the limit from then,
  even if it's rejected or abandoned.
- One limit covers all of a performer's libraries. Their day runs from midnight in their own time
  zone, which is Asia/Seoul unless they say otherwise. A new zone applies at once, so it may start a
  new day.
- A performer may mark any pitch or mood, even one that no library has. Their limit is shown with
  `unmatched_moods`: the marked moods that none of their own libraries needs now, in the order marked.
  A mood that's marked twice is listed twice. That field is ignored in a request, whatever it holds.
- Gb4 and F#4 are one pitch.
- A mood has at most 40 characters in its shortest spelling. So invisible ones don't count, and letters
  that can be written as one count as one, as ss can be ß and fi can be ﬁ.
- Stored needs that list one mood in several spellings have it once, where it first came. A mark on
  any of those spellings is on that mood.
- A review's parts are listed in order, and share no sound and no time. A sound in no part isn't
  accepted. The latest review of a take replaces the one before. One that names a sound past its
  line's end gets `bad_part`, even if it also overlaps another take's.
- A well-formed review that names any revision but the current one, even a negative one, gets
  `review_changed` ahead of `bad_part` and `recording_overlap`. `"revision": null` is the same as leaving
  it out. A review that repeats the current one still makes a new revision.
- The spaces around a recording's name are any that Unicode calls white space, such as a tab or U+3000.
- An accepted part may have timings, one for each of its sounds. Each ends after it begins, lies
  within the part, and begins no earlier than the one before ends. A rejected part may have none, not
  even an empty list. `"timings": null` is the same as leaving them out.
- The index gives a transition in a timed part the times from its first sound's start to its second
  sound's end, and a boundary where the second starts. One in an untimed part has the whole part's.
- A cut is the pinned place, or else the timed place whose shorter sound lasts longest, or else the
  place in the shortest part. A gap between two sounds belongs to neither. A tie goes to the take that
  was started first, even if the clock has been set back since, and then to the lower position.
- Cuts go by pitch and then mood, as the producer listed them, and then by the code points of the
  written transition, so those that begin with `_` come first.
- If the needs change between two pages of cuts, no cut that's there throughout is skipped. One may
  come twice if pitches or moods were added or reordered. A cursor that isn't from that library's cut
  list gets the first page.
- A new pin is its library's only one for that transition, pitch and mood. A review that leaves a pinned
  place unusable removes the pin for good, even while its pitch or mood isn't needed.
- Unpinning gets 404 for an unknown take, as pinning does, and 204 for any whole number as a position.
- A removed line's takes stay usable. Takes at a pitch or mood that's no longer needed leave the
  index, and come back if it's needed again.
- Accounts and libraries are never deleted, and a library never changes its performer. Someone who
  loses a role loses its access.
- While a library's performer lacks that role, they have no demanding takes left, and their marks
  still apply. Other takes and reviews go on. With the role, their limit and the day's count return.
- A syllable that's sent as separate letters is one character in a pronunciation or a mood, but two
  or three in a line's text or a library's name.
- Data from before admins could be replaced may have several. They all stay until a start adds another.
- A login lasts 30 days, and a password can't be changed.
