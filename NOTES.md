# Notes

## Rules that must always hold
1. A transition counts only when both of its sounds lie in one accepted part of one take, at the
   pitch and mood that the take was for.
2. The prompt always adds something, and is never for another pitch or mood than one that's held. No
   other line that the performer may record within the hold adds more for its length.
3. A library is called complete only when every transition that it needs is usable.
4. A performer is never prompted for, or put through, more demanding takes in a day than their limit,
   or any at all while they can't change that limit. Nobody else ever sets it.
5. A demanding mark is removed only by a request that sends its list without it.
6. The index shows every usable transition, and nothing that was rejected. The cut list has exactly one
   cut for each transition, pitch and mood in the index, and no others. Each cut, pinned or not, lies
   within one part that's accepted now, at that pitch and mood.
7. A pinned place stays the cut until an engineer unpins it, pins another, or reviews it as unusable.
8. No review is ever stored that gives a verdict on audio that another take in its library has a
   verdict on.
9. A review that names an older revision never replaces a newer one, even when requests race.
10. Spellings of one mood, or of one recording's name, count as one in every rule.
11. A performer's libraries and limit are seen only by them, the producers and the engineers.
12. Someone who has been replaced as admin can never give roles again.

## Other rules

### Lines and sounds
- A syllable's sounds are its initial, its vowel and its final. An initial ㅇ is silent, a compound
  vowel such as ㅘ is one sound, and a final consonant is another sound than the same initial.
- A pronunciation has only Hangul syllables, spaces and `, . ? ! …`. A transition crosses a space, but
  punctuation is a pause. There is no transition into a line, out of it or across a pause.
- The finals that are spoken are ㄱ ㄴ ㄷ ㄹ ㅁ ㅂ ㅇ. A space or a pause keeps a final from moving to
  the next syllable. A character that's refused by itself is named ahead of a final that moves.
- A transition that comes twice in a line adds one, and is in the index twice.
- A syllable that's sent as separate letters is one character in a pronunciation or a mood, but two
  or three in a line's text or a library's name.
- A removed line's takes stay usable.

### Needs, pitches and moods
- A library needs the transitions in its lines, at each of its pitches in each of its moods. So one
  whose lines have no transitions, or that has no lines, is complete.
- Takes at a pitch or mood that's no longer needed leave the index, and come back if it's needed again.
- A mood has at most 40 characters in its shortest spelling. So invisible ones don't count, and letters
  that can be written as one count as one, as ss can be ß and fi can be ﬁ.
- Stored needs that list one mood in several spellings have it once, where it first came. A mark on
  any of those spellings is on that mood.

### The prompt
- A line's length is the number of syllables in its pronunciation.
- A tie goes to the line that adds more, then to the pitch and the mood that the producer listed first,
  and then to the older line.
- Reading the prompt reserves nothing. Any line may be recorded, prompted or not, at a pitch and mood
  that the library needs.
- A hold's values are read as the index's search reads them. Its 409 `not_needed` comes ahead of the
  status `library_full`.
- Every status comes with the performer's `demanding_takes_left`.

### The daily limit
- A performer's limit is zero until they've set one.
- The producer's marks and the performer's both apply, and neither can undo the other's. The
  performer's apply even while they lack that role, and with the role their limit and the day's count
  return.
- A demanding take counts from when it's started, even if it's rejected or abandoned.
- A performer's day runs from midnight in their own time zone, which is Asia/Seoul unless they say
  otherwise. A new zone applies at once, so it may start a new day.
- A performer may mark a pitch that no library has. `unmatched_moods` is in the order marked, and a mood
  that's marked twice is listed twice.
- A null `time_zone`, `demanding` or list of marks gets 400, and changes nothing.

### Reviews
- A review's parts are listed in order, and share no sound and no time. A sound in no part isn't
  accepted.
- A part that came out at another pitch or mood doesn't count, even if the library needs that one
  too. Otherwise a demanding take could be started as an easy one, and get past the limit.
- Each timing ends after it begins. A rejected part may have no timings, not even an empty list.
- A well-formed review is refused first with `review_changed`, which a negative revision gets too, then
  with `bad_part` for a sound past its line's end, and then with `recording_overlap`.
- A review that repeats the current one makes a new revision.
- A null `revision` or `timings` is the same as leaving it out.
- The spaces around a recording's name are any that Unicode calls white space, such as a tab or U+3000.

### Cuts and pins
- In choosing a cut, a gap between two sounds belongs to neither. The take that was started first wins
  a tie even if the clock has been set back since.
- Cuts go by pitch and then mood, as the producer listed them, and then by the code points of the
  written transition, so those that begin with `_` come first.
- If the needs change between two pages of cuts, no cut that's there throughout is skipped. One may
  come twice if pitches or moods were added or reordered. A cursor that isn't from that library's cut
  list gets the first page.
- A review that leaves a pinned place unusable removes the pin even while it's hidden.
- Where two spellings of one mood each had a stored pin for the same transition, both pins stay, and the
  cut is the better of the two by the usual steps. Unpinning one leaves the other, and pinning again
  leaves just the new pin.
- Pinning and unpinning get 404 for an unknown take. Unpinning gets 204 for any whole number as a
  position.

### Accounts and requests
- Accounts and libraries are never deleted, and a library never changes its performer. Someone who
  loses a role loses its access.
- A login lasts 30 days, and a password can't be changed.
- Data from before admins could be replaced may have several. They all stay until a start adds another.
- An unknown name in a query is refused after a missing login's 401, and ahead of a malformed value, a
  403 or an unknown id's 404. The first such name is the one in `field`. HEAD is treated as GET is, and
  other methods' queries are ignored.
