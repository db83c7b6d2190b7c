# Notes

## Open questions
SPEC.md leaves these open. Each has the answer that the service gives today.

- **What makes a take demanding?** Its pitch or its mood is marked as demanding, by the producer
  for the library or by the performer for themselves. Neither can undo the other's mark.
- **What is the limit before a performer has set one?** Zero, so no demanding take is made.
- **Is a transition missing while its take waits for the engineer?** It doesn't count as recorded,
  but it isn't prompted again either, unless the engineer then leaves it out. So recording can run
  ahead of reviewing.
- **Which transitions does a library need?** Those in its lines, at each of its pitches in each of
  its moods. The service doesn't report Korean transitions that no line has.
- **Is silence a sound?** No. There is no transition into a line, out of it or across a pause.
- **What is a line's length?** The number of syllables in its pronunciation.
- **Does a part count if it came out at another pitch or mood that the library also needs?** No.
  Otherwise a demanding take could be started as an easy one, and get past the limit.

## Rules that must always hold
1. A transition counts only when both of its sounds lie in one accepted part of one take, at the
   pitch and mood that the take was for.
2. A line that adds nothing is never prompted.
3. No line that the performer may record adds more for its length than the one that's prompted.
4. A performer is never prompted for, or put through, more demanding takes in a day than their limit.
5. Nobody but the performer sets that limit.
6. The index shows every usable transition, and nothing that was rejected.
7. A library is called complete only when every transition that it needs is usable.
