# Reviews

## 2027-01-08
### What was tried
On the built server: a session of 274 takes on 300 random lines, against a separate model and with
kills along the way, which agreed on every prompt, tie and page of the index. Then 200 racing takes
at the limit, retries across a restart and a dismissal, 40 prompts at once on 10,000 long lines, both
quotas, and odd ids, cursors, pitches, zones, numbers and text. In tests: every time zone's days for
three years, and that moods read back as they're saved, over the first two planes of Unicode.

### Bugs, both since fixed
1. **Changing a limit or a library's needs erases what was marked as demanding.** A performer sends
   `{"demanding_takes":1,"time_zone":"America/New_York","demanding":{"moods":["angry"]}}`, makes one
   angry take, and then sends `{"demanding_takes":0}`. Angry takes should stay refused, since
   "demanding takes stop at the performer's own daily limit". Every one was accepted, and their zone
   went back to Seoul. Likewise, a producer who added a mood by sending just `pitches` and `moods`
   unmarked E5, and a performer whose limit was zero was then prompted for it.
2. **Anyone who joins can slow the studio down.** With no role, `POST /libraries/x/lines` with a
   pronunciation of 4 MB of combining accents should get a quick refusal. It held a core for 250 ms,
   and got 500 "it may have been done". So did a review with such a mood. With 32 of those at a time,
   starting a take took about 400 ms and not 2.

### Choices, all since settled by the owner
Each of these was tried, and SPEC.md didn't settle them. The owner had five changed: the mistyped
mark, the lost role, the overlapping reviews, the full library's status and the spelling. README.md
and NOTES.md say what happens now. The rest stay as they were.

| At the review | The alternative |
|-|-|
| A performer who marks a mood as demanding after five takes in it gets their whole limit on top | Count the day's takes by the marks as they are now |
| A performer's mistyped mark, such as "angy", is accepted and protects nothing | Refuse a mood that none of their libraries has |
| Moving to a zone whose midnight has just passed gives a fresh limit, two hours after it ran out | Count the last 24 hours, or change the zone from the next day |
| An engineer can record someone who has lost the performer's role, and who can't lower their limit | Refuse their takes |
| Audio that one take's review rejects is in the index if another take's review accepts the same times of the same file | Refuse overlaps between takes |
| An abandoned take keeps its transitions from being prompted until an engineer reviews it | Let it lapse |
| A performer can fill a library's 50,000 takes in half a minute. None can be removed, and the prompt still says `record` | Let a producer clear takes, and give a full library its own status |
| A spelling such as 국어 passes as a pronunciation, so the library needs _ㄱ>ㅓ, which nobody says there | Refuse a final other than ㅇ before a silent initial |
| A library with no lines is `complete` | Give it its own status |
| Hangul that's sent as separate letters counts two or three characters a syllable in a line's text, so 150 syllables were refused | Count whole syllables, as a pronunciation does |
| No route changes a password, so a leaked one can only be met by taking the account's roles, and a library can't move to a new account | Add that route |

With reviews of 600 parts, 5,000 takes took 250 MB, so a full library of them would take about 3 GB.

## 2027-01-08, after timings, cuts, pins and holds
### What was tried
On the built server: 7,000 random changes in 14 libraries, with 34 kills, against a separate model. It
agreed on every held prompt, status, overlap, pin, and page of the cuts and the index. 350 readings of
the cuts, with the needs changing between pages, skipped none. Then pins racing rejections, retries,
each role, odd holds, timings, positions and cursors, old data, a second server on the same data, and
README.md's session. With 49,999 takes of 200 timed parts each, no read took over 0.6 s alone, 20 at
once took 3.6 s, and the server used 1.9 GB.

### Bugs
Just one, and it's minor. Korean and English moods aren't affected.
1. **A mood with ß doesn't match its own capitals.** A library needs `süß`, whose capitals are `SÜSS`.
   NOTES.md says that moods that differ only in case are one mood, so `/prompt?mood=S%C3%9CSS` should
   give a prompt. It got 409 `not_needed`. A performer with a limit of 0 who marks `SÜSS` should be
   refused a take in `süß`. It got 201, though `unmatched_moods` did list the mark.

### Choices for the owner
Each of these was tried, and breaks no rule as it's written. The first three put rejected audio in the
cut list with no warning, which matters more now that the voice is built from it without listening.

| Today | The alternative |
|-|-|
| An aligner reads a review, an engineer then rejects the take, and the aligner sends the old review back with timings. The rejection is lost | Refuse a review that was made from an older one, or send timings by themselves |
| Times that were rejected in `녹음.wav` can be accepted for another take under that name in separate letters, as a Mac may send it, or with a space after it or `./` before it. Another library can use the same times too | Compose and trim the names, and compare all libraries |
| An overlap from before overlaps were refused gives cuts in rejected audio, which can be pinned. No route lists such overlaps | List them, or leave them out of the cuts |
| Two sounds of 101 ms with 7.9 s between them are chosen over two of 100 ms that touch | Limit the gap, or rank it lower |
| A pin stays when a new review moves its take to another recording, which the engineer hadn't pinned | Remove the pin when the recording changes |
| A mistyped hold, such as `?Pitch=Gb4` or `?pitches=Gb4`, is ignored, so the prompt was at A3 | Refuse unknown names in the query |
| A data file that's cut in half after a kill opens with 10 of its 30 takes, and only logs a torn end. After a clean stop, the server refuses to start. README.md says nothing of backups | Say there how to back the data up and move it |

As README.md says, 국물 and "밥 안" still pass as pronunciations, so a library can need `_ㄱ>ㅁ` and
`_ㅂ>ㅏ`. The owner has already settled that.
