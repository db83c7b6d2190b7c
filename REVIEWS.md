# Reviews

## 2027-01-08
### What was tried
On the built server: a session of 274 takes on 300 random lines, against a separate model and with
kills along the way, which agreed on every prompt, tie and page of the index. Then 200 racing takes
at the limit, retries across a restart and a dismissal, 40 prompts at once on 10,000 long lines, both
quotas, and odd ids, cursors, pitches, zones, numbers and text. In tests: every time zone's days for
three years, and that moods read back as they're saved, over the first two planes of Unicode.

### Bugs, both since fixed
1. **Changing a limit or a library's needs erases what was marked as demanding.** A performer sends
   `{"demanding_takes":1,"time_zone":"America/New_York","demanding":{"moods":["angry"]}}`, makes one
   angry take, and then sends `{"demanding_takes":0}`. Angry takes should stay refused, since
   "demanding takes stop at the performer's own daily limit". Every one was accepted, and their zone
   went back to Seoul. Likewise, a producer who added a mood by sending just `pitches` and `moods`
   unmarked E5, and a performer whose limit was zero was then prompted for it.
2. **Anyone who joins can slow the studio down.** With no role, `POST /libraries/x/lines` with a
   pronunciation of 4 MB of combining accents should get a quick refusal. It held a core for 250 ms,
   and got 500 "it may have been done". So did a review with such a mood. With 32 of those at a time,
   starting a take took about 400 ms and not 2.

### Choices, all since settled by the owner
Each of these was tried, and SPEC.md didn't settle them. The owner had five changed: the mistyped
mark, the lost role, the overlapping reviews, the full library's status and the spelling. README.md
and NOTES.md say what happens now. The rest stay as they were.

| At the review | The alternative |
|-|-|
| A performer who marks a mood as demanding after five takes in it gets their whole limit on top | Count the day's takes by the marks as they are now |
| A performer's mistyped mark, such as "angy", is accepted and protects nothing | Refuse a mood that none of their libraries has |
| Moving to a zone whose midnight has just passed gives a fresh limit, two hours after it ran out | Count the last 24 hours, or change the zone from the next day |
| An engineer can record someone who has lost the performer's role, and who can't lower their limit | Refuse their takes |
| Audio that one take's review rejects is in the index if another take's review accepts the same times of the same file | Refuse overlaps between takes |
| An abandoned take keeps its transitions from being prompted until an engineer reviews it | Let it lapse |
| A performer can fill a library's 50,000 takes in half a minute. None can be removed, and the prompt still says `record` | Let a producer clear takes, and give a full library its own status |
| A spelling such as 국어 passes as a pronunciation, so the library needs _ㄱ>ㅓ, which nobody says there | Refuse a final other than ㅇ before a silent initial |
| A library with no lines is `complete` | Give it its own status |
| Hangul that's sent as separate letters counts two or three characters a syllable in a line's text, so 150 syllables were refused | Count whole syllables, as a pronunciation does |
| No route changes a password, so a leaked one can only be met by taking the account's roles, and a library can't move to a new account | Add that route |

With reviews of 600 parts, 5,000 takes took 250 MB, so a full library of them would take about 3 GB.

## 2027-01-08, after timings, cuts, pins and holds
### What was tried
On the built server: 7,000 random changes in 14 libraries, with 34 kills, against a separate model. It
agreed on every held prompt, status, overlap, pin, and page of the cuts and the index. 350 readings of
the cuts, with the needs changing between pages, skipped none. Then pins racing rejections, retries,
each role, odd holds, timings, positions and cursors, old data, a second server on the same data, and
README.md's session. With 49,999 takes of 200 timed parts each, no read took over 0.6 s alone, 20 at
once took 3.6 s, and the server used 1.9 GB.

### Bugs, since fixed
Just one, and it's minor. Korean and English moods aren't affected.
1. **A mood with ß doesn't match its own capitals.** A library needs `süß`, whose capitals are `SÜSS`.
   NOTES.md says that moods that differ only in case are one mood, so `/prompt?mood=S%C3%9CSS` should
   give a prompt. It got 409 `not_needed`. A performer with a limit of 0 who marks `SÜSS` should be
   refused a take in `süß`. It got 201, though `unmatched_moods` did list the mark.

### Choices for the owner
Each of these was tried, and breaks no rule as it's written. The first three put rejected audio in the
cut list with no warning, which matters more now that the voice is built from it without listening.
The owner has since had three changed: the lost rejection, the composing and trimming of names, and the
mistyped hold. README.md says what happens now.

| Today | The alternative |
|-|-|
| An aligner reads a review, an engineer then rejects the take, and the aligner sends the old review back with timings. The rejection is lost | Refuse a review that was made from an older one, or send timings by themselves |
| Times that were rejected in `녹음.wav` can be accepted for another take under that name in separate letters, as a Mac may send it, or with a space after it or `./` before it. Another library can use the same times too | Compose and trim the names, and compare all libraries |
| An overlap from before overlaps were refused gives cuts in rejected audio, which can be pinned. No route lists such overlaps | List them, or leave them out of the cuts |
| Two sounds of 101 ms with 7.9 s between them are chosen over two of 100 ms that touch | Limit the gap, or rank it lower |
| A pin stays when a new review moves its take to another recording, which the engineer hadn't pinned | Remove the pin when the recording changes |
| A mistyped hold, such as `?Pitch=Gb4` or `?pitches=Gb4`, is ignored, so the prompt was at A3 | Refuse unknown names in the query |
| A data file that's cut in half after a kill opens with 10 of its 30 takes, and only logs a torn end. After a clean stop, the server refuses to start. README.md says nothing of backups | Say there how to back the data up and move it |

As README.md says, 국물 and "밥 안" still pass as pronunciations, so a library can need `_ㄱ>ㅁ` and
`_ㅂ>ㅏ`. The owner has already settled that.

## 2027-01-09, on accounts, input and running the server
### What was tried
On the built server, where the last review didn't look:
- **Accounts.** Korean and look-alike names, a password in separate letters, a role sent with a join,
  pages of 461 people, a logout across a kill, wrong passwords, and a second admin.
- **Input.** Repeated, unknown and null fields, numbers up to 2^56, odd zones, queries and retry keys,
  moods in other scripts, the largest batches and reviews, and eight retries of one batch at once.
- **Storage.** A data folder that's linked, moved, replaced or removed, files that can't grow, and full
  memory. With memory full, a performer could still lower their limit, and an engineer reject a take.
- **Load.** A library of 10,000 long lines, 256 pitches and moods and 49,999 takes, while four callers
  sent reviews to another. A prompt took 3 s, or 8 s on one core, and no review took over about 10 ms.

### Bugs
None found. The last review's, about ß, has since been fixed.

### Choices for the owner
Each of these was seen, and an owner could fairly leave it as it is. The first matters most. The first
review said that a leaked password can be met by taking the account's roles, but the admin's can't.
The owner has since had the first two changed, and README.md says what happens now.

| Today | The alternative |
|-|-|
| An admin can never be shut out. After a restart with a new `ADMIN_PASSWORD`, only the old one works, with no warning. A new `ADMIN_NAME` adds a second admin, but when they took the first one's roles, the first gave them all back. `GET /people` doesn't show who's an admin | Add a way to disable an account or replace the admin |
| A mood that's pasted with an invisible character, such as U+FEFF before `화남`, is another mood. A performer with a limit of 0 who marked `화남` was prompted for it, and the take got 201. `unmatched_moods` was empty, since another of their libraries had the plain one | Drop or refuse invisible characters in a mood |
| A producer reads the needs, another marks E5, and the first sends them back with one more mood. The mark is gone, and a take at E5 got 201 with a limit of 0 | Refuse needs that were made from older ones |
| 같이 is entered as 가티, recorded and accepted, and then replaced by 가치. `ㅏ>ㅌ` and `ㅌ>ㅣ` stay in the cuts, and `ㅌ>ㅣ` counts as usable for other lines, until an engineer reviews that take again | Say which takes a removed line leaves in the index |
| If the data folder is swapped for a copy while in use, one more take gets 201, and isn't in the copy. Then writes and logins get 503 until a restart, while `/healthz` says `ok` and the prompt says `record` | Have `/healthz` fail when nothing can be saved |
| Long lines take more memory after a restart. With `STET_MEMORY=512M`, 141,000 lines of 90 syllables were stored before the first 507, and the server then wouldn't start, asking for 720 MiB. With no limit it opened them. Filling it with lines of 20 to 44 syllables did no harm | Say in README.md how much memory to leave spare |
| A login ends before its 30 days once the account has 20 that were used more recently, as when a script logs in on each run | Say so in NOTES.md, or allow more |
| 1,000 lines of 200 syllables get 413 if they're sent as separate letters and `\u` escapes, which is 4.8 MB. README.md gives no limit on a body's size | Give those limits there |
