# Reviews

## 2027-01-08
### What was tried
On the built server: a session of 274 takes on 300 random lines, against a separate model and with
kills along the way, which agreed on every prompt, tie and page of the index. Then 200 racing takes
at the limit, retries across a restart and a dismissal, 40 prompts at once on 10,000 long lines, both
quotas, and odd ids, cursors, pitches, zones, numbers and text. In tests: every time zone's days for
three years, and that moods read back as they're saved, over the first two planes of Unicode.

### Bugs, both since fixed
1. **Changing a limit or a library's needs erases what was marked as demanding.** A performer sends
   `{"demanding_takes":1,"time_zone":"America/New_York","demanding":{"moods":["angry"]}}`, makes one
   angry take, and then sends `{"demanding_takes":0}`. Angry takes should stay refused, since
   "demanding takes stop at the performer's own daily limit". Every one was accepted, and their zone
   went back to Seoul. Likewise, a producer who added a mood by sending just `pitches` and `moods`
   unmarked E5, and a performer whose limit was zero was then prompted for it.
2. **Anyone who joins can slow the studio down.** With no role, `POST /libraries/x/lines` with a
   pronunciation of 4 MB of combining accents should get a quick refusal. It held a core for 250 ms,
   and got 500 "it may have been done". So did a review with such a mood. With 32 of those at a time,
   starting a take took about 400 ms and not 2.

### Choices, all since settled by the owner
Each of these was tried, and SPEC.md didn't settle them. The owner had five changed: the mistyped
mark, the lost role, the overlapping reviews, the full library's status and the spelling. README.md
and NOTES.md say what happens now. The rest stay as they were.

| At the review | The alternative |
|-|-|
| A performer who marks a mood as demanding after five takes in it gets their whole limit on top | Count the day's takes by the marks as they are now |
| A performer's mistyped mark, such as "angy", is accepted and protects nothing | Refuse a mood that none of their libraries has |
| Moving to a zone whose midnight has just passed gives a fresh limit, two hours after it ran out | Count the last 24 hours, or change the zone from the next day |
| An engineer can record someone who has lost the performer's role, and who can't lower their limit | Refuse their takes |
| Audio that one take's review rejects is in the index if another take's review accepts the same times of the same file | Refuse overlaps between takes |
| An abandoned take keeps its transitions from being prompted until an engineer reviews it | Let it lapse |
| A performer can fill a library's 50,000 takes in half a minute. None can be removed, and the prompt still says `record` | Let a producer clear takes, and give a full library its own status |
| A spelling such as 국어 passes as a pronunciation, so the library needs _ㄱ>ㅓ, which nobody says there | Refuse a final other than ㅇ before a silent initial |
| A library with no lines is `complete` | Give it its own status |
| Hangul that's sent as separate letters counts two or three characters a syllable in a line's text, so 150 syllables were refused | Count whole syllables, as a pronunciation does |
| No route changes a password, so a leaked one can only be met by taking the account's roles, and a library can't move to a new account | Add that route |

With reviews of 600 parts, 5,000 takes took 250 MB, so a full library of them would take about 3 GB.
