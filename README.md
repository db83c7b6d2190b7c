# Korean Voice Recording Prompter

An HTTP service that chooses a performer's next line to record, so that a voice library gains its
missing sound transitions in few takes. One server serves one studio.

## Running it

    stet build
    ADMIN_NAME=admin ADMIN_PASSWORD='a long password' tmp/main

It listens on `HOST` and `PORT` (127.0.0.1:8080), and keeps its data in the folder `DATA` (data/).
The admin's account is made at the first start. Everyone else joins by themselves, and sees nothing
until the admin gives them a role. The service stores no audio, only where to find it.

To replace the admin, as when their password has leaked, restart with an `ADMIN_NAME` that no account
has, and a new `ADMIN_PASSWORD`. Every earlier admin then stops being one for good, even with a token from
before. They keep their account and any roles, so log in as the new admin, take those, and check in
`GET /people` what they gave to others.

A start that adds nobody changes nothing. So a new `ADMIN_PASSWORD` alone is ignored, and so is the name
of an existing account. If the new admin can't log in and give roles, the old one hasn't been replaced.

## A session

Here the admin plays every role.

```sh
call() { curl -s -X "$1" "127.0.0.1:8080$2" ${TOKEN:+-H "Authorization: Bearer $TOKEN"} ${3:+--json "$3"}; echo; }
field() { python3 -c "import json, sys; print(json.load(sys.stdin)$1)"; }

LOGIN=$(call POST /login '{"name": "admin", "password": "a long password"}')
TOKEN=$(echo "$LOGIN" | field '["token"]')
ME=$(echo "$LOGIN" | field '["id"]')
call PUT /people/$ME/roles '{"roles": ["producer", "engineer", "performer"]}'

# The performer sets their limit, and may say what they find demanding.
call PUT /performers/$ME/limit '{"demanding_takes": 20, "time_zone": "Asia/Seoul",
  "demanding": {"moods": ["angry"]}}'

# The producer says what's needed, and supplies lines.
LIBRARY=/libraries/$(call POST /libraries '{"name": "Haneul", "performer_id": "'$ME'", "needs": {
  "pitches": ["A3", "E5"], "moods": ["calm", "angry"], "demanding": {"pitches": ["E5"]}}}' | field '["id"]')
call POST $LIBRARY/lines '{"lines": [
  {"text": "같이 가요", "pronunciation": "가치 가요"}, {"text": "국물", "pronunciation": "궁물"}]}'

# The prompt is 국물, which adds five transitions in two syllables. Start the take, and then record.
call GET $LIBRARY/prompt
LINE=$(call GET $LIBRARY/prompt | field '["prompt"]["line"]["id"]')
TAKE=$(call POST $LIBRARY/takes '{"line_id": "'$LINE'", "pitch": "A3", "mood": "calm"}' | field '["id"]')

# The engineer accepts 궁 and rejects 물, so the index gains ㄱ>ㅜ and ㅜ>_ㅇ.
call PUT $LIBRARY/takes/$TAKE/review '{"recording": "day1/001.wav", "parts": [
  {"verdict": "accepted", "first_sound": 0, "last_sound": 2, "start_ms": 120, "end_ms": 610},
  {"verdict": "rejected", "first_sound": 3, "last_sound": 5, "start_ms": 610, "end_ms": 1150}]}'
call GET $LIBRARY/index

# With an aligner's timings, each cut is exact. The engineer then pins ㄱ>ㅜ to this take.
call PUT $LIBRARY/takes/$TAKE/review '{"revision": 1, "recording": "day1/001.wav", "parts": [
  {"verdict": "accepted", "first_sound": 0, "last_sound": 2, "start_ms": 120, "end_ms": 610, "timings": [
    {"start_ms": 130, "end_ms": 190}, {"start_ms": 190, "end_ms": 420}, {"start_ms": 440, "end_ms": 600}]}]}'
call PUT $LIBRARY/takes/$TAKE/pins/0
call GET $LIBRARY/cuts
```

A line's sounds are numbered from 0, and each prompt and take lists them. `_` marks a consonant that
ends a syllable. A part may also give the `pitch` and `mood` that the engineer heard, and counts for
nothing if they aren't the take's.

A pronunciation gets 400 `bad_pronunciation` if it has a final that's never spoken, as 같이 does, or
a final other than ㅇ directly before an initial ㅇ, as 국어 does. No other sound change is detected, so
국물 passes, though it's said 궁물. Lines that are already stored aren't checked again.

Each review is shown with a `revision`, which is 1 for a take's first and goes up by one with each
replacement. Reviews from before there were revisions count as 1. To be sure that you overwrite nobody's
verdict, send the `revision` that you're replacing, or 0 for none. A review that's sent back as it was
read has that already. If it isn't the take's current one, you get 409 `review_changed`, and nothing
changes. A review that's sent without one replaces whatever is there.

One recording can hold many takes, and a part may begin on the millisecond where another ends. A
review gets 409 `recording_overlap`, with the other take's id in its message, if one of its parts
shares time with a part of another take's current review, whatever their verdicts. Only reviews in
one library, and of one recording as "Spellings" defines it, are compared. Overlaps that were stored
before they were refused stay, and so does what they put in the index, until one of those takes is
reviewed again.

## Spellings

Two moods are one mood if they differ only in the spaces around them, in how their letters are composed,
in case, or in the invisible characters that Unicode calls default ignorable, such as U+FEFF and U+200B.
Case is compared by Unicode's full folding, so ß matches SS, and ﬁ matches FI. A mood is shown in one
spelling, so `süß` comes back as `süss`. Other look-alikes stay different, such as a Latin and a Cyrillic
a, full-width letters, or another kind of space between two words.

That covers stored moods too. A new mood with nothing visible gets 400, and one that was stored before
that rule is now called `(invisible)`.

Two names are one recording if they differ only in how their letters are composed, or in the spaces
around them. That covers stored names too. Any other difference, such as case, `./` or an invisible
character, makes another recording. Each name is shown exactly as it was sent.

## Holding the prompt

To stay with one pitch or mood for a while, send `pitch`, `mood` or both with each request:

```sh
call GET "$LIBRARY/prompt?pitch=A3"             # the best line at A3, in any mood
call GET "$LIBRARY/prompt?mood=calm"            # the best in calm, at any pitch
call GET "$LIBRARY/prompt?pitch=E5&mood=angry"
```

Write a sharp as `%23`, as in `pitch=F%234`, or send its flat, `Gb4`. A mood's case doesn't matter, and
an empty value holds nothing. A malformed value gets 400 with its name in `field`, and one that the
library doesn't need gets 409 `not_needed`. A hold isn't stored, and any take may still be started.

With nothing to offer, the reply has no prompt, and the first `status` here that applies:

| Status | Why |
|-|-|
| `library_full` | The library has 50,000 takes and is missing something, within the hold or not |
| `daily_limit_reached` | What's missing within the hold is demanding, and the performer has no such takes left |
| `awaiting_review` | Something within the hold is waiting for the engineer |
| `hold_complete` | Everything within the hold is usable, but something outside it isn't. Change the hold, or drop it |
| `complete` | Everything that the whole library needs is usable |

## Timings, cuts and pins

An accepted part may have `timings`, one for each of its sounds, in order and within the part. Gaps
are allowed. Any other list gets 400, with the part in `field`. A transition in a timed part runs from
its first sound's start to its second sound's end, and has `boundary_ms` where the second starts. One
in an untimed part has the whole part's times.

The cut list has one cut for each transition, pitch and mood in the index. Its place is:
1. the pinned one,
2. or else the timed one whose shorter sound lasts longest,
3. or else the one in the shortest part.

A tie goes to the take that was started first, and then to the lower position.

A pin lasts until an engineer removes it, pins another place for the same cut, or sends a review that
leaves its place unusable. Accepting the place again doesn't bring it back. While its pitch or mood
isn't needed, a pin is only hidden.

## Routes

| Route | Who | What it does |
|-|-|-|
| `POST /join`, `POST /login` | anyone | Takes a `name` and a `password`, and gives an `id` and a `token` |
| `POST /logout` | signed in | Ends the session |
| `GET /healthz` | anyone | Says that the server is up |
| `GET /people` | admin, producer | Lists people and their roles |
| `PUT /people/:id/roles` | admin | Replaces someone's roles |
| `PUT /performers/:id/limit` | that performer | Sets their daily limit, and any `time_zone` or `demanding` marks that are sent |
| `GET /performers/:id/limit` | crew | Shows it, with `unmatched_moods` |
| `POST /libraries` | producer | Makes a library |
| `GET /libraries`, `GET /libraries/:id` | crew | Shows libraries |
| `PUT /libraries/:id/needs` | producer | Replaces its pitches and moods, and any `demanding` marks that are sent |
| `POST /libraries/:id/lines` | producer | Adds a batch of lines: all of them, or none |
| `GET /libraries/:id/lines` | crew | Lists lines and their sounds |
| `DELETE /libraries/:id/lines/:line_id` | producer | Removes a line |
| `GET /libraries/:id/prompt` | crew | Has the `status` `record` with a `prompt`, or else `library_full`, `daily_limit_reached`, `awaiting_review`, `hold_complete` or `complete`. Hold it by `?pitch=` and `mood=` |
| `POST /libraries/:id/takes` | engineer, its performer | Starts a take, or gets 409 `daily_limit_reached` |
| `GET /libraries/:id/takes`, `…/takes/:take_id` | crew | Shows takes. `?awaiting_review=true` lists only those |
| `PUT /libraries/:id/takes/:take_id/review` | engineer | Replaces a take's review, or gets 409 `review_changed`. `{"parts": []}` accepts nothing, and frees its times |
| `GET /libraries/:id/index` | crew | Lists each take's usable transitions. Search it by `?transition=`, `pitch=` and `mood=` |
| `GET /libraries/:id/cuts` | crew | Lists the cuts, and is searched like the index. `?untimed=true` lists only those that lack timings |
| `PUT /libraries/:id/takes/:take_id/pins/:position` | engineer | Pins a place and gives its cut, or gets 409 `not_usable` |
| `DELETE` on that path | engineer | Removes that place's pin, if it has one |
| `GET /libraries/:id/progress` | crew | Shows what's missing at each pitch and mood |

The *crew* is every producer, every engineer, and the performer concerned. A list comes as
`{"items": […], "next": …}`. Pass `next` as `?from=` until it's null, with a `limit` of up to 200.
Send an `Idempotency-Key` header to make a POST safe to retry.

Every GET but `/healthz` answers a query name that it doesn't take with 400 `unknown_name`, and that name
in `field`, even if its value is empty. Case matters in a name.

A time zone or a list of marks that's left out stays as it was. To clear a list, send it empty, as in
`"demanding": {"moods": []}`. Needs that drop a marked pitch or mood must also drop its mark, or they
get 400 `bad_needs`.

A performer may mark any mood, so check `unmatched_moods` in the reply for a mistyped one. It lists the
marked moods that none of their own libraries needs now, and is ignored if it's sent back.

Someone who has lost the performer's role can't lower their limit, so they have no demanding takes
left until it's given back.

A library may have 256 pairs of pitch and mood, 10,000 lines (1,000 in a batch) and 50,000 takes. A
line's text may have 400 characters, and its pronunciation 200. A prompt takes about 20 ms with 2,000
lines and 2,000 takes. With all of those limits reached and one part in each review, it takes 3 to 5 s
and the server uses 0.5 GB, as slow/largest.py measures. A held prompt takes about as long, or less. A
review of 600 parts takes 50 KB more.

A review takes a few milliseconds, even with 50,000 takes end to end in one recording. It's slower
where many takes lie between each other's parts, and takes up to 0.4 s if all 50,000 do.

With all 30 million sounds of that full library timed, the server uses 1.1 GB. Reading every page of
its 166,656 cuts takes 6 to 9 s at `limit=200`, and about 20 s at the usual 50. In runs by hand, lines
with all 1,617 possible transitions made 413,000 cuts, which took 14 s and 42 s, and timed parts of two
sounds each doubled the memory. A page reads every take at the pitches and moods that it reaches, which
takes about 1 s if all 50,000 share one, so pages much smaller than 50 are a slow way to read it all.

## What's proved, and what's tested

The proofs trust the store and the libraries for time zones and Unicode, and cover the calls that return. They start
after a request has been read, and end before its reply is sent. They show that the wrong people are
kept out. That the right people are let in is only tested.

Where they compare two takes' audio, that's within one library and under spellings of one recording's
name. So audio that one take rejects can still reach the index and the cuts through another take:
under another name, in another library, or by an overlap that was stored before those were refused.

Proved, for any stored lines and takes:
- **What counts.** A transition is usable at a pitch and mood exactly when a take at that pitch and
  mood has both of its sounds in one accepted part, and the engineer didn't hear another pitch or mood
  there. Each of the library's takes is counted, and each of its pitches is needed in each of its moods.
  A transition is *missing* if it isn't usable, and isn't in a take that's waiting for review either.
- **The prompt** names one of the library's lines, a pitch and mood that it needs, and exactly the
  missing transitions that they'd add. It always adds something, and is demanding only while the
  performer has demanding takes left. A full library has no prompt.
- **The best line.** Of the takes that the daily limit and any hold allow, none adds more per syllable
  than the prompted one. If any of them would add something, there's a prompt, unless the library is full.
- **A hold.** A held prompt is never for another pitch or mood. The check on a hold refuses it exactly
  when it names a pitch or a mood that the library doesn't need. That the route makes this check is
  only tested.
- **A performer without the role** has no demanding takes left in the prompt. With the role, their
  stored limit applies.
- **With no prompt,** the status is the first that applies in the table under "Holding the prompt".
  With no hold, all of the library is within it. So a library with a gap is never called `complete`.
- **The index.** A take's entry has exactly its usable transitions that match the search, with its
  recording and their times, which are their sounds' if they're timed and otherwise their parts'.
  None shares a sound or an instant with a rejected part of that take. A page has only the library's
  own takes, at pitches and moods that it needs. That the pages leave out no take is only tested.
- **The choice of cuts.** At each pitch and mood, one place is chosen for each usable transition and
  for no other. It's the best by the steps under "Timings, cuts and pins". Each cut on a page is such a
  place, with its take's recording and the index's times, at a pitch and mood that the library needs.
  It lies within one part that's accepted now. That the pages leave out no cut is only tested.
- **Pins.** A place can be pinned exactly when it's in the index, and that removes just the other pins
  for its cut. Unpinning removes just that place's pin. A review removes just those of its take's pins
  that it leaves unusable, and one that's refused removes none.
- **The day's count** covers just that performer's demanding takes, in all of their libraries, on
  today's date in their time zone. A take is demanding if its pitch or mood was marked when it started.
- **Takes and reviews.** From a caller who's allowed, and within the quotas, a take is accepted exactly
  when its line exists, its pitch and mood are needed and the limit allows it. A well-formed review is
  accepted exactly when its take exists and has the sounds that it names, any revision that it names is
  the current one, and no other take in the library has a verdict on its audio. One that names another
  revision changes nothing.
- **Privacy.** To someone outside its crew, asking for a library is just as if it didn't exist, and
  asking for a performer's limit tells nothing of it.

Proved for every route, and also checked at each change:
- A demanding take starts only while the day's count is under the performer's limit, and they have
  the role that lets them change it.
- Only the performer changes their limit, only the admin gives roles, only a producer changes
  libraries and lines, only an engineer or its performer starts a take, and only an engineer changes
  a review or a pin.
- No change pins a place that isn't usable, or leaves a pin on one that it has made unusable.
- A new pin is its cut's only one.
- No new review shares time in a recording with another take's review.
- A take's first review has revision 1, each replacement has one more, and no review is removed.
- A take is never removed, and only its review ever changes.

Proved of the whole program: it never asks the accounts library to make an existing account an admin.
That a replaced admin stops being one is only tested.

Checked at each change and tested, but not proved:
- The quotas of 10,000 lines and 50,000 takes in a library.
- That a review's parts share no sound or time, and that timings fit their part. The proofs about the
  index and the cuts rely on both.
- That no new line has a final other than ㅇ directly before an initial ㅇ.

Only tested:
- Splitting pronunciations into sounds, and counting their syllables. All 11,172 syllables are
  compared with Unicode's tables.
- Reading and writing pitches, moods and transitions, including which spellings mean the same one.
  Moods are tried with every cased letter and every default ignorable character.
- That a limit, a time zone, needs and marks are stored as they were sent, and kept if they're left out.
- Which moods are listed in `unmatched_moods`.
- That the store adds up the day's count correctly, and that no take falls outside its day where
  clocks go back at midnight.
- That the prompt settles a tie as NOTES.md says. Only the step that compares the choices is proved to.
- That the index's pages repeat nothing.
- That the pages of cuts are in order, follow the search and repeat nothing.
- That a take that was started earlier has a lower id, which is what settles a tie between cuts.
- That changing the needs or the lines leaves pins alone.
- That each route passes its caller, its inputs and the time to the proved code and sends its answer,
  and how progress is added up. Generated sessions compare the prompt under each hold, progress and
  every page of the index and the cuts with a slow model. They have three libraries and two performers,
  and change the needs, the limits, the time zones, the pins and the performers' roles as they go.
  Their takes may share a recording.
- That no other reply, such as a list or the answer to a write, tells a performer of another's work.
  How long a reply takes isn't tested.
- That every GET either reads a name in its query or refuses it.
- That `recording_overlap` puts the id of the take that was found in its message.
- That data from before spellings and overlaps were refused, or from before timings and pins, opens
  unchanged, and that no take, mark or pin is lost where stored moods have become one.
- That a start which adds an admin ends every earlier admin's role, even if it crashes partway, and that
  any other start leaves the admins as they were.
- That takes survive crashes and disk faults, and that retries and races don't get past the limit.
- That of the reviews that race to replace one revision, only one is stored.
