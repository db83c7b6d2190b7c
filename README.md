# Korean Voice Recording Prompter

This HTTP service helps a studio build a synthetic Korean voice without recording more than it has to. It
tells the performer which line to record next, keeps the engineer's verdicts, and then says which piece of
audio to use for each bit of the voice. It stores no audio, only where to find it. One server serves one
studio.

These are the words that it uses:
- A **transition** is two neighboring sounds, which is what a voice is built from. 가치 has the sounds
  ㄱ ㅏ ㅊ ㅣ, and so the transitions `ㄱ>ㅏ`, `ㅏ>ㅊ` and `ㅊ>ㅣ`. A `_` marks a consonant that ends a
  syllable, as in `ㅜ>_ㅇ`.
- A **library** is one performer's voice. A producer gives it lines to record, and its **needs**, which
  are some pitches and moods. It needs every transition in its lines, at each pitch in each mood.
- A **take** is one attempt to record one line, at one pitch and in one mood.
- A **review** is an engineer's verdict on a take. It accepts or rejects **parts**, each of which is a run
  of sounds. A transition is **usable** when both of its sounds are in one accepted part.
- The **prompt** is the line, pitch and mood that would add the most missing transitions per syllable.
- The **index** lists every place where a usable transition was recorded.
- A **cut** is the one place that's chosen to supply a transition at one pitch and mood. An engineer can
  **pin** a place to make it the cut.
- A take is **demanding** if the producer or the performer has marked its pitch or its mood as hard on
  the voice. Each performer sets their own daily limit on such takes.

## Running it

    stet build
    ADMIN_NAME=admin ADMIN_PASSWORD='a long password' tmp/main

It listens on `HOST` and `PORT` (127.0.0.1:8080), and keeps its data in the folder `DATA` (data/).
The admin's account is made at the first start. Everyone else joins by themselves, and sees nothing
until the admin makes them a producer, an engineer or a performer.

## Recording a first line

Start the server as above, and run these commands in a second shell, which needs curl and Python. The
admin plays every role here.

First log in, and make a library with two lines. Each line comes with its pronunciation, spelled as it
sounds. The performer then allows 20 demanding takes a day, and marks `angry` as demanding.

```sh
call() { curl -s -X "$1" "127.0.0.1:8080$2" -H "Authorization: Bearer $TOKEN" ${3:+--json} ${3:+"$3"}; echo; }
field() { python3 -c "import json, sys; print(json.load(sys.stdin)$1)"; }

LOGIN=$(curl -s 127.0.0.1:8080/login --json '{"name": "admin", "password": "a long password"}')
TOKEN=$(echo "$LOGIN" | field '["token"]')
ME=$(echo "$LOGIN" | field '["id"]')
call PUT /people/$ME/roles '{"roles": ["producer", "engineer", "performer"]}' | field '["roles"]'
# ['producer', 'engineer', 'performer']

LIBRARY=/libraries/$(call POST /libraries '{"name": "Haneul", "performer_id": "'$ME'",
  "needs": {"pitches": ["A3", "E5"], "moods": ["calm", "angry"]}}' | field '["id"]')
call POST $LIBRARY/lines '{"lines": [{"text": "같이 가요", "pronunciation": "가치 가요"},
  {"text": "국물", "pronunciation": "궁물"}]}' > /dev/null

call PUT /performers/$ME/limit '{"demanding_takes": 20, "demanding": {"moods": ["angry"]}}'
# {"demanding_takes":20,"time_zone":"Asia/Seoul","demanding":{"pitches":[],"moods":["angry"]},"unmatched_moods":[]}
```

Now ask what to record. The prompt is 국물 at A3 in calm, which adds five transitions in two syllables.
Start the take before the performer begins, so that a refusal still spares their voice.

```sh
call GET $LIBRARY/prompt | field '["prompt"]["adds"]'
# ['ㄱ>ㅜ', 'ㅜ>_ㅇ', '_ㅇ>ㅁ', 'ㅁ>ㅜ', 'ㅜ>_ㄹ']

LINE=$(call GET $LIBRARY/prompt | field '["prompt"]["line"]["id"]')
TAKE=$(call POST $LIBRARY/takes '{"line_id": "'$LINE'", "pitch": "A3", "mood": "calm"}' | field '["id"]')
```

The engineer listens, and names each part by its sounds, which every prompt and take lists from 0. This
review accepts 궁 and rejects 물, so two of those five transitions enter the index.

```sh
call PUT $LIBRARY/takes/$TAKE/review '{"recording": "day1/001.wav", "parts": [
  {"verdict": "accepted", "first_sound": 0, "last_sound": 2, "start_ms": 120, "end_ms": 610},
  {"verdict": "rejected", "first_sound": 3, "last_sound": 5, "start_ms": 610, "end_ms": 1150}]}' > /dev/null

call GET $LIBRARY/index | field '["items"][0]["transitions"]'
# [{'transition': 'ㄱ>ㅜ', 'position': 0, 'start_ms': 120, 'end_ms': 610}, {'transition': 'ㅜ>_ㅇ', 'position': 1, 'start_ms': 120, 'end_ms': 610}]
```

A later review can give the times of each sound, as an aligner would find them, and the cuts are then
exact. The cut for `ㄱ>ㅜ` now runs from 130 to 420 ms, and the engineer pins it to this take.

```sh
call PUT $LIBRARY/takes/$TAKE/review '{"revision": 1, "recording": "day1/001.wav", "parts": [
  {"verdict": "accepted", "first_sound": 0, "last_sound": 2, "start_ms": 120, "end_ms": 610, "timings": [
    {"start_ms": 130, "end_ms": 190}, {"start_ms": 190, "end_ms": 420}, {"start_ms": 440, "end_ms": 600}]},
  {"verdict": "rejected", "first_sound": 3, "last_sound": 5, "start_ms": 610, "end_ms": 1150}]}' > /dev/null
call PUT $LIBRARY/takes/$TAKE/pins/0 > /dev/null

call GET $LIBRARY/cuts | field '["items"][0]'
# {'transition': 'ㄱ>ㅜ', 'pitch': 'A3', 'mood': 'calm', 'take_id': '…', 'recording': 'day1/001.wav', 'position': 0, 'is_pinned': True, 'start_ms': 130, 'boundary_ms': 190, 'end_ms': 420}
```

Go on prompting, recording and reviewing until the prompt's `status` is `complete`.

## Routes

| Route | Who | What it does |
|-|-|-|
| `POST /join`, `POST /login` | anyone | Takes a `name` and a `password`, and gives an `id` and a `token` |
| `POST /logout` | signed in | Ends the session |
| `GET /healthz` | anyone | Says that the server is up |
| `GET /people` | admin, producer | Lists people and their roles |
| `PUT /people/:id/roles` | admin | Replaces someone's roles |
| `PUT /performers/:id/limit` | that performer | Sets their daily limit, and any `time_zone` or `demanding` marks that are sent |
| `GET /performers/:id/limit` | crew | Shows it, with `unmatched_moods` |
| `POST /libraries` | producer | Makes a library |
| `GET /libraries`, `GET /libraries/:id` | crew | Shows libraries |
| `PUT /libraries/:id/needs` | producer | Replaces its pitches and moods, and any `demanding` marks that are sent |
| `POST /libraries/:id/lines` | producer | Adds a batch of lines: all of them, or none |
| `GET /libraries/:id/lines` | crew | Lists lines and their sounds |
| `DELETE /libraries/:id/lines/:line_id` | producer | Removes a line |
| `GET /libraries/:id/prompt` | crew | Has the `status` `record` with a `prompt`, or else `library_full`, `daily_limit_reached`, `awaiting_review`, `hold_complete` or `complete`. Hold it by `?pitch=` and `mood=` |
| `POST /libraries/:id/takes` | engineer, its performer | Starts a take, or gets 409 `daily_limit_reached` |
| `GET /libraries/:id/takes`, `…/takes/:take_id` | crew | Shows takes. `?awaiting_review=true` lists only those |
| `PUT /libraries/:id/takes/:take_id/review` | engineer | Replaces a take's review, or gets 409 `review_changed`. `{"parts": []}` accepts nothing, and frees its times |
| `GET /libraries/:id/index` | crew | Lists each take's usable transitions. Search it by `?transition=`, `pitch=` and `mood=` |
| `GET /libraries/:id/cuts` | crew | Lists the cuts, and is searched like the index. `?untimed=true` lists only those that lack timings |
| `PUT /libraries/:id/takes/:take_id/pins/:position` | engineer | Pins a place and gives its cut, or gets 409 `not_usable` |
| `DELETE` on that path | engineer | Removes that place's pin, if it has one |
| `GET /libraries/:id/progress` | crew | Shows what's missing at each pitch and mood |

The *crew* is every producer, every engineer, and the performer concerned. A list comes as
`{"items": […], "next": …}`. Pass `next` as `?from=` until it's null, with a `limit` of up to 200.
Send an `Idempotency-Key` header to make a POST safe to retry.

Every GET but `/healthz` answers a query name that it doesn't take with 400 `unknown_name`, and that name
in `field`, even if its value is empty. Case matters in a name.

## The rules in detail

NOTES.md has the finer points that aren't here.

### Lines

A pronunciation gets 400 `bad_pronunciation` if it has a final consonant that's never spoken, as 같이
does, or a final other than ㅇ directly before an initial ㅇ, as 국어 does. No other sound change is
detected, so 국물 passes as written, though it's said 궁물. Lines that are already stored aren't checked
again, and can still be recorded.

### The daily limit and its marks

One limit covers all of a performer's libraries. The producer marks demanding pitches and moods in a
library's needs, and the performer marks their own in their limit. Whether a take is demanding is settled
when it's started.

A time zone or a list of marks that's left out stays as it was. To clear a list, send it empty, as in
`"demanding": {"moods": []}`. Needs that drop a marked pitch or mood must also drop its mark, or they
get 400 `bad_needs`.

**Leave `demanding` out of needs that you read and send back.** Otherwise your older lists replace the
current ones, and a mark that someone has added meanwhile is lost.

A performer may mark any mood, so check `unmatched_moods` in the reply for a mistyped one. It lists the
marked moods that none of their own libraries needs now, and is ignored if it's sent back.

Someone who has lost the performer's role can't lower their limit, so they have no demanding takes
left until it's given back.

### The prompt

A transition is *missing* if it isn't usable, and isn't in a take that's waiting for review either. So
recording can run ahead of reviewing, and a transition is prompted again only if the engineer doesn't
accept it.

To stay with one pitch or mood for a while, *hold* the prompt by sending `pitch`, `mood` or both with each
request:

```sh
call GET "$LIBRARY/prompt?pitch=A3"             # the best line at A3, in any mood
call GET "$LIBRARY/prompt?mood=calm"            # the best in calm, at any pitch
call GET "$LIBRARY/prompt?pitch=E5&mood=angry"
```

Write a sharp as `%23`, as in `pitch=F%234`, or send its flat, `Gb4`, which is the same pitch. A mood's
case doesn't matter, and an empty value holds nothing. A malformed value gets 400 with its name in `field`,
and one that the library doesn't need gets 409 `not_needed`. A hold isn't stored, and any take may still be
started.

With nothing to offer, the reply has no prompt, and the first `status` here that applies:

| Status | Why |
|-|-|
| `library_full` | The library has 50,000 takes and is missing something, within the hold or not |
| `daily_limit_reached` | What's missing within the hold is demanding, and the performer has no such takes left |
| `awaiting_review` | Something within the hold is waiting for the engineer |
| `hold_complete` | Everything within the hold is usable, but something outside it isn't. Change the hold, or drop it |
| `complete` | Everything that the whole library needs is usable |

### Reviews

A part may also give the `pitch` and `mood` that the engineer heard, and counts for nothing if they aren't
the take's.

Each review is shown with a `revision`, which is 1 for a take's first and goes up by one with each
replacement. Reviews from before there were revisions count as 1. To be sure that you overwrite nobody's
verdict, send the `revision` that you're replacing, or 0 for none. A review that's sent back as it was
read has that already. If it isn't the take's current one, you get 409 `review_changed`, and nothing
changes. A review that's sent without one replaces whatever is there.

One recording can hold many takes, and a part may begin on the millisecond where another ends. A
review gets 409 `recording_overlap`, with the other take's id in its message, if one of its parts
shares time with a part of another take's current review, whatever their verdicts. Only reviews in
one library, and of one recording as "Spellings" defines it, are compared. Overlaps that were stored
before they were refused stay, and so does what they put in the index, until one of those takes is
reviewed again.

### Timings, cuts and pins

An accepted part may have `timings`, one for each of its sounds, in order and within the part. Gaps
are allowed. Any other list gets 400, with the part in `field`. A transition in a timed part runs from
its first sound's start to its second sound's end, and has `boundary_ms` where the second starts. One
in an untimed part has the whole part's times.

The cut list has one cut for each transition, pitch and mood in the index. Its place is:
1. the pinned one,
2. or else the timed one whose shorter sound lasts longest,
3. or else the one in the shortest part.

A tie goes to the take that was started first, and then to the lower position.

A pin lasts until an engineer removes it, pins another place for the same cut, or sends a review that
leaves its place unusable. Accepting the place again doesn't bring it back. While its pitch or mood
isn't needed, a pin is only hidden.

### Spellings

Two moods are one mood if they differ only in the spaces around them, in how their letters are composed,
in case, or in the invisible characters that Unicode calls default ignorable, such as U+FEFF and U+200B.
Case is compared by Unicode's full folding, so ß matches SS, and ﬁ matches FI. A mood is shown in one
spelling, so `süß` comes back as `süss`. Other look-alikes stay different, such as a Latin and a Cyrillic
a, full-width letters, or another kind of space between two words.

That covers stored moods too. A new mood with nothing visible gets 400, and one that was stored before
that rule is now called `(invisible)`.

Two names are one recording if they differ only in how their letters are composed, or in the spaces
around them. That covers stored names too. Any other difference, such as case, `./` or an invisible
character, makes another recording. Each name is shown exactly as it was sent.

## Limits

| What | At most |
|-|-|
| A library | 256 pairs of pitch and mood, 10,000 lines and 50,000 takes |
| A batch of lines | 1,000 lines |
| A line's text | 400 characters |
| A pronunciation, or a library's name | 200 characters |
| A mood | 40 characters |
| A recording's name | 1,000 bytes of UTF-8, which is 333 Hangul syllables |
| The body that adds lines | 4 MiB (4,194,304 bytes) |
| The body of a review | 1 MiB (1,048,576 bytes) |
| The body of a performer's limit | 128 KiB (131,072 bytes) |
| Any other body | 64 KiB (65,536 bytes) |

A larger body gets 413 `too_large`. A full batch of the longest lines can be too large if its syllables are
sent as separate letters and `\u` escapes.

An account keeps 20 logins, and one more ends the one that was used least recently. So a script that logs
in on each run should have an account of its own.

## Looking after the server

### Backups and upgrades

Stop the server before you copy or move its data folder. Back that folder up before an upgrade, since an
earlier build may refuse the data once a later one has saved to it.

### Memory

Leave memory spare, since long lines need more after a restart than they did when they were added. In one
run with `STET_MEMORY=512M`, the server stored 141,000 lines of 90 syllables before it answered 507. It
then wouldn't start again, and asked for 720 MiB. It did start with no limit. Filling it with lines of 20
to 44 syllables did no such harm.

### Replacing the admin

To replace the admin, as when their password has leaked, restart with an `ADMIN_NAME` that no account
has, and a new `ADMIN_PASSWORD`. Every earlier admin then stops being one for good, even with a token from
before. They keep their account and any roles, so log in as the new admin, take those, and check in
`GET /people` what they gave to others.

A start that adds nobody changes nothing. So a new `ADMIN_PASSWORD` alone is ignored, and so is the name
of an existing account. If the new admin can't log in and give roles, the old one hasn't been replaced.

### Speed

A prompt takes about 20 ms with 2,000 lines and 2,000 takes. With all of a library's limits reached and one
part in each review, it takes 3 to 5 s and the server uses 0.5 GB, as slow/largest.py measures. A held prompt
takes about as long, or less. A review of 600 parts takes 50 KB more.

A review takes a few milliseconds, even with 50,000 takes end to end in one recording. It's slower
where many takes lie between each other's parts, and takes up to 0.4 s if all 50,000 do.

With all 30 million sounds of that full library timed, the server uses 1.1 GB. Reading every page of
its 166,656 cuts takes 6 to 9 s at `limit=200`, and about 20 s at the usual 50. In runs by hand, lines
with all 1,617 possible transitions made 413,000 cuts, which took 14 s and 42 s, and timed parts of two
sounds each doubled the memory. A page reads every take at the pitches and moods that it reaches, which
takes about 1 s if all 50,000 share one, so pages much smaller than 50 are a slow way to read it all.

## What's proved, and what's only tested

What's *proved* holds for any stored lines and takes, and `stet prove` checks it. What's *tested* has been
tried on some of them, by `stet test --scripts`.

The proofs have these limits:
- They trust the store, and the libraries for time zones and Unicode.
- They say nothing of a call that crashes or never ends.
- They start after a request has been read, and end before its reply is sent. It's only tested that each
  route passes its caller, its inputs and the time to the proved code, and sends back its answer.
- They show that the wrong people are kept out. That the right people are let in is only tested.

A line that ends with † is proved of every route, and the server also checks it before it saves a change.

### What counts

Proved:
- A transition is usable exactly when a take at that pitch and mood has both of its sounds in one accepted
  part, and the engineer didn't hear another pitch or mood there.
- Each of a library's takes is counted, and each of its pitches is needed in each of its moods.

Only tested:
- Pronunciations are split into the right sounds, and their syllables are counted correctly. All 11,172
  syllables are compared with Unicode's tables.
- Pitches, moods and transitions are read and written correctly, and the right spellings count as one.
  Moods are tried with every cased letter and every invisible character.
- Progress is added up correctly.

### Choosing the prompt

Proved:
- It names one of the library's lines, a pitch and mood that the library needs, and exactly the missing
  transitions that they'd add. It always adds something.
- No take that the daily limit and the hold allow adds more per syllable. If any of them would add
  something, there's a prompt, unless the library is full. A full library has none.
- It's never for another pitch or mood than one that's held.
- It's demanding only while the performer has demanding takes left. They have none without the
  performer's role, and with it their stored limit applies.
- With no prompt, the status is the first that applies in the table of statuses. So a library with a gap
  is never called `complete`.
- The check on a hold refuses it exactly when it names a pitch or a mood that the library doesn't need.

Only tested:
- The route makes that check on a hold.
- A tie is settled as NOTES.md says. Only the step that compares the choices is proved to do that.

### Takes and the daily limit

Proved:
- A demanding take starts only while the day's count is under the performer's limit, and they have the
  role that lets them change it. †
- The day's count covers just that performer's demanding takes, in all of their libraries, on today's date
  in their time zone. A take is demanding if its pitch or mood was marked when it started.
- From someone who may record, and while the library has room, a take is accepted exactly when its line
  exists, its pitch and mood are needed and the limit allows it.
- A take is never removed, and only its review ever changes. †

Only tested:
- The store adds up the day's count correctly, and no take falls outside its day where clocks go back at
  midnight.
- Retries and races don't get past the limit.
- A limit, a time zone, needs and marks are stored as they were sent, and kept if they're left out.
- The right moods are listed in `unmatched_moods`.

### Storing a review

Proved:
- A well-formed review from an engineer is accepted exactly when its take exists and has the sounds that it
  names, any revision that it names is the current one, and no other take in the library has a verdict on
  its audio. One that names another revision changes nothing.
- A take's first review has revision 1, each replacement has one more, and no review is removed. †
- No new review shares time in a recording with another take's review. †

That comparison is within one library, and under the spellings of one recording's name. So audio that one
take rejects can still reach the index and the cuts through another take: under another name, in another
library, or by an overlap that was stored before those were refused.

Only tested:
- Of the reviews that race to replace one revision, only one is stored.
- The message of `recording_overlap` has the id of the take that was found.

### The index, cuts and pins

Proved:
- A take's entry in the index has exactly its usable transitions that match the search, with its recording
  and their times. None of them shares a sound or an instant with a rejected part of that take.
- A page of the index has only the library's own takes, at pitches and moods that it needs.
- At each pitch and mood, one place is chosen for each usable transition and for no other. It's the best by
  the steps under "Timings, cuts and pins".
- Each cut on a page is such a place, at a pitch and mood that the library needs, with its take's recording
  and the index's times. It lies within one part that's accepted now.
- A place can be pinned exactly when it's in the index, and that removes just the other pins for its cut.
- Unpinning removes just that place's pin. A review removes just those of its take's pins that it leaves
  unusable, and one that's refused removes none.
- No change pins a place that isn't usable, or leaves a pin on one that it has made unusable. †
- A new pin is its cut's only one. †

Only tested:
- The pages of the index and of the cuts leave nothing out, and repeat nothing.
- The pages of cuts are in order, and follow the search.
- A take that was started earlier has a lower id, which is what settles a tie between cuts.
- Changing the needs or the lines leaves pins alone.

### Who may do what

Proved:
- Only the performer changes their limit, and only the admin gives roles. †
- Only a producer changes libraries and lines. †
- Only an engineer or its performer starts a take, and only an engineer changes a review or a pin. †
- To someone outside its crew, asking for a library is just as if it didn't exist, and asking for a
  performer's limit tells nothing of it.
- The program never asks the accounts library to make an existing account an admin.

Only tested:
- No other reply, such as a list or the answer to a write, tells a performer of another's work. How long a
  reply takes isn't tested.
- A start that adds an admin ends every earlier admin's role, even if it crashes partway. Any other start
  leaves the admins as they were.

### Input and stored data

The server checks these as it runs, and they're tested, but they aren't proved:
- A library has at most 10,000 lines and 50,000 takes.
- A review's parts share no sound or time, and its timings fit their part. The proofs about the index and
  the cuts rely on both.
- No new line has a final other than ㅇ directly before an initial ㅇ.

Only tested:
- Every GET but `/healthz` either reads a name in its query or refuses it.
- Takes survive crashes and disk faults.
- Data from three earlier builds still opens, and no take, mark or pin is lost where stored moods have
  become one.

### The slow model

The widest test runs generated sessions on both the server and a slow, plain model of it, and compares the
prompt under each hold, progress, and every page of the index and the cuts. Those sessions have three
libraries and two performers, whose takes may share a recording. They change the needs, the limits, the
time zones, the pins and the performers' roles as they go.
