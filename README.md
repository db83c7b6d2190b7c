# Korean Voice Recording Prompter

An HTTP service that chooses a performer's next line to record, so that a voice library gains its
missing sound transitions in few takes. One server serves one studio.

## Running it

    stet build
    ADMIN_NAME=admin ADMIN_PASSWORD='a long password' tmp/main

It listens on `HOST` and `PORT` (127.0.0.1:8080), and keeps its data in the folder `DATA` (data/).
The admin's account is made at the first start. Everyone else joins by themselves, and sees nothing
until the admin gives them a role. The service stores no audio, only where to find it.

## A session

Here the admin plays every role.

```sh
call() { curl -s -X "$1" "127.0.0.1:8080$2" ${TOKEN:+-H "Authorization: Bearer $TOKEN"} ${3:+--json "$3"}; echo; }
field() { python3 -c "import json, sys; print(json.load(sys.stdin)$1)"; }

LOGIN=$(call POST /login '{"name": "admin", "password": "a long password"}')
TOKEN=$(echo "$LOGIN" | field '["token"]')
ME=$(echo "$LOGIN" | field '["id"]')
call PUT /people/$ME/roles '{"roles": ["producer", "engineer", "performer"]}'

# The performer sets their limit, and may say what they find demanding.
call PUT /performers/$ME/limit '{"demanding_takes": 20, "time_zone": "Asia/Seoul",
  "demanding": {"moods": ["angry"]}}'

# The producer says what's needed, and supplies lines.
LIBRARY=/libraries/$(call POST /libraries '{"name": "Haneul", "performer_id": "'$ME'", "needs": {
  "pitches": ["A3", "E5"], "moods": ["calm", "angry"], "demanding": {"pitches": ["E5"]}}}' | field '["id"]')
call POST $LIBRARY/lines '{"lines": [
  {"text": "같이 가요", "pronunciation": "가치 가요"}, {"text": "국물", "pronunciation": "궁물"}]}'

# The prompt is 국물, which adds five transitions in two syllables. Start the take, and then record.
call GET $LIBRARY/prompt
LINE=$(call GET $LIBRARY/prompt | field '["prompt"]["line"]["id"]')
TAKE=$(call POST $LIBRARY/takes '{"line_id": "'$LINE'", "pitch": "A3", "mood": "calm"}' | field '["id"]')

# The engineer accepts 궁 and rejects 물, so the index gains ㄱ>ㅜ and ㅜ>_ㅇ.
call PUT $LIBRARY/takes/$TAKE/review '{"recording": "day1/001.wav", "parts": [
  {"verdict": "accepted", "first_sound": 0, "last_sound": 2, "start_ms": 120, "end_ms": 610},
  {"verdict": "rejected", "first_sound": 3, "last_sound": 5, "start_ms": 610, "end_ms": 1150}]}'
call GET $LIBRARY/index
```

A line's sounds are numbered from 0, and each prompt and take lists them. `_` marks a consonant that
ends a syllable. A part may also give the `pitch` and `mood` that the engineer heard, and counts for
nothing if they aren't the take's.

## Routes

| Route | Who | What it does |
|-|-|-|
| `POST /join`, `POST /login` | anyone | Takes a `name` and a `password`, and gives an `id` and a `token` |
| `POST /logout` | signed in | Ends the session |
| `GET /healthz` | anyone | Says that the server is up |
| `GET /people` | admin, producer | Lists people and their roles |
| `PUT /people/:id/roles` | admin | Replaces someone's roles |
| `PUT /performers/:id/limit` | that performer | Replaces their daily limit |
| `GET /performers/:id/limit` | crew | Shows it |
| `POST /libraries` | producer | Makes a library |
| `GET /libraries`, `GET /libraries/:id` | crew | Shows libraries |
| `PUT /libraries/:id/needs` | producer | Replaces its pitches and moods |
| `POST /libraries/:id/lines` | producer | Adds a batch of lines: all of them, or none |
| `GET /libraries/:id/lines` | crew | Lists lines and their sounds |
| `DELETE /libraries/:id/lines/:line_id` | producer | Removes a line |
| `GET /libraries/:id/prompt` | crew | Has the `status` `record` with a `prompt`, or else `daily_limit_reached`, `awaiting_review` or `complete` |
| `POST /libraries/:id/takes` | engineer, its performer | Starts a take, or gets 409 `daily_limit_reached` |
| `GET /libraries/:id/takes`, `…/takes/:take_id` | crew | Shows takes. `?awaiting_review=true` lists only those |
| `PUT /libraries/:id/takes/:take_id/review` | engineer | Replaces a take's review. `{"parts": []}` accepts nothing |
| `GET /libraries/:id/index` | crew | Lists each take's usable transitions. Search it by `?transition=`, `pitch=` and `mood=` |
| `GET /libraries/:id/progress` | crew | Shows what's missing at each pitch and mood |

The *crew* is every producer, every engineer, and the performer concerned. A list comes as
`{"items": […], "next": …}`. Pass `next` as `?from=` until it's null, with a `limit` of up to 200.
Send an `Idempotency-Key` header to make a POST safe to retry.

A library may have 256 pairs of pitch and mood, 10,000 lines (1,000 in a batch) and 50,000 takes. A
line's text may have 400 characters, and its pronunciation 200. A prompt takes about 20 ms with 2,000
lines and 2,000 takes. With every limit reached, it takes about 3 s and the server uses 0.5 GB, as
slow/largest.py measures.

## What's proved, and what's tested

Proved, for every input:
- A review yields exactly the transitions whose two sounds lie in one accepted part, at the take's
  pitch and mood. None shares a sound or an instant with a rejected part.
- Counting a take makes just those transitions usable, and only at its own pitch and mood.
- Given the lines, what's covered and the day's count, the chosen line adds something and is within
  the performer's limit, and no permitted line adds more per syllable. A line is chosen whenever one
  qualifies, and the answer is `complete` exactly when every transition is usable.

Proved for every route, and also checked at each change:
- A demanding take starts only while the day's count is under the performer's limit. Working out
  the day, and counting its takes, are only tested.
- Only the performer changes their limit, only the admin gives roles, only a producer changes
  libraries and lines, and only an engineer changes a review.
- A take is never removed, and only its review ever changes.

Only tested:
- Splitting pronunciations into sounds. All 11,172 syllables are compared with Unicode's tables.
- Passing the stored lines and takes to the proved functions, and building the prompt and the index
  from their answers. Generated sessions are compared with a slow model, which also covers ties.
- That one performer can't see another's work.
- That takes survive crashes and disk faults, and that retries and races don't get past the limit.
