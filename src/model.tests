// Runs generated sessions on the server and on a slow model, which is written from SPEC.md and
// NOTES.md and calls none of the server's code.
import json { Json }
import server/scenarios { TestClient, kill, move_clock, start }
import ./sent_reviews { SentPart, SentReview, SentTiming }
import ./studio { Studio, all_pages, log_in, with_studio }

// Each line's sounds are written out by hand, and the lines share many transitions. A comma marks a
// sound that's followed by a pause.
table Script | text: Str   | length: Int | sounds: Str {
  go         | "가"        | 1           | "ㄱ ㅏ"
  river      | "강"        | 1           | "ㄱ ㅏ _ㅇ"
  child      | "아이"      | 2           | "ㅏ ㅣ"
  age        | "나이"      | 2           | "ㄴ ㅏ ㅣ"
  poverty    | "가난"      | 2           | "ㄱ ㅏ ㄴ ㅏ _ㄴ"
  riverside  | "강까"      | 2           | "ㄱ ㅏ _ㅇ ㄲ ㅏ"
  get_out    | "나가 나가" | 4           | "ㄴ ㅏ ㄱ ㅏ ㄴ ㅏ ㄱ ㅏ"
  i_am_off   | "나, 가!"   | 2           | "ㄴ ㅏ, ㄱ ㅏ"
  hesitation | "아… 이"    | 2           | "ㅏ, ㅣ"
}

// The transition at each position, or none where there's a pause.
fn Script.pairs(self) -> List<Text?> {
  sounds = @sounds.words().list()
  List.filled_by(sounds.size - 1, at => {
    if sounds[at].ends_with(",") { none } else { "{sounds[at]}>{sounds[at + 1].trim_suffix(",")}" }
  })
}

fn distinct_pairs(scripts: [Script]) -> List<Text> {
  Set.of(scripts.flat_map(script => script.pairs()).filter_map(pair => pair)).keys()
}

const all_pitches: List<Text> = ["C5", "C4"]
const all_moods: List<Text> = ["angry", "calm"]

// A few spellings of one mood, which take turns.
fn respelled(mood: Str, turn: Size) -> Text {
  spellings: List<Text> = [
    mood,
    " {mood.upper_ascii()}",
    "\u{feff}{mood}",
    "{mood[..2]}\u{200b}{mood[2..]}",
  ]
  spellings[turn % 4]
}

data Manner { pitch: Text, mood: Text }

// None of these zones changes its clocks.
table Home | zone: Str          | minutes_ahead: Int {
  seoul    | "Asia/Seoul"       | 540
  kolkata  | "Asia/Kolkata"     | 330
  honolulu | "Pacific/Honolulu" | -600
}

// ## What the server should reply

data SeenLine { id: Text, pronunciation: Text, syllables: Int }
data SeenPrompt { line: SeenLine, pitch: Text, mood: Text, is_demanding: Bool, adds: List<Text> }
data SeenReply is Json { status: Text, demanding_takes_left: Int, prompt: SeenPrompt? }

data SeenStyle { pitch: Text, mood: Text, usable: Int, awaiting_review: Int, missing: List<Text> }
data SeenProgress is Json { needed: Int, styles: List<SeenStyle> }

data SeenClip { transition: Text, position: Int, start_ms: Int, boundary_ms: Int?, end_ms: Int }

data SeenEntry is Json {
  take_id: Text,
  recording: Text,
  line_id: Text,
  pronunciation: Text,
  pitch: Text,
  mood: Text,
  transitions: List<SeenClip>,
}

data SeenCut is Json {
  transition: Text,
  pitch: Text,
  mood: Text,
  take_id: Text,
  recording: Text,
  position: Int,
  is_pinned: Bool,
  start_ms: Int,
  boundary_ms: Int?,
  end_ms: Int,
}

// ## The model

data ModelLine { id: Text, script: Script }

data ModelReview {
  revision: Int,
  file: Text,
  recording: Text,  // the file's name, as it was sent
  judged_ms: Set<Int>,
  clips: List<SeenClip>,
  sound_ms: Map<Int, Int>,  // how long each timed sound lasts, by position
}

data ModelTake { id: Text, line: ModelLine, manner: Manner, review: ModelReview? = none }

data Marks is Json { pitches: List<Text> = [], moods: List<Text> = [] }
data ModelNeeds is Json { pitches: List<Text>, moods: List<Text>, demanding: Marks }

// `server` has the library's path, and its performer's login.
data ModelLibrary {
  server: Studio,
  needs: ModelNeeds,
  lines: List<ModelLine> = [],
  takes: List<ModelTake> = [],
  reviews_sent: Int = 0,
  pins: List<(Text, Int)> = [],  // by take and position
}

// Times are in minutes from the first day's midnight in UTC.
data ModelPerformer {
  limit: Int = 0,
  home: Home = :seoul,
  marks: Marks = Marks {},
  demanding_times: List<Int> = [],
  has_role: Bool = true,
}

fn ModelPerformer.left(self, now: Int) -> Int {
  if not @has_role { return 0 }
  max(@limit - @demanding_times.count(time => @day_of(time) == @day_of(now)), 0)
}

fn ModelPerformer.day_of(self, time: Int) -> Int { (time + @home.minutes_ahead).floor_div(24 * 60) }

fn ModelLibrary.manners(self) -> List<Manner> {
  @needs.pitches.flat_map(pitch => @needs.moods.map(mood => Manner { pitch, mood }))
}

fn ModelLibrary.is_demanding(self, manner: Manner, performer: ModelPerformer) -> Bool {
  (@needs.demanding.pitches + performer.marks.pitches).has(manner.pitch)
    or (@needs.demanding.moods + performer.marks.moods).has(manner.mood)
}

type Standing = usable | waiting | missing

fn ModelLibrary.standing(self, pair: Str, manner: Manner) -> Standing {
  takes = @takes.filter(made => made.manner == manner)
  if takes.any(made => (made.review?.clips else []).any(clip => clip.transition == pair)) {
    :usable
  } else if takes.any(
    made => made.review is none and distinct_pairs([made.line.script]).has(pair)
  ) {
    :waiting
  } else {
    :missing
  }
}

// Everything that would add something, best first. The sort is stable, which settles ties.
fn ModelLibrary.ranking(self, performer: ModelPerformer) -> List<SeenPrompt> {
  var ranking = List<SeenPrompt>()
  for manner in @manners() {
    for ModelLine { id, script } in @lines {
      ranking.push(SeenPrompt {
        line: SeenLine { id, pronunciation: script.text, syllables: script.length },
        pitch: manner.pitch,
        mood: manner.mood,
        is_demanding: @is_demanding(manner, performer),
        adds: distinct_pairs([script]).filter(pair => @standing(pair, manner) is :missing),
      })
    }
  }

  ranking.retain(it => not it.adds.is_empty())
  ranking.sorted_by(it => (-F64(it.adds.size) / F64(it.line.syllables), -it.adds.size))
}

data ModelHold { pitch: Text? = none, mood: Text? = none }

fn ModelHold.has(self, pitch: Str, mood: Str) -> Bool {
  is_found(pitch, @pitch) and is_found(mood, @mood)
}

fn ModelLibrary.reply(
  self,
  performer: ModelPerformer,
  now: Int,
  hold: ModelHold = ModelHold {},
) -> SeenReply {
  ranking = @ranking(performer).filter(it => hold.has(it.pitch, it.mood))
  progress = @progress()
  prompt: SeenPrompt? = ranking.first_where(it => performer.left(now) > 0 or not it.is_demanding)
  status = if prompt is not none {
    "record"
  } else if not ranking.is_empty() {
    "daily_limit_reached"
  } else if progress.styles.any(it => hold.has(it.pitch, it.mood) and it.awaiting_review > 0) {
    "awaiting_review"
  } else if progress.styles.all(it => it.usable == progress.needed) {
    "complete"
  } else {
    "hold_complete"
  }

  SeenReply { status, demanding_takes_left: performer.left(now), prompt }
}

fn ModelLibrary.progress(self) -> SeenProgress {
  needed = distinct_pairs(@lines.map(line => line.script))
  styles = @manners().map(manner => SeenStyle {
    pitch: manner.pitch,
    mood: manner.mood,
    usable: needed.count(pair => @standing(pair, manner) is :usable),
    awaiting_review: needed.count(pair => @standing(pair, manner) is :waiting),
    missing: needed.filter(pair => @standing(pair, manner) is :missing),
  })

  SeenProgress { needed: needed.size, styles }
}

data ModelSearch { transition: Text? = none, pitch: Text? = none, mood: Text? = none }

fn is_found(value: Str, wanted: Text?) -> Bool { wanted is none or wanted == value }

fn ModelLibrary.index(self, search: ModelSearch) -> List<SeenEntry> {
  needed = @takes.filter(made => @manners().has(made.manner))
  entries = needed.filter_map(made => made.review.map(review => SeenEntry {
    take_id: made.id,
    recording: review.recording,
    line_id: made.line.id,
    pronunciation: made.line.script.text,
    pitch: made.manner.pitch,
    mood: made.manner.mood,
    transitions: review.clips.filter(clip => is_found(clip.transition, search.transition)),
  }))

  entries
    .filter(entry => is_found(entry.pitch, search.pitch) and is_found(entry.mood, search.mood))
    .filter(entry => not entry.transitions.is_empty())
}

// Every place in the index, by take and then by position.
fn ModelLibrary.places(self, search: ModelSearch) -> List<SeenCut> {
  @index(search).flat_map(entry => entry.transitions.map(clip => SeenCut {
    transition: clip.transition,
    pitch: entry.pitch,
    mood: entry.mood,
    take_id: entry.take_id,
    recording: entry.recording,
    position: clip.position,
    is_pinned: @pins.has((entry.take_id, clip.position)),
    start_ms: clip.start_ms,
    boundary_ms: clip.boundary_ms,
    end_ms: clip.end_ms,
  }))
}

fn SeenCut.rivals(self) -> ModelSearch {
  ModelSearch { transition: @transition, pitch: @pitch, mood: @mood }
}

fn ModelLibrary.shorter_sound_ms(self, place: SeenCut) -> Int {
  review = @takes.first_where(made => made.id == place.take_id)?.review else panic("it's reviewed")
  lengths = [0, 1].map(next => review.sound_ms.get(place.position + next) else panic("it's timed"))
  min(lengths[0], lengths[1])
}

// The sorts are stable, which settles ties.
fn ModelLibrary.cut_among(self, places: [SeenCut]) -> SeenCut {
  if places.first_where(place => place.is_pinned) is some(pinned) { return pinned }

  timed = places.filter(place => place.boundary_ms is not none)
  if timed.is_empty() {
    places.sorted_by(place => place.end_ms - place.start_ms)[0]
  } else {
    timed.sorted_by(place => -@shorter_sound_ms(place))[0]
  }
}

fn ModelLibrary.cuts(self, search: ModelSearch) -> List<SeenCut> {
  found = @places(search)
  @manners().flat_map(manner => {
    places = found.filter(place => place.pitch == manner.pitch and place.mood == manner.mood)
    pairs = Set.of(places.map(place => place.transition)).keys().sorted_by(pair => pair.char_list())
    pairs.map(pair => @cut_among(places.filter(place => place.transition == pair)))
  })
}

// ## Taking a step on both

type Few = Int where 0 <= it <= 3

// Chooses some of the two pitches, or of the two moods, in an order.
type Pick = both | neither | first | second | swapped

fn Pick.of(self, pair: [Text]) -> List<Text> {
  match self {
    :both => [pair[0], pair[1]]
    :neither => []
    :first => [pair[0]]
    :second => [pair[1]]
    :swapped => [pair[1], pair[0]]
  }
}

data Picks { pitches: Pick, moods: Pick }

fn Picks.marks(self) -> Marks {
  Marks { pitches: @pitches.of(all_pitches), moods: @moods.of(all_moods) }
}

// A request may leave out either list of marks, or all of `demanding`.
data Marking { pitches: Pick?, moods: Pick? }
data SentMarks { pitches: List<Text>?, moods: List<Text>? }

fn Marking.sent(self) -> SentMarks {
  SentMarks {
    pitches: @pitches.map(pick => pick.of(all_pitches)),
    moods: @moods.map(pick => pick.of(all_moods)),
  }
}

// A mark goes only when someone sends a list without it.
fn Marks.after(self, sent: SentMarks?) -> Marks {
  Marks { pitches: sent?.pitches else @pitches, moods: sent?.moods else @moods }
}

fn manner_of(number: Few) -> Manner {
  Manner { pitch: all_pitches[number / 2], mood: all_moods[number % 2] }
}

// What the engineer says of some sounds. They may name the pitch and the mood that they heard.
type Hearing = good | bad | unjudged | heard_as(manner: Few) | other_pitch | other_mood

// The next `extra + 1` sounds of a take. If they're timed, each has one of `sound_shapes`.
data Stretch { extra: Few, hearing: Hearing, shapes: [Few; 4]? = none }

// Where a sound begins and ends, in the 100 ms that it's given. Two of them are equally long.
const sound_shapes: List<(Int, Int)> = [(10, 90), (10, 30), (70, 90), (30, 80)]

// Where a take lies in one of the two recordings that any take may name. Its first sound may begin
// just before another take's first sound ends, just as it ends, or well after.
data Placing { is_second_file: Bool, offset: Few, spelling: Few }

// The two differ only in case.
fn Placing.file(self) -> Text {
  if @is_second_file { "가é.WAV" } else { "가é.wav" }
}

fn Placing.spelled(self) -> Text {
  in_letters = @file().replace("가é", "\u{1100}\u{1161}e\u{301}")
  spellings: List<Text> = [@file(), in_letters, "{@file()} ", "\u{a0}{in_letters}"]
  spellings[@spelling]
}

const offsets_ms: List<Int> = [0, 79, 80, 400]

// Which revision a review says that it replaces.
type Basis = unnamed | current | older(extra: Few) | newer

fn Basis.named(self, current: Int) -> Int? {
  match self {
    :unnamed => none
    :current => current
    :older(extra) => max(current - 1 - extra, 0)
    :newer => current + 1
  }
}

type Step =
  | follow_prompt
  | record(line: Few, manner: Few)
  | judge(Few, List<Stretch>, Placing?)
  | revise(Few, List<Stretch>, Basis)
  | judge_all(List<Stretch>, [Placing; 3])
  | accept_waiting
  | record_rivals(line: Few, shapes: [[Few; 4]?; 3])
  | pin(back: Few, position: Few)
  | pin_losers
  | unpin(back: Few, position: Few)
  | supply(Script)
  | withdraw(Few)
  | set_needs(needed: Picks, demanding: Marking?)
  | set_limit(Few, Home?, demanding: Marking?)
  | set_role(Bool)
  | search(transition: Few?, pitch: Few?, mood: Few?)
  | pass_time(Few)
  | crash

fn ModelLibrary.record(
  edit self,
  edit performer: ModelPerformer,
  line: ModelLine,
  manner: Manner,
  now: Int,
) {
  reply = @server.start_take(line.id, manner.pitch, respelled(manner.mood, @takes.size))
  is_demanding = @is_demanding(manner, performer)
  if not @manners().has(manner) {
    expect reply.status() == 409 and reply.text_at("error") == "not_needed"
  } else if is_demanding and performer.left(now) == 0 {
    expect reply.status() == 409 and reply.text_at("error") == "daily_limit_reached"
  } else {
    expect reply.status() == 201 and reply.json_at("is_demanding") == "{is_demanding}"
    @takes.push(ModelTake { id: reply.text_at("id"), line, manner })
    if is_demanding { performer.demanding_times.push(now) }
  }
}

data SentNeeds is Json { pitches: List<Text>, moods: List<Text>, demanding: SentMarks? }

fn ModelLibrary.set_needs(edit self, needed: Marks, marks: SentMarks?) {
  sent = SentNeeds { pitches: needed.pitches, moods: needed.moods, demanding: marks }
  demanding = @needs.demanding.after(marks)
  is_valid = not needed.pitches.is_empty()
    and not needed.moods.is_empty()
    and (demanding.pitches + demanding.moods).all(mark => (needed.pitches + needed.moods).has(mark))
  reply = @server.producer.put("{@server.library}/needs", json.encode(sent))
  expect reply.status() == if is_valid { 200 } else { 400 }
  if is_valid {
    @needs = ModelNeeds { pitches: needed.pitches, moods: needed.moods, demanding }
  }

  expect json.decode<ModelNeeds>(@server.producer.get(@server.library).json_at("needs")) == @needs
}

data SentLimit is Json { demanding_takes: Int, time_zone: Text?, demanding: SentMarks? }

fn ModelPerformer.set_limit(edit self, server: Studio, limit: Int, home: Home?, marks: SentMarks?) {
  demanding = marks.map(it => SentMarks {
    pitches: it.pitches,
    moods: it.moods.map(moods => moods.map(mood => respelled(mood, Size(limit)))),
  })

  sent = SentLimit { demanding_takes: limit, time_zone: home?.zone, demanding }
  reply = server.performer.put("/performers/{server.performer_id}/limit", json.encode(sent))
  if not @has_role {
    expect reply.status() == 403
    return
  }

  @limit = limit
  @home = home else @home
  @marks = @marks.after(marks)
  expect reply.status() == 200 and reply.int_at("demanding_takes") == @limit
  expect reply.text_at("time_zone") == @home.zone
  expect reply.json_at("demanding") == json.encode(@marks)
}

fn parts_of(stretches: [Stretch], final_sound: Int, offset_ms: Int) -> List<SentPart> {
  var parts = List<SentPart>(), first_sound = 0
  for stretch in stretches {
    if first_sound > final_sound { break }
    last_sound = min(first_sound + stretch.extra, final_sound)
    (start_ms, end_ms) = (offset_ms + first_sound * 100 + 10, offset_ms + last_sound * 100 + 90)
    timings = stretch.shapes.map(shapes => List.filled_by(last_sound - first_sound + 1, at => {
      (shape, slot_ms) = (sound_shapes[shapes[at]], offset_ms + (first_sound + at) * 100)
      SentTiming { start_ms: slot_ms + shape.0, end_ms: slot_ms + shape.1 }
    }))

    part = SentPart { verdict: "accepted", first_sound, last_sound, start_ms, end_ms, timings }
    match stretch.hearing {
      :good => parts.push(part)
      :bad => parts.push(SentPart { ..part, verdict: "rejected", timings: none })
      :unjudged => {}
      :heard_as(number) => {
        Manner { pitch, mood } = manner_of(number)
        parts.push(SentPart { ..part, pitch, mood })
      }
      :other_pitch => parts.push(SentPart { ..part, pitch: "D4" })
      :other_mood => parts.push(SentPart { ..part, mood: "sad" })
    }

    first_sound = last_sound + 1
  }

  parts
}

fn ModelLibrary.judge(
  edit self,
  take_at: Size,
  stretches: [Stretch],
  placing: Placing?,
  basis: Basis = :unnamed,
) {
  @reviews_sent += 1
  made = @takes[take_at]
  pairs = made.line.script.pairs()
  file = placing?.file() else "{@reviews_sent}.wav"  // No review has named that one.
  recording = placing?.spelled() else file
  offset_ms = offsets_ms[placing?.offset else 0]

  parts = parts_of(stretches, final_sound: pairs.size, offset_ms: offset_ms)
  var judged_ms = Set<Int>()
  for part in parts {
    for ms in part.start_ms..part.end_ms { judged_ms.add(ms) }
  }

  current = made.review?.revision else 0
  named = basis.named(current)
  reply = @server.review(made.id, SentReview { recording, parts, revision: named })
  if named is not none and named != current {
    expect reply.status() == 409 and reply.text_at("error") == "review_changed"
    return
  }

  clashing = @takes.filter(other => {
    review = other.review else return false
    other.id != made.id and review.file == file and review.judged_ms.has_any(judged_ms)
  })

  if not clashing.is_empty() {
    expect reply.status() == 409 and reply.text_at("error") == "recording_overlap"
    expect clashing.any(other => reply.text_at("message").contains(other.id))
    return
  }

  revision = current + 1
  expect reply.status() == 200 and reply.int_at("review.revision") == revision

  var clips = List<SeenClip>(), sound_ms = Map<Int, Int>()
  for SentPart {
    verdict,
    first_sound,
    last_sound,
    start_ms,
    end_ms,
    pitch,
    mood,
    timings,
  } in parts {
    is_as_asked =
      (pitch is none or pitch == made.manner.pitch) and (mood is none or mood == made.manner.mood)
    if verdict != "accepted" or not is_as_asked { continue }
    for position in first_sound..last_sound {
      transition = pairs[position] else continue
      var clip = SeenClip { transition, position, start_ms, boundary_ms: none, end_ms }
      if timings is some(sounds) {
        (first, second) = (sounds[position - first_sound], sounds[position + 1 - first_sound])
        clip.start_ms = first.start_ms
        clip.boundary_ms = second.start_ms
        clip.end_ms = second.end_ms
        sound_ms[position] = first.end_ms - first.start_ms
        sound_ms[position + 1] = second.end_ms - second.start_ms
      }

      clips.push(clip)
    }
  }

  @takes[take_at].review = ModelReview { revision, file, recording, judged_ms, clips, sound_ms }
  @pins.retain(((id, position)) => id != made.id or clips.any(clip => clip.position == position))
}

fn ModelLibrary.pin(edit self, take_id: Str, position: Int) {
  reply = @server.pin(take_id, position)
  found = @places(ModelSearch {}).filter(it => it.take_id == take_id and it.position == position)
  [place] = found else {
    expect reply.status() == 409 and reply.text_at("error") == "not_usable"
    return
  }

  expect reply.status() == 200
  expect json.decode<SeenCut>(reply.body) == SeenCut { ..place, is_pinned: true }
  for rival in @places(place.rivals()) { @forget_pin(rival.take_id, rival.position) }
  @pins.push((take_id, position))
}

fn ModelLibrary.forget_pin(edit self, take_id: Str, position: Int) {
  @pins.retain(pin => pin.0 != take_id or pin.1 != position)
}

fn ModelLibrary.recent_take(self, back: Few) -> Text? {
  if @takes.is_empty() { none } else { @takes[@takes.size - 1 - back % @takes.size].id }
}

// A scene begins at 09:00 UTC.
data Model {
  admin: TestClient,
  libraries: List<ModelLibrary>,
  performers: Map<Text, ModelPerformer> = Map(),
  now: Int = 9 * 60,
}

fn Model.apply(edit self, library_at: Size, step: Step) {
  edit library = @libraries[library_at]
  server = library.server
  edit performer = @performers.get_or_insert(server.performer_id, ModelPerformer {})
  match step {
    :follow_prompt => if library.reply(performer, @now).prompt is some(prompt) {
      line = library.lines.first_where(it => it.id == prompt.line.id) else panic("it's a line's id")
      library.record(edit performer, line, Manner { pitch: prompt.pitch, mood: prompt.mood }, @now)
    }
    :record(at, number) => if not library.lines.is_empty() {
      line = library.lines[at % library.lines.size]
      library.record(edit performer, line, manner_of(number), @now)
    }
    :judge(back, stretches, placing) => if not library.takes.is_empty() {
      library.judge(library.takes.size - 1 - back % library.takes.size, stretches, placing)
    }
    :revise(at, stretches, basis) => if not library.takes.is_empty() {
      library.judge(at % library.takes.size, stretches, none, basis)
    }
    :judge_all(stretches, placings) => for at in 0..library.takes.size {
      library.judge(at, stretches, placings[at % placings.size])
    }
    :accept_waiting => for at in 0..library.takes.size {
      if library.takes[at].review is none {
        library.judge(at, [Stretch { extra: 3, hearing: :good }; 2], none)
      }
    }
    // Other steps seldom give one transition several good places to choose from.
    :record_rivals(at, shapes) => if not library.lines.is_empty() {
      line = library.lines[at % library.lines.size]
      for timed in shapes {
        take_at = library.takes.size
        library.record(edit performer, line, library.manners().reversed()[0], @now)
        if take_at < library.takes.size {
          library.judge(take_at, [Stretch { extra: 3, hearing: :good, shapes: timed }; 2], none)
        }
      }
    }
    :pin(back, position) => if library.recent_take(back) is some(id) { library.pin(id, position) }
    :pin_losers => {
      cuts = library.cuts(ModelSearch {})
      for place in library.places(ModelSearch {}).filter(it => not cuts.has(it)) {
        library.pin(place.take_id, place.position)
      }
    }
    :unpin(back, position) => if library.recent_take(back) is some(id) {
      expect server.unpin(id, position).status() == 204
      library.forget_pin(id, position)
    }
    :supply(script) => library.lines.push(ModelLine { id: server.add_line(script.text), script })
    :withdraw(at) => if at < library.lines.size {
      line = library.lines.remove(at)
      expect server.producer.delete("{server.library}/lines/{line.id}").status() == 204
    }
    :set_needs(needed, demanding) => library.set_needs(needed.marks(), demanding?.sent())
    :set_limit(limit, home, demanding) =>
      performer.set_limit(server, limit, home, demanding?.sent())
    :set_role(has_role) => {
      server.set_performer_roles(@admin, if has_role { ["performer"] } else { [] })
      performer.has_role = has_role
    }
    :search(number, pitch, mood) => library.compare_lists(ModelSearch {
      transition: number.map(at => distinct_pairs(Script.all)[at]),
      pitch: pitch.map(at => all_pitches[at % 2]),
      mood: mood.map(at => all_moods[at % 2]),
    })
    :pass_time(length) => @pass_hours([4, 7, 13, 24][length])
    :crash => {
      kill()
      start([])
    }
  }
}

fn Model.pass_hours(edit self, hours: Int) {
  move_clock(1h * hours)
  @now += hours * 60
  @admin = log_in("admin").client
  for edit library in @libraries { library.server.log_in_again() }
}

// ## Comparing them

fn ModelLibrary.compare_lists(self, search: ModelSearch) {
  // An empty value filters nothing.
  query = "transition={(search.transition else "").percent_encode()}"
    + "&pitch={search.pitch else ""}&mood={search.mood else ""}"
  pages = all_pages<SeenEntry>(@server.producer, "{@server.library}/index?limit=2&{query}")
  expect pages.flat_map(page => page) == @index(search)

  cuts = @cuts(search)
  expect @served_cuts(query) == cuts
  expect @served_cuts("{query}&untimed=true") == cuts.filter(cut => cut.boundary_ms is none)
}

fn ModelLibrary.served_cuts(self, query: Str) -> List<SeenCut> {
  all_pages<SeenCut>(@server.producer, "{@server.library}/cuts?limit=3&{query}")
    .flat_map(page => page)
}

fn Model.compare_holds(self, library_at: Size) {
  library = @libraries[library_at]
  performer = @performers.get(library.server.performer_id) else ModelPerformer {}
  for pitch in [none, all_pitches.first(), all_pitches.last()] {
    for mood in [none, all_moods.first(), all_moods.last()] {
      hold = ModelHold { pitch, mood }
      spelling = mood.map(name => respelled(name, library.reviews_sent)) else ""
      query = "pitch={pitch else ""}&mood={spelling.percent_encode()}"
      reply = library.server.engineer.get("{library.server.library}/prompt?{query}")
      if library.manners().any(manner => hold.has(manner.pitch, manner.mood)) {
        expect json.decode<SeenReply>(reply.body) == library.reply(performer, @now, hold)
      } else {
        expect reply.status() == 409 and reply.text_at("error") == "not_needed"
      }
    }
  }
}

fn Model.compare(self) {
  for library in @libraries {
    server = library.server
    performer = @performers.get(server.performer_id) else ModelPerformer {}
    prompt = if performer.has_role {
      server.prompt()
    } else {
      server.engineer.get("{server.library}/prompt")
    }

    expect json.decode<SeenReply>(prompt.body) == library.reply(performer, @now)

    if performer.has_role {
      own = @libraries.filter(other => other.server.performer_id == server.performer_id)
      unmatched = performer.marks.moods.filter(mood => not own.any(it => it.needs.moods.has(mood)))
      limit = server.performer.get("/performers/{server.performer_id}/limit")
      expect limit.json_at("unmatched_moods") == json.encode(unmatched)
    }

    progress = server.producer.get("{server.library}/progress")
    expect json.decode<SeenProgress>(progress.body) == library.progress()
    library.compare_lists(ModelSearch {})
  }
}

// Two libraries share a performer, and the third has another.
fn Model.new(first: Studio) -> Model {
  second = first.with_another_library(opening_needs)
  needs = json.decode<ModelNeeds>(opening_needs)
  servers = [first, second, Studio("other", opening_needs)]
  Model {
    admin: log_in("admin").client,
    libraries: servers.map(server => ModelLibrary { server, needs }),
  }
}

const opening_needs =
  `{"pitches":["C5","C4"],"moods":["angry","calm"],"demanding":{"pitches":["C5"]}}`

test "the prompt, progress, the index and the cuts agree with a slow model" (
  first: Script,
  second: Script,
  steps: [(Few, Step); 50],
) with scenarios {
  set_time_limit(5m)
  with_studio(opening_needs, server => {
    var model = Model(server)
    one_a_day = Step.set_limit(1, none, demanding: none)
    opening: List<Step> = [:supply(first), :supply(second), one_a_day, :follow_prompt]
    for library_at in 0..3 {
      for step in opening { model.apply(library_at, step) }
      model.compare()
    }

    for (place, step) in steps {
      model.apply(place % 3, step)  // The first library gets half of the steps, so it gets further.
      model.compare_holds(place % 3)
      model.compare()
    }
  })
}
