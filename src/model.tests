// Runs generated sessions on the server and on a slow model, which is written from SPEC.md and
// NOTES.md and calls none of the server's code.
import json { Json }
import server/scenarios { kill, move_clock, start }
import ./studio { Studio, all_pages, with_studio }

// Each line's sounds are written out by hand, and the lines share many transitions. A comma marks a
// sound that's followed by a pause.
table Script | text: Str   | length: Int | sounds: Str {
  go         | "가"        | 1           | "ㄱ ㅏ"
  river      | "강"        | 1           | "ㄱ ㅏ _ㅇ"
  child      | "아이"      | 2           | "ㅏ ㅣ"
  age        | "나이"      | 2           | "ㄴ ㅏ ㅣ"
  poverty    | "가난"      | 2           | "ㄱ ㅏ ㄴ ㅏ _ㄴ"
  riverside  | "강까"      | 2           | "ㄱ ㅏ _ㅇ ㄲ ㅏ"
  get_out    | "나가 나가" | 4           | "ㄴ ㅏ ㄱ ㅏ ㄴ ㅏ ㄱ ㅏ"
  i_am_off   | "나, 가!"   | 2           | "ㄴ ㅏ, ㄱ ㅏ"
  hesitation | "아… 이"    | 2           | "ㅏ, ㅣ"
}

// The transition at each position, or none where there's a pause.
fn Script.pairs(self) -> List<Text?> {
  sounds = @sounds.words().list()
  List.filled_by(sounds.size - 1, at => {
    if sounds[at].ends_with(",") { none } else { "{sounds[at]}>{sounds[at + 1].trim_suffix(",")}" }
  })
}

fn distinct_pairs(scripts: [Script]) -> List<Text> {
  Set.of(scripts.flat_map(script => script.pairs()).filter_map(pair => pair)).keys()
}

table Manner | pitch: Str | mood: Str {
  high_angry | "C5"       | "angry"
  high_calm  | "C5"       | "calm"
  low_angry  | "C4"       | "angry"
  low_calm   | "C4"       | "calm"
}

const needs = `{"pitches":["C5","C4"],"moods":["angry","calm"],"demanding":{"pitches":["C5"]}}`

// ## What the server should reply

data SeenLine { id: Text, pronunciation: Text, syllables: Int }
data SeenPrompt { line: SeenLine, pitch: Text, mood: Text, is_demanding: Bool, adds: List<Text> }
data SeenReply is Json { status: Text, demanding_takes_left: Int, prompt: SeenPrompt? }

data SeenStyle { pitch: Text, mood: Text, usable: Int, awaiting_review: Int, missing: List<Text> }
data SeenProgress is Json { needed: Int, styles: List<SeenStyle> }

data SeenClip { transition: Text, position: Int, start_ms: Int, end_ms: Int }

data SeenEntry is Json {
  take_id: Text,
  recording: Text,
  line_id: Text,
  pronunciation: Text,
  pitch: Text,
  mood: Text,
  transitions: List<SeenClip>,
}

// ## The model

data ModelLine { id: Text, script: Script }
data ModelReview { recording: Text, clips: List<SeenClip> }
data ModelTake { id: Text, line: ModelLine, manner: Manner, review: ModelReview? = none }

data Model {
  lines: List<ModelLine> = [],
  takes: List<ModelTake> = [],
  limit: Int = 0,
  used: Int = 0,
}

fn Manner.is_demanding(self) -> Bool { @pitch == "C5" }

fn Model.left(self) -> Int { max(@limit - @used, 0) }

type Standing = usable | waiting | missing

fn Model.standing(self, pair: Str, manner: Manner) -> Standing {
  takes = @takes.filter(made => made.manner == manner)
  if takes.any(made => (made.review?.clips else []).any(clip => clip.transition == pair)) {
    :usable
  } else if takes.any(
    made => made.review is none and distinct_pairs([made.line.script]).has(pair)
  ) {
    :waiting
  } else {
    :missing
  }
}

// Everything that would add something, best first. The sort is stable, which settles ties.
fn Model.ranking(self) -> List<SeenPrompt> {
  var ranking = List<SeenPrompt>()
  for manner in Manner.all {
    for ModelLine { id, script } in @lines {
      ranking.push(SeenPrompt {
        line: SeenLine { id, pronunciation: script.text, syllables: script.length },
        pitch: manner.pitch,
        mood: manner.mood,
        is_demanding: manner.is_demanding(),
        adds: distinct_pairs([script]).filter(pair => @standing(pair, manner) is :missing),
      })
    }
  }

  ranking.retain(it => not it.adds.is_empty())
  ranking.sorted_by(it => (-F64(it.adds.size) / F64(it.line.syllables), -it.adds.size))
}

fn Model.reply(self) -> SeenReply {
  ranking = @ranking()
  prompt: SeenPrompt? = ranking.first_where(it => @left() > 0 or not it.is_demanding)
  status = if prompt is not none {
    "record"
  } else if not ranking.is_empty() {
    "daily_limit_reached"
  } else if @progress().styles.any(style => style.awaiting_review > 0) {
    "awaiting_review"
  } else {
    "complete"
  }

  SeenReply { status, demanding_takes_left: @left(), prompt }
}

fn Model.progress(self) -> SeenProgress {
  needed = distinct_pairs(@lines.map(line => line.script))
  styles = Manner.all.map(manner => SeenStyle {
    pitch: manner.pitch,
    mood: manner.mood,
    usable: needed.count(pair => @standing(pair, manner) is :usable),
    awaiting_review: needed.count(pair => @standing(pair, manner) is :waiting),
    missing: needed.filter(pair => @standing(pair, manner) is :missing),
  })

  SeenProgress { needed: needed.size, styles }
}

fn Model.index(self) -> List<SeenEntry> {
  entries = @takes.filter_map(made => made.review.map(review => SeenEntry {
    take_id: made.id,
    recording: review.recording,
    line_id: made.line.id,
    pronunciation: made.line.script.text,
    pitch: made.manner.pitch,
    mood: made.manner.mood,
    transitions: review.clips,
  }))

  entries.filter(entry => not entry.transitions.is_empty())
}

// ## Taking a step on both

type Few = Int where 0 <= it <= 3

// What the engineer says of some sounds. They may name the pitch and the mood that they heard.
type Hearing = good | bad | unjudged | heard_as(Manner) | other_pitch | other_mood

// The next `extra + 1` sounds of a take.
data Stretch { extra: Few, hearing: Hearing }

type Step =
  | supply(Script)
  | withdraw(Few)
  | follow_prompt
  | record(Few, Manner)
  | judge(Few, List<Stretch>)
  | set_limit(Few)
  | next_day
  | crash

fn Model.record(edit self, server: Studio, line: ModelLine, manner: Manner) {
  reply = server.start_take(line.id, manner.pitch, manner.mood)
  if manner.is_demanding() and @left() == 0 {
    expect reply.status() == 409 and reply.text_at("error") == "daily_limit_reached"
    return
  }

  expect reply.status() == 201
  @takes.push(ModelTake { id: reply.text_at("id"), line, manner })
  if manner.is_demanding() { @used += 1 }
}

fn Model.follow_prompt(edit self, server: Studio) {
  prompt = @reply().prompt else return
  line = @lines.first_where(it => it.id == prompt.line.id) else panic("a prompt is of a line")
  manner = Manner.all.first_where(it => it.pitch == prompt.pitch and it.mood == prompt.mood)
    else panic("a prompt is in a manner")
  @record(server, line, manner)
}

data SentPart is Json {
  verdict: Text,
  first_sound: Int,
  last_sound: Int,
  start_ms: Int,
  end_ms: Int,
  pitch: Text? = none,
  mood: Text? = none,
}

fn parts_of(stretches: [Stretch], final_sound: Int) -> List<SentPart> {
  var parts = List<SentPart>(), first_sound = 0
  for stretch in stretches {
    if first_sound > final_sound { break }
    last_sound = min(first_sound + stretch.extra, final_sound)
    (start_ms, end_ms) = (first_sound * 100 + 10, last_sound * 100 + 90)
    part = SentPart { verdict: "accepted", first_sound, last_sound, start_ms, end_ms }
    match stretch.hearing {
      :good => parts.push(part)
      :bad => parts.push(SentPart { ..part, verdict: "rejected" })
      :unjudged => {}
      :heard_as(manner) => parts.push(SentPart { ..part, pitch: manner.pitch, mood: manner.mood })
      :other_pitch => parts.push(SentPart { ..part, pitch: "D4" })
      :other_mood => parts.push(SentPart { ..part, mood: "sad" })
    }

    first_sound = last_sound + 1
  }

  parts
}

fn ModelTake.judge(edit self, server: Studio, stretches: [Stretch]) {
  pairs = @line.script.pairs()
  parts = parts_of(stretches, final_sound: pairs.size)
  recording = "{@review?.recording else @id}.wav"  // Each review names another file.
  body = json.object().put("recording", recording).put("parts", parts).finish()
  expect server.review(@id, body).status() == 200

  var clips = List<SeenClip>()
  for SentPart { verdict, first_sound, last_sound, start_ms, end_ms, pitch, mood } in parts {
    is_as_asked =
      (pitch is none or pitch == @manner.pitch) and (mood is none or mood == @manner.mood)
    if verdict != "accepted" or not is_as_asked { continue }
    for position in first_sound..last_sound {
      transition = pairs[position] else continue
      clips.push(SeenClip { transition, position, start_ms, end_ms })
    }
  }

  @review = ModelReview { recording, clips }
}

fn Model.apply(edit self, edit server: Studio, step: Step) {
  match step {
    :supply(script) => @lines.push(ModelLine { id: server.add_line(script.text), script })
    :withdraw(at) => if at < @lines.size {
      expect server.producer.delete("{server.library}/lines/{@lines.remove(at).id}").status() == 204
    }
    :follow_prompt => @follow_prompt(server)
    :record(at, manner) => if at < @lines.size { @record(server, @lines[at], manner) }
    :judge(back, stretches) => if not @takes.is_empty() {
      @takes[@takes.size - 1 - back % @takes.size].judge(server, stretches)
    }
    :set_limit(limit) => {
      server.set_limit(limit)
      @limit = limit
    }
    :next_day => {
      move_clock(24h)
      server.log_in_again()
      @used = 0
    }
    :crash => {
      kill()
      start([])
    }
  }
}

fn Model.compare(self, server: Studio) {
  expect json.decode<SeenReply>(server.prompt().body) == @reply()
  progress = server.producer.get("{server.library}/progress")
  expect json.decode<SeenProgress>(progress.body) == @progress()
  pages = all_pages<SeenEntry>(server.producer, "{server.library}/index?limit=2")
  expect pages.flat_map(page => page) == @index()
}

test "the prompt, progress and the index agree with a slow model" (
  first: Script,
  second: Script,
  steps: [Step; 30],
) with scenarios {
  set_time_limit(5m)
  with_studio(needs, opened => {
    var model = Model {}, server = copy opened
    opening: List<Step> = [:supply(first), :supply(second), :set_limit(1), :follow_prompt]
    for step in opening + steps {
      model.apply(edit server, step)
      model.compare(server)
    }
  })
}
