// Runs generated sessions on the server and on a slow model, which is written from SPEC.md and
// NOTES.md and calls none of the server's code.
import json
import server/scenarios { kill, move_clock, start }
import ./studio { Studio, hard_c5, with_studio }

// Each line's sounds are written out by hand, and the lines share many transitions.
table Script | text: Str   | length: Int | sounds: Str {
  go         | "가"        | 1           | "ㄱ ㅏ"
  river      | "강"        | 1           | "ㄱ ㅏ _ㅇ"
  child      | "아이"      | 2           | "ㅏ ㅣ"
  age        | "나이"      | 2           | "ㄴ ㅏ ㅣ"
  poverty    | "가난"      | 2           | "ㄱ ㅏ ㄴ ㅏ _ㄴ"
  riverside  | "강까"      | 2           | "ㄱ ㅏ _ㅇ ㄲ ㅏ"
  get_out    | "나가 나가" | 4           | "ㄴ ㅏ ㄱ ㅏ ㄴ ㅏ ㄱ ㅏ"
}

// The transition at each position.
fn Script.pairs(self) -> List<Text> {
  sounds = @sounds.words().list()
  List.filled_by(sounds.size - 1, at => "{sounds[at]}>{sounds[at + 1]}")
}

table Note  | pitch: Str {
  demanding | "C5"
  easy      | "C4"
}

type Few = Int where 0 <= it <= 3
type Hearing = good | bad | off_pitch

// The next `extra + 1` sounds of a take.
data Stretch { extra: Few, hearing: Hearing }

type Step =
  | supply(Script)
  | withdraw(Few)
  | follow_prompt
  | record(Few, Note)
  | judge(Few, List<Stretch>)
  | set_limit(Few)
  | next_day
  | crash

type Steps = List<Step> where it.size <= 24

data ModelLine { id: Text, script: Script }
data ModelTake { id: Text, script: Script, note: Note, usable: List<Int>? = none }
data ModelPrompt { line: ModelLine, note: Note, adds: List<Text> }

data Model {
  lines: List<ModelLine> = [],
  takes: List<ModelTake> = [],
  limit: Int = 0,
  used: Int = 0,
}

fn Model.allows(self, note: Note) -> Bool { note is :easy or @used < @limit }

fn Model.is_usable(self, pair: Str, note: Note) -> Bool {
  @takes.any(
    made => made.note == note and (made.usable else []).any(at => made.script.pairs()[at] == pair)
  )
}

fn Model.is_waiting(self, pair: Str, note: Note) -> Bool {
  @takes.any(made => made.note == note and made.usable is none and made.script.pairs().has(pair))
}

// Everything that would add something, best first.
fn Model.ranking(self) -> List<ModelPrompt> {
  var ranking = List<ModelPrompt>()
  for note in Note.all {
    for line in @lines {
      adds = Set.of(line.script.pairs())
        .keys()
        .filter(pair => not @is_usable(pair, note) and not @is_waiting(pair, note))
      if not adds.is_empty() { ranking.push(ModelPrompt { line, note, adds }) }
    }
  }

  ranking.sorted_by(it => (-F64(it.adds.size) / F64(it.line.script.length), -it.adds.size))
}

fn Model.prompt(self) -> ModelPrompt? { @ranking().first_where(it => @allows(it.note)) }

fn Model.status(self) -> Str {
  if @prompt() is not none { return "record" }
  if not @ranking().is_empty() { return "daily_limit_reached" }
  needed = @lines.flat_map(line => line.script.pairs())
  is_done = Note.all.all(note => needed.all(pair => @is_usable(pair, note)))
  if is_done { "complete" } else { "awaiting_review" }
}

fn Model.record(edit self, server: Studio, line: ModelLine, note: Note) {
  reply = server.start_take(line.id, note.pitch)
  expect reply.status() == if @allows(note) { 201 } else { 409 }
  if not @allows(note) { return }
  @takes.push(ModelTake { id: reply.text_at("id"), script: line.script, note })
  if note is :demanding { @used += 1 }
}

data SentPart is json.Json {
  verdict: Text,
  first_sound: Int,
  last_sound: Int,
  start_ms: Int,
  end_ms: Int,
  pitch: Text,
}

fn ModelTake.judge(edit self, server: Studio, stretches: [Stretch]) {
  final_sound = @script.pairs().size
  var parts = List<SentPart>(), usable = List<Int>(), first_sound = 0
  for stretch in stretches {
    if first_sound > final_sound { break }
    last_sound = min(first_sound + stretch.extra, final_sound)
    parts.push(SentPart {
      verdict: if stretch.hearing is :bad { "rejected" } else { "accepted" },
      first_sound,
      last_sound,
      start_ms: first_sound,
      end_ms: last_sound + 1,
      pitch: if stretch.hearing is :off_pitch { "D4" } else { @note.pitch },
    })

    if stretch.hearing is :good {
      for at in first_sound..last_sound { usable.push(at) }
    }

    first_sound = last_sound + 1
  }

  body = json.object().put("recording", "a.wav").put("parts", parts).finish()
  expect server.review(@id, body).status() == 200
  @usable = usable
}

fn Model.apply(edit self, server: Studio, step: Step) {
  match step {
    :supply(script) => @lines.push(ModelLine { id: server.add_line(script.text), script })
    :withdraw(at) => if at < @lines.size {
      expect server.producer.delete("{server.library}/lines/{@lines.remove(at).id}").status() == 204
    }
    :follow_prompt => if @prompt() is some(prompt) { @record(server, prompt.line, prompt.note) }
    :record(at, note) => if at < @lines.size { @record(server, @lines[at], note) }
    :judge(back, stretches) => if not @takes.is_empty() {
      @takes[@takes.size - 1 - back % @takes.size].judge(server, stretches)
    }
    :set_limit(limit) => {
      server.set_limit(limit)
      @limit = limit
    }
    :next_day => {
      move_clock(24h)
      @used = 0
    }
    :crash => {
      kill()
      start([])
    }
  }
}

fn Model.compare(self, server: Studio) {
  reply = server.prompt()
  expect reply.text_at("status") == @status()
  expect reply.int_at("demanding_takes_left") == max(@limit - @used, 0)
  if @prompt() is some(prompt) {
    expect reply.text_at("prompt.line.id") == prompt.line.id
    expect reply.text_at("prompt.pitch") == prompt.note.pitch
    expect reply.json_at("prompt.adds") == json.encode(prompt.adds)
  }

  index = json.parse(server.producer.get("{server.library}/index").body)
  var listed = List<Text>()
  for entry in index.at("items").items() {
    place = "{entry.at("take_id").text()} {entry.at("pitch").text()}"
    for clip in entry.at("transitions").items() {
      listed.push("{place} {clip.at("position").int()} {clip.at("transition").text()}")
    }
  }

  expect listed == @takes.flat_map(made => {
    (made.usable else []).map(at => "{made.id} {made.note.pitch} {at} {made.script.pairs()[at]}")
  })
}

test "the prompt and the index agree with a slow model" (
  first: Script,
  second: Script,
  steps: Steps,
) with scenarios {
  set_time_limit(5m)
  with_studio(hard_c5, server => {
    var model = Model {}
    opening: List<Step> = [:supply(first), :supply(second), :set_limit(1), :follow_prompt]
    for step in opening + steps {
      model.apply(server, step)
      model.compare(server)
    }
  })
}
