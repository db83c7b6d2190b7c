import tasks
import server/scenarios { kill }
import ./sent_reviews { SentReview, accepting, judging }
import ./studio { Studio, all_pages, calm_a3, hire, needs_of, with_studio }

with scenarios

const calm_and_sad = `{"pitches":["A3"],"moods":["calm","sad"]}`

// Each take here has its own recording, so that names it.
fn Cut.summary(self) -> Text {
  boundary = if @boundary_ms is some(ms) { "/{ms}/" } else { "-" }
  mark = if @is_pinned { " pinned" } else { "" }
  "{@transition} {@recording} {@position} {@start_ms}{boundary}{@end_ms}{mark}"
}

fn pages_of(it: Studio, query: Str) -> List<List<Text>> {
  all_pages<Cut>(it.producer, "{it.library}/cuts?{query}")
    .map(page => page.map(cut => cut.summary()))
}

fn cuts_of(it: Studio, query: Str = "") -> List<Text> { pages_of(it, query).flat_map(page => page) }

fn searching(transition: Str) -> Text { "transition={transition.percent_encode()}" }

fn set_needs(it: Studio, needs: Str) {
  expect it.producer.put("{it.library}/needs", needs).status() == 200
}

// ## One session, in which each case goes on from the one before

// `a` is a take of 가치 in calm, and `b` is one of 가가.
data Session { it: Studio, value_line: Text, go_line: Text, a: Text, b: Text }

const whole_a = judging("accepted", sounds: (0, 3), ms: (0, 1_000), recording: "a.wav")
const whole_b = judging("accepted", sounds: (0, 3), ms: (0, 900), recording: "b.wav")
const timings_a: List<(Int, Int)> = [(100, 160), (160, 400), (420, 500), (500, 950)]

fn Session.review(self, take_id: Str, body: SentReview) {
  expect @it.review(take_id, body).status() == 200
}

fn accept_untimed(it: Studio) -> Session {
  (value_line, go_line) = (it.add_line("가치"), it.add_line("가가"))
  expect it.producer.get("{it.library}/cuts").body == `{"items":[],"next":null}`

  a = it.start_take(value_line, "A3").text_at("id")
  session = Session { it, value_line, go_line, a, b: it.start_take(go_line, "A3").text_at("id") }
  session.review(session.a, whole_a)
  session.review(session.b, whole_b)
  expect cuts_of(it) == [
    "ㄱ>ㅏ b.wav 0 0-900",
    "ㅊ>ㅣ a.wav 2 0-1000",
    "ㅏ>ㄱ b.wav 1 0-900",
    "ㅏ>ㅊ a.wav 1 0-1000",
  ]
  expect it.producer.get("{it.library}/cuts").json_at("items.1")
    == `{"transition":"ㅊ>ㅣ","pitch":"A3","mood":"calm","take_id":"`
      + a
      + `","recording":"a.wav","position":2,"is_pinned":false,"start_ms":0,"end_ms":1000}`
  session
}

fn Session.send_timings(self) {
  @review(@a, whole_a.timed(timings_a))
  expect cuts_of(@it)[0] == "ㄱ>ㅏ a.wav 0 100/160/400"
  expect cuts_of(@it, "untimed=true") == ["ㅏ>ㄱ b.wav 1 0-900"]

  @review(@b, whole_b.timed([(0, 50), (50, 450), (450, 510), (510, 620)]))
  expect cuts_of(@it)[0] == "ㄱ>ㅏ a.wav 0 100/160/400"
  @review(@b, whole_b.timed([(0, 50), (50, 450), (450, 530), (530, 620)]))
  expect cuts_of(@it)[0] == "ㄱ>ㅏ b.wav 2 450/530/620"
}

fn Session.pin_places(self) {
  reply = @it.pin(@b, 0)
  expect reply.status() == 200
  expect json.decode<Cut>(reply.body).summary() == "ㄱ>ㅏ b.wav 0 0/50/450 pinned"
  expect reply.body == @it.engineer.get("{@it.library}/cuts").json_at("items.0")
  expect @it.pin(@a, 0).status() == 200
  expect @it.unpin(@b, 0).status() == 204

  kill()
  scenarios.start([])
  refusal = @it.pin(@a, 3)
  expect refusal.status() == 409 and refusal.text_at("error") == "not_usable"

  (cuts, pin) = ("{@it.library}/cuts", @it.pin_path(@a, 0))
  statuses = [@it.producer, @it.performer, hire("bo", "performer").client].map(
    by => (by.get(cuts).status(), by.put(pin, "").status(), by.delete(pin).status())
  )
  expect statuses == [(200, 403, 403), (200, 403, 403), (404, 404, 404)]
  expect cuts_of(@it)[0] == "ㄱ>ㅏ a.wav 0 100/160/400 pinned"
}

const start_of_a = judging("accepted", sounds: (0, 1), ms: (0, 400), recording: "a.wav")

fn Session.review_pinned_place(self) {
  @review(@a, start_of_a)
  expect cuts_of(@it) == ["ㄱ>ㅏ a.wav 0 0-400 pinned", "ㅏ>ㄱ b.wav 1 50/450/530"]
  expect cuts_of(@it, "untimed=true") == ["ㄱ>ㅏ a.wav 0 0-400 pinned"]

  for body in [start_of_a.heard_as("sad"), start_of_a] {
    @review(@a, body)
    expect cuts_of(@it) == ["ㄱ>ㅏ b.wav 2 450/530/620", "ㅏ>ㄱ b.wav 1 50/450/530"]
  }
}

const only_sad = `{"pitches":["A3"],"moods":["sad"]}`

fn Session.drop_calm(self) {
  expect @it.pin(@b, 0).status() == 200
  set_needs(@it, only_sad)
  expect cuts_of(@it).is_empty()
  refusal = @it.pin(@b, 2)
  expect refusal.status() == 409 and refusal.text_at("error") == "not_usable"

  set_needs(@it, calm_and_sad)
  restored = cuts_of(@it)
  expect restored[0] == "ㄱ>ㅏ b.wav 0 0/50/450 pinned"
  expect @it.producer.delete("{@it.library}/lines/{@go_line}").status() == 204
  expect cuts_of(@it) == restored
  expect @it.unpin(@b, 0).status() == 204
  expect cuts_of(@it)[0] == "ㄱ>ㅏ b.wav 2 450/530/620"
}

fn Session.record_sad(self) {
  c = @it.start_take(@value_line, "A3", "sad").text_at("id")
  @review(c, judging("accepted", sounds: (0, 1), ms: (0, 300), recording: "c.wav"))
  (first, second, sad) =
    ("ㄱ>ㅏ b.wav 2 450/530/620", "ㅏ>ㄱ b.wav 1 50/450/530", "ㄱ>ㅏ c.wav 0 0-300")
  expect pages_of(@it, "limit=1") == [[first], [second], [sad]]
  expect cuts_of(@it, searching("ㄱ>ㅏ")) == [first, sad]
  set_needs(@it, needs_of(["A3"], ["sad", "calm"]))
  expect cuts_of(@it) == [sad, first, second]
}

test "the cuts follow the reviews, the pins and the needs" {
  with_studio(calm_and_sad, it => {
    session = accept_untimed(it)
    session.send_timings()
    session.pin_places()
    session.review_pinned_place()
    session.drop_calm()
    session.record_sad()
  })
}

// ## Pins

test "only a place that's in the index can be pinned, and any place in a take can be unpinned" {
  with_studio(calm_a3, it => {
    take_id = it.start_take(it.add_line("가, 치나"), "A3").text_at("id")
    expect it.pin(take_id, 0).text_at("error") == "not_usable"

    expect it.review(take_id, accepting(0, 3)).status() == 200
    positions: List<Int> = [-1, 0, 1, 2, 3, 5, Int.max_value()]
    expect positions.map(at => it.pin(take_id, at).status()) == [409, 200, 409, 200, 409, 409, 409]
    expect positions.all(at => it.unpin(take_id, at).status() == 204)
    expect cuts_of(it) == ["ㄱ>ㅏ a.wav 0 0-400", "ㅊ>ㅣ a.wav 2 0-400"]
    expect it.pin("nothing", 0).status() == 404 and it.unpin("nothing", 0).status() == 404
  })
}

test "a pin is for one place, and replaces only the pin for the same cut" {
  with_studio(calm_and_sad, it => {
    Session { b, go_line, .. } = accept_untimed(it)
    sad = it.start_take(go_line, "A3", "sad").text_at("id")
    expect it.review(sad, accepting(0, 1, "c.wav")).status() == 200
    for (take_id, position) in [(sad, 0), (b, 1), (b, 0), (b, 2), (b, 2)] {
      expect it.pin(take_id, position).status() == 200
    }

    expect it.unpin(b, 0).status() == 204  // The same take's pin for this transition stays.
    expect pinned_cuts(it)
      == ["ㄱ>ㅏ b.wav 2 0-900 pinned", "ㅏ>ㄱ b.wav 1 0-900 pinned", "ㄱ>ㅏ c.wav 0 0-200 pinned"]
  })
}

fn pinned_cuts(it: Studio) -> List<Text> { cuts_of(it).filter(cut => cut.ends_with("pinned")) }

test "a review removes just the pins that it leaves unusable, and a refused one removes none" {
  with_studio(calm_a3, it => {
    Session { a, b, .. } = accept_untimed(it)
    for (take_id, position) in [(a, 0), (b, 1), (a, 2)] { _ = it.pin(take_id, position) }
    before = pinned_cuts(it)
    expect it.review(a, accepting(0, 1, "b.wav")).text_at("error") == "recording_overlap"
    expect it.review(a, accepting(3, 4)).text_at("error") == "bad_part"
    expect before.size == 3 and pinned_cuts(it) == before

    // The same transition is still usable in this take, but at another place.
    expect it.pin(b, 0).status() == 200
    for body in [accepting(1, 3, "b.wav"), accepting(0, 3, "d.wav")] {
      expect it.review(b, body).status() == 200
    }

    expect pinned_cuts(it) == ["ㅊ>ㅣ a.wav 2 0-1000 pinned", "ㅏ>ㄱ d.wav 1 0-400 pinned"]
  })
}

test "a hidden pin returns, unless a review or an engineer has removed it meanwhile" {
  with_studio(calm_and_sad, it => {
    Session { a, .. } = accept_untimed(it)
    for position in 0..3 { expect it.pin(a, position).status() == 200 }
    set_needs(it, only_sad)
    expect it.unpin(a, 0).status() == 204
    for body in [accepting(0, 2), whole_a] { expect it.review(a, body).status() == 200 }

    set_needs(it, calm_and_sad)
    expect pinned_cuts(it) == ["ㅏ>ㅊ a.wav 1 0-1000 pinned"]
  })
}

test "a pin that races a rejection doesn't come back with its place" {
  with_studio(calm_a3, it => {
    Session { a, .. } = accept_untimed(it)
    statuses = simulate(only: [], () => tasks.map_index(2, at => {
      if at == 0 { it.pin(a, 0).status() } else { it.review(a, accepting(1, 3)).status() }
    }))

    expect statuses == [200, 200] or statuses == [409, 200]
    expect it.review(a, whole_a).status() == 200
    expect pinned_cuts(it).is_empty()
  })
}

test "of pins for one cut that are sent at once, just one stays" {
  with_studio(calm_a3, it => {
    Session { a, b, .. } = accept_untimed(it)
    rivals = [(a, 0), (b, 0), (b, 2)]
    statuses = simulate(only: [], () => {
      tasks.map_index(3, at => it.pin(rivals[at].0, rivals[at].1).status())
    })

    expect statuses == [200, 200, 200]
    cut = json.decode<Cut>(it.engineer.get("{it.library}/cuts").json_at("items.0"))
    expect cut.is_pinned and it.unpin(cut.take_id, cut.position).status() == 204
    expect cuts_of(it)[0] == "ㄱ>ㅏ b.wav 0 0-900"
  })
}

// ## Order and pages

// Records a line, and accepts its first sounds in a recording that's named for the style.
fn record(it: Studio, line_id: Str, last_sound: Int, pitch: Str, mood: Str) {
  take_id = it.start_take(line_id, pitch, mood).text_at("id")
  expect it.review(take_id, accepting(0, last_sound, "{pitch}-{mood}")).status() == 200
}

test "a final's transitions come first, since _ comes before any letter" {
  with_studio(calm_a3, it => {
    record(it, it.add_line("한가"), 4, "A3", "calm")
    expect cuts_of(it).map(cut => cut.cut(' ').0) == ["_ㄴ>ㄱ", "ㄱ>ㅏ", "ㅎ>ㅏ", "ㅏ>_ㄴ"]
  })
}

// A library with the cuts ㄱ>ㅏ and ㅏ>ㅊ in each of four styles.
fn with_eight_cuts(scene: fn(Studio)) {
  with_studio(needs_of(["C5", "C4"], ["sad", "calm"]), it => {
    line = it.add_line("가치")
    for pitch in ["C4", "C5"] {
      for mood in ["calm", "sad"] { record(it, line, 2, pitch, mood) }
    }

    scene(it)
  })
}

fn both_cuts_of(recordings: [Str]) -> List<Text> {
  recordings.flat_map(name => ["ㄱ>ㅏ {name} 0 0-300", "ㅏ>ㅊ {name} 1 0-300"])
}

test "cuts go by pitch and then mood as the producer listed them, in pages of any size" {
  with_eight_cuts(it => {
    all = both_cuts_of(["C5-sad", "C5-calm", "C4-sad", "C4-calm"])
    for limit in 1..=9 {
      expect pages_of(it, "limit={limit}") == all.chunks(limit).map(page => copy page)
    }

    expect cuts_of(it, "limit=1&pitch=C4") == all[4..]
    expect cuts_of(it, "limit=1&mood=Calm&{searching("ㅏ>ㅊ")}") == [all[3], all[7]]
    expect pages_of(it, "pitch=D4") == [[]]
    for query in ["limit=0", "limit=201", "transition=na", "untimed=perhaps"] {
      expect it.producer.get("{it.library}/cuts?{query}").status() == 400
    }
  })
}

fn page_from(it: Studio, cursor: Str) -> List<Text> {
  page = it.producer.get("{it.library}/cuts?from={cursor}")
  json.decode<List<Cut>>(page.json_at("items")).map(cut => cut.summary())
}

test "needs that change between two pages make the list skip no cut" {
  with_eight_cuts(it => {
    // This has read C5 in sad, and the first cut of C5 in calm.
    cursor = it.producer.get("{it.library}/cuts?limit=3").text_at("next")
    set_needs(it, needs_of(["C5", "C4"], ["calm"]))
    expect page_from(it, cursor) == both_cuts_of(["C5-calm", "C4-calm"])[1..]
    set_needs(it, needs_of(["C5", "C4"], ["sad"]))
    expect page_from(it, cursor) == both_cuts_of(["C4-sad"])
    set_needs(it, needs_of(["C4", "C5"], ["calm", "sad"]))
    expect page_from(it, cursor) == both_cuts_of(["C4-calm", "C4-sad"]) + ["ㅏ>ㅊ C5-calm 1 0-300"]
  })
}

test "a cursor from anywhere else gets the first page" {
  with_eight_cuts(it => {
    second = it.with_another_library(needs_of(["C5"], ["sad"]))
    record(second, second.add_line("가치"), 2, "C5", "sad")
    for list in ["{second.library}/cuts", "{it.library}/index"] {
      expect page_from(it, it.producer.get("{list}?limit=1").text_at("next")) == cuts_of(it)
    }

    expect page_from(it, "%21") == cuts_of(it)
  })
}

test "a cursor fits in a URL, even after 255 of the longest moods" {
  moods = List.filled_by(256, number => "😢".repeat(37) + number.zero_pad(3))
  with_studio(needs_of(["C4"], moods.map(mood => mood[..])), it => {
    record(it, it.add_line("가치"), 2, "C4", moods[255])

    // a usual limit
    expect it.producer.get("{it.library}/cuts?limit=1").text_at("next").size < 8_000
    expect pages_of(it, "limit=1").size == 2
  })
}
