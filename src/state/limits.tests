import tasks
import time
import tzdata
import zone
import server/scenarios { kill, move_clock }
import ../sent_reviews { accepting, accepting_nothing }
import ../studio { Studio, calm_c4, hard_c5, log_in, with_studio }

// ## On the server

test "a rejected take still counts toward the limit" with scenarios {
  with_studio(hard_c5, it => {
    line = it.add_line("가치")
    it.set_limit(1)
    expect it.review(it.start_take(line, "C5").text_at("id"), accepting_nothing).status() == 200
    expect it.start_take(line, "C5").status() == 409
  })
}

test "demanding takes stop at the limit, even after a restart, and easy ones go on" with scenarios {
  with_studio(hard_c5, it => {
    line = it.add_line("가치")
    expect it.start_take(line, "C5").text_at("error") == "daily_limit_reached"

    it.set_limit(2)
    expect ["C4", "C5", "C5", "C5", "C4"].map(pitch => it.start_take(line, pitch).status())
      == [201, 201, 201, 409, 201]

    kill()
    scenarios.start([])
    expect it.start_take(line, "C5").status() == 409

    it.set_limit(1)  // This is below what they've already done.
    expect ["C5", "C4"].map(pitch => it.start_take(line, pitch).status()) == [409, 201]
  })
}

test "one limit covers all of a performer's libraries, and nobody else's" with scenarios {
  with_studio(hard_c5, it => {
    second = it.with_another_library(hard_c5)
    other = Studio("other", hard_c5)
    it.set_limit(1)
    other.set_limit(1)
    expect [it, second, other].map(each => each.start_take(each.add_line("가"), "C5").status())
      == [201, 409, 201]
  })
}

test "what a performer finds demanding counts, whatever the producer says" with scenarios {
  with_studio(calm_c4, it => {
    limit = `{"demanding_takes":1,"demanding":{"moods":["Calm"]}}`
    _ = it.performer.put("/performers/{it.performer_id}/limit", limit)
    line = it.add_line("가치")
    expect it.start_take(line, "C4").json_at("is_demanding") == "true"
    expect it.start_take(line, "C4").status() == 409
  })
}

test "a performer who lowers their limit keeps their marks and their zone" with scenarios {
  with_studio(calm_c4, it => {
    path = "/performers/{it.performer_id}/limit"
    limit = `{"demanding_takes":1,"time_zone":"America/New_York","demanding":{"moods":["calm"]}}`
    expect it.performer.put(path, limit).status() == 200

    it.set_limit(0)
    expect it.start_take(it.add_line("가치"), "C4").status() == 409
    expect it.performer.get(path).text_at("time_zone") == "America/New_York"
  })
}

test "a producer who adds a mood keeps the library's marks" with scenarios {
  with_studio(hard_c5, it => {
    needs = `{"pitches":["C5","C4"],"moods":["calm","sad"]}`
    expect it.producer.put("{it.library}/needs", needs).status() == 200

    line = it.add_line("가치")
    expect it.prompt().text_at("prompt.pitch") == "C4"
    expect it.start_take(line, "C5", "sad").status() == 409
  })
}

test "without the performer's role there are no demanding takes left, until it returns"
    with scenarios {
  with_studio(`{"pitches":["E5"],"moods":["calm"],"demanding":{"pitches":["E5"]}}`, it => {
    (soup, value, admin) = (it.add_line("궁물"), it.add_line("가치"), log_in("admin").client)
    it.set_limit(5)
    take_id = it.start_take(soup, "E5").text_at("id")

    it.set_performer_roles(admin, [])
    without = it.engineer.get("{it.library}/prompt")
    expect without.text_at("status") == "daily_limit_reached"
    expect without.int_at("demanding_takes_left") == 0
    refusal = it.start_take(value, "E5")
    expect refusal.status() == 409 and refusal.text_at("error") == "daily_limit_reached"
    expect it.review(take_id, accepting(0, 5)).status() == 200

    it.set_performer_roles(admin, ["performer"])
    restored = it.engineer.get("{it.library}/prompt")
    expect restored.text_at("prompt.line.text") == "가치"
    expect restored.int_at("demanding_takes_left") == 4
  })
}

test "without the performer's role their own marks still apply, and easy takes go on"
    with scenarios {
  with_studio(`{"pitches":["C4"],"moods":["angry","calm"]}`, it => {
    limit = `{"demanding_takes":5,"demanding":{"moods":["angry"]}}`
    expect it.performer.put("/performers/{it.performer_id}/limit", limit).status() == 200
    it.set_performer_roles(log_in("admin").client, ["producer", "engineer"])

    line = it.add_line("가치")
    expect it.prompt().text_at("prompt.mood") == "calm"
    expect ["angry", "calm"].map(mood => it.start_take(line, "C4", mood).status()) == [409, 201]
  })
}

// A scene begins just after 18:00 in Seoul, which is 04:00 in New York.
test "the count starts again at midnight in the performer's latest zone" with scenarios {
  with_studio(hard_c5, it => {
    line = it.add_line("가치")
    it.set_limit(1)
    expect it.start_take(line, "C5").status() == 201
    move_clock(5h + 50m)
    expect it.start_take(line, "C5").status() == 409
    move_clock(10m)
    expect it.start_take(line, "C5").status() == 201

    in_new_york = `{"demanding_takes":2,"time_zone":"America/New_York"}`
    _ = it.performer.put("/performers/{it.performer_id}/limit", in_new_york)
    move_clock(13h)
    expect it.start_take(line, "C5").status() == 409
    move_clock(1h)
    expect it.start_take(line, "C5").status() == 201
  })
}

test "takes that are started at once don't get past the limit" with scenarios {
  with_studio(hard_c5, it => {
    line = it.add_line("가치")
    it.set_limit(2)
    statuses = simulate(only: [], () => tasks.map_index(4, _ => it.start_take(line, "C5").status()))
    expect statuses.sorted() == [201, 201, 409, 409]
  })
}

// ## The rules

test "demanding takes stop at the performer's limit" {
  expect may_add(after_one_take(limit: 2), [demanding_take()])
  expect not may_add(after_one_take(limit: 2), [demanding_take(), demanding_take()])
  expect not may_add(after_one_take(limit: 1), [demanding_take()])
}

test "a demanding take can't be filed where it isn't counted" {
  misfiled = each(
    Take { ..demanding_take(), is_demanding: false },
    Take { ..demanding_take(), performer_id: "stranger" },
    Take { ..demanding_take(), started_at: Moment.epoch() + 48h },
  )
  expect not may_add(after_one_take(limit: 2), [misfiled])
}

test "a take can't be filed under a library that doesn't exist" {
  attempt = demanding_take()
  expect who_may(after_one_take(limit: 2), state => state.takes.insert(("nowhere", "1"), attempt))
    .is_empty()
}

test "a demanding take's performer can change their limit" {
  attempt = demanding_take()
  var before = after_one_take(limit: 2)
  before.set_roles("performer", each([], [:producer, :engineer]))
  expect who_may(before, state => state.takes.insert(("voice", "1"), attempt)).is_empty()
}

// ## The day's count
// The rule on the limit shares this with the routes, so it's compared with a plain scan.

type Voice = ann | anna | bo
type Home = Int where 0 <= it <= 2

const zones: List<Text> = ["Asia/Seoul", "America/New_York", "Asia/Kathmandu"]

// Within a millisecond of a midnight, around the day that New York's clocks go back.
type NearMidnight = Int where -1 <= it <= 1
data Instant { home: Home, days: NearMidnight, ms: NearMidnight }

fn zone_of(home: Home) -> zone.Zone { tzdata.load(zones[home]) else panic("it's a zone") }

fn Instant.moment(self) -> Moment {
  zone_of(@home).start_of_day(time.Date { year: 2027, month: 11, day: 7 + @days }) + 1ms * @ms
}

data Started { voice: Voice, in_second_library: Bool, is_demanding: Bool, at: Instant }

test "the count is of the performer's demanding takes on today's date" (
  takes: [Started; 20],
  home: Home,
  asked: Instant,
) {
  var state = State {}
  for id, made in takes {
    state.takes.insert(("{made.voice} {made.in_second_library}", "{id}"), Take {
      ..demanding_take(),
      performer_id: made.voice.name,
      is_demanding: made.is_demanding,
      started_at: made.at.moment(),
    })
  }

  local = zone_of(home)
  today = local.to_local(asked.moment()).date
  counted =
    takes.filter(made => made.is_demanding and local.to_local(made.at.moment()).date == today)
  for voice in Voice.all {
    state.set_limit(voice.name, DailyLimit { demanding_takes: 1, time_zone: zones[home] })
    expect state.allowance_of(voice.name, asked.moment()).used
      == counted.count(made => made.voice == voice)
  }
}
