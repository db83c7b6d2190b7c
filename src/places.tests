import ./daily_limit { DailyLimit }
import ./pronunciation
import ./review { NewReview, Part, Timing }
import ./state { Line, opened, staffed }

fn part_at(start_ms: Size, end_ms: Size, first_sound: Size = 0, last_sound: Size = 1) -> Part {
  Part { verdict: :accepted, first_sound, last_sound, start_ms, end_ms }
}

fn timed_part(sounds: [(Int, Int)]) -> Part {
  timings = sounds.map(ms => Timing { start_ms: ms.0, end_ms: ms.1 })
  Part { ..part_at(0, 9_000, last_sound: sounds.size - 1), timings }
}

// Makes a take of 가가 for each list of parts, and returns the take and position chosen for ㄱ>ㅏ.
// The clock is set back before each take, which doesn't change which was started first.
fn chosen_from(reviews: [List<Part>]) -> (Text, Int) {
  var state = staffed()
  state.set_limit("performer", DailyLimit { demanding_takes: 9 })
  library = opened(state, "voice")
  state.add_line(library, "line", Line { text: "가가", pronunciation: pronunciation.parse("가가") })

  style = library.needs.styles()[0]
  for id, parts in reviews {
    state.start_take(library, "{id}", "line", style, Moment.epoch() + 24h - 1h * id)
    state.set_review(library, "{id}", NewReview { recording: "{id}.wav", parts })
  }

  chosen = choose(state, library, style)
  place = chosen.get(Transition { first: :g, second: :a }) else panic("each test has one")
  (place.take_id, place.clip.position)
}

test "a timed place comes before an untimed one, however clipped it is" {
  (clipped, short) = (timed_part([(0, 1), (1, 9_000)]), part_at(0, 1))
  expect chosen_from([[clipped], [short]]) == ("0", 0)
  expect chosen_from([[short], [clipped]]) == ("1", 0)
}

test "of timed places, the one whose shorter sound lasts longest is chosen" {
  even = timed_part([(0, 61), (61, 122)])
  lopsided = timed_part(each([(0, 60), (60, 900)], [(0, 840), (840, 900)]))
  expect chosen_from([[lopsided], [even]]) == ("1", 0)
  expect chosen_from([[even], [lopsided]]) == ("0", 0)
}

test "a gap before the boundary doesn't make the first sound longer" {
  expect chosen_from([[timed_part([(0, 50), (500, 900)])], [timed_part([(0, 60), (60, 120)])]])
    == ("1", 0)
}

test "of untimed places, the one in the shortest part is chosen, by time and not by sounds" {
  expect chosen_from([[part_at(0, 901)], [part_at(500, 1_400, last_sound: 3)]]) == ("1", 0)
  expect chosen_from([[part_at(0, 500), part_at(500, 999, first_sound: 2, last_sound: 3)]])
    == ("0", 2)
}

test "a tie goes to the take that was started first, and then to the lower position" {
  expect chosen_from([[part_at(900, 1_000, first_sound: 2, last_sound: 3)], [part_at(0, 100)]])
    == ("0", 2)
  expect chosen_from([[timed_part([(0, 60), (60, 200), (200, 900), (900, 960)])]]) == ("0", 0)
}
