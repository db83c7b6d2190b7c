// Every route takes the spellings of one mood as one.
import json
import server/scenarios
import ./sent_reviews { accepting }
import ./studio { calm_a3, needs_of, new_library, with_studio }

with scenarios

fn marking(moods: [Str]) -> Text {
  json.object()
    .put("demanding_takes", 0)
    .object("demanding", json.object().put("moods", moods))
    .finish()
}

test "a marked mood is protected, however the library, the take or the hold spells it" {
  with_studio(needs_of(["A3"], ["\u{feff}화남", "süß"]), it => {
    line = it.add_line("가치")
    limit = it.performer.put("/performers/{it.performer_id}/limit", marking(["화남", "SÜSS"]))
    expect it.prompt().text_at("status") == "daily_limit_reached"
    expect limit.json_at("unmatched_moods") == "[]"

    for mood in ["화남", "\u{feff}화남", "화\u{200b}남", "süß", "SÜSS", "SÜẞ", "süss"] {
      refusal = it.start_take(line, "A3", mood)
      expect refusal.status() == 409 and refusal.text_at("error") == "daily_limit_reached"
      held = it.performer.get("{it.library}/prompt?mood={mood.percent_encode()}")
      expect held.text_at("status") == "daily_limit_reached"
    }
  })
}

test "needs can't list one mood in two spellings" {
  with_studio(calm_a3, it => {
    for moods in [["süß", "SÜSS"], ["화남", "\u{feff}화남"]] {
      for refusal in [
        it.producer.put("{it.library}/needs", needs_of(["A3"], moods)),
        new_library(it.producer, it.performer_id, needs_of(["A3"], moods)),
      ] {
        expect refusal.status() == 400 and refusal.text_at("error") == "bad_needs"
      }
    }
  })
}

test "a mood with nothing visible is refused wherever it's sent" {
  with_studio(calm_a3, it => {
    line = it.add_line("가치")
    take_id = it.start_take(line, "A3").text_at("id")
    for mood in ["\u{200b}", "\u{feff} \u{3164}"] {
      expect it.review(take_id, accepting(0, 1).heard_as(mood)).status() == 400
      expect it.start_take(line, "A3", mood).status() == 400
      expect it.producer.put("{it.library}/needs", needs_of(["A3"], [mood])).status() == 400
      expect new_library(it.producer, it.performer_id, needs_of(["A3"], [mood])).status() == 400
      expect it.performer.put("/performers/{it.performer_id}/limit", marking([mood])).status()
        == 400
      for list in ["prompt", "index", "cuts"] {
        expect it.producer.get("{it.library}/{list}?mood={mood.percent_encode()}").status() == 400
      }
    }
  })
}
