import time

fn day_in(time_zone: ZoneName, now: Str) -> Text {
  day = DailyLimit { demanding_takes: 1, time_zone }.day_of(
    time.parse(now) else panic("a bad time")
  )
  "{time.format(day.start)} to {time.format(day.end)}"
}

test day_in {
  "Asia/Seoul", "2027-03-01T14:59:59Z" => "2027-02-28T15:00:00.000Z to 2027-03-01T15:00:00.000Z"
  "Asia/Seoul", "2027-03-01T15:00:00Z" => "2027-03-01T15:00:00.000Z to 2027-03-02T15:00:00.000Z"
}

test "the day that the clocks go back has 25 hours" {
  expect day_in("America/New_York", "2027-11-07T12:00:00Z")
    == "2027-11-07T04:00:00.000Z to 2027-11-08T05:00:00.000Z"
}
