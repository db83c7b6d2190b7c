import time

fn day_in(time_zone: ZoneName, now: Str) -> Text {
  day = DailyLimit { demanding_takes: 1, time_zone }.day_of(
    time.parse(now) else panic("a bad time")
  )
  "{time.format(day.start)} to {time.format(day.end)}"
}

test day_in {
  "Asia/Seoul", "2027-03-01T14:59:59Z" => "2027-02-28T15:00:00.000Z to 2027-03-01T15:00:00.000Z"
  "Asia/Seoul", "2027-03-01T15:00:00Z" => "2027-03-01T15:00:00.000Z to 2027-03-02T15:00:00.000Z"
}

test "the day that the clocks go back has 25 hours" {
  expect day_in("America/New_York", "2027-11-07T12:00:00Z")
    == "2027-11-07T04:00:00.000Z to 2027-11-08T05:00:00.000Z"
}

// A take that fell outside its own day would never be counted. These zones skip or repeat midnight,
// change by half an hour, or are the furthest from UTC.
test "every instant is in its own day, and days have no gaps between them" {
  limit = DailyLimit {
    demanding_takes: 1,
    time_zone: each(
      "America/Havana",
      "America/Santiago",
      "Africa/Cairo",
      "America/Nuuk",
      "Australia/Lord_Howe",
      "Pacific/Kiritimati",
      "Etc/GMT+12",
    ),
  }

  var day = limit.day_of(time.parse("{each(2027, 2400)}-01-01T00:00:00Z") else panic("a bad time"))
  for _ in 0..366 {
    for now in [day.start, day.start + 1h, day.end - 1h, day.end - 1ms] {
      expect limit.day_of(now) == day
    }

    next = limit.day_of(day.end)
    expect next.start == day.end
    day = next
  }
}
