// A performer's own limit on demanding takes, which covers all of their libraries together.
import tzdata
import ./styles { Demanding, Needs, Style }

pub type ZoneName = Text
  where tzdata.load(it) is not none, "must be a time zone, such as Asia/Seoul"

// `demanding` is what this performer finds hard, besides what each library's producer has marked.
pub data DailyLimit {
  demanding_takes: Size,
  time_zone: ZoneName = "Asia/Seoul",
  demanding: Demanding = Demanding {},
}

// Until a performer has chosen a limit, nothing demanding is asked of them.
pub fn DailyLimit.unset() -> DailyLimit { DailyLimit { demanding_takes: 0 } }

// From one midnight up to the next.
pub data Day { start: Moment, end: Moment }

pub fn DailyLimit.day_of(self, now: Moment) -> Day {
  // It runs from the first instant of today's date in their zone, to the first of a later date.
  claim if tzdata.load(@time_zone) is some(home) and 0 < home.to_local(now).date.year < 9_998 {
    today = home.to_local(now).date
    result.start <= now
      and not home.to_local(result.start).date.is_before(today)
      and today.is_before(home.to_local(result.end).date)
      and every moment: Moment {
        shown = home.to_local(moment).date
        (moment >= result.start or shown.is_before(today))
          and (moment >= result.end or not today.is_before(shown))
      }
  }

  zone = tzdata.load(@time_zone) else panic("a ZoneName is the name of a zone")
  date = zone.to_local(now).date
  next_date = date.plus_days(1) else panic("the clock is before the year 10000")
  Day { start: zone.start_of_day(date), end: zone.start_of_day(next_date) }
}

// The limit that's in force for a performer, and how many demanding takes they've started today.
pub data Allowance { limit: DailyLimit, used: Size }

pub fn Allowance.is_demanding(self, needs: Needs, style: Style) -> Bool {
  claim result == any marks in [needs.demanding, @limit.demanding] {
    marks.pitches.has(style.pitch) or marks.moods.has(style.mood)
  }

  needs.demanding.covers(style) or @limit.demanding.covers(style)
}

// They may have lowered their limit to less than they've used.
pub fn Allowance.left(self) -> Size {
  claim if @used < @limit.demanding_takes {
    @used + result == @limit.demanding_takes
  } else {
    result == 0
  }

  max(@limit.demanding_takes - @used, 0)
}

pub fn Allowance.permits(self, needs: Needs, style: Style) -> Bool {
  claim result
    == (@used < @limit.demanding_takes or every marks in [needs.demanding, @limit.demanding] {
      not marks.pitches.has(style.pitch) and not marks.moods.has(style.mood)
    })

  @left() > 0 or not @is_demanding(needs, style)
}
