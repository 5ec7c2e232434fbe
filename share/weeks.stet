// The canal's calendar. A week runs from 6 am on Monday, and is known by its number since 1970.
import time
import ./farms { minutes_in_week }

// Neither side of the Punjab moves its clocks, so every week is the same length.
pub table Zone | title: Str | minutes_ahead_of_utc: Int {
  india        | "India"    | 330
  pakistan     | "Pakistan" | 300
}

pub const minutes_in_day = 1_440

// The canal's day starts at 6 am, and its second half is night.
pub const dawn = 360
pub const minutes_of_daylight = 720

// 5 January 1970 was the first Monday.
const first_monday = 4

// Week 0 starts this many minutes into 1970, in UTC.
fn Zone.origin(self) -> Int { first_monday * minutes_in_day + dawn - @minutes_ahead_of_utc }

// When a week begins, in seconds since 1970. The claims go by this, so it uses none of the code's
// constants: week 0 began at 6 am on 5 January, which was 00:30 UTC in India and 01:00 in Pakistan.
pub spec fn Zone.start_of(self, week: Int) -> Int {
  past_midnight = match self {
    :india => 30 * 60
    :pakistan => 60 * 60
  }

  (4 + 7 * week) * 24 * 60 * 60 + past_midnight
}

// The minutes since week 0 began.
pub fn Zone.minute_at(self, at: Moment) -> Int {
  claim result * 60 <= at.seconds() - @start_of(0) < (result + 1) * 60

  at.seconds().floor_div(60) - @origin()
}

pub fn Zone.week_at(self, at: Moment) -> Int {
  claim @start_of(result) <= at.seconds() < @start_of(result + 1)

  @minute_at(at).floor_div(minutes_in_week)
}

// The first week that gives the farmers a day's notice of a change that's approved at this time.
pub fn Zone.week_after_notice(self, at: Moment) -> Int {
  // It's the first week that's more than a day away, so never one that has begun.
  claim @start_of(result - 1) <= at.seconds() + 24 * 60 * 60 < @start_of(result)
  claim result > @week_at(at)

  (@minute_at(at) + minutes_in_day).floor_div(minutes_in_week) + 1
}

pub fn monday_of(week: Int) -> time.Date { time.Date.from_day_number(first_monday + week * 7) }

// The week that begins on this date's Monday.
pub fn week_of(date: time.Date) -> Int {
  claim 4 + 7 * result == date.day_number() - (date.weekday() - 1)

  (date.day_number() - first_monday).floor_div(7)
}

// What the calendar and the clock show at a minute since week 0 began.
pub fn wall_clock(minute: Int) -> (time.Date, Int) {
  since_midnight = minute + dawn
  day = first_monday + since_midnight.floor_div(minutes_in_day)
  (time.Date.from_day_number(day), since_midnight.floor_mod(minutes_in_day))
}

// How many of the minutes from `start` up to `end` are at night.
pub fn night_between(start: Int, end: Int) -> Int { night_before(end) - night_before(start) }

fn night_before(minute: Int) -> Int {
  whole_nights = minute.floor_div(minutes_in_day) * (minutes_in_day - minutes_of_daylight)
  whole_nights + max(0, minute.floor_mod(minutes_in_day) - minutes_of_daylight)
}

// A minute adds to a turn's night hours just when the clock shows from 6 pm up to 6 am.
pub proof fn night_is_counted_by_the_clock(start: u16, end: u16) {
  spec hour = (6 + Int(end) / 60) % 24
  spec added = if hour >= 18 or hour < 6 { 1 } else { 0 }
  claim night_between(start, start) == 0
  claim night_between(start, Int(end) + 1) == night_between(start, end) + added
}
