// How figures and times are written, on the page and in mail. Times are always by the canal's
// clock, wherever the reader is.
import time
import ./farms { minutes_in_week }
import ./harm { Effect }
import ./turns { Turn }
import ./weeks { Zone, minutes_in_day }

pub const weekdays: [Str; 7] = ["Mon", "Tue", "Wed", "Thu", "Fri", "Sat", "Sun"]

// Why someone who has an officer's role can't use it.
pub const only_a_farmer = "While you have a farm, you have only a farmer's powers. You can act as an officer once another officer has unlinked it."

// As in "8 h 5 min".
pub fn length(minutes: Int) -> Text {
  match (minutes / 60, minutes % 60) {
    (0, rest) => "{rest} min"
    (hours, 0) => "{hours} h"
    (hours, rest) => "{hours} h {rest} min"
  }
}

// As in "2 days 5 h", since the minutes don't matter when there's over a day to go.
pub fn time_to_go(minutes: Int) -> Text {
  (days, hours) = (minutes / minutes_in_day, minutes % minutes_in_day / 60)
  if days == 0 { return length(minutes) }
  "{days} {if days == 1 { "day" } else { "days" }}{if hours > 0 { " {hours} h" } else { "" }}"
}

// As in "+20 min" or "−1 h".
pub fn difference(minutes: Int) -> Text {
  if minutes == 0 { return "No change" }
  "{if minutes > 0 { "+" } else { "−" }}{length(minutes.abs())}"
}

// As in "12.5", for an area in hundredths of an acre.
pub fn acres(area: Int) -> Text {
  match (area / 100, area % 100) {
    (whole, 0) => "{whole}"
    (whole, rest) if rest % 10 == 0 => "{whole}.{rest / 10}"
    (whole, rest) => "{whole}.{rest.zero_pad(2)}"
  }
}

// As in "Mon 8 Mar".
pub fn day(date: time.Date) -> Text {
  "{weekdays[date.weekday() - 1]} {date.day} {time.month_names[date.month - 1].first_bytes(3)}"
}

// As in "Mon 8 Mar 2027".
pub fn week_start(week: Int) -> Text {
  monday = weeks.monday_of(week)
  "{day(monday)} {monday.year}"
}

// As in "6:05 pm".
fn clock(since_midnight: Int) -> Text {
  (hour, minute) = (since_midnight / 60, since_midnight % 60)
  "{(hour + 11) % 12 + 1}:{minute.zero_pad(2)} {if hour < 12 { "am" } else { "pm" }}"
}

// As in "Tue 2:30 am", for a minute of any week.
pub fn weekly_time(minute: Int) -> Text {
  (date, since_midnight) = weeks.wall_clock(minute)
  "{weekdays[date.weekday() - 1]} {clock(since_midnight)}"
}

// As in "Mon 6:20 am to Tue 2:30 am".
pub fn span(turn: Turn) -> Text { "{weekly_time(turn.start)} to {weekly_time(turn.end)}" }

// As in "2 h at night".
pub fn night_part(turn: Turn) -> Text {
  if turn.night() == 0 { return "all by day" }
  if turn.night() == turn.minutes() { "all at night" } else { "{length(turn.night())} at night" }
}

// Says how a change hurts a farm, if it does.
pub fn how_hurt(effect: Effect) -> Text? {
  if not effect.is_hurt { return none }
  if effect.after is none { return "It is taken off the canal, and has no turn." }
  (lost, night) = (-effect.minutes_gained(), effect.night_gained())
  if night <= 0 { return "It loses {length(lost)} a week." }
  if lost <= 0 { return "It has {length(night)} more at night." }
  "It loses {length(lost)} a week, and has {length(night)} more at night."
}

// For an old turn that starts in `week`. `new_week` is when the new one does, if it's approved.
pub fn old_turn_to_come(week: Int, new_week: Int?) -> Text {
  note =
    "That old turn doesn't start until {week_start(week)}, since it's from an earlier approval."
  if new_week == week { "{note} The new turn takes its place from that same day." } else { note }
}

// As in "Tue 9 Mar, 2:30 am".
pub fn dated_time(week: Int, minute: Int) -> Text {
  (date, since_midnight) = weeks.wall_clock(week * minutes_in_week + minute)
  "{day(date)}, {clock(since_midnight)}"
}

pub fn instant(zone: Zone, at: Moment) -> Text { dated_time(0, zone.minute_at(at)) }

// As in "Tue 9 Mar 2027, 2:30 am", for a paper that's kept.
pub fn instant_in_full(zone: Zone, at: Moment) -> Text {
  (date, since_midnight) = weeks.wall_clock(zone.minute_at(at))
  "{day(date)} {date.year}, {clock(since_midnight)}"
}
