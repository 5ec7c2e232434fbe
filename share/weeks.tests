import ./helpers { moment }

test "a week starts at 6 am on Monday, by the canal's clock" {
  expect "{monday_of(Zone.india.week_at(moment("2027-03-08T05:59:59+05:30")))}" == "2027-03-01"
  expect "{monday_of(Zone.india.week_at(moment("2027-03-08T06:00:00+05:30")))}" == "2027-03-08"
  expect "{monday_of(Zone.pakistan.week_at(moment("2027-03-08T05:59:59+05:00")))}" == "2027-03-01"
  expect "{monday_of(Zone.pakistan.week_at(moment("2027-03-08T06:00:00+05:00")))}" == "2027-03-08"
}

test "a change that's approved in a week's last day waits for another week" {
  in_time = Zone.india.week_after_notice(moment("2027-03-07T05:59:59+05:30"))
  too_late = Zone.india.week_after_notice(moment("2027-03-07T06:00:00+05:30"))
  expect "{monday_of(in_time)} {monday_of(too_late)}" == "2027-03-08 2027-03-15"
}

test "the clock that's shown is the canal's" (seconds: u32, zone: Zone) {
  local = Moment.from_seconds(seconds) + if zone is :india { 5h + 30m } else { 5h }
  expect wall_clock(zone.minute_at(Moment.from_seconds(seconds)))
    == (time.date(local), local.seconds() / 60 % minutes_in_day)
}

test "every date of a week leads to its Monday" (day: u16) {
  date = time.Date.from_day_number(day)
  expect monday_of(week_of(date)) == date.monday()
}

test "night is from 6 pm to 6 am" {
  expect night_between(0, 720) == 0
  expect night_between(719, 1441) == 720
  expect night_between(1000, 2200) == 440 + 40
  expect night_between(0, minutes_in_week) == 7 * 720
}
