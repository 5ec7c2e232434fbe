import ./helpers { farms_with, moment }

expect [0, 59, 60, 1565].map(length) == ["0 min", "59 min", "1 h", "26 h 5 min"]
expect [1439, 1440, 3030].map(time_to_go) == ["23 h 59 min", "1 day", "2 days 2 h"]
expect [0, 1, -61].map(difference) == ["No change", "+1 min", "−1 h 1 min"]
expect [1200, 1250, 1205, 1].map(acres) == ["12", "12.5", "12.05", "0.01"]

test "the weekday changes at midnight, and not at the start of the canal's day" {
  expect [0, 360, 1079, 1080, 10_080].map(weekly_time)
    == ["Mon 6:00 am", "Mon 12:00 pm", "Mon 11:59 pm", "Tue 12:00 am", "Mon 6:00 am"]
}

test "an instant is written by the canal's clock" {
  expect instant(:india, moment("2027-02-28T18:30:00Z")) == "Mon 1 Mar, 12:00 am"
  expect instant(:pakistan, moment("2027-02-28T18:30:00Z")) == "Sun 28 Feb, 11:30 pm"
}

test "a farmer is told each way that a change hurts them" {
  before = farms_with([(10, 20), (6, 0), (4, 60)])
  said = harm.effects(before, farms_with([(10, 20), (6, 0), (9, 60)])).map(how_hurt)
  expect said[1..] == [some("It loses 10 h a week."), some("It has 14 h 40 min more at night.")]

  // The first farm's turn moves 700 minutes later, and the two share those minutes' loss.
  moved = harm.effects(farms_with([(1, 0), (13, 0)]), farms_with([(1, 700), (13, 0)]))
  expect how_hurt(moved[0]) == "It loses 50 min a week, and has 10 h 50 min more at night."

  removed = harm.effects(before, farms_with([(10, 20), (6, 0)]))
  expect how_hurt(removed[2]) == "It is taken off the canal, and has no turn."
  expect how_hurt(harm.effects(before, before)[0]) is none
}
