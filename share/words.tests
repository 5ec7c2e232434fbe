import ./weeks { moment }

expect [0, 59, 60, 1565].map(length) == ["0 min", "59 min", "1 h", "26 h 5 min"]
expect [1439, 1440, 3030].map(time_to_go) == ["23 h 59 min", "1 day", "2 days 2 h"]
expect [0, 1, -61].map(difference) == ["No change", "+1 min", "−1 h 1 min"]
expect [1200, 1250, 1205, 1].map(acres) == ["12", "12.5", "12.05", "0.01"]

test "the weekday changes at midnight, and not at the start of the canal's day" {
  expect [0, 360, 1079, 1080, 10_080].map(weekly_time)
    == ["Mon 6:00 am", "Mon 12:00 pm", "Mon 11:59 pm", "Tue 12:00 am", "Mon 6:00 am"]
}

test "an instant is written by the canal's clock" {
  expect instant(:india, moment("2027-02-28T18:30:00Z")) == "Mon 1 Mar, 12:00 am"
  expect instant(:pakistan, moment("2027-02-28T18:30:00Z")) == "Sun 28 Feb, 11:30 pm"
}
