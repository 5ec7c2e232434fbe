import ./helpers { listed }

test "a week can't be shared by no farms, or if travel leaves a farm less than a minute" {
  expect not can_share_week([])
  expect can_share_week(listed([(1, 10_000), (1, 78)]))
  expect not can_share_week(listed([(1, 10_000), (1, 79)]))
  expect not can_share_week(listed([(1, 10_000), (1, 10_000)]))
  expect not can_share_week(listed([(10_000, 100), (1, 0)]))
}

test "a farm can't be listed twice" {
  expect not can_share_week(listed([(1, 0)]) + listed([(2, 0)]))
}

test "a list that can't be used is explained" {
  expect problem([], []) == "List at least one farm."
  expect problem(listed([(1, 10_000), (1, 80)]), []) == "Travel time would take up the whole week."
  expect problem(listed([(10_000, 100), (1, 0)]), []) == "B would get less than a minute of water."

  var farms = listed([(1, 0), (2, 0)])
  expect problem(farms, []) is none
  farms[1].name = "a"
  expect problem(farms, []) == "Two farms are called a. Add something that tells them apart."
}
