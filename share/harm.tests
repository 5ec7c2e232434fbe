import ./helpers { farms_with, listed }

test "more land for one farm takes time from the rest, and gives it more of the night" {
  (before, after) =
    (farms_with([(10, 20), (6, 0), (4, 60)]), farms_with([(10, 20), (6, 0), (9, 60)]))

  // Their night minutes go from 2,160, 1,540 and 1,280 to 1,860, 1,020 and 2,160.
  gains = effects(before, after).map(it => (it.minutes_gained(), it.night_gained()))
  expect gains == [(-1000, -300), (-600, -520), (1600, 880)]
  expect hurt_farms(before, after) == [1, 2, 3]
}

test "a farm that's moved into the night is hurt, though its turn is as long" {
  // Fourteen equal farms have a day or a night each.
  all = listed(List.filled(14, (1, 0)))
  var swapped = copy all
  swapped.swap(0, 1)
  expect hurt_farms(Farms.of(all) else panic("valid"), Farms.of(swapped) else panic("valid")) == [1]
}

test "one minute is enough to hurt, and no change hurts nobody" {
  before = farms_with([(1, 0), (1, 0)])
  expect hurt_farms(before, before).is_empty()

  // The odd minute goes to the first farm, so only the second loses one.
  expect hurt_farms(before, farms_with([(1, 0), (1, 1)])) == [2]
}

test "a farm that's removed is hurt, and one that's added isn't" {
  (two, three) = (farms_with([(1, 0), (1, 0)]), farms_with([(1, 0), (1, 0), (1, 0)]))
  expect hurt_farms(three, two).has(3) and not hurt_farms(two, three).has(3)
  expect effects(three, two).map(it => (it.farm.id, it.after is none))
    == [(1, false), (2, false), (3, true)]
}
