import ./helpers { farms_with }

fn spans(figures: [(Int, Int)]) -> List<(Int, Int)> {
  turns_of(farms_with(figures)).map(turn => (turn.start, turn.end))
}

test "travel comes out of the week before it's shared by area" {
  // That leaves 10,000 minutes for 20 acres.
  expect spans([(10, 20), (6, 0), (4, 60)]) == [(20, 5020), (5020, 8020), (8080, 10_080)]
  expect spans([(3, 0)]) == [(0, 10_080)]
}

test "a spare minute goes to the farm that lost most by rounding, or else to the first" {
  // The exact shares are 1,439.86, 2,879.71 and 5,759.43 minutes.
  expect spans([(1, 1), (2, 0), (4, 0)]) == [(1, 1441), (1441, 4321), (4321, 10_080)]
  expect spans([(5, 1), (5, 0)]) == [(1, 5041), (5041, 10_080)]
}

type FewAcres = Int where 1 <= it <= 40

test "a larger farm never has a shorter turn" (figures: [(FewAcres, u8); 6]) {
  turns = turns_of(farms_with(figures.map(((acres, travel)) => (Int(acres), Int(travel)))))
  for turn in turns {
    expect turns.all(
      other => other.farm.acres <= turn.farm.acres or other.minutes() >= turn.minutes()
    )
  }
}
