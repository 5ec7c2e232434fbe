import ./farms { FarmName, listed }

test "each figure that differs is described" {
  before = listed([(10, 20), (6, 0), (4, 60)])
  expect describe(before, before).is_empty()
  expect describe(before, listed([(8, 20), (8, 5)])) == [
    "A: area from 10 to 8 acres",
    "B: area from 6 to 8 acres",
    "B: travel from 0 to 5 min",
    "Remove C",
  ]
}

test "adding a farm isn't taken for moving the others" {
  all = listed([(10, 20), (6, 0), (4, 60)])
  expect describe(all[1..], all) == ["Add A, with 10 acres, 20 min from the outlet"]
  expect describe([all[0], all[2]], all) == ["Add B, with 6 acres, 0 min from A"]
}

test "a new order names only the stretch that has changed" {
  all = listed([(1, 0), (1, 0), (1, 0), (1, 0), (1, 0)])
  expect describe(all, [all[0], all[2], all[3], all[1], all[4]]) == ["New order: C → D → B"]
}

test "a headline has the first difference, cut short if it's long, and counts the rest" {
  before = listed([(10, 20), (6, 0)])
  expect headline(before, listed([(8, 20), (6, 0)])) == "A: area from 10 to 8 acres"
  expect headline(before, listed([(8, 20), (7, 5)])) == "A: area from 10 to 8 acres, and 2 more"

  many = listed(List.filled(60, (1, 0)))
  long = headline(many, many.reversed())
  expect long.starts_with("New order: ") and long.ends_with("…") and long.size <= 303
}

const urdu_names: List<FarmName> = ["احمد", "بشیر", "چوہدری", "داؤد", "فاطمہ", "نذیر"]

fn named_in_urdu() -> List<Farm> {
  List.filled_by(6, i => Farm { id: i, name: urdu_names[i], acres: 1, travel: 0 })
}

test "a new order reads the right way round when the names are in Urdu" {
  before = named_in_urdu()[..3]
  expect describe(before, before.reversed())
    == ["New order: {before[2].name}, then {before[1].name}, then {before[0].name}"]
}
