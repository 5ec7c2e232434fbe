import ./farms { FarmName }
import ./helpers { listed }

test "each figure that differs is described" {
  before = listed([(10, 20), (6, 0), (4, 60)])
  expect describe(before, before).is_empty()
  expect describe(before, listed([(8, 20), (8, 5)])) == [
    "A: area from 10 to 8 acres",
    "B: area from 6 to 8 acres",
    "B: travel from 0 to 5 min",
    "Remove C",
  ]
}

test "adding a farm isn't taken for moving the others" {
  all = listed([(10, 20), (6, 0), (4, 60)])
  expect describe(all[1..], all) == ["Add A, with 10 acres, 20 min from the outlet"]
  expect describe([all[0], all[2]], all) == ["Add B, with 6 acres, 0 min from A"]
}

test "a new order names only the stretch that has changed" {
  all = listed([(1, 0), (1, 0), (1, 0), (1, 0), (1, 0)])
  expect describe(all, [all[0], all[2], all[3], all[1], all[4]]) == ["New order: C, then D, then B"]
}

test "after an addition or a move, each old farm that follows a different one is to be checked" {
  all = listed([(1, 10), (1, 10), (1, 10), (1, 10)])
  (a, b, c, d) = (all[0], all[1], all[2], all[3])
  expect to_check(all, all).is_empty() and to_check([a, b], all).is_empty()
  expect to_check([a, c, d], all) == ["C now follows B"]
  expect to_check([b, c], all) == ["B now follows A"]
  expect to_check(all, [b, a, c, d])
    == ["B now follows the outlet", "A now follows B", "C now follows A"]
}

test "after a removal, a farm is to be checked only if the minutes before it have gone missing" {
  all = listed([(1, 10), (1, 0), (1, 10), (1, 10)])
  (a, b, c, d) = (all[0], all[1], all[2], all[3])
  expect to_check(all, [a, b, Farm { ..d, travel: 20 }]).is_empty()
  expect to_check(all, [a, c, d]).is_empty() and to_check(all, [a]).is_empty()
  expect to_check(all, [a, b, d]) == ["D now follows B"]
  expect to_check(all, [c, d]) == ["C now follows the outlet"]
}

test "a headline has the first difference, cut short if it's long, and counts the rest" {
  before = listed([(10, 20), (6, 0)])
  expect headline(before, listed([(8, 20), (6, 0)])) == "A: area from 10 to 8 acres"
  expect headline(before, listed([(8, 20), (7, 5)])) == "A: area from 10 to 8 acres, and 2 more"

  many = listed(List.filled(60, (1, 0)))
  long = headline(many, many.reversed())
  expect long.starts_with("New order: ") and long.ends_with("…") and long.size <= 303
}

const urdu_names: List<FarmName> = ["احمد", "بشیر", "چوہدری", "داؤد", "فاطمہ", "نذیر"]

fn named_in_urdu() -> List<Farm> {
  List.filled_by(6, i => Farm { id: i, name: urdu_names[i], acres: 1, travel: 0 })
}

test "a new order reads the right way round when the names are in Urdu" {
  before = named_in_urdu()[..3]
  expect describe(before, before.reversed())
    == ["New order: {before[2].name}, then {before[1].name}, then {before[0].name}"]
}

// A right-to-left run takes in any spaces, signs and digits that lie between two of its letters,
// and digits that follow it, and shows them in reverse. Only a Latin letter ends it.
fn keeps_its_order(line: Str) -> Bool {
  var in_run = false, has_gap = false
  for char in line.chars {
    is_urdu = char is '\u{600}'..='\u{6ff}'
    if in_run and (char.is_digit() or (is_urdu and has_gap)) { return false }
    if char is 'a'..='z' | 'A'..='Z' { in_run = false }
    if is_urdu { in_run = true }
    has_gap = not is_urdu
  }

  true
}

type Place = Int where 0 <= it < 6

// Each pick is a farm, and whether its figures are changed.
fn picked(picks: [(Place, Bool)]) -> List<Farm> {
  var farms = List<Farm>()
  for (place, is_changed) in picks {
    farm = named_in_urdu()[place]
    if with_id(farms, farm.id) is not none { continue }
    farms.push(if is_changed { Farm { ..farm, acres: 2, travel: 5 } } else { farm })
  }

  farms
}

test "any change to farms with Urdu names is shown in the order that it's written" (
  old_picks: [(Place, Bool); 6],
  new_picks: [(Place, Bool); 6],
) {
  (before, after) = (picked(old_picks), picked(new_picks))
  expect describe(before, after).all(line => keeps_its_order(line))
  expect to_check(before, after).all(line => keeps_its_order(line))
  expect keeps_its_order(headline(before, after))
}
