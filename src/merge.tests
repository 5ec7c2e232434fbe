import ../share/changes
import ../share/farms { Acres }
import ../share/helpers { listed, three }

test "changes to different figures are both kept" {
  merged =
    carry_over(three(), listed([(10, 20), (6, 0), (9, 60)]), listed([(8, 20), (6, 0), (4, 5)]))
  expect merged == Farms.of(listed([(8, 20), (6, 0), (9, 5)]))
}

test "changes to the same figure clash, even if they're equal" {
  same_area = listed([(8, 20), (6, 0), (4, 60)])
  expect carry_over(three(), same_area, same_area) is none
  same_travel = listed([(10, 25), (6, 0), (4, 60)])
  expect carry_over(three(), same_travel, same_travel) is none
}

test "a farm can't be both changed and removed, and two new lists clash" {
  (changed, removed) = (listed([(10, 20), (6, 0), (9, 60)]), listed([(10, 20), (6, 0)]))
  expect carry_over(three(), changed, removed) is none
  expect carry_over(three(), removed, changed) is none
  expect carry_over(three(), three().reversed(), removed) is none
}

test "changes that together take up the week clash" {
  expect carry_over(
    three(),
    listed([(10, 6000), (6, 0), (4, 60)]),
    listed([(10, 20), (6, 6000), (4, 60)]),
  ) is none
}

type Place = Int where 0 <= it < 6
type Step = area(Place) | travel(Place) | swap(Place, Place) | remove(Place) | add(Place)

fn after_steps(steps: [Step], new_id: Int) -> List<Farm> {
  var list = listed(List.filled(8, (5, 10)))
  for i, step in steps {
    match step {
      :area(at) => list[at].acres = Acres.units(100 * new_id)
      :travel(at) => list[at].travel = new_id
      :swap(one, other) => list.swap(one, other)
      :remove(at) => _ = list.remove(at)
      :add(at) =>
        list.insert(at, Farm { id: new_id + i, name: "New {new_id + i}", acres: 1, travel: 1 })
    }
  }

  list
}

test "a carried application still asks for just what it did" (ours: [Step; 2], theirs: [Step; 2]) {
  (base, wanted, latest) = (after_steps([], 0), after_steps(ours, 20), after_steps(theirs, 30))
  merged = carry_over(base, wanted, latest) else return
  expect changes.describe(latest, merged).sorted() == changes.describe(base, wanted).sorted()
}

test "an application is overtaken just when the two changes touch the same thing" (
  ours: Step,
  theirs: Step,
) {
  (base, wanted, latest) = (after_steps([], 0), after_steps([ours], 20), after_steps([theirs], 30))
  are_apart = match (ours, theirs) {
    (:area(one), :area(other)) | (:travel(one), :travel(other)) => one != other
    (:area(one) | :travel(one), :remove(other)) | (:remove(one), :area(other) | :travel(other)) =>
      one != other
    (:area(_) | :travel(_), _) | (_, :area(_) | :travel(_)) => true
    else => wanted == base or latest == base
  }

  expect (carry_over(base, wanted, latest) is not none) == are_apart
}
