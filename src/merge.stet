// Carries an application over to a schedule that was approved while it was open.
import ../share/farms { Farm, Farms, with_id }
import ./carried

// `wanted` and `latest` were both made from `base`. Gives `latest` with the same changes that
// `wanted` has, or none if the two clash or the result can't be used.
pub fn carry_over(base: [Farm], wanted: [Farm], latest: [Farm]) -> Farms? {
  claim if result is some(found) { carried.is_same_change(base, wanted, latest, found) }

  is_relisted = ids(wanted) != ids(base)
  if is_relisted and ids(latest) != ids(base) { return none }
  if base.any(was => clash(was, with_id(wanted, was.id), with_id(latest, was.id))) { return none }

  listed = if is_relisted { wanted } else { latest }
  merged = listed.map(farm => {
    was = with_id(base, farm.id) else return farm
    combine(was, with_id(wanted, farm.id) else was, with_id(latest, farm.id) else was)
  })

  prove ids(merged) == ids(listed)

  // Its names are all from one of the two lists, and were accepted with that.
  Farms.of(merged)
}

fn ids(listed: [Farm]) -> List<Int> { listed.map(farm => farm.id) }

// Two changes to one figure clash even if they're equal. If two buyers have each taken a seller
// from ten acres to eight, the seller doesn't have eight.
fn clash(was: Farm, wanted: Farm?, latest: Farm?) -> Bool {
  (some(ours), some(theirs)) = (wanted, latest) else return wanted != was and latest != was
  (ours.acres != was.acres and theirs.acres != was.acres)
    or (ours.travel != was.travel and theirs.travel != was.travel)
}

fn combine(was: Farm, wanted: Farm, latest: Farm) -> Farm {
  Farm {
    ..latest,
    acres: if wanted.acres != was.acres { wanted.acres } else { latest.acres },
    travel: if wanted.travel != was.travel { wanted.travel } else { latest.travel },
  }
}
