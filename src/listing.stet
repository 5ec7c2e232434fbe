// Takes in a list of farms that a browser has sent.
import calls
import ../share/farms { Farm, Farms }
import ./farm_ids { are_known_or_new, are_up_to }
import ./state { State }

// Refuses a list that can't be used. Each farm that isn't `known` gets an id that no farm has ever
// had, so that it can't inherit another's farmer or answers.
pub fn accept(edit db: State, entered: [Farm], known: [Farm]) -> Farms {
  claim identical(db, State { ..old db, last_farm_id: db.last_farm_id })
    and db.last_farm_id >= old db.last_farm_id
  claim if succeeds { are_known_or_new(result, known, old db.last_farm_id) }
  claim if succeeds and are_up_to(known, old db.last_farm_id) { are_up_to(result, db.last_farm_id) }

  if farms.problem(entered, known) is some(problem) { fail calls.invalid(problem) }

  var numbered = List<Farm>()
  for farm in entered {
    if farms.with_id(known, farm.id) is some(was) {
      if farm.name != was.name { fail calls.invalid("{was.name} can't be renamed.") }
      numbered.push(farm)
    } else {
      db.last_farm_id += 1
      numbered.push(Farm { ..farm, id: db.last_farm_id })
    }
  }

  Farms.of(numbered) else panic("new ids don't make a list unusable")
}
