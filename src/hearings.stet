// Who is asked about an application, and what they've answered. Callers check who may do what.
import server/backend { Tx }
import ../share/farms { Farm }
import ../share/harm
import ./rows { Answer, Hearing, Stance }
import ./state { State }

pub fn hurt_farms(db: State, hearing: Hearing) -> List<Farm> {
  before = db.farms_of(hearing.schedule)
  hurt = harm.hurt_farms(before, hearing.farms)
  before.filter(farm => hurt.has(farm.id))
}

pub fn stance_of(db: State, number: Int, hearing: Hearing, farm_id: Int) -> Stance? {
  db.answers.get((number, hearing.schedule, farm_id))?.stance
}

// Returns the answer's position in the application's history.
pub fn add_answer(
  edit db: State,
  tx: Tx,
  number: Int,
  schedule: Int,
  farm: Farm,
  stance: Stance,
) -> Int {
  db.answers.put((number, schedule, farm.id), Answer { user_id: tx.user_id, stance })
  db.record(tx, number, :answered(farm.name, stance))
}

// For a farm that's changing hands, since the wrong person may have been answering for it.
pub fn set_answers_aside(edit db: State, tx: Tx, farm_id: Int, farm_name: Str) {
  for (number, application) in db.open_applications() {
    key = (number, application.hearing.schedule, farm_id)
    if not db.answers.has(key) { continue }
    db.answers.remove(key)
    db.record(tx, number, :set_aside(farm_name))
  }
}

// Gives the ids of the farms that an approval still has to wait for.
pub fn awaited(db: State, number: Int, hearing: Hearing, now: Moment) -> List<Int> {
  hurt = harm.hurt_farms(db.farms_of(hearing.schedule), hearing.farms)
  hurt.filter(id => now < hearing.answer_by and not db.answers.has((number, hearing.schedule, id)))
}
