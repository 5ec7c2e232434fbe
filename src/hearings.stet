// Who is asked about an application, and what they've answered. Callers check who may do what.
import server/backend { Tx }
import ../share/farms { Farm }
import ../share/harm { Effect }
import ./rows { Answer, Hearing, Signing, Stance }
import ./state { State }

pub fn hurt_ids(db: State, hearing: Hearing) -> List<Int> {
  harm.hurt_farms(db.farms_of(hearing.schedule), hearing.farms)
}

pub fn hurt_farms(db: State, hearing: Hearing) -> List<Farm> {
  hurt = hurt_ids(db, hearing)
  db.farms_of(hearing.schedule).filter(farm => hurt.has(farm.id))
}

pub fn effects(db: State, hearing: Hearing) -> List<Effect> {
  harm.effects(db.farms_of(hearing.schedule), hearing.farms)
}

pub fn stance_of(db: State, number: Int, hearing: Hearing, farm_id: Int) -> Stance? {
  db.answers.get((number, hearing.schedule, farm_id))?.stance
}

// How an answer reaches the office.
pub type Channel = in_app | on_paper(Signing)

// Returns the answer's position in the application's history.
pub fn add_answer(
  edit db: State,
  tx: Tx,
  number: Int,
  schedule: Int,
  farm: Farm,
  stance: Stance,
  channel: Channel,
) -> Int {
  answer = Answer { user_id: tx.user_id, stance, is_on_paper: channel is :on_paper(_) }
  db.answers.put((number, schedule, farm.id), answer)
  db.record(tx, number, match channel {
    :in_app => :answered(farm.name, stance)
    :on_paper(signing) => :answered_on_paper(farm.name, stance, signing)
  })
}
