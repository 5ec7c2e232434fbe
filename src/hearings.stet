// Who is asked about an application, and what they've answered. Callers check who may do what.
import server/backend { Tx }
import ../share/farms { Farm }
import ../share/harm { Effect }
import ../share/turns { turns_of }
import ./rows { Answer, Hearing, Signing, Stance }
import ./state { State }

pub fn hurt_ids(db: State, hearing: Hearing) -> List<Int> {
  harm.hurt_farms(db.farms_of(hearing.schedule), hearing.farms)
}

pub fn hurt_farms(db: State, hearing: Hearing) -> List<Farm> {
  hurt = hurt_ids(db, hearing)
  db.farms_of(hearing.schedule).filter(farm => hurt.has(farm.id))
}

pub fn effects(db: State, hearing: Hearing) -> List<Effect> {
  harm.effects(db.farms_of(hearing.schedule), hearing.farms)
}

// A hearing is against the latest approved turns. For each farm that doesn't have its own yet, this
// gives the week in which it first will, by id.
pub fn old_turns_to_come(db: State, hearing: Hearing, now: Moment) -> Map<Int, Int> {
  base = db.schedules.get(hearing.schedule) else panic("schedules are never removed")
  this_week = db.canal.zone.week_at(now)
  if base.first_week <= this_week { return Map() }

  old_turns = Set.of(turns_of(base.farms).map(it => (it.farm.id, it.start, it.end)))
  var starts = Map.of(base.farms, farm => (farm.id, base.first_week))
  for week in reverse this_week..base.first_week {
    for turn in turns_of(db.farms_in(week) else continue) {
      if old_turns.has((turn.farm.id, turn.start, turn.end)) { starts[turn.farm.id] = week }
    }
  }

  starts.retain((_, week) => week > this_week)
  starts
}

pub fn stance_of(db: State, number: Int, hearing: Hearing, farm_id: Int) -> Stance? {
  db.answers.get((number, hearing.schedule, farm_id))?.stance
}

// How an answer reaches the office.
pub type Channel = in_app | on_paper(Signing)

// Returns the answer's position in the application's history.
pub fn add_answer(
  edit db: State,
  tx: Tx,
  number: Int,
  schedule: Int,
  farm: Farm,
  stance: Stance,
  channel: Channel,
) -> Int {
  answer = Answer { user_id: tx.user_id, stance, is_on_paper: channel is :on_paper(_) }
  db.answers.put((number, schedule, farm.id), answer)
  db.record(tx, number, match channel {
    :in_app => :answered(farm.name, stance)
    :on_paper(signing) => :answered_on_paper(farm.name, stance, signing)
  })
}
