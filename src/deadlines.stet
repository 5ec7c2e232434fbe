// How long each farm has to answer. standings.stet says when that time is stopped.
import ./rows { Hearing, time_to_answer }
import ./state { State, stamp }

// Gives a farm seven days from now, in every open hearing.
pub fn restart_time(edit db: State, farm_id: Int, now: Moment) {
  stamp(edit db.restarted_at, farm_id, now)
}

// Gives a farm's own deadline. One with no account has none until it's served.
pub fn answer_by(db: State, number: Int, hearing: Hearing, farm_id: Int) -> Moment? {
  restarted = db.restarted_at.get(farm_id)
  usual = if restarted is some(at) {
    max(hearing.answer_by, at + time_to_answer)
  } else {
    hearing.answer_by
  }

  served = db.served_at.get((number, hearing.schedule, farm_id))
  if served is some(at) { return max(usual, at + time_to_answer) }
  if db.links.has(farm_id) { usual } else { none }
}
