// Who is asked about an application, and what they've answered. Callers check who may do what.
import server/backend { Tx }
import server/store
import ../share/farms { Farm }
import ../share/harm { Effect }
import ../share/turns { turns_of }
import ./rows { Answer, Entry, Hearing, Stance, hold_after_handover, time_to_answer }
import ./state { State }

pub fn hurt_ids(db: State, hearing: Hearing) -> List<Int> {
  harm.hurt_farms(db.farms_of(hearing.schedule), hearing.farms)
}

pub fn hurt_farms(db: State, hearing: Hearing) -> List<Farm> {
  hurt = hurt_ids(db, hearing)
  db.farms_of(hearing.schedule).filter(farm => hurt.has(farm.id))
}

pub fn effects(db: State, hearing: Hearing) -> List<Effect> {
  harm.effects(db.farms_of(hearing.schedule), hearing.farms)
}

// A hearing is against the latest approved turns. For each farm that doesn't have its own yet, this
// gives the week in which it first will, by id.
pub fn old_turns_to_come(db: State, hearing: Hearing, now: Moment) -> Map<Int, Int> {
  base = db.schedules.get(hearing.schedule) else panic("schedules are never removed")
  this_week = db.canal.zone.week_at(now)
  if base.first_week <= this_week { return Map() }

  old_turns = Set.of(turns_of(base.farms).map(it => (it.farm.id, it.start, it.end)))
  var starts = Map.of(base.farms, farm => (farm.id, base.first_week))
  for week in reverse this_week..base.first_week {
    for turn in turns_of(db.farms_in(week) else continue) {
      if old_turns.has((turn.farm.id, turn.start, turn.end)) { starts[turn.farm.id] = week }
    }
  }

  starts.retain((_, week) => week > this_week)
  starts
}

pub fn stance_of(db: State, number: Int, hearing: Hearing, farm_id: Int) -> Stance? {
  db.answers.get((number, hearing.schedule, farm_id))?.stance
}

// Returns the answer's position in the application's history.
pub fn add_answer(
  edit db: State,
  tx: Tx,
  number: Int,
  schedule: Int,
  farm: Farm,
  stance: Stance,
) -> Int {
  db.answers.put((number, schedule, farm.id), Answer { user_id: tx.user_id, stance })
  db.record(tx, number, :answered(farm.name, stance))
}

// Sets aside the answers and services of a farm that's changing hands. A closed application keeps
// them, as a record.
pub fn set_aside(edit db: State, tx: Tx, farm_id: Int, farm_name: Str) {
  claim is_unheard(db, farm_id)
  claim only_adds_lines((old db).history, db.history, tx.user_id, tx.now)
  claim every key: (Int, Int, Int) {
    (db.answers.row(key) == (old db).answers.row(key)
        and db.served_at.row(key) == (old db).served_at.row(key))
      or (key.2 == farm_id
        and has_nothing_at(db, key)
        and db.applications.row(key.0) is some(found)
        and found.status is :open
        and found.hearing.schedule == key.1)
  }

  open = db.open_applications()
  for done, (number, application) in open {
    invariant every i in 0..done {
      has_nothing_at(db, (open[i].0, open[i].1.hearing.schedule, farm_id))
    }

    key = (number, application.hearing.schedule, farm_id)
    if db.served_at.has(key) {
      db.served_at.remove(key)
      db.record(tx, number, :service_set_aside(farm_name))
    }

    if db.answers.has(key) {
      db.answers.remove(key)
      db.record(tx, number, :set_aside(farm_name))
    }
  }
}

pub spec fn has_nothing_at(db: State, key: (Int, Int, Int)) -> Bool {
  db.answers.row(key) is none and db.served_at.row(key) is none
}

pub spec fn only_adds_lines(
  before: store.Table<(Int, Int), Entry>,
  after: store.Table<(Int, Int), Entry>,
  user_id: Str,
  now: Moment,
) -> Bool {
  every key: (Int, Int) {
    after.row(key) == before.row(key)
      or (before.row(key) is none
        and after.row(key) is some(line)
        and line.user_id == user_id
        and line.at == now)
  }
}

pub spec fn is_unheard(db: State, farm_id: Int) -> Bool {
  every number: Int {
    if db.applications.row(number) is some(found) and found.status is :open {
      has_nothing_at(db, (number, found.hearing.schedule, farm_id))
    }
  }
}

// Gives a farm seven days from now, in every open hearing. A clock that's been put back takes none
// of its time away.
pub fn restart_time(edit db: State, farm_id: Int, now: Moment) {
  db.restarted_at.put(farm_id, max(db.restarted_at.get(farm_id) else now, now))
}

// Gives a farm's own deadline. One with no account has none until it's served.
pub fn answer_by(db: State, number: Int, hearing: Hearing, farm_id: Int) -> Moment? {
  restarted = db.restarted_at.get(farm_id)
  usual = if restarted is some(at) {
    max(hearing.answer_by, at + time_to_answer)
  } else {
    hearing.answer_by
  }

  served = db.served_at.get((number, hearing.schedule, farm_id))
  if served is some(at) { return max(usual, at + time_to_answer) }
  if db.links.has(farm_id) { usual } else { none }
}

pub type Handover = taken | linked_after_service
pub data Hold { until: Moment, after: Handover }

// If a farm has lately changed hands, gives when a change that hurts it can next be approved. That
// leaves whoever spoke for it before time to protest, whoever is answering for it now.
pub fn hold_on(db: State, farm_id: Int, now: Moment) -> Hold? {
  (taken, linked) = (db.taken_at.get(farm_id), db.served_farm_linked_at.get(farm_id))
  hold = if linked is some(at) and not (taken is some(later) and later >= at) {
    Hold { until: at + hold_after_handover, after: :linked_after_service }
  } else {
    Hold { until: (try taken) + hold_after_handover, after: :taken }
  }

  if now < hold.until { hold } else { none }
}
