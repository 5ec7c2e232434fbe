// When a hearing's old and new turns start.
//
// A hearing is against the latest approved schedule, which may not have started. That can be asked
// of the schedule or of one farm, and the answers can differ. If a change that's still to come only
// doubles every area, the schedule hasn't started, and yet every farm already has its old turn.
import ../share/turns { turns_of }
import ./rows { Hearing }
import ./state { State }

// Gives the week in which the old schedule starts, if it hasn't yet. An application's page and a
// notice go by this.
pub fn old_schedule_starts(db: State, hearing: Hearing, now: Moment) -> Int? {
  week = db.schedules.get(hearing.schedule)?.first_week else panic("schedules are never removed")
  if week > db.canal.zone.week_at(now) { week } else { none }
}

// For each farm that doesn't have its old turn yet, gives the week in which it first will, by id. A
// letter and a printed new turn go by this.
pub fn old_turn_starts(db: State, hearing: Hearing, now: Moment) -> Map<Int, Int> {
  first_week = old_schedule_starts(db, hearing, now) else return Map()
  (farms, this_week) = (db.farms_of(hearing.schedule), db.canal.zone.week_at(now))
  old_turns = Set.of(turns_of(farms).map(it => (it.farm.id, it.start, it.end)))
  var starts = Map.of(farms, farm => (farm.id, first_week))
  for week in reverse this_week..first_week {
    for turn in turns_of(db.farms_in(week) else continue) {
      if old_turns.has((turn.farm.id, turn.start, turn.end)) { starts[turn.farm.id] = week }
    }
  }

  starts.retain((_, week) => week > this_week)
  starts
}

// `is_replaced` is whether another change has been approved since.
pub data NewSchedule { first_week: Int, is_replaced: Bool }

// For a hearing that ended in an approval, which adds the schedule after the one that it was
// against.
pub fn new_schedule(db: State, hearing: Hearing) -> NewSchedule {
  number = hearing.schedule + 1
  added = db.schedules.get(number) else panic("an approval adds the next schedule")
  NewSchedule { first_week: added.first_week, is_replaced: db.schedules.size() > number }
}
