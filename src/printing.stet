// What an officer prints for the farms that have no account.
import calls
import server/backend { Now, User }
import ../share/changes
import ../share/harm { Effect }
import ../share/weeks { Zone }
import ./access
import ./account
import ./hearings
import ./labels { Labels }
import ./state { State }

// One farm's page. `label` is what its heading calls the farm.
pub data Sheet { label: Text, effect: Effect }

fn sheets_for(db: State, now: Moment, effects: [Effect]) -> List<Sheet> {
  labels = Labels(db, now)
  effects
    .filter(it => not db.links.has(it.farm.id))
    .map(effect => Sheet { label: labels.of(effect.farm), effect })
}

pub data Notices {
  canal_name: Text,
  zone: Zone,
  began: Moment,
  applicant: Text,
  changes: List<Text>,
  reason: Text,
  old_turns_from: Int?,  // if they're approved, but haven't started
  sheets: List<Sheet>,
}

export query notices(user: User, db: State, now: Now, number: Int) -> Notices {
  access.check_may_print(db, user)
  found = access.open_application(db, user, number)
  old_schedule = db.schedules.get(found.hearing.schedule) else panic("schedules are never removed")
  has_started = old_schedule.first_week <= db.canal.zone.week_at(now)
  Notices {
    canal_name: db.canal.name,
    zone: db.canal.zone,
    began: found.hearing.began(),
    applicant: account.name_of(db, found.applicant_id),
    changes: changes.describe(old_schedule.farms, found.hearing.farms),
    reason: found.reason,
    old_turns_from: if has_started { none } else { old_schedule.first_week },
    sheets: sheets_for(db, now, hearings.effects(db, found.hearing).filter(it => it.is_hurt)),
  }
}

// `is_replaced` is whether another change has been approved since. `old_turns_to_come` has the week
// in which each starts, by farm id.
pub data NewTurns {
  canal_name: Text,
  first_week: Int,
  is_replaced: Bool,
  old_turns_to_come: Map<Int, Int>,
  sheets: List<Sheet>,
}

// Every farm with no account is told, since even a turn that isn't hurt may have moved.
export query new_turns(user: User, db: State, now: Now, number: Int) -> NewTurns {
  access.check_may_print(db, user)
  found = access.application(db, user, number)
  if found.status is not :approved { fail calls.invalid("This application hasn't been approved.") }
  added = found.hearing.schedule + 1
  NewTurns {
    canal_name: db.canal.name,
    first_week: db.schedules.get(added)?.first_week
      else panic("an approval adds the next schedule"),
    is_replaced: db.schedules.size() > added,
    old_turns_to_come: hearings.old_turns_to_come(db, found.hearing, now),
    sheets: sheets_for(db, now, hearings.effects(db, found.hearing)),
  }
}
