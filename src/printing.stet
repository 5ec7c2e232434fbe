// What an officer prints for the farms that have no account.
import calls
import server/backend { Now, User }
import ../share/changes
import ../share/harm { Effect }
import ../share/weeks { Zone }
import ./access
import ./account
import ./hearings
import ./labels { Labels }
import ./state { State }
import ./timing { NewSchedule }

// One farm's page. `label` is what its heading calls the farm.
pub data Sheet { label: Text, effect: Effect }

fn sheets_for(db: State, now: Moment, effects: [Effect]) -> List<Sheet> {
  labels = Labels(db, now)
  effects
    .filter(it => not db.links.has(it.farm.id))
    .map(effect => Sheet { label: labels.of(effect.farm), effect })
}

pub data Notices {
  canal_name: Text,
  zone: Zone,
  began: Moment,
  applicant: Text,
  changes: List<Text>,
  reason: Text,
  old_schedule_starts: Int?,  // the week, if it hasn't started
  sheets: List<Sheet>,
}

export query notices(user: User, db: State, now: Now, number: Int) -> Notices {
  access.check_may_print(db, user)
  found = access.open_application(db, user, number)
  Notices {
    canal_name: db.canal.name,
    zone: db.canal.zone,
    began: found.hearing.began(),
    applicant: account.name_of(db, found.applicant_id),
    changes: changes.describe(db.farms_of(found.hearing.schedule), found.hearing.farms),
    reason: found.reason,
    old_schedule_starts: timing.old_schedule_starts(db, found.hearing, now),
    sheets: sheets_for(db, now, hearings.effects(db, found.hearing).filter(it => it.is_hurt)),
  }
}

pub data NewTurns {
  canal_name: Text,
  first_week: Int,
  is_replaced: Bool,               // by a later approval
  old_turn_starts: Map<Int, Int>,  // the week, by farm id, for those that haven't started
  sheets: List<Sheet>,
}

// Every farm with no account is told, since even a turn that isn't hurt may have moved.
export query new_turns(user: User, db: State, now: Now, number: Int) -> NewTurns {
  access.check_may_print(db, user)
  found = access.application(db, user, number)
  if found.status is not :approved { fail calls.invalid("This application hasn't been approved.") }
  NewSchedule { first_week, is_replaced } = timing.new_schedule(db, found.hearing)
  NewTurns {
    canal_name: db.canal.name,
    first_week,
    is_replaced,
    old_turn_starts: timing.old_turn_starts(db, found.hearing, now),
    sheets: sheets_for(db, now, hearings.effects(db, found.hearing)),
  }
}
