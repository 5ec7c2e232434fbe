// What an officer prints for the farms that have no account.
import server/backend { Now, User }
import ../share/changes
import ../share/harm { Effect }
import ../share/weeks { Zone }
import ./access
import ./account
import ./hearings
import ./state { State }

// There's a page for each of `effects`.
pub data Notices {
  canal_name: Text,
  zone: Zone,
  began: Moment,
  applicant: Text,
  changes: List<Text>,
  reason: Text,
  old_turns_from: Int?,  // if they're approved, but haven't started
  effects: List<Effect>,
}

export query notices(user: User, db: State, now: Now, number: Int) -> Notices {
  access.check_may_print(db, user)
  found = access.open_application(db, user, number)
  old_schedule = db.schedules.get(found.hearing.schedule) else panic("schedules are never removed")
  has_started = old_schedule.first_week <= db.canal.zone.week_at(now)
  Notices {
    canal_name: db.canal.name,
    zone: db.canal.zone,
    began: found.hearing.began(),
    applicant: account.name_of(db, found.applicant_id),
    changes: changes.describe(old_schedule.farms, found.hearing.farms),
    reason: found.reason,
    old_turns_from: if has_started { none } else { old_schedule.first_week },
    effects: hearings.effects(db, found.hearing)
      .filter(it => it.is_hurt and not db.links.has(it.farm.id)),
  }
}
