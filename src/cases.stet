// An application as it's shown, with who has answered and all that has happened to it.
import server/backend { Now, User }
import ../share/farms { Farms }
import ../share/weeks { Zone }
import ./access
import ./account
import ./rows { Application, Event, Status }
import ./rulings { Docket, Starts }
import ./standings { Standing }
import ./state { State }
import ./timing

pub data HistoryLine { key position: Int, at: Moment, who: Text, event: Event, remark: Text? }

pub data Case {
  number: Int,
  applicant: Text,
  reason: Text,
  status: Status,
  zone: Zone,
  schedule: Int,
  before: Farms,
  after: Farms,
  old_schedule_starts: Int?,  // the week, if `before` hasn't started
  began: Moment,
  answer_by: Moment,  // These two are the hearing's, and a farm may have longer.
  is_time_up: Bool,
  asked: List<Standing>,  // for each farm that it would hurt
  history: List<HistoryLine>,
  may_withdraw: Bool,
  first_week: Int?,  // once it's approved
  docket: Docket?,   // for someone who may rule on it
  starts: Starts,
}

export query one(user: User, db: State, now: Now, number: Int) -> Case {
  found = access.application(db, user, number)
  may_rule = found.status is :open and access.may_rule(db, user, number, found)
  Case {
    number,
    applicant: account.name_of(db, found.applicant_id),
    reason: found.reason,
    status: found.status,
    zone: db.canal.zone,
    schedule: found.hearing.schedule,
    before: db.farms_of(found.hearing.schedule),
    after: found.hearing.farms,
    old_schedule_starts: timing.old_schedule_starts(db, found.hearing, now),
    began: found.hearing.began(),
    answer_by: found.hearing.answer_by,
    is_time_up: now >= found.hearing.answer_by,
    asked: standings.of_hurt_farms(db, number, found, if may_rule { user.id } else { none }, now),
    history: history(db, user, number, found),
    may_withdraw: access.may_withdraw(user, found),
    first_week: first_week(db, found),
    docket: if may_rule { rulings.docket(db, number) } else { none },
    starts: rulings.starts(db, now),
  }
}

fn first_week(db: State, found: Application) -> Int? {
  if found.status is not :approved { return none }
  timing.new_schedule(db, found.hearing).first_week
}

pub fn history(db: State, user: User, number: Int, found: Application) -> List<HistoryLine> {
  db.history.all().under(number).to_list().map(((key, entry)) => HistoryLine {
    position: key.1,
    at: entry.at,
    who: account.name_of(db, entry.user_id),
    event: entry.event,
    remark: if db.remarks.get(key) is some(stored) {
      access.remark(db, user, number, found, entry.event, stored)
    } else {
      none
    },
  })
}
