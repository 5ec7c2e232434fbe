// An application as it's shown, with who has answered and all that has happened to it.
import server/backend { Now, User }
import ../share/farms { Farms }
import ../share/weeks { Zone }
import ./access
import ./account
import ./hearings { Hold }
import ./rows { Application, Event, Stance, Status }
import ./rulings { Docket, Starts }
import ./state { State }

// A farm that the change would hurt.
pub data Asked {
  key farm_id: Int,
  stance: Stance?,
  is_on_paper: Bool,
  has_account: Bool,
  is_mine: Bool,
  answer_by: Moment?,
  has_time: Bool,
  needs_service: Bool,     // It has no account and hasn't been served, so it has no deadline.
  is_disabled: Bool,       // It has yet to answer, and its account is disabled.
  is_invited: Bool,        // It has yet to answer, and its farmer hasn't accepted their invitation.
  hold: Hold?,             // if it has lately changed hands
  my_wait_until: Moment?,  // if the reader may rule, and recorded its answer
}

pub data HistoryLine { key position: Int, at: Moment, who: Text, event: Event, remark: Text? }

pub data Case {
  number: Int,
  applicant: Text,
  reason: Text,
  status: Status,
  zone: Zone,
  schedule: Int,
  before: Farms,
  after: Farms,
  is_before_to_come: Bool,  // It's approved, but hasn't started.
  began: Moment,
  answer_by: Moment,  // These two are the hearing's, and a farm may have longer.
  is_time_up: Bool,
  asked: List<Asked>,
  history: List<HistoryLine>,
  may_withdraw: Bool,
  first_week: Int?,  // once it's approved
  docket: Docket?,   // for someone who may rule on it
  starts: Starts,
}

export query one(user: User, db: State, now: Now, number: Int) -> Case {
  found = access.application(db, user, number)
  Case {
    number,
    applicant: account.name_of(db, found.applicant_id),
    reason: found.reason,
    status: found.status,
    zone: db.canal.zone,
    schedule: found.hearing.schedule,
    before: db.farms_of(found.hearing.schedule),
    after: found.hearing.farms,
    is_before_to_come: db.schedules.get(found.hearing.schedule) is some(base)
      and base.first_week > db.canal.zone.week_at(now),
    began: found.hearing.began(),
    answer_by: found.hearing.answer_by,
    is_time_up: now >= found.hearing.answer_by,
    asked: asked(db, user, number, found, now),
    history: history(db, user, number, found),
    may_withdraw: access.may_withdraw(user, found),
    first_week: first_week(db, found),
    docket: if found.status is :open and access.may_rule(db, user, number, found) {
      rulings.docket(db, number)
    } else {
      none
    },
    starts: rulings.starts(db, now),
  }
}

fn first_week(db: State, found: Application) -> Int? {
  if found.status is not :approved { return none }
  db.schedules.get(found.hearing.schedule + 1)?.first_week
}

fn asked(db: State, user: User, number: Int, found: Application, now: Moment) -> List<Asked> {
  (hearing, is_open) = (found.hearing, found.status is :open)
  may_rule = is_open and access.may_rule(db, user, number, found)
  hearings.hurt_ids(db, hearing).map(farm_id => {
    stance = hearings.stance_of(db, number, hearing, farm_id)
    Asked {
      farm_id,
      stance,
      is_on_paper: db.answers.get((number, hearing.schedule, farm_id))?.is_on_paper == true,
      has_account: db.links.has(farm_id),
      is_mine: access.answers_for(db, user, farm_id),
      answer_by: hearings.answer_by(db, number, hearing, farm_id),
      has_time: is_open and not hearings.is_time_up(db, number, hearing, farm_id, now),
      needs_service: is_open and hearings.needs_service(db, number, hearing, farm_id),
      is_disabled: is_open and stance is none and hearings.is_disabled(db, farm_id),
      is_invited: is_open and stance is none and hearings.is_invited(db, farm_id),
      hold: if is_open { hearings.hold_on(db, farm_id, now) } else { none },
      my_wait_until: if may_rule {
        hearings.recorder_waits_until(db, number, hearing, farm_id, user.id, now)
      } else {
        none
      },
    }
  })
}

pub fn history(db: State, user: User, number: Int, found: Application) -> List<HistoryLine> {
  db.history.all().under(number).to_list().map(((key, entry)) => HistoryLine {
    position: key.1,
    at: entry.at,
    who: account.name_of(db, entry.user_id),
    event: entry.event,
    remark: if db.remarks.get(key) is some(stored) {
      access.remark(db, user, number, found, entry.event, stored)
    } else {
      none
    },
  })
}
