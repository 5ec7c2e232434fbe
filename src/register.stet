// The lists of applications: those that are open, with who has to act next, and those that are
// closed.
import time
import server/backend { Now, User }
import ../share/changes
import ../share/weeks
import ./access
import ./account
import ./hearings
import ./rows { Application, Hearing, Stance, Status }
import ./state { State }

pub type Stage =
  | awaiting_service
  | awaiting_answers(minutes_left: Int)
  | awaiting_disabled_account
  | awaiting_invitation
  | held(minutes_left: Int)
  | awaiting_ruling

pub data OpenCase {
  key number: Int,
  applicant: Text,
  headline: Text,
  asked: List<Stance?>,  // for each farm that it would hurt
  stage: Stage,
  to_serve: Int?,  // how many farms, for an officer
  needs_me: Bool,
}

pub data ClosedCase {
  key number: Int,
  applicant: Text,
  headline: Text,
  status: Status,
  closed_on: time.Date,
}

// Every screen's menu counts these, so someone who may not see them gets none, and isn't refused.
export query open(user: User, db: State, now: Now) -> List<OpenCase> {
  if not access.may_view(db, user) { return [] }
  db.open_applications().map(((number, found)) => {
    hurt = hearings.hurt_ids(db, found.hearing)
    awaited = hearings.awaited(db, number, found.hearing, now)
    mine = awaited.filter(id => access.answers_for(db, user, id))
    to_serve = hurt.count(id => hearings.needs_service(db, number, found.hearing, id))
    may_rule = access.may_rule(db, user, number, found)

    // Someone who has to answer is told their own nearest deadline, and not a neighbor's.
    stage = if hearings.deadlines(db, number, found.hearing, mine).min() is some(due) {
      Stage.awaiting_answers((due - now) / 1m)
    } else if to_serve > 0 {
      :awaiting_service
    } else {
      stage_of(db, number, found.hearing, hurt, awaited, if may_rule { user.id } else { none }, now)
    }

    OpenCase {
      number,
      applicant: account.name_of(db, found.applicant_id),
      headline: headline(db, found),
      asked: hurt.map(id => hearings.stance_of(db, number, found.hearing, id)),
      needs_me: not mine.is_empty() or (stage is :awaiting_service | :awaiting_ruling and may_rule),
      stage,
      to_serve: if access.is_officer(db, user) { to_serve } else { none },
    }
  })
}

// `ruler_id` is the reader's, if they may rule on it.
fn stage_of(
  db: State,
  number: Int,
  hearing: Hearing,
  hurt: [Int],
  awaited: [Int],
  ruler_id: Text?,
  now: Moment,
) -> Stage {
  if awaited.any(id => hearings.is_disabled(db, id)) { return :awaiting_disabled_account }
  if awaited.any(id => hearings.is_invited(db, id)) { return :awaiting_invitation }
  if hearings.deadlines(db, number, hearing, awaited).max() is some(due) {
    return :awaiting_answers((due - now) / 1m)
  }

  var holds = hurt.filter_map(id => hearings.hold_on(db, id, now)?.until)
  if ruler_id is some(me) {
    holds += hurt.filter_map(id => hearings.recorder_waits_until(db, number, hearing, id, me, now))
  }

  until = holds.max() else return :awaiting_ruling
  :held((until - now) / 1m)
}

// Gives the newest first.
export query closed(user: User, db: State) -> List<ClosedCase> {
  access.check_may_view(db, user)
  var finished = List<ClosedCase>()
  for row in db.applications.all().reversed() {
    (number, found) = (row.key(), row.value())
    if found.status is :open { continue }
    finished.push(ClosedCase {
      number,
      applicant: account.name_of(db, found.applicant_id),
      headline: headline(db, found),
      status: found.status,
      closed_on: weeks.wall_clock(db.canal.zone.minute_at(db.last_entry(number).at)).0,
    })
  }

  finished
}

fn headline(db: State, found: Application) -> Text {
  changes.headline(db.farms_of(found.hearing.schedule), found.hearing.farms)
}
