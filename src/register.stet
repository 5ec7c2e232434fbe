// The lists of applications: those that are open, with who has to act next, and those that are
// closed.
import time
import server/backend { Now, User }
import ../share/changes
import ../share/weeks
import ./access
import ./account
import ./rows { Application, Stance, Status }
import ./standings { Wait }
import ./state { State }

pub type Stage =
  | awaiting_service
  | awaiting_answers(minutes_left: Int)
  | awaiting_disabled_account
  | awaiting_invitation
  | held(minutes_left: Int)
  | awaiting_ruling

pub data OpenCase {
  key number: Int,
  applicant: Text,
  headline: Text,
  asked: List<Stance?>,  // for each farm that it would hurt
  stage: Stage,
  to_serve: Int?,  // how many farms, for an officer
  needs_me: Bool,
}

pub data ClosedCase {
  key number: Int,
  applicant: Text,
  headline: Text,
  status: Status,
  closed_on: time.Date,
}

// Every screen's menu counts these, so someone who may not see them gets none, and isn't refused.
export query open(user: User, db: State, now: Now) -> List<OpenCase> {
  if not access.may_view(db, user) { return [] }
  db.open_applications().map(((number, found)) => {
    may_rule = access.may_rule(db, user, number, found)
    hurt = standings.of_hurt_farms(db, number, found, if may_rule { user.id } else { none }, now)
    mine = hurt.filter(it => it.has_yet_to_answer() and access.answers_for(db, user, it.farm_id))

    // Someone who has to answer is told their own nearest deadline, and not a neighbor's.
    stage = if mine.filter_map(it => it.deadline?.at).min() is some(due) {
      Stage.awaiting_answers((due - now) / 1m)
    } else {
      stage_of(standings.foremost(hurt, rank_in_list), now)
    }

    OpenCase {
      number,
      applicant: account.name_of(db, found.applicant_id),
      headline: headline(db, found),
      asked: hurt.map(it => it.stance),
      needs_me: not mine.is_empty() or (stage is :awaiting_service | :awaiting_ruling and may_rule),
      stage,
      to_serve: if access.is_officer(db, user) {
        hurt.count(it => it.needs_service())
      } else {
        none
      },
    }
  })
}

// The list says who has to act next, so a wait that only has to run out comes last. A refusal, in
// rulings.stet, ranks them differently.
table rank_in_list(wait: Wait) -> Int {
  :service                 => 1
  :disabled_account        => 2
  :invitation              => 3
  :answer(_)               => 4
  :hold(_) or :recorder(_) => 5
}

fn stage_of(foremost: Wait?, now: Moment) -> Stage {
  wait = foremost else return :awaiting_ruling
  match wait {
    :service => :awaiting_service
    :disabled_account => :awaiting_disabled_account
    :invitation => :awaiting_invitation
    :answer(until) => :awaiting_answers((until - now) / 1m)
    :hold(hold) => :held((hold.until - now) / 1m)
    :recorder(until) => :held((until - now) / 1m)
  }
}

// Gives the newest first.
export query closed(user: User, db: State) -> List<ClosedCase> {
  access.check_may_view(db, user)
  var finished = List<ClosedCase>()
  for row in db.applications.all().reversed() {
    (number, found) = (row.key(), row.value())
    if found.status is :open { continue }
    finished.push(ClosedCase {
      number,
      applicant: account.name_of(db, found.applicant_id),
      headline: headline(db, found),
      status: found.status,
      closed_on: weeks.wall_clock(db.canal.zone.minute_at(db.last_entry(number).at)).0,
    })
  }

  finished
}

fn headline(db: State, found: Application) -> Text {
  changes.headline(db.farms_of(found.hearing.schedule), found.hearing.farms)
}
