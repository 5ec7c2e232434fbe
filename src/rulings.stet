// The officer approves or refuses an application.
import calls { Seen }
import time
import server/backend { Tx, User }
import ../share/weeks { Zone }
import ../share/words
import ./access
import ./mailing
import ./rehearing
import ./rows { Application, Schedule }
import ./standings { Standing, Wait }
import ./state { State }

pub type Reason = rows.Reason

// What a ruling rests on. Every answer lengthens the history, so one that comes in while the
// officer is writing stops the ruling until they've seen it.
pub data Docket { number: Int, history_length: Int }

pub fn docket(db: State, number: Int) -> Docket {
  Docket { number, history_length: db.history.count_under(number) }
}

const max_weeks_ahead = 26

// The weeks in which a change can start, if it's approved now.
pub data Starts { earliest: Int, latest: Int }

// A change is heard on top of the latest schedule, so starting before that one would bring it in
// before its own Monday.
pub fn starts(db: State, now: Moment) -> Starts {
  Starts {
    earliest: max(db.canal.zone.week_after_notice(now), db.last_start()),
    latest: db.canal.zone.week_at(now) + max_weeks_ahead,
  }
}

export mutation approve(
  user: User,
  edit db: State,
  edit tx: Tx,
  seen: Seen<Docket>,
  reasons: Reason,
  monday: time.Date,
) {
  // The change starts on the very day that the officer named. Week 0 began on day 4.
  claim if succeeds {
    db.schedules.row((old db).schedules.size() + 1) is some(added)
      and added.application == seen.value.number
      and 4 + 7 * added.first_week == monday.day_number()
  }

  number = seen.value.number
  found = access.application_to_rule_on(db, user, number)
  seen.check_unchanged(docket(db, number))
  check_heard(db, tx, number, found)

  schedule = Schedule {
    first_week: week_to_start(db, monday, tx.now),
    farms: found.hearing.farms,
    application: number,
  }

  db.schedules.insert(db.schedules.size() + 1, schedule)
  db.applications.put(number, Application { ..found, status: :approved })
  db.record(tx, number, :approved(reasons))
  mailing.tell_approved(db, edit tx, number, found.hearing)

  others = db.open_applications()
  rehearing.update_others(edit db, tx, approved: number)
  for (other, _) in others { tell_of_rehearing(db, edit tx, other) }
}

// Gives the week that begins on the day that the officer chose, or refuses that day.
fn week_to_start(db: State, chosen: time.Date, now: Moment) -> Int {
  // A day is refused only if it isn't a Monday, is within 24 hours or over 26 weeks off, or is
  // before the last approved change.
  spec asked = weeks.week_of(chosen)
  claim succeeds
    == (chosen.weekday() == 1
      and db.canal.zone.start_of(asked) > now.seconds() + 24 * 60 * 60
      and db.canal.zone.start_of(asked - 26) <= now.seconds()
      and db.schedules.row(db.schedules.size()) is some(last)
      and asked >= last.first_week)
  claim if succeeds { 4 + 7 * result == chosen.day_number() }

  week = weeks.week_of(chosen)
  Starts { earliest, latest } = starts(db, now)
  why = if chosen.weekday() != 1 {
    "isn't a Monday, and turns change only at the start of a week."
  } else if week > latest {
    "is more than {max_weeks_ahead} weeks ahead. The latest Monday is {words.week_start(latest)}."
  } else if week >= earliest {
    return week
  } else if earliest > db.canal.zone.week_after_notice(now) {
    "is too soon, since this builds on a change that's approved from {words.week_start(earliest)}. That's the earliest Monday."
  } else {
    "is too soon, since a change starts more than 24 hours after its ruling. The earliest Monday is {words.week_start(earliest)}."
  }

  fail calls.invalid("{words.day(chosen)} {chosen.year} {why}", field: "monday")
}

fn tell_of_rehearing(db: State, edit tx: Tx, number: Int) {
  updated = db.applications.get(number) else panic("applications are never removed")
  if updated.status is :open { return mailing.ask(db, edit tx, number, updated.hearing) }
  mailing.tell_dropped(db, edit tx, number, updated)
}

fn check_heard(db: State, tx: Tx, number: Int, found: Application) {
  if found.hearing.schedule != db.schedules.size() { panic("each approval updates the others") }

  hurt = standings.of_hurt_farms(db, number, found, tx.user_id, tx.now)
  wait = standings.foremost(hurt, rank_in_refusal) else return
  fail calls.invalid(why_refused(wait, hurt, db.canal.zone))
}

// A refusal names a hold before any silence. The list, in register.stet, does the opposite.
table rank_in_refusal(wait: Wait) -> Int {
  :service          => 1
  :hold(_)          => 2
  :disabled_account => 3
  :invitation       => 4
  :answer(_)        => 5
  :recorder(_)      => 6
}

fn why_refused(wait: Wait, hurt: [Standing], zone: Zone) -> Text {
  silent = "{farms_have(hurt.count(it => it.has_yet_to_answer()))} yet to answer"
  match wait {
    :service => "{farms_have(hurt.count(it => it.needs_service()))} yet to be served."
    :hold(hold) => {
      what = match hold.after {
        :taken => "taken from an account"
        :linked_after_service => "served and then linked to an account"
      }

      "A farm that this hurts was {what}, so it waits until {words.instant(zone, hold.until)}."
    }
    :disabled_account => "{silent}, and no time runs out while an account is disabled."
    :invitation => "{silent}, and no time runs out until an invitation is accepted."
    :answer(until) => "{silent}. Their time ends on {words.instant(zone, until)}."
    :recorder(until) => "You recorded a paper answer yourself, so you can't approve this until {words.instant(zone, until)}."
  }
}

fn farms_have(count: Int) -> Text {
  if count == 1 { "One farm has" } else { "{count} farms have" }
}

// A refusal hurts nobody's turn, so it needn't wait for the answers.
export mutation refuse(
  user: User,
  edit db: State,
  edit tx: Tx,
  seen: Seen<Docket>,
  reasons: Reason,
) {
  number = seen.value.number
  found = access.application_to_rule_on(db, user, number)
  seen.check_unchanged(docket(db, number))
  db.applications.put(number, Application { ..found, status: :refused })
  db.record(tx, number, :refused(reasons))
  mailing.tell_dropped(db, edit tx, number, found)
}
