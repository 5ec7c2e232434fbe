// The officer approves or refuses an application.
import calls { Seen }
import time
import server/backend { Tx, User }
import ../share/weeks
import ../share/words
import ./access
import ./hearings
import ./notices
import ./rehearing
import ./rows { Application, Hearing, Schedule }
import ./state { State }

pub type Reason = rows.Reason

// What a ruling rests on. Every answer lengthens the history, so one that comes in while the
// officer is writing stops the ruling until they've seen it.
pub data Docket { number: Int, history_length: Int }

pub fn docket(db: State, number: Int) -> Docket {
  Docket { number, history_length: db.history.count_under(number) }
}

const max_weeks_ahead = 26

// The weeks in which a change can start, if it's approved now.
pub data Starts { earliest: Int, latest: Int }

// A change is heard on top of the latest schedule, so starting before that one would bring it in
// before its own Monday.
pub fn starts(db: State, now: Moment) -> Starts {
  Starts {
    earliest: max(db.canal.zone.week_after_notice(now), db.last_start()),
    latest: db.canal.zone.week_at(now) + max_weeks_ahead,
  }
}

export mutation approve(
  user: User,
  edit db: State,
  edit tx: Tx,
  seen: Seen<Docket>,
  reasons: Reason,
  monday: time.Date,
) {
  // The change starts on the very day that the officer named. Week 0 began on day 4.
  claim if succeeds {
    db.schedules.row((old db).schedules.size() + 1) is some(added)
      and added.application == seen.value.number
      and 4 + 7 * added.first_week == monday.day_number()
  }

  number = seen.value.number
  found = access.application_to_rule_on(db, user, number)
  seen.check_unchanged(docket(db, number))
  check_heard(db, number, found, tx.now)
  check_recorder_has_waited(db, number, found.hearing, tx)

  schedule = Schedule {
    first_week: week_to_start(db, monday, tx.now),
    farms: found.hearing.farms,
    application: number,
  }

  db.schedules.insert(db.schedules.size() + 1, schedule)
  db.applications.put(number, Application { ..found, status: :approved })
  db.record(tx, number, :approved(reasons))
  notices.tell_approved(db, edit tx, number, found.hearing)

  others = db.open_applications()
  rehearing.update_others(edit db, tx, approved: number)
  for (other, _) in others { tell_of_rehearing(db, edit tx, other) }
}

// Gives the week that begins on the day that the officer chose, or refuses that day.
fn week_to_start(db: State, chosen: time.Date, now: Moment) -> Int {
  // A day is refused only if it isn't a Monday, is within 24 hours or over 26 weeks off, or is
  // before the last approved change.
  spec asked = weeks.week_of(chosen)
  claim succeeds
    == (chosen.weekday() == 1
      and db.canal.zone.start_of(asked) > now.seconds() + 24 * 60 * 60
      and db.canal.zone.start_of(asked - 26) <= now.seconds()
      and db.schedules.row(db.schedules.size()) is some(last)
      and asked >= last.first_week)
  claim if succeeds { 4 + 7 * result == chosen.day_number() }

  week = weeks.week_of(chosen)
  Starts { earliest, latest } = starts(db, now)
  why = if chosen.weekday() != 1 {
    "isn't a Monday, and turns change only at the start of a week."
  } else if week > latest {
    "is more than {max_weeks_ahead} weeks ahead. The latest Monday is {words.week_start(latest)}."
  } else if week >= earliest {
    return week
  } else if earliest > db.canal.zone.week_after_notice(now) {
    "is too soon, since this builds on a change that's approved from {words.week_start(earliest)}. That's the earliest Monday."
  } else {
    "is too soon, since a change starts more than 24 hours after its ruling. The earliest Monday is {words.week_start(earliest)}."
  }

  fail calls.invalid("{words.day(chosen)} {chosen.year} {why}", field: "monday")
}

fn tell_of_rehearing(db: State, edit tx: Tx, number: Int) {
  updated = db.applications.get(number) else panic("applications are never removed")
  if updated.status is :open { return notices.ask(db, edit tx, number, updated.hearing) }
  notices.tell_dropped(db, edit tx, number, updated)
}

fn check_heard(db: State, number: Int, found: Application, now: Moment) {
  if found.hearing.schedule != db.schedules.size() { panic("each approval updates the others") }

  hurt = hearings.hurt_ids(db, found.hearing)
  unserved = hurt.filter(id => hearings.needs_service(db, number, found.hearing, id))
  if not unserved.is_empty() {
    fail calls.invalid("{farms_have(unserved.size)} yet to be served.")
  }

  holds = hurt.filter_map(id => hearings.hold_on(db, id, now))
  if holds.max_by(it => it.until) is some(hold) {
    what = match hold.after {
      :taken => "taken from an account"
      :linked_after_service => "served and then linked to an account"
    }

    ends = words.instant(db.canal.zone, hold.until)
    fail calls.invalid("A farm that this hurts was {what}, so it waits until {ends}.")
  }

  awaited = hearings.awaited(db, number, found.hearing, now)
  if awaited.is_empty() { return }
  farms = farms_have(awaited.size)
  if awaited.any(id => hearings.is_disabled(db, id)) {
    fail calls.invalid("{farms} yet to answer, and no time runs out while an account is disabled.")
  }

  if awaited.any(id => hearings.is_invited(db, id)) {
    fail calls.invalid(
      "{farms} yet to answer, and no time runs out until an invitation is accepted."
    )
  }

  latest = hearings.deadlines(db, number, found.hearing, awaited).max() else panic("one is awaited")
  ends = words.instant(db.canal.zone, latest)
  fail calls.invalid("{farms} yet to answer. Their time ends on {ends}.")
}

fn check_recorder_has_waited(db: State, number: Int, hearing: Hearing, tx: Tx) {
  waits = hearings.hurt_ids(db, hearing)
    .filter_map(id => hearings.recorder_waits_until(db, number, hearing, id, tx.user_id, tx.now))
  ends = words.instant(db.canal.zone, waits.max() else return)
  fail calls.invalid(
    "You recorded a paper answer yourself, so you can't approve this until {ends}."
  )
}

fn farms_have(count: Int) -> Text {
  if count == 1 { "One farm has" } else { "{count} farms have" }
}

// A refusal hurts nobody's turn, so it needn't wait for the answers.
export mutation refuse(
  user: User,
  edit db: State,
  edit tx: Tx,
  seen: Seen<Docket>,
  reasons: Reason,
) {
  number = seen.value.number
  found = access.application_to_rule_on(db, user, number)
  seen.check_unchanged(docket(db, number))
  db.applications.put(number, Application { ..found, status: :refused })
  db.record(tx, number, :refused(reasons))
  notices.tell_dropped(db, edit tx, number, found)
}
