// Applying for a change, and taking an application back.
import calls { Seen }
import server/backend { Tx, User }
import ../share/changes
import ../share/farms { Farm, Farms }
import ./access
import ./hearings
import ./listing
import ./mailing
import ./rows { Application, Hearing, time_to_answer }
import ./state { State }

pub type Reason = rows.Reason

// What an application starts from. `in_the_way` is one that the user has to finish with first.
pub data Basis { schedule: Int, farms: Farms, in_the_way: Int? }

export query basis(user: User, db: State) -> Basis {
  schedule = latest_schedule(db, user)
  Basis {
    schedule,
    farms: db.farms_of(schedule),
    in_the_way: access.application_in_the_way(db, user),
  }
}

fn latest_schedule(db: State, user: User) -> Int {
  access.check_may_view(db, user)
  if not db.is_published() { fail calls.invalid("There are no turns to change yet.") }
  db.schedules.size()
}

// `farms` is the whole list, as the applicant wants it. Returns the application's number.
export mutation apply(
  user: User,
  edit db: State,
  edit tx: Tx,
  seen_schedule: Seen<Int>,
  farms: List<Farm>,
  reason: Reason,
) -> Int {
  schedule = latest_schedule(db, user)
  seen_schedule.check_unchanged(
    schedule,
    "Another change has just been approved. Check yours again.",
  )
  check_may_apply(db, user, tx.now)

  current = db.farms_of(schedule)
  proposed = listing.accept(edit db, farms, known: current)
  if changes.describe(current, proposed).is_empty() {
    fail calls.invalid("You haven't changed anything yet.")
  }

  number = db.applications.size() + 1
  hearing = Hearing { schedule, farms: proposed, answer_by: tx.now + time_to_answer }
  db.applications.insert(number, Application { applicant_id: user.id, reason, hearing })
  db.record(tx, number, :applied)
  agree_for_own_farms(edit db, tx, user, number, hearing)
  mailing.ask(db, edit tx, number, hearing)
  number
}

fn check_may_apply(db: State, user: User, now: Moment) {
  if access.application_in_the_way(db, user) is some(open) {
    fail calls.invalid(
      "Your application {open} is still open. Withdraw it, or wait for the ruling."
    )
  }

  if access.has_applied_too_often(db, user, now) {
    fail calls.invalid("You've applied three times in a day. Try again tomorrow.")
  }
}

// The applicant has just seen these turns, and asked for them.
fn agree_for_own_farms(edit db: State, tx: Tx, user: User, number: Int, hearing: Hearing) {
  spec earlier = db.answers
  for farm in hearings.hurt_farms(db, hearing) {
    invariant every key: (Int, Int, Int) {
      db.answers.row(key) == earlier.row(key) or db.answers.row(key)?.is_on_paper == false
    }

    if access.answers_for(db, user, farm.id) {
      _ = hearings.add_answer(edit db, tx, number, hearing.schedule, farm, :agrees, :in_app)
    }
  }
}

export mutation withdraw(user: User, edit db: State, edit tx: Tx, number: Int) {
  found = access.open_application(db, user, number)
  if not access.may_withdraw(user, found) {
    fail calls.forbidden("Only the person who applied can withdraw an application.")
  }

  db.applications.put(number, Application { ..found, status: :withdrawn })
  db.record(tx, number, :withdrew)
  mailing.tell_dropped(db, edit tx, number, found)
}
