// Who may see and do what. Queries and mutations ask these functions, and don't test the user
// themselves. An export that's only for officers takes `Staff` instead.
import calls
import server/backend { User }
import server/private_rows { Private }
import ./roles { Role }
import ./rows { Application, Remark }
import ./state { State }

pub fn is_officer(user: User) -> Bool { user.role >= Role.officer.rank() }

// Anyone can join, so an account alone isn't enough.
pub fn may_view(db: State, user: User) -> Bool {
  is_officer(user) or not db.farm_ids_of(user.id).is_empty()
}

pub fn check_may_view(db: State, user: User) {
  if not may_view(db, user) {
    fail calls.forbidden("Ask the canal officer to link you to your farm.")
  }
}

pub fn application(db: State, user: User, number: Int) -> Application {
  check_may_view(db, user)
  db.applications.get(number) else fail calls.not_found("There's no application {number}.")
}

// Gives an application that can still be acted on.
pub fn open_application(db: State, user: User, number: Int) -> Application {
  found = application(db, user, number)
  if found.status is not :open {
    fail calls.invalid("This application has already been {found.status.name}.")
  }

  found
}

// Officers have no limit, since they apply for those who come to the office.
pub fn application_in_the_way(db: State, user: User) -> Int? {
  if is_officer(user) { return none }
  db.open_applications().first_where(((_, open)) => open.applicant_id == user.id)?.0
}

// Each application mails the neighbors, so a farmer can't keep making and withdrawing them.
pub fn has_applied_too_often(db: State, user: User, now: Moment) -> Bool {
  if is_officer(user) { return false }
  var count = 0
  for row in db.applications.all().reversed() {
    applied = db.history.get((row.key(), 0)) else panic("applying is recorded")
    if applied.at <= now - 24h { break }
    if applied.user_id == user.id { count += 1 }
  }

  count >= 3
}

pub fn may_withdraw(user: User, found: Application) -> Bool {
  found.status is :open and found.applicant_id == user.id
}

// Every change touches every farm, so an officer who has one can't be impartial.
pub fn may_rule(db: State, user: User) -> Bool {
  is_officer(user) and db.links.count_by(it => it.user, user.id) == 0
}

pub fn application_to_rule_on(db: State, user: User, number: Int) -> Application {
  if not is_officer(user) { fail calls.forbidden("Only a canal officer can rule.") }
  if not may_rule(db, user) {
    fail calls.forbidden("You have a farm on this canal, so another officer has to rule.")
  }

  open_application(db, user, number)
}

pub fn answers_for(db: State, user: User, farm_id: Int) -> Bool { db.farmer_of(farm_id) == user.id }

// Neighbors see that someone objected, but not why.
pub fn remark(user: User, stored: Private<Remark>) -> Text? {
  claim if result is not none { stored.owner == user.id or user.role >= Role.officer.rank() }

  if stored.owner != user.id and not is_officer(user) { return none }
  stored.read(private_rows.read_as(stored.owner))?.text
}
