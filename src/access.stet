// Who may see and do what. Queries and mutations ask these functions, and don't test the user
// themselves. An export that's only for officers takes `Staff`, which goes by the role alone, so it
// calls `check_is_officer` too.
import calls
import server/backend { Staff, Tx, User }
import server/members { Member, Members }
import server/private_rows { Private }
import ../share/words
import ./roles { Role }
import ./rows { Application, Event, Remark }
import ./state { State }

// Whoever has a farm is only a farmer, whatever their role.
pub fn is_officer(db: State, user: User) -> Bool {
  user.role >= Role.officer.rank() and not has_farm(db, user.id)
}

pub fn is_admin(db: State, user: User) -> Bool {
  user.role >= Role.admin.rank() and is_officer(db, user)
}

pub fn is_officer_with_farm(db: State, user: User) -> Bool {
  user.role >= Role.officer.rank() and has_farm(db, user.id)
}

// In a change, pass `tx.user_id`, which is who the rules are about.
pub fn check_is_officer(db: State, staff_id: Str) {
  if has_farm(db, staff_id) { fail calls.forbidden(words.only_a_farmer) }
}

// Gives what it takes to invite someone, or to change their account.
pub fn over_accounts(db: State, tx: Tx, staff: Staff) -> members.Permission {
  claim if succeeds { db.farm_ids_of(tx.user_id).is_empty() }

  check_is_officer(db, tx.user_id)
  members.as_staff(staff)
}

// Gives everyone's account, with their email address.
pub fn accounts(db: State, staff: Staff, everyone: Members) -> List<Member> {
  claim if succeeds { db.farm_ids_of(staff.id).is_empty() }

  check_is_officer(db, staff.id)
  everyone.list().items
}

pub fn may_view(db: State, user: User) -> Bool { may_view_as(db, user.id, user.role) }

// Anyone can join, so an account alone isn't enough.
pub fn may_view_as(db: State, user_id: Str, role: Int) -> Bool {
  role >= Role.officer.rank() or has_farm(db, user_id)
}

fn has_farm(db: State, user_id: Str) -> Bool { db.links.count_by(it => it.user, user_id) > 0 }

pub fn check_may_view(db: State, user: User) {
  if not may_view(db, user) {
    fail calls.forbidden("Ask the canal officer to link you to your farm.")
  }
}

pub fn application(db: State, user: User, number: Int) -> Application {
  check_may_view(db, user)
  db.applications.get(number) else fail calls.not_found("There's no application {number}.")
}

// Gives an application that can still be acted on.
pub fn open_application(db: State, user: User, number: Int) -> Application {
  found = application(db, user, number)
  if found.status is not :open {
    fail calls.invalid("This application has already been {found.status.name}.")
  }

  found
}

// Officers have no limit, since they apply for those who come to the office.
pub fn application_in_the_way(db: State, user: User) -> Int? {
  if is_officer(db, user) { return none }
  db.open_applications().first_where(((_, open)) => open.applicant_id == user.id)?.0
}

// Each application mails the neighbors, so a farmer can't keep making and withdrawing them.
pub fn has_applied_too_often(db: State, user: User, now: Moment) -> Bool {
  if is_officer(db, user) { return false }
  var count = 0
  for row in db.applications.all().reversed() {
    applied = db.history.get((row.key(), 0)) else panic("applying is recorded")
    if applied.at <= now - 24h { break }
    if applied.user_id == user.id { count += 1 }
  }

  count >= 3
}

pub fn may_withdraw(user: User, found: Application) -> Bool {
  found.status is :open and found.applicant_id == user.id
}

pub fn may_rule(db: State, user: User, number: Int, found: Application) -> Bool {
  is_officer(db, user) and stake_in(db, user, number, found) is none
}

// Says why an officer can't be impartial. Every change touches every farm, and giving a farm up
// doesn't clear them of what was applied for while they had it.
fn stake_in(db: State, user: User, number: Int, found: Application) -> Str? {
  if has_farm(db, user.id) { return "You have a farm on this canal" }
  applications_then = try db.former_farmers.get(user.id)
  if found.applicant_id == user.id {
    return "You applied for this, and have had a farm on this canal"
  }

  if number <= applications_then { return "You have had a farm since this was applied for" }
  none
}

pub fn application_to_rule_on(db: State, user: User, number: Int) -> Application {
  impartial_application(db, user, number, "rule")
}

// Only someone who may rule on an application records what's done on paper.
pub fn application_to_record_on(db: State, user: User, number: Int) -> Application {
  impartial_application(db, user, number, "record this")
}

fn impartial_application(db: State, user: User, number: Int, deed: Str) -> Application {
  if user.role < Role.officer.rank() { fail calls.forbidden("Only a canal officer can {deed}.") }
  found = open_application(db, user, number)
  if stake_in(db, user, number, found) is some(stake) {
    fail calls.forbidden("{stake}, so another officer has to {deed}.")
  }

  found
}

// Printing records nothing, so any officer may do it.
pub fn check_may_print(db: State, user: User) {
  if not is_officer(db, user) {
    fail calls.forbidden("Only a canal officer can print these.")
  }
}

pub fn answers_for(db: State, user: User, farm_id: Int) -> Bool { db.farmer_of(farm_id) == user.id }

// Neighbors see that someone objected, but not why. Nor does an officer who has a stake in it.
// `event` is the answer that the remark came with. One on paper isn't its recorder's own.
pub fn remark(
  db: State,
  user: User,
  number: Int,
  found: Application,
  event: Event,
  stored: Private<Remark>,
) -> Text? {
  claim if result is not none {
    (stored.owner == user.id and event is :answered(_, _)) or may_rule(db, user, number, found)
  }

  is_writer = stored.owner == user.id and event is :answered(_, _)
  if not is_writer and not may_rule(db, user, number, found) { return none }
  stored.read(private_rows.read_as(stored.owner))?.text
}
