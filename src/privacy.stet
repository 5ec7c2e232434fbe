// Proves that no query gives away what its caller may not see. Nothing calls this code.
import calls { CallError }
import error
import time
import server/backend { Now, User }
import server/private_rows { Private }
import ./account
import ./applications { Basis }
import ./canal { Overview }
import ./cases { Case }
import ./register { ClosedCase, OpenCase }
import ./roles { Role }
import ./rows { Remark }
import ./schedule { Today, Week }
import ./state { State }

// Every query that reads the State and isn't only for officers. Add a case for each new one.
pub type Query =
  | overview
  | is_admin
  | basis
  | case(number: Int)
  | open_cases
  | closed_cases
  | week(date: time.Date?)
  | today

type Reply =
  | overview(Overview)
  | is_admin(Bool)
  | basis(Basis)
  | case(Case)
  | open_cases(List<OpenCase>)
  | closed_cases(List<ClosedCase>)
  | week(Week?)
  | today(Today?)
  | refused(CallError)
  | failed(error.Error)

fn reply_to(db: State, user: User, now: Now, asked: Query) -> Reply {
  match asked {
    :overview => Reply.overview(canal.overview(user, db))
    :is_admin => :is_admin(account.is_admin(user, db))
    :basis => :basis(applications.basis(user, db))
    :case(number) => :case(cases.one(user, db, now, number))
    :open_cases => :open_cases(register.open(user, db, now))
    :closed_cases => :closed_cases(register.closed(user, db))
    :week(date) => :week(schedule.week(user, db, now, date))
    :today => :today(schedule.today(user, db, now))
  } catch refusal {
    match refusal {
      CallError(it) => :refused(it)
      error.Error(it) => :failed(it)
    }
  }
}

// Writing, changing or erasing someone else's remark makes no difference to the replies of a
// farmer, or of an officer who is barred from ruling on that application. What came on paper is
// someone else's, even to whoever recorded it.
pub fn a_remark_changes_no_neighbors_reply(
  edit db: State,
  user: User,
  now: Now,
  asked: Query,
  key: (Int, Int),
  other: Private<Remark>?,
) -> ProofOnly<Bool> fails nothing {
  claim result

  is_on_paper = db.history.get(key)?.event is some(:answered_on_paper(_, _, _))
  is_own = not is_on_paper and (db.remarks.get(key)?.owner == user.id or other?.owner == user.id)
  if is_own or is_impartial_officer(db, user, key.0) { return proof_only(true) }

  spec original = db
  before = reply_to(db, user, now, asked)
  if other is some(remark) { db.remarks.put(key, remark) } else { db.remarks.remove(key) }
  after = reply_to(db, user, now, asked)

  // Only a history has remarks in it.
  prove if asked is :case(number) and db.applications.row(number) is some(found) {
    identical(cases.history(original, user, number, found), cases.history(db, user, number, found))
  }

  proof_only(identical(before, after))
}

fn is_impartial_officer(db: State, user: User, number: Int) -> Bool {
  is_applicant = db.applications.get(number)?.applicant_id == user.id
  had_stake = db.former_farmers.get(user.id) is some(count) and (is_applicant or number <= count)
  user.role >= Role.officer.rank() and has_no_farm(db, user) and not had_stake
}

// Whatever their role, someone who has a farm gets the same replies, but for being told why.
pub fn a_role_shows_a_farmer_nothing_more(
  db: State,
  user: User,
  promoted: User,
  now: Now,
  asked: Query,
) -> ProofOnly<Bool> fails nothing {
  claim result

  if promoted.id != user.id or has_no_farm(db, user) { return proof_only(true) }

  // The prover can't compare two runs of these queries' loops, so access.tests covers them.
  if asked is :open_cases | :closed_cases | :today { return proof_only(true) }

  replies = (reply_to(db, user, now, asked), reply_to(db, promoted, now, asked))
  proof_only(identical(without_why(replies.0), without_why(replies.1)))
}

fn without_why(take reply: Reply) -> Reply {
  :overview(shown) = reply else return reply
  :overview(Overview { ..shown, is_officer_with_farm: false })
}

// Someone with no farm gets the same replies from any two canals that have the same name.
pub fn a_stranger_learns_only_the_name(
  one: State,
  other: State,
  user: User,
  now: Now,
  asked: Query,
) -> ProofOnly<Bool> fails nothing {
  claim result

  are_alike =
    one.canal.name == other.canal.name and one.names.get(user.id) == other.names.get(user.id)
  is_stranger =
    user.role < Role.officer.rank() and has_no_farm(one, user) and has_no_farm(other, user)
  if not (are_alike and is_stranger) { return proof_only(true) }

  replies = (reply_to(one, user, now, asked), reply_to(other, user, now, asked))
  proof_only(identical(replies.0, replies.1))
}

fn has_no_farm(db: State, user: User) -> Bool { db.farm_ids_of(user.id).is_empty() }
