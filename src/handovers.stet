// All that follows when a farm changes hands: when it's linked, unlinked or given to another
// account. Callers check who may do that.
import server/backend { Tx }
import server/store
import ../share/farms { Farm }
import ./deadlines
import ./mailing
import ./rows { Entry, Link, hold_after_handover }
import ./state { State, stamp }

// `new_farmer` must differ from the one that it has. With none, it's left without an account.
pub fn hand_over(edit db: State, edit tx: Tx, farm: Farm, new_farmer: Text?) {
  if db.farmer_of(farm.id) is some(user_id) { take_from(edit db, edit tx, farm, user_id) }

  // The wrong person may have been answering for it, so it's heard from the start.
  set_aside(edit db, tx, farm.id, farm.name)
  deadlines.restart_time(edit db, farm.id, tx.now)

  if new_farmer is some(user_id) { give_to(edit db, edit tx, farm, user_id) }
}

fn take_from(edit db: State, edit tx: Tx, farm: Farm, user_id: Text) {
  db.links.remove(farm.id)
  db.former_farmers.put(user_id, db.applications.size())
  stamp(edit db.taken_at, farm.id, tx.now)
  mailing.tell_taken(db, edit tx, user_id, farm.name)
}

fn give_to(edit db: State, edit tx: Tx, farm: Farm, user_id: Text) {
  db.links.put(farm.id, Link { user_id })
  if db.ever_served.has(farm.id) { stamp(edit db.served_farm_linked_at, farm.id, tx.now) }
  mailing.catch_up(db, edit tx, [farm.id])
}

pub type Handover = taken | linked_after_service
pub data Hold { until: Moment, after: Handover }

// If a farm has lately changed hands, gives when a change that hurts it can next be approved. That
// leaves whoever spoke for it before time to protest, whoever is answering for it now.
pub fn hold_on(db: State, farm_id: Int, now: Moment) -> Hold? {
  // The later of the two counts. Giving a served farm from one account to another starts both at
  // once, and that tie counts as a taking.
  (since, after) = match (db.taken_at.get(farm_id), db.served_farm_linked_at.get(farm_id)) {
    (some(taken), some(linked)) if taken >= linked => (taken, Handover.taken)
    (some(taken), none) => (taken, Handover.taken)
    (_, some(linked)) => (linked, Handover.linked_after_service)
    (none, none) => return none
  }

  until = since + hold_after_handover
  if now < until { Hold { until, after } } else { none }
}

// Sets aside the answers and services of a farm that's changing hands. A closed application keeps
// them, as a record.
fn set_aside(edit db: State, tx: Tx, farm_id: Int, farm_name: Str) {
  claim is_unheard(db, farm_id)
  claim only_adds_lines((old db).history, db.history, tx.user_id, tx.now)
  claim every key: (Int, Int, Int) {
    (db.answers.row(key) == (old db).answers.row(key)
        and db.served_at.row(key) == (old db).served_at.row(key))
      or (key.2 == farm_id
        and has_nothing_at(db, key)
        and db.applications.row(key.0) is some(found)
        and found.status is :open
        and found.hearing.schedule == key.1)
  }

  open = db.open_applications()
  for done, (number, application) in open {
    invariant every i in 0..done {
      has_nothing_at(db, (open[i].0, open[i].1.hearing.schedule, farm_id))
    }

    key = (number, application.hearing.schedule, farm_id)
    if db.served_at.has(key) {
      db.served_at.remove(key)
      db.record(tx, number, :service_set_aside(farm_name))
    }

    if db.answers.has(key) {
      db.answers.remove(key)
      db.record(tx, number, :set_aside(farm_name))
    }
  }
}

// Takes whichever of these farms an account has, before it's deleted. It's mailed about each, so it
// must still have its address.
pub fn take_all(edit db: State, edit tx: Tx, farms: [Farm], user_id: Str) {
  claim only_adds_lines((old db).history, db.history, tx.user_id, tx.now)
  claim only_sets_aside(old db, db)

  spec at_first = db
  spec (original, history) = (db.links, db.history)
  spec (taken_at, restarted_at) = (db.taken_at, db.restarted_at)
  for farm in farms {
    invariant only_adds_lines(history, db.history, tx.user_id, tx.now)
    invariant only_sets_aside(at_first, db)
    invariant every id: Int { db.links.row(id) == original.row(id) or is_unheard(db, id) }

    // Each farm is as it was, or has been unlinked once.
    invariant every id: Int {
      if db.links.row(id) == original.row(id) {
        db.taken_at.row(id) == taken_at.row(id) and db.restarted_at.row(id) == restarted_at.row(id)
      } else {
        db.links.row(id) is none
          and db.taken_at.row(id) == max(taken_at.row(id) else tx.now, tx.now)
          and db.restarted_at.row(id) == max(restarted_at.row(id) else tx.now, tx.now)
      }
    }

    if db.farmer_of(farm.id) == user_id { hand_over(edit db, edit tx, farm, none) }
  }
}

// ## For the proofs above

spec fn has_nothing_at(db: State, key: (Int, Int, Int)) -> Bool {
  db.answers.row(key) is none and db.served_at.row(key) is none
}

spec fn only_adds_lines(
  before: store.Table<(Int, Int), Entry>,
  after: store.Table<(Int, Int), Entry>,
  user_id: Str,
  now: Moment,
) -> Bool {
  every key: (Int, Int) {
    after.row(key) == before.row(key)
      or (before.row(key) is none
        and after.row(key) is some(line)
        and line.user_id == user_id
        and line.at == now)
  }
}

spec fn is_unheard(db: State, farm_id: Int) -> Bool {
  every number: Int {
    if db.applications.row(number) is some(found) and found.status is :open {
      has_nothing_at(db, (number, found.hearing.schedule, farm_id))
    }
  }
}

// No answer or service is added or altered, and one only goes from an open hearing, when its farm
// is unlinked.
spec fn only_sets_aside(before: State, after: State) -> Bool {
  every key: (Int, Int, Int) {
    (after.answers.row(key) == before.answers.row(key)
        and after.served_at.row(key) == before.served_at.row(key))
      or (has_nothing_at(after, key)
        and before.links.row(key.2) is not none
        and after.links.row(key.2) is none
        and before.applications.row(key.0) is some(found)
        and found.status is :open
        and found.hearing.schedule == key.1)
  }
}
