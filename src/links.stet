// The officer links each farm to its farmer's account, which can then see the canal and answer for
// that farm.
import calls { Seen }
import server/backend { Now, Staff, Tx }
import ../share/farms { Farm }
import ./access
import ./account
import ./farm_ids
import ./hearings
import ./labels { Labels }
import ./notices
import ./roles { Role }
import ./rows { Link }
import ./state { database, State }

pub data FarmLink { key farm_id: Int, farm_name: Text, label: Text, user_id: Text?, farmer: Text }
pub data Account { key id: Text, name: Text, email: Text, has_farm: Bool }

fn link_of(db: State, labels: Labels, farm: Farm) -> FarmLink {
  user_id = db.farmer_of(farm.id)
  farmer = account.name_of(db, user_id else "")
  FarmLink { farm_id: farm.id, farm_name: farm.name, label: labels.of(farm), user_id, farmer }
}

// Gives the farms of the latest schedule, and then any that have been removed but still have a
// link, or a turn this week or later.
fn linkable(db: State, now: Moment) -> List<FarmLink> {
  claim are_counted(db, result)

  (this_week, labels) = (db.canal.zone.week_at(now), Labels(db, now))
  var found = List<FarmLink>(), listed = Set<Int>()
  for row in db.schedules.all().reversed() {
    invariant are_counted(db, found)

    is_watered = db.schedule_in(max(this_week, row.value().first_week)) == row.key()
    for farm in row.value().farms {
      invariant are_counted(db, found)

      is_wanted = row.key() == db.schedules.size() or db.links.has(farm.id) or is_watered
      if not is_wanted or listed.has(farm.id) { continue }
      listed.add(farm.id)
      found.push(link_of(db, labels, farm))
    }
  }

  found
}

spec fn are_counted(db: State, links: [FarmLink]) -> Bool {
  if farm_ids.are_all_counted(db) { links.all(it => it.farm_id <= db.last_farm_id) }
}

export query list(staff: Staff, db: State, now: Now) -> List<FarmLink> {
  access.check_is_officer(db, staff.id)
  linkable(db, now)
}

// Gives the accounts that can be linked to a farm.
export query accounts(staff: Staff) -> List<Account> {
  db = database.state()
  members = access.accounts(db, staff, database.members())
  members.filter(it => it.role < Role.officer.rank() and not it.disabled).map(member => Account {
    id: member.id,
    name: account.name_of(db, member.id),
    email: member.name,
    has_farm: not db.farm_ids_of(member.id).is_empty(),
  })
}

// With no `user_id`, the farm is left without an account.
export mutation set(_: Staff, edit db: State, edit tx: Tx, seen: Seen<FarmLink>, user_id: Text?) {
  access.check_is_officer(db, tx.user_id)
  farm_id = seen.value.farm_id
  current = linkable(db, tx.now).first_where(it => it.farm_id == farm_id)
    else fail calls.not_found("That farm isn't on the canal.")
  seen.check_unchanged(current)

  if user_id == db.farmer_of(farm_id) { return }

  if user_id is some(id) {
    member = tx.members.get(id) else fail calls.not_found("That account has been deleted.")
    if member.role >= Role.officer.rank() {
      fail calls.invalid("An officer rules on changes, so they can't also answer for a farm.")
    }
  }

  notices.tell_taken(db, edit tx, farm_id, current.farm_name)
  unlink(edit db, tx, current)
  db.links.put(farm_id, Link { user_id: user_id else return })
  if db.ever_served.has(farm_id) {
    earlier = db.served_farm_linked_at.get(farm_id)
    db.served_farm_linked_at.put(farm_id, max(earlier else tx.now, tx.now))
  }

  notices.catch_up(db, edit tx, [farm_id])
}

// For an account that's about to be deleted, while it still has an address.
pub fn tell_all_taken(db: State, edit tx: Tx, user_id: Str) {
  for link in linkable(db, tx.now) {
    if link.user_id == user_id {
      notices.tell_taken(db, edit tx, link.farm_id, link.farm_name)
    }
  }
}

// For an account that's being deleted.
pub fn unlink_all(edit db: State, tx: Tx, user_id: Str) {
  claim hearings.only_adds_lines((old db).history, db.history, tx.user_id, tx.now)
  claim only_sets_aside(old db, db)

  spec at_first = db
  spec (original, history) = (db.links, db.history)
  spec (taken_at, restarted_at) = (db.taken_at, db.restarted_at)
  for link in linkable(db, tx.now) {
    invariant hearings.only_adds_lines(history, db.history, tx.user_id, tx.now)
    invariant only_sets_aside(at_first, db)
    invariant every id: Int {
      db.links.row(id) == original.row(id) or hearings.is_unheard(db, id)
    }

    // Each farm is as it was, or has been unlinked once.
    invariant every id: Int {
      if db.links.row(id) == original.row(id) {
        db.taken_at.row(id) == taken_at.row(id) and db.restarted_at.row(id) == restarted_at.row(id)
      } else {
        db.links.row(id) is none
          and db.taken_at.row(id) == max(taken_at.row(id) else tx.now, tx.now)
          and db.restarted_at.row(id) == max(restarted_at.row(id) else tx.now, tx.now)
      }
    }

    if db.farmer_of(link.farm_id) == user_id { unlink(edit db, tx, link) }
  }
}

// No answer or service is added or altered, and one only goes from an open hearing, when its farm
// is unlinked.
spec fn only_sets_aside(before: State, after: State) -> Bool {
  every key: (Int, Int, Int) {
    (after.answers.row(key) == before.answers.row(key)
        and after.served_at.row(key) == before.served_at.row(key))
      or (hearings.has_nothing_at(after, key)
        and before.links.row(key.2) is not none
        and after.links.row(key.2) is none
        and before.applications.row(key.0) is some(found)
        and found.status is :open
        and found.hearing.schedule == key.1)
  }
}

// The wrong person may have been answering for the farm, so its answers and services go too, and
// its time to answer starts again. Linking a farm begins with this.
fn unlink(edit db: State, tx: Tx, link: FarmLink) {
  if db.farmer_of(link.farm_id) is some(farmer) {
    db.former_farmers.put(farmer, db.applications.size())
    db.taken_at.put(link.farm_id, max(db.taken_at.get(link.farm_id) else tx.now, tx.now))
  }

  db.links.remove(link.farm_id)
  hearings.restart_time(edit db, link.farm_id, tx.now)
  hearings.set_aside(edit db, tx, link.farm_id, link.farm_name)
}
