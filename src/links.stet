// The officer links each farm to its farmer's account, which can then see the canal and answer for
// that farm. handovers.stet has what follows from that.
import calls { Seen }
import server/backend { Now, Staff, Tx }
import ../share/farms { Farm }
import ./access
import ./account
import ./farm_ids
import ./handovers
import ./labels { Labels }
import ./roles { Role }
import ./state { database, State }

pub data FarmLink { key farm_id: Int, farm_name: Text, label: Text, user_id: Text?, farmer: Text }
pub data Account { key id: Text, name: Text, email: Text, has_farm: Bool }

fn link_of(db: State, labels: Labels, farm: Farm) -> FarmLink {
  user_id = db.farmer_of(farm.id)
  farmer = account.name_of(db, user_id else "")
  FarmLink { farm_id: farm.id, farm_name: farm.name, label: labels.of(farm), user_id, farmer }
}

// Gives the farms of the latest schedule, and then any that have been removed but still have a
// link, or a turn this week or later.
pub fn linkable(db: State, now: Moment) -> List<Farm> {
  claim are_counted(db, result)

  this_week = db.canal.zone.week_at(now)
  var found = List<Farm>(), listed = Set<Int>()
  for row in db.schedules.all().reversed() {
    invariant are_counted(db, found)

    is_watered = db.schedule_in(max(this_week, row.value().first_week)) == row.key()
    for farm in row.value().farms {
      invariant are_counted(db, found)

      is_wanted = row.key() == db.schedules.size() or db.links.has(farm.id) or is_watered
      if not is_wanted or listed.has(farm.id) { continue }
      listed.add(farm.id)
      found.push(farm)
    }
  }

  found
}

spec fn are_counted(db: State, listed: [Farm]) -> Bool {
  if farm_ids.are_all_counted(db) { listed.all(it => it.id <= db.last_farm_id) }
}

export query list(staff: Staff, db: State, now: Now) -> List<FarmLink> {
  access.check_is_officer(db, staff.id)
  labels = Labels(db, now)
  linkable(db, now).map(farm => link_of(db, labels, farm))
}

// Gives the accounts that can be linked to a farm.
export query accounts(staff: Staff) -> List<Account> {
  db = database.state()
  members = access.accounts(db, staff, database.members())
  members.filter(it => it.role < Role.officer.rank() and not it.disabled).map(member => Account {
    id: member.id,
    name: account.name_of(db, member.id),
    email: member.name,
    has_farm: not db.farm_ids_of(member.id).is_empty(),
  })
}

// With no `user_id`, the farm is left without an account.
export mutation set(_: Staff, edit db: State, edit tx: Tx, seen: Seen<FarmLink>, user_id: Text?) {
  access.check_is_officer(db, tx.user_id)
  farm_id = seen.value.farm_id
  farm = linkable(db, tx.now).first_where(it => it.id == farm_id)
    else fail calls.not_found("That farm isn't on the canal.")
  seen.check_unchanged(link_of(db, Labels(db, tx.now), farm))

  if user_id == db.farmer_of(farm_id) { return }

  if user_id is some(id) {
    member = tx.members.get(id) else fail calls.not_found("That account has been deleted.")
    if member.role >= Role.officer.rank() {
      fail calls.invalid("An officer rules on changes, so they can't also answer for a farm.")
    }
  }

  handovers.hand_over(edit db, edit tx, farm, user_id)
}
