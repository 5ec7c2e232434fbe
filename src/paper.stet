// The office hears on paper the farms that have no account.
import calls { Seen }
import server/backend { Tx, User }
import server/rules
import ../share/farms { Farm }
import ./access
import ./answers { Question, RemarkText }
import ./deadlines
import ./hearings { Channel }
import ./rows { Service, Signing, Stance }
import ./state { database, State }

// One hearing of an application, as the officer's screen has it.
pub data Round { number: Int, schedule: Int }

// Records that these farms were served. If any is refused, none is saved.
export mutation serve(
  user: User,
  edit db: State,
  edit tx: Tx,
  seen: Seen<Round>,
  farm_ids: List<Int>,
  service: Service,
) {
  number = seen.value.number
  hearing = access.application_to_record_on(db, user, number).hearing
  seen.check_unchanged(Round { number, schedule: hearing.schedule }, heard_afresh)
  if farm_ids.is_empty() { fail calls.invalid("Choose the farms that were served.") }

  hurt = hearings.hurt_farms(db, hearing)
  for farm_id in farm_ids {
    farm = farm_with_no_account(db, hurt, farm_id)
    key = (number, hearing.schedule, farm_id)
    if db.served_at.has(key) { fail calls.invalid("{farm.name} has already been served.") }
    db.served_at.insert(key, tx.now)
    db.ever_served.put(farm_id, ())
    db.record(tx, number, :served(farm.name, service))
  }
}

// Records what a farm that has been served answered on paper.
export mutation record_answer(
  user: User,
  edit db: State,
  edit tx: Tx,
  seen: Seen<Question>,
  stance: Stance,
  remark: RemarkText,
  signing: Signing,
) {
  Question { number, schedule, farm_id, .. } = seen.value
  hearing = access.application_to_record_on(db, user, number).hearing
  if schedule != hearing.schedule { fail calls.invalid(heard_afresh) }
  farm = farm_with_no_account(db, hearings.hurt_farms(db, hearing), farm_id)
  answer_by = deadlines.answer_by(db, number, hearing, farm_id)
    else fail calls.invalid("{farm.name} hasn't been served.")
  channel = Channel.on_paper(signing)
  answers.check_is_current(db, seen, hearing, answer_by, channel, tx.now)
  answers.accept(edit db, tx, number, hearing, farm, stance, remark, channel)
}

const heard_afresh = "This application is being heard afresh, so it needs new notices."

fn farm_with_no_account(db: State, hurt: [Farm], farm_id: Int) -> Farm {
  farm = farms.with_id(hurt, farm_id) else fail calls.invalid("This change doesn't hurt that farm.")
  if db.links.has(farm_id) {
    fail calls.invalid("{farm.name} has an account, so its farmer answers in the app.")
  }

  farm
}

// Earlier releases forgot a service once it was set aside, but for its line of history.
pub fn list_served_farms() {
  database.change(rules.no_caller(), (db, _) => add_served(edit db))
}

pub fn add_served(edit db: State) {
  for farm_id in served_in_history(db) {
    if db.ever_served.has(farm_id) { continue }
    db.ever_served.put(farm_id, ())

    // Only a farm with no account is served, so a link came later, and restarted its time.
    if db.links.has(farm_id) and not db.served_farm_linked_at.has(farm_id) {
      db.served_farm_linked_at.put(farm_id, db.restarted_at.get(farm_id) else continue)
    }
  }
}

// A line of history has only a name, which may have been another farm's in an earlier hearing.
fn served_in_history(db: State) -> Set<Int> {
  var served = Set<Int>()
  for row in db.applications.all() {
    var schedule = row.value().hearing.schedule, names = Set<(Int, Text)>()
    for line in db.history.all().under(row.key()).reversed() {
      match line.value().event {
        :heard_again(_) => schedule -= 1
        :served(name, _) => names.add((schedule, name))
        else => {}
      }
    }

    for heard in Set.of(names.map(it => it.0)) {
      for farm in db.farms_of(heard) {
        if names.has((heard, farm.name)) { served.add(farm.id) }
      }
    }
  }

  served
}
