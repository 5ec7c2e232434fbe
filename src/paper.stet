// The office hears on paper the farms that have no account.
import calls { Seen }
import server/backend { Tx, User }
import ../share/farms { Farm }
import ./access
import ./answers { Question, RemarkText }
import ./deadlines
import ./hearings { Channel }
import ./rows { Service, Signing, Stance }
import ./state { State }

// One hearing of an application, as the officer's screen has it.
pub data Round { number: Int, schedule: Int }

// Records that these farms were served. If any is refused, none is saved.
export mutation serve(
  user: User,
  edit db: State,
  edit tx: Tx,
  seen: Seen<Round>,
  farm_ids: List<Int>,
  service: Service,
) {
  number = seen.value.number
  hearing = access.application_to_record_on(db, user, number).hearing
  seen.check_unchanged(Round { number, schedule: hearing.schedule }, heard_afresh)
  if farm_ids.is_empty() { fail calls.invalid("Choose the farms that were served.") }

  hurt = hearings.hurt_farms(db, hearing)
  for farm_id in farm_ids {
    farm = farm_with_no_account(db, hurt, farm_id)
    key = (number, hearing.schedule, farm_id)
    if db.served_at.has(key) { fail calls.invalid("{farm.name} has already been served.") }
    db.served_at.insert(key, tx.now)
    db.ever_served.put(farm_id, ())
    db.record(tx, number, :served(farm.name, service))
  }
}

// Records what a farm that has been served answered on paper.
export mutation record_answer(
  user: User,
  edit db: State,
  edit tx: Tx,
  seen: Seen<Question>,
  stance: Stance,
  remark: RemarkText,
  signing: Signing,
) {
  Question { number, schedule, farm_id, .. } = seen.value
  hearing = access.application_to_record_on(db, user, number).hearing
  if schedule != hearing.schedule { fail calls.invalid(heard_afresh) }
  farm = farm_with_no_account(db, hearings.hurt_farms(db, hearing), farm_id)
  answer_by = deadlines.answer_by(db, number, hearing, farm_id)
    else fail calls.invalid("{farm.name} hasn't been served.")
  channel = Channel.on_paper(signing)
  answers.check_is_current(db, seen, hearing, answer_by, channel, tx.now)
  answers.accept(edit db, tx, number, hearing, farm, stance, remark, channel)
}

const heard_afresh = "This application is being heard afresh, so it needs new notices."

fn farm_with_no_account(db: State, hurt: [Farm], farm_id: Int) -> Farm {
  farm = farms.with_id(hurt, farm_id) else fail calls.invalid("This change doesn't hurt that farm.")
  if db.links.has(farm_id) {
    fail calls.invalid("{farm.name} has an account, so its farmer answers in the app.")
  }

  farm
}
