// Decides who is mailed what they shouldn't have to open the app to find out. Each letter is queued
// in the change that it's about, so a crash can't lose it. letters.stet has the words.
import server/backend { Tx }
import ./account
import ./hearings
import ./outbox { Loss, DueLetter }
import ./rows { Application, Hearing }
import ./state { State }

// Asks for an answer from each farm that the application would hurt, unless it has given one.
pub fn ask(db: State, edit tx: Tx, number: Int, hearing: Hearing) {
  for farm in hearings.hurt_farms(db, hearing) { ask_farm(db, edit tx, number, hearing, farm.id) }
}

// For farms whose farmer couldn't be reached when the open applications were sent out.
pub fn catch_up(db: State, edit tx: Tx, farm_ids: [Int]) {
  if farm_ids.is_empty() { return }
  for (number, found) in db.open_applications() {
    for id in hearings.hurt_ids(db, found.hearing) {
      if farm_ids.has(id) { ask_farm(db, edit tx, number, found.hearing, id) }
    }
  }
}

fn ask_farm(db: State, edit tx: Tx, number: Int, hearing: Hearing, farm_id: Int) {
  user_id = db.farmer_of(farm_id) else return
  if hearings.stance_of(db, number, hearing, farm_id) is not none { return }
  outbox.add(edit tx, DueLetter { user_id, number, topic: :asked(hearing.schedule, farm_id) })
}

// Every farmer is told, since even a turn that isn't hurt may have moved.
pub fn tell_approved(db: State, edit tx: Tx, number: Int, hearing: Hearing) {
  for effect in hearings.effects(db, hearing) {
    user_id = db.farmer_of(effect.farm.id) else continue
    outbox.add(edit tx, DueLetter { user_id, number, topic: :approved(effect.farm.id) })
  }
}

// Tells the applicant, and those who were asked, that an application has come to nothing.
pub fn tell_dropped(db: State, edit tx: Tx, number: Int, found: Application) {
  var told =
    Set.of(hearings.hurt_farms(db, found.hearing).filter_map(farm => db.farmer_of(farm.id)))
  told.add(found.applicant_id)
  for user_id in told {
    if user_id != tx.user_id {
      outbox.add(edit tx, DueLetter { user_id, number, topic: :dropped })
    }
  }
}

// Tells someone that a farm has been taken from their account.
pub fn tell_taken(db: State, edit tx: Tx, user_id: Str, farm_name: Text) {
  email = tx.members.get(user_id)?.name else panic("a farm is unlinked before its account goes")
  officer = account.name_of(db, tx.user_id)
  outbox.add_loss(edit tx, user_id, Loss {
    email,
    farm_name,
    officer,
    zone: db.canal.zone,
    at: tx.now,
  })
}
