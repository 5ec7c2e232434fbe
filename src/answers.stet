// A farmer agrees or objects, for a farm that a change would hurt.
import calls { Seen }
import server/backend { Tx, User }
import server/private_rows { Private }
import ../share/farms
import ../share/words
import ./access
import ./deadlines
import ./hearings
import ./rows { Remark, Stance, max_answers }
import ./state { State }

pub type RemarkText = Text where it.char_count() <= 1_000, "Keep it to 1,000 characters."

// What a farmer is answering. `stance` is their answer so far, so that one which arrives late can't
// replace a newer one.
pub data Question { number: Int, schedule: Int, farm_id: Int, stance: Stance? }

export mutation give(
  user: User,
  edit db: State,
  edit tx: Tx,
  seen: Seen<Question>,
  stance: Stance,
  remark: RemarkText,
) {
  Question { number, farm_id, .. } = seen.value
  hearing = access.open_application(db, user, number).hearing
  if not access.answers_for(db, user, farm_id) {
    fail calls.forbidden("You can only answer for your own farm.")
  }

  answer_by = deadlines.answer_by(db, number, hearing, farm_id) else panic("it has an account")
  if tx.now >= answer_by {
    ended = words.instant(db.canal.zone, answer_by)
    fail calls.invalid("The time to answer ended on {ended}. Speak to the canal officer.")
  }

  so_far = hearings.stance_of(db, number, hearing, farm_id)
  seen.check_unchanged(Question { number, schedule: hearing.schedule, farm_id, stance: so_far })
  hurt = hearings.hurt_farms(db, hearing)
  farm = farms.with_id(hurt, farm_id)
    else fail calls.invalid("This change doesn't hurt your farm, so it needs no answer from you.")
  if db.times_answered(number, farm.name) >= max_answers {
    fail calls.invalid(
      "{farm.name} has been answered for {max_answers} times, so the last answer stands. Speak to the canal officer."
    )
  }

  if stance is :objects and remark.is_blank() {
    fail calls.invalid("Tell the officer why you object.", field: "remark")
  }

  position = hearings.add_answer(edit db, tx, number, hearing.schedule, farm, stance)
  if not remark.is_blank() {
    db.remarks.insert((number, position), Private(user.id, Remark { text: remark }))
  }
}
