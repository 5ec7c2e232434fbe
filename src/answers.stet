// Agreeing or objecting, for a farm that a change would hurt. A farmer does that here, and an
// officer records a paper answer in paper.stet. Both end with the same two steps, which follow
// `give`.
import calls { Seen }
import server/backend { Tx, User }
import server/private_rows { Private }
import ../share/farms { Farm }
import ../share/words
import ./access
import ./deadlines
import ./hearings { Channel }
import ./rows { Hearing, Remark, Stance, max_answers }
import ./state { State }

pub type RemarkText = Text where it.char_count() <= 1_000, "Keep it to 1,000 characters."

// What a farmer is answering. `stance` is their answer so far, so that one which arrives late can't
// replace a newer one.
pub data Question { number: Int, schedule: Int, farm_id: Int, stance: Stance? }

export mutation give(
  user: User,
  edit db: State,
  edit tx: Tx,
  seen: Seen<Question>,
  stance: Stance,
  remark: RemarkText,
) {
  Question { number, farm_id, .. } = seen.value
  hearing = access.open_application(db, user, number).hearing
  if not access.answers_for(db, user, farm_id) {
    fail calls.forbidden("You can only answer for your own farm.")
  }

  answer_by = deadlines.answer_by(db, number, hearing, farm_id) else panic("it has an account")
  check_is_current(db, seen, hearing, answer_by, :in_app, tx.now)
  hurt = hearings.hurt_farms(db, hearing)
  farm = farms.with_id(hurt, farm_id)
    else fail calls.invalid("This change doesn't hurt your farm, so it needs no answer from you.")
  accept(edit db, tx, number, hearing, farm, stance, remark, :in_app)
}

// Refuses an answer that's too late, or that comes from a screen which is out of date.
pub fn check_is_current(
  db: State,
  seen: Seen<Question>,
  hearing: Hearing,
  answer_by: Moment,
  channel: Channel,
  now: Moment,
) {
  if now >= answer_by {
    ended = words.instant(db.canal.zone, answer_by)
    fail calls.invalid("The time to answer ended on {ended}.{advice(channel)}")
  }

  Question { number, farm_id, .. } = seen.value
  so_far = hearings.stance_of(db, number, hearing, farm_id)
  seen.check_unchanged(Question { number, schedule: hearing.schedule, farm_id, stance: so_far })
}

// Saves an answer and its remark, unless it's one too many, or objects with no reason.
pub fn accept(
  edit db: State,
  tx: Tx,
  number: Int,
  hearing: Hearing,
  farm: Farm,
  stance: Stance,
  remark: RemarkText,
  channel: Channel,
) {
  if db.times_answered(number, farm.name) >= max_answers {
    fail calls.invalid(
      "{farm.name} has been answered for {max_answers} times, so the last answer stands.{advice(channel)}"
    )
  }

  if stance is :objects and remark.is_blank() {
    fail calls.invalid(ask_for_reason(channel), field: "remark")
  }

  position = hearings.add_answer(edit db, tx, number, hearing.schedule, farm, stance, channel)
  if not remark.is_blank() {
    db.remarks.insert((number, position), Private(tx.user_id, Remark { text: remark }))
  }
}

// A refusal is read by the farmer in the app, but by an officer if the answer is on paper.
table advice(channel: Channel) -> Str {
  :in_app      => " Speak to the canal officer."
  :on_paper(_) => ""
}

table ask_for_reason(channel: Channel) -> Str {
  :in_app      => "Tell the officer why you object."
  :on_paper(_) => "Give the reason why they object."
}
