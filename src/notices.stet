// Tells farmers by mail what they shouldn't have to open the app to find out. Each notice is queued
// in the change that it's about, so a crash can't lose it.
import server/backend { Tx }
import ../share/changes
import ../share/harm { Effect }
import ../share/turns { Turn }
import ../share/words
import ./account
import ./hearings
import ./outbox { Letter }
import ./rows { Application }
import ./state { State }

// Asks for an answer from each farm that the application would hurt, unless it has given one.
pub fn ask(db: State, edit tx: Tx, number: Int, found: Application) {
  for effect in effects_of(db, found) { ask_farm(db, edit tx, number, found, effect) }
}

// For a farm whose farmer couldn't be reached when the open applications were sent out.
pub fn catch_up(db: State, edit tx: Tx, farm_id: Int) {
  for (number, found) in db.open_applications() {
    effect = effects_of(db, found).first_where(it => it.farm.id == farm_id) else continue
    ask_farm(db, edit tx, number, found, effect)
  }
}

fn ask_farm(db: State, edit tx: Tx, number: Int, found: Application, effect: Effect) {
  harm_done = words.how_hurt(effect) else return
  user_id = db.farmer_of(effect.farm.id) else return
  if hearings.stance_of(db, number, found.hearing, effect.farm.id) is not none { return }

  deadline = words.instant(db.canal.zone, found.hearing.answer_by)
  (subject, what_to_do) = if tx.now < found.hearing.answer_by {
    ("your answer is needed", "You can agree or object until {deadline}.")
  } else {
    (
      "it would hurt your farm",
      "The time to answer ended on {deadline}. Speak to the canal officer.",
    )
  }

  text = """
    {what_is_asked(db, found)}

    This would hurt your farm, {effect.farm.name}. {harm_done}
    {old_and_new(effect)}

    {what_to_do}
    """
  outbox.add(edit tx, Letter { user_id, number, subject, text })
}

// Every farmer is told, since even a turn that isn't hurt may have moved.
pub fn tell_approved(
  db: State,
  edit tx: Tx,
  number: Int,
  found: Application,
  first_week: Int,
  reasons: Str,
) {
  for effect in effects_of(db, found) {
    user_id = db.farmer_of(effect.farm.id) else continue
    text = """
      {what_is_asked(db, found)}

      The canal officer has approved it: {reasons}

      From 6 am on {words.week_start(first_week)}, for your farm, {effect.farm.name}:
      {old_and_new(effect)}
      """
    outbox.add(edit tx, Letter { user_id, number, subject: "approved", text })
  }
}

// Tells the applicant, and those who were asked, that an application has come to nothing.
pub fn tell_dropped(db: State, edit tx: Tx, number: Int, found: Application, why: Str) {
  var told =
    Set.of(hearings.hurt_farms(db, found.hearing).filter_map(farm => db.farmer_of(farm.id)))
  told.add(found.applicant_id)
  text = "{what_is_asked(db, found)}\n\n{why}"
  for user_id in told {
    if user_id == tx.user_id { continue }
    outbox.add(edit tx, Letter { user_id, number, subject: "not going ahead", text })
  }
}

fn effects_of(db: State, found: Application) -> List<Effect> {
  harm.effects(db.farms_of(found.hearing.schedule), found.hearing.farms)
}

fn what_is_asked(db: State, found: Application) -> Text {
  lines = changes.describe(db.farms_of(found.hearing.schedule), found.hearing.farms)
  applicant = account.name_of(db, found.applicant_id)
  "{applicant} applied for this change on {db.canal.name}:\n- {lines.join("\n- ")}"
}

fn old_and_new(effect: Effect) -> Text {
  "Old turn: {in_full(effect.before)}\nNew turn: {in_full(effect.after)}"
}

fn in_full(turn: Turn?) -> Text {
  shown = turn else return "none"
  "{words.span(shown)} ({words.length(shown.minutes())}, {words.night_part(shown)})"
}
