// Writes each letter, just before it's sent.
import ../share/changes
import ../share/harm { Effect }
import ../share/turns { Turn }
import ../share/words
import ./access
import ./account
import ./deadlines
import ./hearings
import ./outbox { Letter, Loss, DueLetter }
import ./roles { Role }
import ./rows { Application, Event, Hearing }
import ./state { State }
import ./timing

// It may have been due for days, so there's none if it no longer applies. `role` is its
// reader's.
pub fn write(db: State, due: DueLetter, role: Int, now: Moment) -> Letter? {
  // Mail tells nothing of the canal to someone who may not see it.
  claim if result is some(letter) {
    letter.user_id == due.user_id and is_insider(db, due.user_id, role)
  }

  // A letter about a farm goes just to whoever has it now, and asks just for an answer that's owed.
  claim match due.topic {
    :asked(schedule, farm_id) => (result is not none)
      == (db.links.row(farm_id)?.user_id == due.user_id
        and db.applications.row(due.number) is some(it)
        and it.status is :open
        and it.hearing.schedule == schedule
        and db.answers.row((due.number, schedule, farm_id)) is none)
    :approved(farm_id) => (result is not none) == (db.links.row(farm_id)?.user_id == due.user_id)
    :dropped => (result is not none) == is_insider(db, due.user_id, role)
  }

  DueLetter { user_id, number, topic } = due
  found = db.applications.get(number) else panic("applications are never removed")
  still_applies = match topic {
    // If it has been closed or heard again since, that sent its own letters.
    :asked(schedule, farm_id) => db.farmer_of(farm_id) == user_id
      and found.status is :open
      and found.hearing.schedule == schedule
      and hearings.stance_of(db, number, found.hearing, farm_id) is none
    :approved(farm_id) => db.farmer_of(farm_id) == user_id
    :dropped => true
  }

  if not (still_applies and access.may_view_as(db, user_id, role)) { return none }

  (subject, news) = match topic {
    :asked(_, farm_id) => asking(db, number, found.hearing, farm_id, now)
    :approved(farm_id) => ("approved", approval(db, number, found.hearing, farm_id, now))
    :dropped => ("not going ahead", outcome(db.last_entry(number).event))
  }

  Letter { user_id, number, subject, text: "{what_is_asked(db, found)}\n\n{news}" }
}

spec fn is_insider(db: State, user_id: Str, role: Int) -> Bool {
  role >= Role.officer.rank() or not db.farm_ids_of(user_id).is_empty()
}

// This isn't given the State, so it can tell nothing else of the canal.
pub fn for_loss(loss: Loss) -> Text {
  when = words.instant(loss.zone, loss.at)
  """
    {loss.officer} unlinked the farm {loss.farm_name} from your account on {when}.

    You can no longer answer for it. If that's a mistake, speak to a canal officer at once.
    """
}

// Gives the subject and the news.
fn asking(db: State, number: Int, hearing: Hearing, farm_id: Int, now: Moment) -> (Text, Text) {
  effect = effect_on(db, hearing, farm_id)
  harm_done = words.how_hurt(effect) else panic("only a farm that's hurt is asked")
  answer_by = deadlines.answer_by(db, number, hearing, farm_id) else panic("it has an account")
  deadline = words.instant(db.canal.zone, answer_by)
  is_invited = db.farmer_of(farm_id) is some(user_id) and db.invited.has(user_id)
  (subject, what_to_do) = if is_invited {
    (
      "your answer is needed",
      "You have seven days to agree or object from when you accept your invitation. If it has expired, ask the canal officer for another.",
    )
  } else if now < answer_by {
    ("your answer is needed", "You can agree or object until {deadline}.")
  } else {
    (
      "it would hurt your farm",
      "The time to answer ended on {deadline}. Speak to the canal officer.",
    )
  }

  news = """
    This would hurt your farm, {effect.farm.name}. {harm_done}
    {old_and_new(db, hearing, effect, none, now)}

    {what_to_do}
    """
  (subject, news)
}

fn approval(db: State, number: Int, hearing: Hearing, farm_id: Int, now: Moment) -> Text {
  effect = effect_on(db, hearing, farm_id)
  added = timing.new_schedule(db, hearing)
  news = """
    {outcome(db.last_entry(number).event)}

    From 6 am on {words.week_start(added.first_week)}, for your farm, {effect.farm.name}:
    {old_and_new(db, hearing, effect, added.first_week, now)}
    """

  // Letters that were held up arrive in any order.
  if not added.is_replaced { return news }
  "{news}\n\nAnother change has been approved since, so check your turn in the app."
}

fn outcome(closing: Event) -> Text {
  match closing {
    :approved(reasons) => "The canal officer has approved it: {reasons}"
    :refused(reasons) => "The canal officer has refused it: {reasons}"
    :withdrew => "They have now withdrawn it."
    :overtaken(other) =>
      "It has been closed, since it doesn't fit with application {other}, which was approved."
    else => panic("a closed application's history ends with its closing")
  }
}

fn effect_on(db: State, hearing: Hearing, farm_id: Int) -> Effect {
  hearings.effects(db, hearing).first_where(it => it.farm.id == farm_id)
    else panic("a letter is about a farm in its hearing")
}

fn what_is_asked(db: State, found: Application) -> Text {
  lines = changes.describe(db.farms_of(found.hearing.schedule), found.hearing.farms)
  applicant = account.name_of(db, found.applicant_id)
  "{applicant} applied for this change on {db.canal.name}:\n- {lines.join("\n- ")}"
}

fn old_and_new(db: State, hearing: Hearing, effect: Effect, new_week: Int?, now: Moment) -> Text {
  both = "Old turn: {in_full(effect.before)}\nNew turn: {in_full(effect.after)}"
  week = timing.old_turn_starts(db, hearing, now).get(effect.farm.id) else return both
  "{both}\n{words.old_turn_to_come(week, new_week)}"
}

fn in_full(turn: Turn?) -> Text {
  shown = turn else return "none"
  "{words.span(shown)} ({words.length(shown.minutes())}, {words.night_part(shown)})"
}
