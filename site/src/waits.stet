// When each farm's time to answer ends, and what an approval still waits for.
import locale
import ../../share/farms
import ../../share/words
import ../../src/cases { Asked, Case }

fn is_shut_out(asked: Asked) -> Bool { asked.is_disabled or asked.is_invited }

// These are the farms that can answer, and haven't yet.
pub fn count_silent(case: Case) -> Int {
  case.asked.count(
    it => it.stance is none and it.has_time and not is_shut_out(it) and not it.needs_service
  )
}

// Whether an approval waits for more than those farms.
pub fn is_held_up(case: Case) -> Bool {
  case.asked.any(
    it => it.needs_service or is_shut_out(it) or it.hold is not none or it.my_wait_until is not none
  )
}

pub fn name_of(case: Case, asked: Asked) -> Text {
  Text(farms.with_id(case.before, asked.farm_id)?.name else panic("only an old turn can be hurt"))
}

// Farms that were served together have one deadline, which is said once.
fn by_deadline(timed: [Asked]) -> Map<Moment, List<Asked>> {
  var groups = Map<Moment, List<Asked>>()
  for asked in timed {
    groups.get_or_insert(asked.answer_by else continue, []).push(asked)
  }

  groups
}

// A farm that's shut out has no deadline until its farmer can sign in.
pub view Deadlines(case: Case) {
  live timed = case.asked.filter(it => not is_shut_out(it))
  live usual = @timed.count(it => it.answer_by == case.answer_by)

  if @usual > 0 {
    start = if @usual == case.asked.size { "The time" } else { "The usual time" }
    verb = if case.is_time_up { "ended" } else { "ends" }
    <p class="deadline">
      "{start} to answer {verb} on {words.instant(case.zone, case.answer_by)}."
    </p>
  }
  for due, group in by_deadline(@timed) if due != case.answer_by {
    names = locale.list(group.map(it => name_of(case, it)))
    verb = if group.any(it => it.has_time) { "ends" } else { "ended" }
    <p class="deadline">
      "For {names}, the time to answer {verb} on {words.instant(case.zone, due)}."
    </p>
  }
}

pub view Waits(case: Case, is_officer: Bool) {
  live silent = count_silent(case)
  live unserved = case.asked.count(it => it.needs_service)
  live recorded = case.asked.filter(it => it.my_wait_until is not none)

  if @silent == 0 and not is_held_up(case) { return }
  <h3>"An approval still waits"</h3>
  <ul class="waits">
    if @unserved > 0 {
      <li>
        "For {@unserved.with_noun("farm", "farms")} with no account to be served with a notice"
      </li>
    }
    if @silent > 0 {
      <li>"For {@silent.with_noun("farm", "farms")} to answer, or for their time to end"</li>
    }
    if @recorded.filter_map(it => it.my_wait_until).max() is some(until) {
      names = locale.list(@recorded.map(it => name_of(case, it)))
      <li>
        "For you, until {words.instant(case.zone, until)}, since you recorded the paper answer for {names}. Another officer needn't wait for that"
      </li>
    }
    for asked in case.asked {
      if asked.is_disabled {
        <li>
          "For {name_of(case, asked)}, whose account is disabled. It has seven days to answer once that's enabled"
        </li>
      }
      if asked.is_invited {
        <li>
          "For {name_of(case, asked)}'s invitation to be accepted. The farm then has seven days to answer"
        </li>
      }
      if asked.hold is some(hold) {
        what = match hold.after {
          :taken => "taken from an account"
          :linked_after_service => "linked to an account, since it had been served with a notice"
        }
        <li>
          "Until {words.instant(case.zone, hold.until)}, seven days after {name_of(case, asked)} was {what}"
        </li>
      }
    }
  </ul>
  if is_officer and case.asked.any(it => it.is_invited) {
    <p class="advice muted screen-only">
      "You can invite the farmer again at "
      <a href="/people">"People"</a>
      ", or unlink the farm at "
      <a href="/farms">"Farms"</a>
      " and serve it."
    </p>
  }
}
