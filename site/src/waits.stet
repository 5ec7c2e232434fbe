// Puts into words when each farm's time to answer ends, and what an approval still waits for.
import locale
import ../../share/farms
import ../../share/words
import ../../src/cases { Case }
import ../../src/standings { Standing, Wait }

fn all_waits(case: Case) -> List<Wait> { case.asked.flat_map(it => it.waits) }

// These are the farms that can answer, and haven't yet.
pub fn count_silent(case: Case) -> Int { all_waits(case).count(it => it is :answer(_)) }

// Whether an approval waits for more than those farms.
pub fn is_held_up(case: Case) -> Bool { all_waits(case).any(it => it is not :answer(_)) }

pub fn name_of(case: Case, asked: Standing) -> Text {
  Text(farms.with_id(case.before, asked.farm_id)?.name else panic("only an old turn can be hurt"))
}

// Farms that were served together have one deadline, which is said once.
fn by_deadline(case: Case) -> Map<Moment, List<Standing>> {
  var groups = Map<Moment, List<Standing>>()
  for asked in case.asked {
    groups.get_or_insert(asked.deadline?.at else continue, []).push(asked)
  }

  groups
}

pub view Deadlines(case: Case) {
  live usual = case.asked.count(it => it.deadline?.at == case.answer_by)

  if @usual > 0 {
    start = if @usual == case.asked.size { "The time" } else { "The usual time" }
    verb = if case.is_time_up { "ended" } else { "ends" }
    <p class="deadline">
      "{start} to answer {verb} on {words.instant(case.zone, case.answer_by)}."
    </p>
  }
  for due, group in by_deadline(case) if due != case.answer_by {
    names = locale.list(group.map(it => name_of(case, it)))
    verb = if group.all(it => it.deadline?.has_passed == true) { "ended" } else { "ends" }
    <p class="deadline">
      "For {names}, the time to answer {verb} on {words.instant(case.zone, due)}."
    </p>
  }
}

// The first three kinds of wait are each said once, for all their farms.
fn lines_of(case: Case) -> List<Text> {
  var unserved = 0, silent = 0, recorded = List<(Text, Moment)>(), by_farm = List<Text>()
  for asked in case.asked {
    for wait in asked.waits {
      match wait {
        :service => unserved += 1
        :answer(_) => silent += 1
        :recorder(until) => recorded.push((name_of(case, asked), until))
        :disabled_account => by_farm.push(
          "For {name_of(case, asked)}, whose account is disabled. It has seven days to answer once that's enabled"
        )
        :invitation => by_farm.push(
          "For {name_of(case, asked)}'s invitation to be accepted. The farm then has seven days to answer"
        )
        :hold(hold) => {
          what = match hold.after {
            :taken => "taken from an account"
            :linked_after_service => "linked to an account, since it had been served with a notice"
          }

          ends = words.instant(case.zone, hold.until)
          by_farm.push("Until {ends}, seven days after {name_of(case, asked)} was {what}")
        }
      }
    }
  }

  var lines = List<Text>()
  if unserved > 0 {
    lines.push(
      "For {unserved.with_noun("farm", "farms")} with no account to be served with a notice"
    )
  }

  if silent > 0 {
    lines.push("For {silent.with_noun("farm", "farms")} to answer, or for their time to end")
  }

  if recorded.map(it => it.1).max() is some(until) {
    names = locale.list(recorded.map(it => it.0))
    lines.push(
      "For you, until {words.instant(case.zone, until)}, since you recorded the paper answer for {names}. Another officer needn't wait for that"
    )
  }

  lines + by_farm
}

pub view Waits(case: Case, is_officer: Bool) {
  live lines = lines_of(case)

  if @lines.is_empty() { return }
  <h3>"An approval still waits"</h3>
  <ul class="waits">
    for i, line in @lines key i { <li>{line}</li> }
  </ul>
  if is_officer and all_waits(case).has(:invitation) {
    <p class="advice muted screen-only">
      "You can invite the farmer again at "
      <a href="/people">"People"</a>
      ", or unlink the farm at "
      <a href="/farms">"Farms"</a>
      " and serve it."
    </p>
  }
}
