// The lines at the top of the first screen, about whatever the reader shouldn't miss.
import ../../share/weeks
import ../../share/words
import ../../src/register { OpenCase }

// `new_turns_from` has the coming weeks in which an approved change starts.
pub view Reminders(open: [OpenCase], new_turns_from: [Int]) {
  for case in open if case.needs_me {
    <p class="alert warning reminder screen-only">
      match case.stage {
        :awaiting_answers(minutes) => {
          <span>
            "{case.applicant} has applied for a change that would hurt your turn. You have {words.time_to_go(minutes)} to answer."
          </span>
          <a class="button small" href="/applications/{case.number}">"See it and answer"</a>
        }
        :awaiting_service => {
          <span>"Application {case.number}, from {case.applicant}, has notices to be served."</span>
          <a class="button small" href="/applications/{case.number}">"See which farms"</a>
        }
        :awaiting_ruling => {
          <span>"Application {case.number}, from {case.applicant}, is ready for your ruling."</span>
          <a class="button small" href="/applications/{case.number}">"See it and rule"</a>
        }
        :awaiting_disabled_account | :awaiting_invitation | :held(_) => {}
      }
    </p>
  }
  for week in new_turns_from {
    <p class="alert primary reminder">
      <span>"New turns start at 6 am on {words.week_start(week)}."</span>
      <a class="button small screen-only" href="/?week={weeks.monday_of(week)}">"See that week"</a>
    </p>
  }
}
