// The longer tests of `State.rules`. Each compares the State before a change with the State after
// it. They don't share the mutations' own checks, so that one slip can't change both.
import server/saved_state { Tx }
import ./rows { Application, Hearing }
import ./state { State }

pub fn applications_keep_their_terms(before: State, after: State, tx: Tx) -> Bool {
  after.applications.all_changes(before.applications, (_, old_row, new_row) => {
    current = new_row else return false
    was = old_row
      else return current.status is :open
        and current.applicant_id == tx.user_id
        and starts_afresh(current.hearing, after, tx)

    was.status is :open
      and current.applicant_id == was.applicant_id
      and current.reason == was.reason
      and current.hearing == was.hearing
  })
}

// A hearing is about the latest schedule, and gives the farmers seven full days.
fn starts_afresh(hearing: Hearing, after: State, tx: Tx) -> Bool {
  hearing.schedule == after.schedules.size() and hearing.answer_by >= tx.now + 168h
}

pub fn answers_are_the_farmers_own(before: State, after: State, tx: Tx) -> Bool {
  after.answers.all_changes(before.answers, ((number, schedule, farm_id), _, new_row) => {
    farmer = before.links.get(farm_id)?.user_id

    // An answer is only set aside when its farm changes hands.
    answer = new_row else return after.links.get(farm_id)?.user_id != farmer
    application = after.applications.get(number) else return false
    farmer == tx.user_id
      and answer.user_id == tx.user_id
      and application.status is :open
      and application.hearing.schedule == schedule
      and tx.now < application.hearing.answer_by
  })
}
