// The longer tests of `State.rules`. Each compares the State before a change with the State after
// it. They don't share the mutations' own checks, so that one slip can't change both.
import server/saved_state { Tx }
import ../share/farms { minutes_in_week }
import ../share/harm
import ../share/weeks { minutes_in_day }
import ./carried
import ./outbox
import ./roles { Role }
import ./rows { Application, Event, Hearing, max_answers }
import ./state { State }

pub fn applications_keep_their_terms(before: State, after: State, tx: Tx) -> Bool {
  after.applications.all_changes(before.applications, (number, old_row, new_row) => {
    current = new_row else return false
    was = old_row
      else return current.status is :open
        and number == before.applications.size() + 1
        and current.applicant_id == tx.user_id
        and (tx.role >= Role.officer.rank() or has_farm(before, tx))
        and starts_afresh(current.hearing, after, tx)

    is_heard_again = current.status is :open
      and current.hearing.schedule > was.hearing.schedule
      and starts_afresh(current.hearing, after, tx)
      and asks_the_same(was.hearing, current.hearing, after)
    was.status is :open
      and current.applicant_id == was.applicant_id
      and current.reason == was.reason
      and (current.hearing == was.hearing or is_heard_again)
      and (current.status is not :overtaken or after.schedules.size() > was.hearing.schedule)
  })
}

fn asks_the_same(earlier: Hearing, later: Hearing, after: State) -> Bool {
  base = after.schedules.get(earlier.schedule) else return false
  latest = after.schedules.get(later.schedule) else return false
  carried.is_same_change(base.farms, earlier.farms, latest.farms, later.farms)
}

// A hearing is about the latest schedule, and gives the farmers seven days.
fn starts_afresh(hearing: Hearing, after: State, tx: Tx) -> Bool {
  hearing.schedule == after.schedules.size() and hearing.answer_by == tx.now + 168h
}

pub fn answers_are_the_farmers_own(before: State, after: State, tx: Tx) -> Bool {
  after.answers.all_changes(before.answers, ((number, schedule, farm_id), _, new_row) => {
    farmer = before.links.get(farm_id)?.user_id

    // Once a hearing is over, its answers are a record.
    application = after.applications.get(number) else return false
    if application.status is not :open or application.hearing.schedule != schedule { return false }

    // An answer is only set aside when its farm changes hands.
    answer = new_row else return after.links.get(farm_id)?.user_id != farmer
    if answer.is_on_paper { return farmer is none }
    farmer == tx.user_id
      and answer.user_id == tx.user_id
      and not has_had_seven_days(before, number, application.hearing, farm_id, tx.now)
  })
}

pub fn paper_answers_are_in_order(before: State, after: State, tx: Tx) -> Bool {
  after.answers.all_changes(before.answers, ((number, schedule, farm_id), _, new_row) => {
    answer = new_row else return true
    if not answer.is_on_paper { return true }
    application = before.applications.get(number) else return false
    before.served_at.has((number, schedule, farm_id))
      and is_impartial_officer(before, tx, number, application)
      and answer.user_id == tx.user_id
      and not has_had_seven_days(before, number, application.hearing, farm_id, tx.now)
  })
}

pub fn services_are_in_order(before: State, after: State, tx: Tx) -> Bool {
  after.served_at.all_changes(before.served_at, ((number, schedule, farm_id), earlier, latest) => {
    application = after.applications.get(number) else return false
    if application.status is not :open or application.hearing.schedule != schedule { return false }

    // A service is only set aside when its farm changes hands.
    at = latest else return after.farmer_of(farm_id) != before.farmer_of(farm_id)
    replaced = after.schedules.get(schedule) else return false
    earlier is none
      and at == tx.now
      and not after.links.has(farm_id)
      and is_impartial_officer(before, tx, number, application)
      and harm.hurt_farms(replaced.farms, application.hearing.farms).has(farm_id)
  })
}

fn has_had_seven_days(
  state: State,
  number: Int,
  hearing: Hearing,
  farm_id: Int,
  now: Moment,
) -> Bool {
  served = state.served_at.get((number, hearing.schedule, farm_id))
  if served is some(at) and now < at + 168h { return false }
  if state.restarted_at.get(farm_id) is some(at) and now < at + 168h { return false }
  now >= hearing.answer_by
}

fn is_shut_out(state: State, farm_id: Int) -> Bool {
  link = state.links.get(farm_id) else return false
  state.disabled.has(link.user_id) or state.invited.has(link.user_id)
}

pub fn time_restarts_when_due(before: State, after: State, tx: Tx) -> Bool {
  after.links.all_changes(before.links, (farm_id, _, _) => has_restarted(after, farm_id, tx.now))
    and after.disabled.all_changes(before.disabled, (user_id, _, still_disabled) => {
      still_disabled is not none or have_all_restarted(after, user_id, tx.now)
    })
    and after.invited.all_changes(before.invited, (user_id, _, still_invited) => {
      still_invited is not none or have_all_restarted(after, user_id, tx.now)
    })
}

fn have_all_restarted(state: State, user_id: Str, now: Moment) -> Bool {
  state.farm_ids_of(user_id).all(farm_id => has_restarted(state, farm_id, now))
}

fn has_restarted(state: State, farm_id: Int, now: Moment) -> Bool {
  state.restarted_at.get(farm_id) is some(at) and at >= now
}

pub fn time_moves_only_when_due(before: State, after: State, tx: Tx) -> Bool {
  after.restarted_at.all_changes(before.restarted_at, (farm_id, earlier, latest) => {
    is_due = after.farmer_of(farm_id) != before.farmer_of(farm_id)
      or (after.farmer_of(farm_id) is some(user_id) and is_let_in(before, after, user_id))
    is_due and latest == max(earlier else tx.now, tx.now)
  })
}

fn is_let_in(before: State, after: State, user_id: Str) -> Bool {
  (before.disabled.has(user_id) and not after.disabled.has(user_id))
    or (before.invited.has(user_id) and not after.invited.has(user_id))
}

// A rule isn't told which accounts have changed, so this looks at every farmer's.
pub fn shut_out_farmers_are_listed(after: State, tx: Tx) -> Bool {
  after.links.all().values().all(link => {
    member = tx.members.get(link.user_id)
    after.disabled.has(link.user_id) == (member?.disabled == true)
      and after.invited.has(link.user_id) == (member?.invited == true)
  })
}

pub fn answers_go_when_a_farm_changes_hands(before: State, after: State) -> Bool {
  after.links.all_changes(before.links, (farm_id, _, _) => {
    after.open_applications().all(((number, open)) => {
      key = (number, open.hearing.schedule, farm_id)
      not after.answers.has(key) and not after.served_at.has(key)
    })
  })
}

pub fn only_farmers_are_linked(before: State, after: State, tx: Tx) -> Bool {
  after.links.all_new_values(
    before.links,
    link => link.user_id,
    id => tx.members.get(id) is some(member) and member.role < Role.officer.rank(),
  )
}

pub fn former_farmers_are_remembered(before: State, after: State) -> Bool {
  so_far = after.applications.size()
  after.former_farmers.all_changes(before.former_farmers, (_, _, count) => count == so_far)
    and after.links.all_old_rows(
      before.links,
      link => after.former_farmers.get(link.user_id) == so_far,
    )
}

// The time is never put back, and nothing else sets it, so a first link takes nothing.
pub fn takings_are_remembered(before: State, after: State, tx: Tx) -> Bool {
  are_noted = after.links.all_changes(before.links, (farm_id, old_link, _) => {
    old_link is none or (after.taken_at.get(farm_id) is some(at) and at >= tx.now)
  })

  are_real = after.taken_at.all_changes(before.taken_at, (farm_id, earlier, latest) => {
    farmer = before.farmer_of(farm_id) else return false
    after.farmer_of(farm_id) != farmer and latest == max(earlier else tx.now, tx.now)
  })

  are_noted and are_real
}

pub fn served_farms_are_remembered(before: State, after: State) -> Bool {
  after.ever_served.all_old_rows(before.ever_served, _ => false)
    and after.served_at.all_changes(before.served_at, ((_, _, farm_id), _, served) => {
      served is none or after.ever_served.has(farm_id)
    })
}

// The time is never put back. It's set only by linking a farm that has been served, or on finding
// that an earlier release served it, so a farm that was never served holds nothing up.
pub fn links_of_served_farms_are_remembered(before: State, after: State, tx: Tx) -> Bool {
  are_noted = after.links.all_changes(before.links, (farm_id, _, new_link) => {
    if new_link is none or not before.ever_served.has(farm_id) { return true }
    after.served_farm_linked_at.get(farm_id) is some(at) and at >= tx.now
  })

  are_real = after.served_farm_linked_at.all_changes(
    before.served_farm_linked_at,
    (farm_id, earlier, latest) => {
      if not (after.ever_served.has(farm_id) and after.links.has(farm_id)) { return false }
      if after.farmer_of(farm_id) != before.farmer_of(farm_id) {
        return latest == max(earlier else tx.now, tx.now)
      }

      earlier is none and not before.ever_served.has(farm_id)
    },
  )

  are_noted and are_real
}

pub fn losers_are_mailed(before: State, after: State, tx: Tx) -> Bool {
  after.links.all_old_rows(before.links, link => outbox.has_loss_for(tx, link.user_id))
}

pub fn closed_by_the_right_person(before: State, after: State, tx: Tx) -> Bool {
  after.applications.all_changes(before.applications, (number, _, new_row) => {
    application = new_row else return false
    match application.status {
      :open => true
      :withdrawn => application.applicant_id == tx.user_id
      :approved | :refused => is_impartial_officer(before, tx, number, application)
      :overtaken => is_officer_with_no_farm(before, tx)
    }
  })
}

fn is_impartial_officer(state: State, tx: Tx, number: Int, application: Application) -> Bool {
  is_own = application.applicant_id == tx.user_id
  had_stake = state.former_farmers.get(tx.user_id) is some(count) and (is_own or number <= count)
  is_officer_with_no_farm(state, tx) and not had_stake
}

pub fn is_officer_with_no_farm(state: State, tx: Tx) -> Bool {
  tx.role >= Role.officer.rank() and not has_farm(state, tx)
}

fn has_farm(state: State, tx: Tx) -> Bool { state.links.count_by(it => it.user, tx.user_id) > 0 }

pub fn approvals_were_heard(before: State, after: State, tx: Tx) -> Bool {
  after.applications.all_changes(before.applications, (number, old_row, new_row) => {
    if new_row?.status != :approved { return true }
    hearing = old_row?.hearing else return false

    // The farmers have to have been asked about the schedule that's being replaced.
    if hearing.schedule != before.schedules.size() { return false }
    replaced = before.schedules.get(hearing.schedule) else return false
    harm.hurt_farms(replaced.farms, hearing.farms).all(id => {
      before.answers.has((number, hearing.schedule, id))
        or (has_had_seven_days(after, number, hearing, id, tx.now) and not is_shut_out(after, id))
    })
  })
}

pub fn approvals_follow_service(before: State, after: State, tx: Tx) -> Bool {
  after.applications.all_changes(before.applications, (number, old_row, new_row) => {
    if new_row?.status != :approved { return true }
    hearing = old_row?.hearing else return false
    replaced = before.schedules.get(hearing.schedule) else return false
    harm.hurt_farms(replaced.farms, hearing.farms).all(id => {
      if after.links.has(id) { return true }
      served = before.served_at.get((number, hearing.schedule, id)) else return false
      before.answers.has((number, hearing.schedule, id)) or tx.now >= served + 168h
    })
  })
}

pub fn recorders_wait(before: State, after: State, tx: Tx) -> Bool {
  after.applications.all_changes(before.applications, (number, old_row, new_row) => {
    if new_row?.status != :approved { return true }
    hearing = old_row?.hearing else return false
    replaced = before.schedules.get(hearing.schedule) else return false
    harm.hurt_farms(replaced.farms, hearing.farms).all(id => {
      before.answers.get((number, hearing.schedule, id))?.user_id != tx.user_id
        or has_had_seven_days(before, number, hearing, id, tx.now)
    })
  })
}

pub fn approvals_wait_after_a_handover(before: State, after: State, tx: Tx) -> Bool {
  after.applications.all_changes(before.applications, (_, old_row, new_row) => {
    if new_row?.status != :approved { return true }
    hearing = old_row?.hearing else return false
    replaced = before.schedules.get(hearing.schedule) else return false
    harm.hurt_farms(replaced.farms, hearing.farms).all(id => {
      if after.taken_at.get(id) is some(taken) and tx.now < taken + 168h { return false }
      linked = after.served_farm_linked_at.get(id) else return true
      tx.now >= linked + 168h
    })
  })
}

pub fn schedules_follow_approvals(before: State, after: State, tx: Tx) -> Bool {
  after.schedules.all_changes(before.schedules, (number, _, new_row) => {
    schedule = new_row else return false
    if number != before.schedules.size() + 1 { return false }
    minutes_to_start = schedule.first_week * minutes_in_week - after.canal.zone.minute_at(tx.now)
    if number == 1 {
      return is_officer_with_no_farm(before, tx) and -minutes_in_week < minutes_to_start <= 0
    }

    source = schedule.application else return false
    heard = before.applications.get(source) else return false
    replaced = before.schedules.get(number - 1) else return false
    heard.status is :open
      and after.applications.get(source)?.status == :approved
      and schedule.farms == heard.hearing.farms
      and minutes_in_day < minutes_to_start <= 26 * minutes_in_week
      and schedule.first_week >= replaced.first_week
  })
}

pub fn approvals_take_effect(before: State, after: State) -> Bool {
  next = before.schedules.size() + 1
  after.applications.all_changes(before.applications, (number, _, new_row) => {
    new_row?.status != :approved
      or (not before.schedules.has(next) and after.schedules.get(next)?.application == number)
  })
}

pub fn history_is_signed(before: State, after: State, tx: Tx) -> Bool {
  after.history.all_new_values(
    before.history,
    it => (it.user_id, it.at),
    ((user_id, at)) => user_id == tx.user_id and at == tx.now,
  ) and after.remarks.all_new_values(before.remarks, it => it.owner, owner => owner == tx.user_id)
}

// A history is read whole, and is never erased.
pub fn answers_are_few(before: State, after: State) -> Bool {
  after.history.all_changes(before.history, ((number, _), _, entry) => {
    some(:answered(farm_name, _) | :answered_on_paper(farm_name, _, _)) =
      entry?.event else return true
    after.times_answered(number, farm_name) <= max_answers
  })
}

// The history is the farmers' record, and a new line in it also stops a ruling that hasn't seen it.
pub fn everything_is_recorded(before: State, after: State) -> Bool {
  for_applications = after.applications.all_changes(
    before.applications,
    (number, old_row, new_row) => {
      status = new_row?.status else return false
      new_events(before, after, number).any(event => match event {
        :applied => old_row is none
        :heard_again(_) => old_row is not none and status is :open
        :withdrew => status is :withdrawn
        :approved(_) => status is :approved
        :refused(_) => status is :refused
        :overtaken(_) => status is :overtaken
        :answered(_, _) | :answered_on_paper(_, _, _) | :set_aside(_) => false
        :served(_, _) | :service_set_aside(_) => false
      })
    },
  )

  for_answers = after.answers.all_changes(before.answers, ((number, _, _), _, answer) => {
    new_events(before, after, number).any(event => match event {
      :answered(_, stance) => answer?.stance == stance and answer?.is_on_paper == false
      :answered_on_paper(_, stance, _) => answer?.stance == stance and answer?.is_on_paper == true
      :set_aside(_) => answer is none
      else => false
    })
  })

  for_services = after.served_at.all_changes(before.served_at, ((number, _, _), _, served) => {
    new_events(before, after, number).any(event => match event {
      :served(_, _) => served is not none
      :service_set_aside(_) => served is none
      else => false
    })
  })

  for_applications and for_answers and for_services
}

fn new_events(before: State, after: State, number: Int) -> List<Event> {
  first = before.history.count_under(number)
  after.history.all().under(number).from((number, first)).map(row => row.value().event)
}

pub spec fn only_adds_later_schedules(before: State, after: State, now: Moment) -> Bool {
  every number: Int {
    after.schedules.row(number) == before.schedules.row(number)
      or (before.schedules.row(number) is none
        and after.schedules.row(number) is some(added)
        and after.canal.zone.start_of(added.first_week) > now.seconds() + 24 * 60 * 60)
  }
}

// Such a change leaves alone every week that has begun, or begins within a day.
pub proof fn begun_weeks_are_never_altered(before: State, after: State, now: Moment, week: Int) {
  require only_adds_later_schedules(before, after, now)
  require after.canal.zone.start_of(week) <= now.seconds() + 24 * 60 * 60
  claim after.farms_in(week) == before.farms_in(week)

  prove after.schedule_in(week) == before.schedule_in(week)
}

// The schedules are numbered from 1, and none starts before an earlier one. That's so of a new
// canal.
pub spec fn are_in_order(state: State) -> Bool {
  every number: Int {
    (state.schedules.row(number) is not none) == (1 <= number <= state.schedules.size())
  }
    and every earlier: Int {
      every later: Int {
        if state.schedules.row(earlier) is some(one) and state.schedules.row(later) is some(other) {
          earlier > later or one.first_week <= other.first_week
        }
      }
    }
}

// Each schedule has the changes of those before it. So a change is in force in the week that its
// ruling names, and no later schedule brings it in any sooner.
pub proof fn a_change_starts_with_its_own_week(state: State, number: Int, week: Int) {
  require are_in_order(state)
  claim if state.schedules.row(number) is some(schedule) {
    (state.schedule_in(week) is some(in_force) and in_force >= number)
      == (week >= schedule.first_week)
  }
}
