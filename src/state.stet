// What the server saves, and the rules that it follows. Rows are held in memory, and each change is
// synced to a log on disk before the reply is sent.
import server/members
import server/private_rows { Private }
import server/saved_state
import server/store
import ../share/farms { Farms }
import ./farm_ids
import ./roles { Role }
import ./rows {
  Answer, Application, ApplicationIndexes, Canal, Entry, Event, Link, LinkIndexes, Remark, Schedule,
}
import ./rules

// A form shows the message that follows each `where`.
pub type UserName = Text
  where not it.is_blank() and it.char_count() <= 100, "Enter a name of up to 100 characters."

pub type State {
  // By user id. Show these to others, and not email addresses.
  pub names: store.Table<Text, UserName> = store.Table(),
  pub canal: Canal = Canal {},
  pub schedules: store.Table<Int, Schedule> = store.Table(),  // numbered from 1
  pub last_farm_id: Int = 0,
  pub links: store.Table<Int, Link, store.InMemory, LinkIndexes> = store.Table(),  // by farm id

  // By user id, for everyone who has ever given up a farm: how many applications there were when
  // they last did.
  pub former_farmers: store.Table<Text, Int> = store.Table(),

  // By farm id: when it was last taken from an account.
  pub taken_at: store.Table<Int, Moment> = store.Table(),

  // The ids of the farms that have ever been served, even if that has been set aside.
  pub ever_served: store.Table<Int, ()> = store.Table(),

  // By farm id: when it was last linked, if it had ever been served by then.
  pub served_farm_linked_at: store.Table<Int, Moment> = store.Table(),

  // By farm id: when it was last linked or unlinked, its account was enabled again, or its farmer
  // accepted their invitation. Its time to answer runs from then, in any hearing that began
  // earlier.
  pub restarted_at: store.Table<Int, Moment> = store.Table(),

  // The ids of the accounts that are disabled, since a query that takes the State can't read those.
  pub disabled: store.Table<Text, ()> = store.Table(),

  // Likewise, the ids of those who have been invited and haven't accepted. An account that's
  // deleted stays in both, since it has no farm, and its id is never used again.
  pub invited: store.Table<Text, ()> = store.Table(),

  // These are numbered from 1.
  pub applications: store.Table<Int, Application, store.InMemory, ApplicationIndexes> =
    store.Table(),

  // By application, the schedule that it was compared with, and farm id. With the schedule in the
  // key, an answer can't be counted for turns that its farmer never saw.
  pub answers: store.Table<(Int, Int, Int), Answer> = store.Table(),

  // When each farm with no account was served with a notice. The key is as for an answer, so a
  // service counts for one hearing alone.
  pub served_at: store.Table<(Int, Int, Int), Moment> = store.Table(),

  // Both are by application, and then by position in its history.
  pub history: store.Table<(Int, Int), Entry> = store.Table(),
  pub remarks: store.Table<(Int, Int), Private<Remark>> = store.Table(),
}

pub State is store.Tables

pub fn State.is_published(self) -> Bool { @schedules.size() > 0 }

// Gives the farms that share the water in this week. There are none before the first schedule.
pub fn State.farms_in(self, week: Int) -> Farms? {
  claim if @schedule_in(week) is some(number) {
    result == @schedules.row(number)?.farms
  } else {
    result is none
  }

  @schedules.get(try @schedule_in(week))?.farms
}

// A week belongs to the latest schedule that has begun by then.
pub fn State.schedule_in(self, week: Int) -> Int? {
  claim if result is some(found) { @has_begun(found, week) }
  claim every number: Int {
    if @has_begun(number, week) { result is some(found) and number <= found }
  }

  for row in @schedules.all().reversed() {
    if row.value().first_week <= week { return row.key() }
  }

  none
}

spec fn State.has_begun(self, number: Int, week: Int) -> Bool {
  @schedules.row(number) is some(schedule) and schedule.first_week <= week
}

// Gives the week in which the latest schedule starts, which may be still to come.
pub fn State.last_start(self) -> Int {
  @schedules.get(@schedules.size())?.first_week else panic("the turns have been published")
}

pub fn State.farmer_of(self, farm_id: Int) -> Text? { @links.get(farm_id)?.user_id }

pub fn State.farm_ids_of(self, user_id: Str) -> List<Int> {
  claim result.is_empty() == (@links.count_by(it => it.user, user_id) == 0)
  claim every id: Int { result.has(id) == (@links.row(id)?.user_id == user_id) }

  @links.all_with_key(it => it.user, user_id).keys()
}

// Gives the farms of a schedule that's known to exist.
pub fn State.farms_of(self, schedule: Int) -> Farms {
  @schedules.get(schedule)?.farms else panic("schedules are never removed")
}

pub fn State.open_applications(self) -> List<(Int, Application)> {
  claim every (number, found) in result {
    @applications.row(number) is some(it) and identical(it, found) and found.status is :open
  }

  claim every number: Int {
    if @applications.row(number)?.status == :open { result.any(it => it.0 == number) }
  }

  @applications.all_with_key(it => it.status, "open").to_list()
}

// Adds a line to an application's history, and returns its position.
pub fn State.record(edit self, tx: saved_state.Tx, number: Int, event: Event) -> ignorable Int {
  position = @history.count_under(number)
  @history.insert((number, position), Entry { at: tx.now, user_id: tx.user_id, event })
  position
}

pub fn State.last_entry(self, number: Int) -> Entry {
  @history.get((number, @history.count_under(number) - 1)) else panic("applying is recorded")
}

// Counts a farm's answers since the hearing began, or since the farm last changed hands.
pub fn State.times_answered(self, number: Int, farm_name: Str) -> Int {
  var count = 0
  for row in @history.all().under(number).reversed() {
    match row.value().event {
      :answered(name, _) | :answered_on_paper(name, _, _) if name == farm_name => count += 1
      :set_aside(name) if name == farm_name => break
      :heard_again(_) => break
      else => {}
    }
  }

  count
}

// Notes that something has just happened to a farm, from which seven days are counted. If the clock
// has been put back since the last time, that later time stays, so that no wait is shortened.
pub fn stamp(edit times: store.Table<Int, Moment>, farm_id: Int, now: Moment) {
  times.put(farm_id, max(times.get(farm_id) else now, now))
}

pub const database = saved_state.Database<State>.new()

// Users sign in with an email address that they've shown is theirs. Their session is in a cookie.
pub const store_options: saved_state.Options = saved_state.Options {
  members: members.Options {
    token_transport: :cookie,
    names: :confirmed_emails,
    // So that an admin who leaves can be removed by another. Any admin can then demote or disable
    // the rest.
    top_role: Role.admin.rank(),
  },
}

pub State is saved_state.Stored {
  keeps_members = true
  keeps_jobs = true
  staff_role = Role.officer.rank()  // The lowest rank for an export that takes `Staff`.

  // This runs after every change, whichever mutation, job or sign-up made it. If a rule is broken,
  // nothing is saved. To add a rule, copy one of these, and test it in state.tests.
  fn rules(before: State, after: State, edit tx: saved_state.Tx) {
    // A new table won't compile until it's listed here. Give it a rule, or write `name: _`.
    State {
      names,
      canal,
      schedules,
      last_farm_id: _,
      links,
      former_farmers: _,
      taken_at: _,
      ever_served: _,
      served_farm_linked_at: _,
      restarted_at: _,
      disabled: _,
      invited: _,
      applications: _,
      answers: _,
      served_at: _,
      history,
      remarks,
    } = after

    by_officer = rules.is_officer_with_no_farm(before, tx)

    only_own_name = names.all_changes(before.names, (member_id, _, _) => member_id == tx.user_id)
    tx.guard_rule(
      "only an officer with no farm sets someone else's name",
      only_own_name or by_officer,
    )

    // Another clock would move every turn.
    is_settled = canal == before.canal or not before.is_published()
    kept_canal = tx.keeps_rule("the canal's name and clock are fixed once it has turns", is_settled)
    proved require kept_canal

    schedules_are_fixed = schedules.all_old_rows(before.schedules, _ => false)
    kept_schedules_are_fixed =
      tx.keeps_rule("a published schedule is never edited or removed", schedules_are_fixed)
    proved require kept_schedules_are_fixed

    linked_by_officer = links.all_changes(before.links, (_, _, _) => by_officer)
    kept_links =
      tx.keeps_rule("only an officer with no farm says whose a farm is", linked_by_officer)
    proved require kept_links

    kept_former_farmers = tx.keeps_rule(
      "whoever gives up a farm is remembered",
      rules.former_farmers_are_remembered(before, after),
    )
    proved require kept_former_farmers

    kept_takings = tx.keeps_rule(
      "it's remembered when each farm was last taken from an account",
      rules.takings_are_remembered(before, after, tx),
    )
    proved require kept_takings

    kept_served = tx.keeps_rule(
      "a farm that has been served is remembered for good",
      rules.served_farms_are_remembered(before, after),
    )
    proved require kept_served

    kept_linkings = tx.keeps_rule(
      "it's remembered when each farm that has been served was last linked",
      rules.links_of_served_farms_are_remembered(before, after, tx),
    )
    proved require kept_linkings

    kept_restarts = tx.keeps_rule(
      "a farm's time to answer starts again when it's linked or unlinked, or its farmer is let in",
      rules.time_restarts_when_due(before, after, tx),
    )
    proved require kept_restarts

    kept_times = tx.keeps_rule(
      "a farm's time to answer is never shortened, and nothing else moves it",
      rules.time_moves_only_when_due(before, after, tx),
    )
    proved require kept_times

    kept_farmers = tx.keeps_rule(
      "a farm is linked only to an account that exists, and isn't an officer's",
      rules.only_farmers_are_linked(before, after, tx),
    )
    proved require kept_farmers

    kept_handovers = tx.keeps_rule(
      "a farm's answers and services on open applications go when it changes hands",
      rules.answers_go_when_a_farm_changes_hands(before, after),
    )
    proved require kept_handovers

    kept_terms = tx.keeps_rule(
      "an application isn't altered under those who answer it, or once it's closed",
      rules.applications_keep_their_terms(before, after, tx),
    )
    proved require kept_terms

    kept_answers = tx.keeps_rule(
      "only its own farmer answers for a farm that has an account, and only while there's time",
      rules.answers_are_the_farmers_own(before, after, tx),
    )
    proved require kept_answers

    kept_paper = tx.keeps_rule(
      "a paper answer is recorded for a served farm, in its time, by an officer who may rule",
      rules.paper_answers_are_in_order(before, after, tx),
    )
    proved require kept_paper

    kept_services = tx.keeps_rule(
      "a hurt farm with no account is served once in a hearing, by an officer who may rule",
      rules.services_are_in_order(before, after, tx),
    )
    proved require kept_services

    kept_closing = tx.keeps_rule(
      "only an officer with no stake rules, and only the applicant withdraws",
      rules.closed_by_the_right_person(before, after, tx),
    )
    proved require kept_closing

    kept_hearing = tx.keeps_rule(
      "nothing is approved until everyone it hurts has answered, or had their own seven days",
      rules.approvals_were_heard(before, after, tx),
    )
    proved require kept_hearing

    kept_notice = tx.keeps_rule(
      "nothing is approved until each hurt farm with no account has been served, and heard since",
      rules.approvals_follow_service(before, after, tx),
    )
    proved require kept_notice

    kept_second_look = tx.keeps_rule(
      "no officer approves early on an answer that they recorded themselves",
      rules.recorders_wait(before, after, tx),
    )
    proved require kept_second_look

    kept_wait = tx.keeps_rule(
      "nothing is approved within seven days of a hurt farm's being taken, or linked once served",
      rules.approvals_wait_after_a_handover(before, after, tx),
    )
    proved require kept_wait

    kept_schedules = tx.keeps_rule(
      "the turns change only as approved, in order, and from over a day to 26 weeks ahead",
      rules.schedules_follow_approvals(before, after, tx),
    )
    proved require kept_schedules

    kept_approvals = tx.keeps_rule(
      "an approval adds the next schedule",
      rules.approvals_take_effect(before, after),
    )
    proved require kept_approvals

    // It follows that a week which has begun is never altered, as rules.stet shows.
    if not tx.skips_proof {
      proved require if before.is_published() {
        rules.only_adds_later_schedules(before, after, tx.now)
      }
    }

    // And that each change starts with its own week, whatever is approved after it.
    if not tx.skips_proof {
      proved require if rules.are_in_order(before) { rules.are_in_order(after) }
    }

    kept_ids = tx.keeps_rule(
      "a new farm gets an id that no farm has had",
      farm_ids.new_farms_get_new_ids(before, after),
    )
    proved require kept_ids

    if not tx.skips_proof {
      proved require if farm_ids.are_all_counted(before) { farm_ids.are_all_counted(after) }
    }

    kept_history = tx.keeps_rule(
      "nothing is erased from an application's history",
      history.all_old_rows(before.history, _ => false)
        and remarks.all_old_rows(before.remarks, _ => false),
    )
    proved require kept_history

    kept_signatures = tx.keeps_rule(
      "each line of history has the name and the time of whoever caused it",
      rules.history_is_signed(before, after, tx),
    )
    proved require kept_signatures

    // These are checked at each change, and aren't proved.
    tx.guard_rule(
      "no farm's answers can swamp an application's history",
      rules.answers_are_few(before, after),
    )

    tx.guard_rule(
      "each change to an application, an answer or a service is told in its history",
      rules.everything_is_recorded(before, after),
    )

    tx.guard_rule("whoever loses a farm is mailed", rules.losers_are_mailed(before, after, tx))

    tx.guard_rule(
      "a farmer is listed as disabled, or as invited, just when their account is",
      rules.shut_out_farmers_are_listed(after, tx),
    )

    roles_by_admin = tx.members.new_roles()
      .all(it => it.role < Role.officer.rank() or (by_officer and tx.role >= Role.admin.rank()))
    tx.guard_rule("only an admin with no farm makes someone an officer", roles_by_admin)
  }

  // These are also tested on all the rows when a new release starts.
  fn invariants(before: State, after: State, edit checks: saved_state.Checks) {
    checks.guard_rule(
      "no farm's id is above the last that was given",
      farm_ids.are_counted(before, after),
    )
  }
}
