// Plays random seasons on a real server, and checks the brief's rules against a model that knows
// nothing of the server's bookkeeping.
import time
import server/scenarios { TestClient, checkpoint, wait }
import ../share/farms { Acres, Farms }
import ../share/turns { turns_of }
import ./applications
import ./cases
import ./helpers/accounts { invited, signed_in }
import ./helpers/canals { link, link_named, village }
import ./helpers/replies { letters }
import ./helpers/steps {
  answer, apply_for, approve_from, earliest_monday, record_as, seen_docket, serve_as,
}
import ./main { play }
import ./people
import ./rulings
import ./schedule

const farm_names: [Str; 3] = ["Amar", "Bano", "Chet"]

type Who = Int where 0 <= it < 3
type Figure = Int where 1 <= it <= 12
type Days = Int where 1 <= it <= 8

// A day to start on. The numbers count weeks from the Monday of the ruling's week.
type Near = Int where 0 <= it <= 4
type Far = Int where 25 <= it <= 27
type Choice = near(Near) | far(Far) | tuesday

// A step that names an application means the latest one from that farmer.
type Step =
  | ask_area(Who, Figure)
  | ask_travel(Who, Figure)
  | ask_swap(Who)
  | answer_on(applicant: Who, farmer: Who)
  | approve(Who)
  | approve_from(Who, Choice)
  | hand_over(Who)
  | switch_account(Who)
  | pass(Days)

// What the model remembers of a farmer's latest application.
data Hearing {
  number: Int,
  days_open: Int = 0,
  answered: Set<Int>,
  served_on: Map<Int, Int> = Map(),
  recorded_by: Map<Int, Text> = Map(),
}

// Gives a farm's minutes and night minutes, by going through the week on the clock.
fn count_minutes(farms: Farms, farm_id: Int) -> (Int, Int) {
  turn = turns_of(farms).first_where(it => it.farm.id == farm_id) else panic("no farm is removed")
  var minutes = 0, night = 0
  for minute in turn.start..turn.end {
    hour = (6 + minute / 60) % 24
    minutes += 1
    if hour >= 18 or hour < 6 { night += 1 }
  }

  (minutes, night)
}

fn is_hurt(farm_id: Int, before: Farms, after: Farms) -> Bool {
  (was, would_be) = (count_minutes(before, farm_id), count_minutes(after, farm_id))
  would_be.0 < was.0 or would_be.1 > was.1
}

// Day 0 is a Monday afternoon. `calendar` has each list of farms, with the day on which it starts.
type Season {
  officer: TestClient,
  farmers: List<TestClient>,
  calendar: List<(Int, Farms)>,
  day: Int = 0,
  hearings: Map<Int, Hearing> = Map(),

  // These go by farm id.
  taken_on: Map<Int, Int> = Map(),
  enabled_on: Map<Int, Int> = Map(),
  disabled: Set<Int> = Set(),
  linked_on: Map<Int, Int> = Map(),
  ever_served: Set<Int> = Set(),
  unlinked: Map<Int, Text> = Map(),  // with the account that it had
}

fn Season.is_recent(self, day: Int?) -> Bool { day is some(then) and @day < then + 7 }

fn Season.has_time(self, hearing: Hearing, farm_id: Int) -> Bool {
  if @unlinked.has(farm_id) { return @is_recent(hearing.served_on.get(farm_id)) }
  hearing.days_open < 7
    or @is_recent(@linked_on.get(farm_id))
    or @is_recent(@taken_on.get(farm_id))
    or @is_recent(@enabled_on.get(farm_id))
    or @disabled.has(farm_id)
}

fn Season.has_been_heard(self, hearing: Hearing, farm_id: Int, approver: Str) -> Bool {
  if @is_recent(@taken_on.get(farm_id)) { return false }
  if @ever_served.has(farm_id) and @is_recent(@linked_on.get(farm_id)) { return false }
  if @unlinked.has(farm_id) and not hearing.served_on.has(farm_id) { return false }
  if hearing.recorded_by.get(farm_id) is some(recorder) and recorder != approver { return true }
  hearing.answered.has(farm_id) or not @has_time(hearing, farm_id)
}

fn Season.ask(edit self, who: Int, change: fn(edit List<farms.Farm>)) {
  if @disabled.has(who + 1) or @unlinked.has(who + 1) { return }
  number = apply_for(@farmers[who], change) catch e {
    expect e.kind is :invalid
    return
  }

  @hearings[who] = Hearing { number, answered: Set.of([who + 1]) }
}

fn Season.answer_on(edit self, applicant: Int, farmer: Int) {
  var hearing = copy (@hearings.get(applicant) else return)
  farm_id = farmer + 1
  if @disabled.has(farm_id) or @unlinked.has(farm_id) { return }
  case = @officer.send(Server.cases.one(hearing.number))
  is_asked = case.status is :open and is_hurt(farm_id, case.before, case.after)
  may_answer = is_asked and @has_time(hearing, farm_id)
  answer(@farmers[farmer], hearing.number, farm_id, :objects, "No.") catch e {
    expect e.kind is :invalid and (not may_answer or e.message.contains("10 times"))
    return
  }

  expect may_answer
  hearing.answered.add(farm_id)
  @hearings[applicant] = hearing
}

fn Season.may_start_on(self, day: Int) -> Bool {
  day % 7 == 0 and @day + 2 <= day <= @day - @day % 7 + 26 * 7 and @calendar.all(it => it.0 <= day)
}

// With no choice, it's the first day that can be.
fn Season.day_for(self, choice: Choice?) -> Int {
  monday = @day - @day % 7
  match choice {
    some(:near(weeks)) => monday + 7 * weeks
    some(:far(weeks)) => monday + 7 * weeks
    some(:tuesday) => monday + 15
    none => {
      var day = @day
      while not @may_start_on(day) { day += 1 }
      day
    }
  }
}

fn date_of(day: Int) -> time.Date {
  time.Date.of(2027, 3, 1)?.plus_days(day) else panic("a season is short")
}

fn Season.approve(edit self, applicant: Int, approver: Str = "admin", choice: Choice? = none) {
  hearing = copy (@hearings.get(applicant) else return)
  case = @officer.send(Server.cases.one(hearing.number))
  if case.status is not :open { return }

  latest = @officer.send(Server.applications.basis()).farms
  this_week = @officer.send(Server.schedule.week(none))
  expect earliest_monday(@officer) == date_of(@day_for(none))
  first_day = @day_for(choice)
  ruler = signed_in(approver)
  approval = Server.rulings.approve(seen_docket(ruler, hearing.number), "Yes.", date_of(first_day))
  is_approved = not (ruler.send(approval) fails _)
  hurt = latest.filter(farm => is_hurt(farm.id, latest, case.after))
  is_heard = hurt.all(farm => @has_been_heard(hearing, farm.id, approver))
  expect is_approved == (is_heard and @may_start_on(first_day))
  expect @officer.send(Server.schedule.week(none)) == this_week
  if not is_approved { return }

  expect @officer.send(Server.applications.basis()).farms == case.after
  @calendar.push((first_day, case.after))

  // Every change so far starts on its own Monday, and not in the week before.
  for (start, _) in @calendar[1..] {
    for day in [start - 7, start] {
      expect @officer.send(Server.schedule.week(date_of(day)))?.farms == @farms_on(day)
    }
  }

  for _, edit other in @hearings { other = Hearing { number: other.number, answered: Set() } }
}

// Takes a farm from its farmer and gives it back, which makes them a newcomer to it.
fn Season.hand_over(edit self, who: Int) {
  farm_name = farm_names[who]
  user_id = link_named(@officer, farm_name).user_id
  wait(30s)
  since = checkpoint()
  link(@officer, farm_name, none)
  link(@officer, farm_name, user_id)
  @taken_on[who + 1] = @day

  // They're told that it was taken, and asked again about each application that would hurt it.
  var expected: List<Int> = [0, 0, 0]
  expected[who] = 1
  for _, edit hearing in @hearings {
    hearing.answered.swap_remove(who + 1)
    case = @officer.send(Server.cases.one(hearing.number))
    is_asked = case.status is :open and is_hurt(who + 1, case.before, case.after)
    if is_asked and not @disabled.has(who + 1) { expected[who] += 1 }
  }

  expect letters(since) == expected
}

// Disables a farmer's account, or enables it again.
fn Season.switch_account(edit self, who: Int) {
  user_id = link_named(@officer, farm_names[who]).user_id else panic("every farm has a farmer")
  was_disabled = @disabled.has(who + 1)
  @officer.send(Server.people.set_disabled(user_id, not was_disabled))
  if not was_disabled { return @disabled.add(who + 1) }
  @disabled.swap_remove(who + 1)
  @enabled_on[who + 1] = @day
  @sign_in()
}

fn Season.sign_in(edit self) {
  @officer = signed_in("admin")
  for who, name in farm_names {
    if not @disabled.has(who + 1) { @farmers[who] = signed_in(name.lower_ascii()) }
  }
}

fn Season.take_step(edit self, step: Step) {
  match step {
    :ask_area(who, acres) => @ask(who, list => { list[who].acres = Acres.units(acres * 100) })
    :ask_travel(who, minutes) => @ask(who, list => { list[who].travel = minutes })
    :ask_swap(who) => @ask(who, list => list.swap(who, (who + 1) % 3))
    :answer_on(applicant, farmer) => @answer_on(applicant, farmer)
    :approve(applicant) => @approve(applicant)
    :approve_from(applicant, choice) => @approve(applicant, choice: choice)
    :hand_over(who) => @hand_over(who)
    :switch_account(who) => @switch_account(who)
    :pass(days) => @pass(days)
  }
}

// Everyone signs in again, since a session doesn't last a season.
fn Season.pass(edit self, days: Int) {
  wait(24h * days, jumps: 1)
  for _, edit hearing in @hearings { hearing.days_open += days }
  @sign_in()

  @day += days
  expect @officer.send(Server.schedule.week(none))?.farms == @farms_on(@day)
}

fn Season.farms_on(self, day: Int) -> Farms? { @calendar.last_where(it => it.0 <= day)?.1 }

fn new_season() -> Season {
  people = village()
  Season {
    officer: people.officer,
    farmers: [people.amar, people.bano, people.chet],
    calendar: [(0, people.officer.send(Server.applications.basis()).farms)],
  }
}

test "a change is approved just when all it hurts have been heard" (steps: [Step; 24])
    with scenarios {
  set_time_limit(5m)
  play(() => {
    var season = new_season()
    for step in steps { season.take_step(step) }
  })
}

// Each application has had its seven days, so that most rulings turn on the day that's chosen.
test "each change starts on its own Monday, whichever are chosen later" (choices: [Choice; 6])
    with scenarios {
  set_time_limit(5m)
  play(() => {
    var season = new_season()
    for i, choice in choices {
      season.ask(0, list => { list[0].travel += 1 })
      season.pass(7 + i % 2)
      season.approve(0, choice: choice)
    }
  })
}

// ## On paper

// Amar and Bano apply, and Bano and Chet come and go, so that steps often meet.
type Applicant = Int where 0 <= it < 2
type Neighbor = Int where 1 <= it < 3
type Officer = admin | clerk

type PaperStep =
  | ask_area(Applicant, Figure)
  | switch_link(Neighbor)
  | serve(Applicant, Neighbor)
  | answer_on(Applicant, Neighbor, Officer)
  | approve(Applicant, Officer)
  | pass(Days)

// Unlinks a farm, or gives it back.
fn Season.switch_link(edit self, who: Int) {
  (farm_name, farm_id) = (farm_names[who], who + 1)
  farmer = link_named(@officer, farm_name).user_id
  link(@officer, farm_name, @unlinked.swap_remove(farm_id))
  if farmer is some(user_id) {
    @unlinked[farm_id] = user_id
    @taken_on[farm_id] = @day
  } else {
    @linked_on[farm_id] = @day
  }

  for _, edit hearing in @hearings {
    hearing.answered.swap_remove(farm_id)
    _ = hearing.served_on.swap_remove(farm_id)
    _ = hearing.recorded_by.swap_remove(farm_id)
  }
}

fn Season.is_on_paper(self, hearing: Hearing, farm_id: Int) -> Bool {
  case = @officer.send(Server.cases.one(hearing.number))
  case.status is :open and is_hurt(farm_id, case.before, case.after) and @unlinked.has(farm_id)
}

fn Season.serve(edit self, applicant: Int, farm_id: Int) {
  var hearing = copy (@hearings.get(applicant) else return)
  may_serve = @is_on_paper(hearing, farm_id) and not hearing.served_on.has(farm_id)
  serve_as("admin", [farm_id], hearing.number) catch e {
    expect e.kind is :invalid and not may_serve
    return
  }

  expect may_serve
  hearing.served_on[farm_id] = @day
  @ever_served.add(farm_id)
  @hearings[applicant] = hearing
}

fn Season.record(edit self, applicant: Int, farm_id: Int, recorder: Str) {
  var hearing = copy (@hearings.get(applicant) else return)
  may_answer = @is_on_paper(hearing, farm_id) and @has_time(hearing, farm_id)
  record_as(recorder, farm_id, :agrees, number: hearing.number) catch e {
    expect e.kind is :invalid and (not may_answer or e.message.contains("10 times"))
    return
  }

  expect may_answer
  hearing.recorded_by[farm_id] = recorder
  @hearings[applicant] = hearing
}

fn Season.take_paper_step(edit self, step: PaperStep) {
  match step {
    :ask_area(who, acres) => @take_step(:ask_area(who, acres))
    :switch_link(who) => @switch_link(who)
    :serve(applicant, who) => @serve(applicant, who + 1)
    :answer_on(applicant, who, recorder) => {
      @record(applicant, who + 1, recorder.name)
      @answer_on(applicant, who)
    }
    :approve(applicant, approver) => @approve(applicant, approver.name)
    :pass(days) => @pass(days)
  }
}

// Chet has long had no account, and has just been served with Amar's application.
fn season_on_paper(steps: [PaperStep]) -> Season {
  _ = invited("clerk", :officer)
  var season = new_season()
  opening: List<PaperStep> = [
    :switch_link(2), :pass(7), :ask_area(0, 12), :ask_area(1, 9), :answer_on(0, 1, :admin),
    :serve(0, 2),
  ]
  for step in opening + steps { season.take_paper_step(step) }
  season
}

test "a change is approved just when those with no account have been heard too" (
  steps: [PaperStep; 24],
) with scenarios {
  set_time_limit(5m)
  play(() => { _ = season_on_paper(steps) })
}

// Chet was served for Amar's application, and perhaps not for Bano's.
test "however a served farm comes to be linked, its new answer hurries nothing" (
  steps: [PaperStep; 5],
  applicant: Applicant,
  days: Days,
) with scenarios {
  set_time_limit(5m)
  play(() => {
    var season = season_on_paper(steps)
    if season.unlinked.has(3) { season.switch_link(2) }
    for who in 0..3 { season.answer_on(applicant, who) }
    season.approve(applicant)
    season.pass(days)
    season.approve(applicant)
  })
}
