// These tests break each rule in `State.rules` on purpose. The mutations never do, so nothing else
// would notice if a rule were weakened or removed.
import sim
import system
import ../share/farms { Farm, FarmName }
import ../share/helpers { farms_with, moment }
import ../share/weeks
import ./helpers/steps { by_hand }
import ./outbox { Loss }
import ./rows { Hearing, Service, Signing, Status }
import ./upgrades

const filed = Moment.from_seconds(1_800_000_000)
const deadline = filed + 168h

fn schedule_from(first_week: Int) -> Schedule {
  Schedule { first_week, farms: farms_with([(1, 0), (1, 0)]) }
}

// This takes a minute from Bo's farm, and nothing from Ann's.
fn anns_application() -> Application {
  hearing = Hearing { schedule: 1, farms: farms_with([(1, 0), (1, 1)]), answer_by: deadline }
  Application { applicant_id: "ann", reason: "Silt", hearing }
}

// Ann has farm 1 and Bo has farm 2. Application 1 is open, and application 2 was refused.
fn canal_with_applications() -> State {
  var state = State { last_farm_id: 2 }
  state.schedules.insert(1, schedule_from(0))
  state.links.insert(1, Link { user_id: "ann" })
  state.links.insert(2, Link { user_id: "bo" })
  state.applications.insert(1, anns_application())
  state.applications.insert(2, Application { ..anns_application(), status: :refused })
  state.history.insert((1, 0), Entry { at: filed, user_id: "ann", event: :applied })
  state
}

// Returns whether the rules let this user make this edit. The one called "officer" is an officer.
fn is_allowed(
  user_id: Str,
  at: Moment = filed,
  before: State = canal_with_applications(),
  make_edit: fn(edit State),
) -> Bool {
  var after = copy before
  make_edit(edit after)
  keeps_rules(before, after, tx_of(user_id, at))
}

fn tx_of(user_id: Str, at: Moment) -> saved_state.Tx {
  role = match user_id {
    "officer" => Role.officer
    "admin" => Role.admin
    else => Role.farmer
  }

  saved_state.fake_tx(user_id, at, role.rank())
}

// This adds every kind of line to each history, and a letter to each farmer, so that no edit is
// refused just for lacking one.
fn keeps_rules(before: State, take after: State, take tx: saved_state.Tx) -> Bool {
  for number in 0..=4 {
    for event in every_event { after.record(tx, number, event) }
  }

  passes_as_it_is(before, after, with_letters(before, tx))
}

fn with_letters(state: State, take tx: saved_state.Tx) -> saved_state.Tx {
  loss = Loss { email: "", farm_name: "", officer: "", zone: :india, at: filed }
  for link in state.links.all().values() { outbox.add_loss(edit tx, link.user_id, loss) }
  tx
}

const every_event: List<Event> = [
  :applied, :answered("B", :agrees), :answered("B", :objects), :set_aside("B"), :withdrew,
  :approved("Yes."), :refused("No."), :heard_again(2), :overtaken(2),
  :served("B", by_hand), :service_set_aside("B"), agreed_on_paper,
]

const agreed_on_paper =
  Event.answered_on_paper("B", :agrees, Signing { signed_by: "Bo", witness: "Eshar" })

fn passes_as_it_is(before: State, after: State, take tx: saved_state.Tx) -> Bool {
  saved_state.run_rules(before, after, edit tx)
  tx.broken_rule is none
}

// Like `is_allowed`, for an edit that's given the id of a new account with this role.
fn is_allowed_with_account(
  user_id: Str,
  role: Role = :farmer,
  before: State = canal_with_applications(),
  make_edit: fn(edit State, Text),
) -> Bool {
  var after = copy before, tx = tx_of(user_id, filed)
  make_edit(edit after, add_account(edit tx, role))
  keeps_rules(before, after, tx)
}

fn add_account(edit tx: saved_state.Tx, role: Role, is_invited: Bool = false) -> Text {
  password = if is_invited { members.no_password() } else { a_password() }
  id = members.add_account(edit tx, "cy@example.com", password, database).id
  members.set_role(edit tx, id, role.rank(), members.allowed_by_app(), database)
  id
}

// Hashing reads its settings from an open store.
fn a_password() -> members.PasswordHash {
  sim.fast_hashes()
  with Fs, Disk, FileInfo, FileControl = system.FakeDisk.new() {
    with saved_state.Store = database.open_in("data", store_options) {
      members.hash_password("a-password", database)
    }
  }
}

fn State.unlink(edit self, farm_id: Int) {
  @former_farmers.put(@farmer_of(farm_id) else return, @applications.size())
  @taken_at.put(farm_id, filed)
  @restarted_at.put(farm_id, filed)
  @links.remove(farm_id)
}

fn State.link(edit self, farm_id: Int, user_id: Text) {
  @unlink(farm_id)
  @restarted_at.put(farm_id, filed)
  if @ever_served.has(farm_id) { @served_farm_linked_at.put(farm_id, filed) }
  @links.put(farm_id, Link { user_id })
}

fn State.serve(edit self, key: (Int, Int, Int), at: Moment = filed) {
  @served_at.put(key, at)
  @ever_served.put(key.2, ())
}

fn State.edit_application(edit self, number: Int, change: fn(edit Application)) {
  expect @applications.update(number, change)
}

test "a week has the latest schedule that has begun, even if two begin together" {
  var state = State {}
  for i, first_week in [10, 12, 12, 13] { state.schedules.insert(i + 1, schedule_from(first_week)) }
  expect [9, 10, 11, 12, 13, 99].map(week => state.schedule_in(week))
    == [none, some(1), some(1), some(3), some(4), some(4)]
}

test "only staff can set someone else's name" {
  expect is_allowed("ann", db => db.names.put("ann", "Ann"))
  expect not is_allowed("bo", db => db.names.put("ann", "Ann"))
  expect is_allowed("officer", db => db.names.put("ann", "Ann"))
}

test "a published schedule is never edited or removed" {
  expect not is_allowed("officer", db => db.schedules.remove(1))
  expect not is_allowed("officer", db => db.schedules.put(1, schedule_from(7)))
}

test "the canal's name and clock are fixed once it has turns" {
  expect is_allowed("officer", before: State {}, db => { db.canal.zone = :pakistan })
  expect not is_allowed("officer", db => { db.canal.zone = :pakistan })
}

test "only an officer says whose a farm is" {
  expect is_allowed_with_account("officer", (db, id) => db.link(2, id))
  expect not is_allowed_with_account("ann", (db, id) => db.link(2, id))
}

test "an officer who has a farm can't link or unlink any, or name or promote anyone" {
  var state = canal_with_applications()
  state.link(1, "admin")
  farm_id = each(1, 2)
  expect is_allowed("officer", before: state, db => db.unlink(farm_id))
  expect not is_allowed("admin", before: state, db => db.unlink(farm_id))
  expect not is_allowed_with_account("admin", before: state, (db, id) => db.link(farm_id, id))
  expect not is_allowed("admin", before: state, db => db.names.put("bo", "Bo"))
  expect is_allowed_with_account("admin", role: :officer, (_, _) => {})
  expect not is_allowed_with_account("admin", role: :officer, before: state, (_, _) => {})
}

test "whoever gives up a farm is remembered" {
  expect not is_allowed("officer", db => {
    db.unlink(2)
    db.former_farmers.remove("bo")
  })

  expect not is_allowed_with_account("officer", (db, id) => {
    db.link(2, id)
    db.former_farmers.remove("bo")
  })

  var state = canal_with_applications()
  state.unlink(2)
  expect not is_allowed("officer", before: state, db => db.former_farmers.remove("bo"))
  expect not is_allowed("officer", before: state, db => db.former_farmers.put("bo", 0))
}

test "it's remembered when a farm was taken from an account, and a first link takes nothing" {
  expect not is_allowed("officer", db => {
    db.unlink(2)
    db.taken_at.put(2, each(filed - 1s, filed + 1s))
  })

  expect not is_allowed_with_account("officer", (db, id) => {
    db.link(2, id)
    db.taken_at.remove(2)
  })

  var unlinked = canal_with_applications()
  unlinked.unlink(2)
  expect not is_allowed("officer", before: unlinked, db => db.taken_at.remove(2))
  expect not is_allowed("officer", before: unlinked, db => db.taken_at.put(2, filed - 1s))

  unlinked.taken_at.remove(2)
  expect is_allowed_with_account("officer", before: unlinked, (db, id) => db.link(2, id))
  expect not is_allowed_with_account("officer", before: unlinked, (db, id) => {
    db.link(2, id)
    db.taken_at.put(2, filed)
  })
}

test "a farm that has been served is remembered for good" {
  expect not is_allowed("officer", before: canal_without_bo(), db => {
    db.served_at.put((1, 1, 2), filed)
  })

  expect not is_allowed("officer", before: canal_without_bo(filed), db => db.ever_served.remove(2))
}

test "it's remembered when a farm was linked, just if it had ever been served" {
  var state = canal_without_bo()
  was_served = each(true, false)
  if was_served { state.ever_served.put(2, ()) }
  noted: Moment? = each(none, some(filed - 1s), some(filed), some(filed + 1s))
  is_kept = is_allowed_with_account("officer", before: state, (db, id) => {
    db.link(2, id)
    db.served_farm_linked_at.remove(2)
    if noted is some(at) { db.served_farm_linked_at.put(2, at) }
  })

  expect is_kept == if was_served { noted == filed } else { noted is none }
}

test "when a served farm was linked is never forgotten or moved" {
  var state = canal_with_applications()
  state.ever_served.put(2, ())
  state.served_farm_linked_at.put(2, filed - 1h)
  expect not is_allowed("officer", before: state, db => db.served_farm_linked_at.remove(2))
  expect not is_allowed("officer", before: state, db => {
    db.served_farm_linked_at.put(2, each(filed - 2h, filed))
  })
}

test "whoever loses a farm is mailed" {
  before = canal_with_applications()
  var after = copy before
  after.unlink(2)
  expect passes_as_it_is(before, after, with_letters(before, tx_of("officer", filed)))
  expect not passes_as_it_is(before, after, with_letters(after, tx_of("officer", filed)))
}

test "a farm isn't linked to an officer, or to an account that doesn't exist" {
  expect is_allowed_with_account("admin", (db, id) => db.link(2, id))
  expect not is_allowed_with_account(
    "admin",
    role: each(Role.officer, :admin),
    (db, id) => db.link(2, id),
  )
  expect not is_allowed("officer", db => db.link(2, "nobody"))
}

test "an application is in the applicant's name, and gives seven days to answer" {
  expect is_allowed("ann", db => db.applications.put(3, anns_application()))
  expect not is_allowed("bo", db => db.applications.put(3, anns_application()))
  for at in [filed + 1s, filed - 1s] {
    expect not is_allowed("ann", at: at, db => db.applications.put(3, anns_application()))
  }
}

test "an application takes the next number, and is a farmer's or an officer's" {
  expect not is_allowed("ann", db => db.applications.put(each(0, 4), anns_application()))
  for (applicant_id, may_apply) in [("officer", true), ("stranger", false)] {
    application = Application { ..anns_application(), applicant_id }
    expect is_allowed(applicant_id, db => db.applications.put(3, application)) == may_apply
  }
}

test "an application starts open, and is about the latest schedule" {
  var application = anns_application(), newer = canal_with_applications()
  newer.schedules.insert(2, schedule_from(1))
  expect not is_allowed("ann", before: newer, db => db.applications.put(3, application))
  application.status = :withdrawn
  expect not is_allowed("ann", db => db.applications.put(3, application))
}

test "an application isn't altered, reopened or removed" {
  expect not is_allowed("ann", db => db.edit_application(1, it => { it.reason = "Weeds" }))
  expect not is_allowed("bo", db => db.edit_application(1, it => { it.applicant_id = "bo" }))
  expect not is_allowed("officer", at: filed + 1h, db => db.edit_application(1, it => {
    it.hearing.answer_by = deadline + 1h
  }))

  expect not is_allowed("officer", db => db.edit_application(1, it => {
    it.hearing.answer_by = filed
  }))

  expect not is_allowed("ann", db => db.edit_application(1, it => {
    it.hearing.farms = farms_with([(1, 0)])
  }))

  expect not is_allowed("ann", db => db.edit_application(2, it => { it.status = :open }))
  expect not is_allowed("ann", db => db.applications.remove(1))
}

test "nothing is erased from an application's history" {
  var before = canal_with_applications()
  before.remarks.insert((1, 0), Private("ann", Remark { text: "Silt" }))
  var after = copy before
  if each(true, false) { after.history.remove((1, 0)) } else { after.remarks.remove((1, 0)) }
  expect not passes_as_it_is(before, after, tx_of("officer", filed))
}

test "a line of history and a remark are in the name of whoever caused them" {
  line = Entry { at: filed, user_id: "bo", event: :withdrew }
  expect is_allowed("bo", db => db.history.insert((1, 1), line))
  expect not is_allowed("ann", db => db.history.insert((1, 1), line))
  expect not is_allowed("bo", at: deadline, db => db.history.insert((1, 1), line))
  expect is_allowed("bo", db => db.remarks.insert((1, 1), Private("bo", Remark { text: "No." })))
  expect not is_allowed("bo", db => db.remarks.insert((1, 1), Private("ann", Remark {
    text: "No.",
  })))
}

// Gives the kinds of line with which an edit to application 1 would be allowed.
fn lines_that_tell_of(
  user_id: Str,
  before: State = canal_with_applications(),
  make_edit: fn(edit State),
) -> List<Event> {
  every_event.filter(event => {
    var after = copy before
    make_edit(edit after)
    after.record(tx_of(user_id, filed), 1, event)
    passes_as_it_is(before, after, with_letters(before, tx_of(user_id, filed)))
  })
}

test "each change to an application or an answer is told in its history" {
  expect lines_that_tell_of("bo", db => db.agree("bo")) == [:answered("B", :agrees)]
  expect lines_that_tell_of("ann", db => db.edit_application(1, it => { it.status = :withdrawn }))
    == [:withdrew]

  var answered = canal_with_applications()
  answered.agree("bo")
  expect lines_that_tell_of("officer", before: answered, db => db.approve(filed))
    == [:approved("Yes.")]
  expect lines_that_tell_of("officer", before: answered, db => {
    db.unlink(2)
    db.answers.remove((1, 1, 2))
  }) == [:set_aside("B")]
}

// Whether Bo may answer again, after that many answers and then this line.
fn may_answer_again(times: Int, then: Event) -> Bool {
  var before = canal_with_applications()
  tx = tx_of("bo", filed)
  for _ in 0..times { before.record(tx, 1, :answered("B", :objects)) }
  before.record(tx, 1, then)

  var after = copy before
  after.record(tx, 1, :answered("B", :agrees))
  passes_as_it_is(before, after, tx)
}

test "a farm is answered for ten times at most, in each hearing and by each farmer" {
  about_another = each(Event.answered("A", :agrees), :set_aside("A"))
  expect may_answer_again(9, about_another) and not may_answer_again(10, about_another)
  expect may_answer_again(10, :set_aside("B")) and may_answer_again(10, :heard_again(2))
  expect may_answer_again(8, agreed_on_paper) and not may_answer_again(9, agreed_on_paper)
}

test "only an admin makes someone an officer" {
  (giver, given) = (each(Role.officer, :admin), each(Role.farmer, :officer, :admin))
  var tx = saved_state.fake_tx("giver", filed, giver.rank())
  _ = add_account(edit tx, given)
  expect passes_as_it_is(State {}, State {}, tx) == (giver is :admin or given is :farmer)
}

fn State.agree(edit self, user_id: Text, key: (Int, Int, Int) = (1, 1, 2)) {
  @answers.put(key, Answer { user_id, stance: :agrees })
}

test "only a farm's own farmer answers for it, and only while there's time" {
  expect is_allowed("bo", at: deadline - 1s, db => db.agree("bo"))
  expect not is_allowed("bo", at: deadline, db => db.agree("bo"))
  expect not is_allowed(each("ann", "officer"), db => db.agree(each("ann", "bo", "officer")))

  expect not is_allowed("bo", db => db.agree("ann"))

  // These are for a closed application, and for a schedule that isn't the hearing's.
  expect not is_allowed("bo", db => db.agree("bo", each((2, 1, 2), (1, 2, 2))))
}

test "an answer is removed only when its farm changes hands" {
  var answered = canal_with_applications()
  answered.agree("bo")
  expect not is_allowed("officer", before: answered, db => db.answers.remove((1, 1, 2)))
  expect is_allowed("officer", before: answered, db => {
    db.answers.remove((1, 1, 2))
    db.unlink(2)
  })
}

test "a closed application, or an earlier hearing, keeps its answers when a farm changes hands" {
  key = each((2, 1, 2), (1, 0, 2))
  var answered = canal_with_applications()
  answered.agree("bo", key)
  expect is_allowed("officer", before: answered, db => db.unlink(2))
  expect not is_allowed("officer", before: answered, db => {
    db.answers.remove(key)
    db.unlink(2)
  })
}

test "a farm's answers on open applications go when it changes hands" {
  var answered = canal_with_applications()
  answered.agree("bo", (2, 1, 2))
  expect is_allowed_with_account("officer", before: answered, (db, id) => db.link(2, id))

  answered.agree("bo")
  expect not is_allowed_with_account("officer", before: answered, (db, id) => db.link(2, id))
  expect not is_allowed("officer", before: answered, db => db.unlink(2))
}

// Farm 2, which application 1 hurts, has never had an account.
fn canal_without_bo(served_at: Moment? = none) -> State {
  var state = canal_with_applications()
  state.links.remove(2)
  if served_at is some(at) { state.serve((1, 1, 2), at) }
  state
}

test "a hurt farm with no account is served once in an open hearing, as of that moment" {
  var state = canal_without_bo()
  served = (1, 1, 2)
  expect is_allowed("officer", before: state, db => db.serve(served))
  expect lines_that_tell_of("officer", before: state, db => db.serve(served))
    == [:served("B", by_hand)]
  expect not is_allowed("officer", db => db.serve(served))
  expect not is_allowed("officer", before: state, db => db.serve(served, filed - 1s))

  // These are for a farm that isn't hurt, a closed application, and another hearing.
  state.links.remove(1)
  for key in [(1, 1, 1), (2, 1, 2), (1, 2, 2)] {
    expect not is_allowed("officer", before: state, db => db.serve(key))
  }

  state.serve(served, filed - 1s)
  expect not is_allowed("officer", before: state, db => db.serve(served))
}

test "only an officer who may rule on an application serves a farm" {
  var state = canal_without_bo()
  state.links.put(1, Link { user_id: "admin" })
  state.former_farmers.put("officer", 1)
  expect not is_allowed(each("ann", "admin", "officer"), before: state, db => {
    db.serve((1, 1, 2))
  })
}

test "a service is set aside just when its farm is linked" {
  (is_linked, is_set_aside) = (each(true, false), each(true, false))
  is_kept = is_allowed_with_account("officer", before: canal_without_bo(filed), (db, id) => {
    if is_linked { db.link(2, id) }
    if is_set_aside { db.served_at.remove((1, 1, 2)) }
  })

  expect is_kept == (is_linked == is_set_aside)
}

fn State.agree_on_paper(edit self, user_id: Text) {
  @answers.put((1, 1, 2), Answer { user_id, stance: :agrees, is_on_paper: true })
}

test "a paper answer is for a served farm with no account, in its time, by an officer who may rule" {
  var state = canal_without_bo(filed + 24h)
  end = deadline + 24h
  for at in [end - 1s, end] {
    expect is_allowed("officer", at: at, before: state, db => db.agree_on_paper("officer"))
      == (at < end)
  }

  expect lines_that_tell_of("officer", before: state, db => db.agree_on_paper("officer"))
    == [agreed_on_paper]
  expect not is_allowed("officer", before: canal_without_bo(), db => db.agree_on_paper("officer"))
  expect not is_allowed("officer", before: state, db => db.agree_on_paper("admin"))
  expect not is_allowed("officer", before: state, db => db.agree("officer"))
  expect not is_allowed("ann", before: state, db => db.agree_on_paper("ann"))
  if each(true, false) {
    state.former_farmers.put("officer", 1)
  } else {
    state.links.put(2, Link { user_id: "bo" })
  }

  expect not is_allowed("officer", before: state, db => db.agree_on_paper("officer"))
}

test "no officer approves early on an answer that they recorded themselves" {
  var state = canal_without_bo(filed + 24h)
  state.agree_on_paper("officer")
  end = deadline + 24h
  for at in [end - 1s, end] {
    expect is_allowed("admin", at: at, before: state, db => db.approve(at))
    expect is_allowed("officer", at: at, before: state, db => db.approve(at)) == (at == end)
  }
}

// Does all that approving Ann's application should, at that time.
fn State.approve(edit self, at: Moment = deadline) {
  @approve_from(@canal.zone.week_after_notice(at))
}

fn State.approve_from(edit self, first_week: Int) {
  @edit_application(1, it => { it.status = :approved })
  @schedules.put(@schedules.size() + 1, Schedule {
    first_week,
    farms: anns_application().hearing.farms,
    application: 1,
  })
}

test "nothing is approved until everyone it hurts has answered, or their time has passed" {
  expect not is_allowed("officer", at: deadline - 1s, db => db.approve())
  expect is_allowed("officer", at: deadline, db => db.approve())

  var answered = canal_with_applications()
  answered.agree("ann", (1, 1, 1))
  expect not is_allowed("officer", before: answered, db => db.approve(filed))
  answered.agree("bo")
  expect is_allowed("officer", before: answered, db => db.approve(filed))

  // Bo agreed to replace the first schedule, and not this one.
  answered.schedules.insert(2, schedule_from(1))
  expect not is_allowed("officer", before: answered, db => db.approve(filed))
}

test "nothing is approved until a hurt farm with no account has had seven days since its service" {
  var unserved = canal_without_bo()
  unserved.served_at.put(each((2, 1, 2), (1, 0, 2), (1, 1, 1)), filed)
  late = deadline + 1_000h
  expect not is_allowed("officer", at: late, before: unserved, db => db.approve(late))
  unserved.agree("bo")
  expect not is_allowed("officer", at: late, before: unserved, db => db.approve(late))

  (served, end) = (canal_without_bo(filed + 24h), deadline + 24h)
  for at in [end - 1s, end] {
    expect is_allowed("officer", at: at, before: served, db => db.approve(at)) == (at == end)
  }
}

test "nothing is approved within seven days of a hurt farm's being taken, whatever was answered" {
  var state = canal_with_applications()
  state.agree("bo")
  state.taken_at.put(1, filed)
  expect is_allowed("officer", before: state, db => db.approve(filed))

  state.taken_at.put(2, filed)
  expect not is_allowed("officer", at: deadline - 1s, before: state, db => db.approve())
  expect is_allowed("officer", at: deadline, before: state, db => db.approve())
}

test "nothing is approved within seven days of a served farm's being linked, if it's hurt" {
  var state = canal_with_applications()
  state.agree("bo")
  state.served_farm_linked_at.put(1, filed)
  expect is_allowed("officer", before: state, db => db.approve(filed))

  state.served_farm_linked_at.put(2, filed)
  expect not is_allowed("officer", at: deadline - 1s, before: state, db => db.approve())
  expect is_allowed("officer", at: deadline, before: state, db => db.approve())
}

test "a farm whose time has started again can answer, and is waited for, for seven days from then" {
  var state = canal_with_applications()
  state.restarted_at.put(1, filed + 48h)
  expect is_allowed("officer", at: deadline, before: state, db => db.approve())
  expect not is_allowed("bo", at: deadline, before: state, db => db.agree("bo"))

  // An earlier start takes nothing from the hearing's own seven days.
  started = each(filed - 24h, filed + 24h)
  state.restarted_at.put(2, started)
  end = max(deadline, started + 168h)
  for at in [end - 1s, end] {
    expect is_allowed("bo", at: at, before: state, db => db.agree("bo")) == (at < end)
    expect is_allowed("officer", at: at, before: state, db => db.approve(at)) == (at == end)
  }
}

test "a farm's time starts again when it's linked or unlinked, and is never shortened" {
  expect not is_allowed("officer", db => {
    db.unlink(2)
    db.restarted_at.remove(2)
  })

  expect not is_allowed("officer", db => {
    db.unlink(2)
    db.restarted_at.put(each(1, 2), filed + 1s)
  })

  expect not is_allowed("officer", db => db.restarted_at.put(2, filed))

  var state = canal_with_applications()
  state.links.remove(2)
  expect not is_allowed_with_account("officer", before: state, (db, id) => {
    db.links.put(2, Link { user_id: id })
  })

  // Since then, the server's clock has been put back.
  state.restarted_at.put(2, filed + 1h)
  expect not is_allowed("officer", before: state, db => db.restarted_at.remove(2))
  expect not is_allowed_with_account("officer", before: state, (db, id) => db.link(2, id))
}

// Whether an officer may make this edit at the deadline, when farm 2's account has been disabled.
fn is_allowed_after_disabling(
  is_enabled_again: Bool = false,
  has_answered: Bool = false,
  make_edit: fn(edit State, Text),
) -> Bool {
  var before = canal_with_applications(), tx = tx_of("officer", deadline)
  user_id = add_account(edit tx, :farmer)
  if not is_enabled_again {
    members.disable(edit tx, user_id, members.allowed_by_app(), database)
  }

  before.links.put(2, Link { user_id })
  before.disabled.put(user_id, ())
  if has_answered { before.agree(user_id) }

  var after = copy before
  make_edit(edit after, user_id)
  keeps_rules(before, after, tx)
}

test "the silence of a disabled farmer doesn't count, though their answer does" {
  expect not is_allowed_after_disabling((db, _) => db.approve())
  expect is_allowed_after_disabling(has_answered: true, (db, _) => db.approve())
}

test "a farmer is listed as disabled just when their account is, and then has their time again" {
  (is_enabled, is_unlisted, is_restarted) =
    (each(true, false), each(true, false), each(true, false))
  is_kept = is_allowed_after_disabling(is_enabled_again: is_enabled, (db, user_id) => {
    if is_unlisted { db.disabled.remove(user_id) }
    if is_restarted { db.restarted_at.put(2, deadline) }
  })

  expect is_kept == (is_enabled == is_unlisted and is_unlisted == is_restarted)
}

// Whether an officer may make this edit at the deadline, when farm 2's farmer has been invited.
fn is_allowed_after_inviting(has_accepted: Bool = false, make_edit: fn(edit State, Text)) -> Bool {
  var before = canal_with_applications(), tx = tx_of("officer", deadline)
  user_id = add_account(edit tx, :farmer, is_invited: not has_accepted)
  before.links.put(2, Link { user_id })
  before.invited.put(user_id, ())

  var after = copy before
  make_edit(edit after, user_id)
  keeps_rules(before, after, tx)
}

test "the silence of a farmer who hasn't accepted their invitation doesn't count" {
  expect not is_allowed_after_inviting((db, _) => db.approve())
}

test "a farmer is listed as invited until they accept, and then has their time again" {
  (has_accepted, is_unlisted, is_restarted) =
    (each(true, false), each(true, false), each(true, false))
  is_kept = is_allowed_after_inviting(has_accepted: has_accepted, (db, user_id) => {
    if is_unlisted { db.invited.remove(user_id) }
    if is_restarted { db.restarted_at.put(2, deadline) }
  })

  expect is_kept == (has_accepted == is_unlisted and is_unlisted == is_restarted)
}

test "a start lists the accounts that an earlier release disabled or invited, and moves no deadline" {
  var before = canal_with_applications(), tx = tx_of("", filed)
  (is_disabled, is_invited) = (each(true, false), each(true, false))
  user_id = add_account(edit tx, :farmer, is_invited)
  if is_disabled {
    members.disable(edit tx, user_id, members.allowed_by_app(), database)
  }

  before.links.put(2, Link { user_id })

  var after = copy before
  upgrades.add_shut_out(edit after, tx)
  expect after.disabled.has(user_id) == is_disabled and after.invited.has(user_id) == is_invited
  expect after.restarted_at.size() == 0
  expect passes_as_it_is(before, after, tx)
}

test "a start finds the farms that an earlier release served, and when they were linked" {
  // Farm 2 was served and then linked. Since then, farm 3 has replaced it under the same name.
  var before = canal_with_applications()
  (tx, first) = (tx_of("", deadline), before.farms_of(1))
  farms = Farms.of([first[0], Farm { ..first[1], id: 3 }]) else panic("those can share a week")
  before.schedules.insert(2, Schedule { first_week: 1, farms })
  before.edit_application(1, it => { it.hearing.schedule = 2 })
  before.restarted_at.put(2, filed)
  for event in [Event.served("B", by_hand), :service_set_aside("B"), :heard_again(2)] {
    before.record(tx, 1, event)
  }

  is_served_again = each(true, false)
  if is_served_again { before.record(tx, 1, :served("B", by_hand)) }

  var after = copy before
  upgrades.add_served(edit after)
  expect [1, 2, 3].map(id => after.ever_served.has(id)) == [false, true, is_served_again]
  expect after.served_farm_linked_at.all().to_list() == [(2, filed)]
  expect passes_as_it_is(before, after, tx)
}

test "only an officer with no farm rules, and only the applicant withdraws" {
  expect not is_allowed("ann", at: deadline, db => db.approve())
  expect not is_allowed("bo", db => db.edit_application(1, it => {
    it.status = each(Status.refused, :withdrawn)
  }))

  expect not is_allowed("stranger", at: deadline, db => db.approve())

  var interested = canal_with_applications()
  interested.links.put(1, Link { user_id: "officer" })
  expect not is_allowed("officer", at: deadline, before: interested, db => db.approve())
}

test "a former farmer doesn't rule on their own application, or on one from their time" {
  var state = canal_with_applications()
  state.former_farmers.put("officer", 0)
  expect is_allowed("officer", at: deadline, before: state, db => db.approve())

  if each(true, false) {
    state.former_farmers.put("officer", 1)
  } else {
    state.edit_application(1, it => { it.applicant_id = "officer" })
  }

  expect not is_allowed("officer", at: deadline, before: state, db => db.approve())
  expect not is_allowed("officer", before: state, db => db.edit_application(1, it => {
    it.status = :refused
  }))
}

test "the first schedule is an officer's, and applies from the week that's under way" {
  week = State {}.canal.zone.week_at(filed)
  expect is_allowed("officer", before: State {}, db => db.publish(week))
  expect not is_allowed("ann", before: State {}, db => db.publish(week))
  expect not is_allowed("officer", before: State {}, db => db.publish(each(week - 1, week + 1)))
}

fn State.publish(edit self, week: Int) {
  @schedules.put(1, schedule_from(week))
  @last_farm_id = 2
}

test "a change starts more than a day away, and within 26 weeks of the ruling's week" {
  sunday_at_dawn = moment("2027-03-07T06:00:00+05:30")
  expect is_allowed("officer", at: sunday_at_dawn - 1s, db => db.approve(sunday_at_dawn - 1s))
  expect is_allowed("officer", at: sunday_at_dawn, db => db.approve(sunday_at_dawn))

  expect not is_allowed("officer", at: sunday_at_dawn, db => db.approve(sunday_at_dawn - 1s))

  // The week of 8 March begins a day later.
  week = weeks.Zone.india.week_at(sunday_at_dawn)
  for (at, last) in [(sunday_at_dawn + 24h - 1s, week + 26), (sunday_at_dawn + 24h, week + 27)] {
    expect is_allowed("officer", at: at, db => db.approve_from(last))
    expect not is_allowed("officer", at: at, db => db.approve_from(last + 1))
  }
}

test "a change doesn't start before the one that it builds on" {
  week = weeks.Zone.india.week_at(deadline) + 5
  var state = canal_with_applications()
  state.schedules.insert(2, schedule_from(week))
  state.edit_application(1, it => { it.hearing.schedule = 2 })
  for start in week - 1..=week + 1 {
    expect is_allowed("officer", at: deadline, before: state, db => db.approve_from(start))
      == (start >= week)
  }
}

test "an approval and the next schedule come together, one for one" {
  expect not is_allowed("officer", at: deadline, db => db.edit_application(1, it => {
    it.status = :approved
  }))

  expect not is_allowed("officer", at: deadline, db => {
    db.approve()
    db.applications.put(1, anns_application())
  })

  // Application 2 is approved already, so it can't add another.
  var approved = canal_with_applications()
  approved.edit_application(2, it => { it.status = :approved })
  expect not is_allowed("officer", at: deadline, before: approved, db => {
    db.approve()
    db.applications.put(1, anns_application())
    _ = db.schedules.update(2, it => { it.application = 2 })
  })

  // Nor can one approval add two.
  expect not is_allowed("officer", at: deadline, db => {
    db.approve()
    db.approve()
  })

  // Two approvals can't share one schedule.
  var two_open = canal_with_applications()
  two_open.applications.put(2, anns_application())
  expect not is_allowed("officer", at: deadline, before: two_open, db => {
    db.approve()
    db.edit_application(2, it => { it.status = :approved })
  })
}

test "the turns change only as approved, and only from the start of a coming week" {
  expect not is_allowed("officer", db => db.schedules.put(2, schedule_from(9_000)))
  expect not is_allowed("officer", at: deadline, db => {
    db.approve()
    _ = db.schedules.update(2, it => { it.first_week -= 1 })
  })

  expect not is_allowed("officer", at: deadline, db => {
    db.approve()
    _ = db.schedules.update(2, it => { it.farms = farms_with([(9, 0), (1, 0)]) })
  })
}

test "an application is heard again only against a newer schedule, with the full time" {
  var newer = canal_with_applications()
  newer.schedules.insert(2, schedule_from(1))
  again = Hearing { ..anns_application().hearing, schedule: 2 }
  expect is_allowed("officer", before: newer, db => db.edit_application(1, it => {
    it.hearing = again
  }))

  expect not is_allowed(
    "officer",
    at: filed + 1s,
    before: newer,
    db => db.edit_application(1, it => { it.hearing = again }),
  )
}

test "an application that's heard again asks for just what it did" {
  // Ann asked for a minute's travel to Bo's farm, and since then her own has gone to two acres.
  var newer = canal_with_applications()
  newer.schedules.insert(2, Schedule { first_week: 1, farms: farms_with([(2, 0), (1, 0)]) })
  expect is_allowed("officer", before: newer, db => db.hear_again([(2, 0), (1, 1)]))

  // These undo the approved change, drop Ann's, enlarge it, slip in another, and remove a farm.
  altered: List<List<(Int, Int)>> = [
    [(1, 0), (1, 1)],
    [(2, 0), (1, 0)],
    [(2, 0), (1, 2)],
    [(2, 0), (3, 1)],
    [(2, 0)],
  ]
  for figures in altered {
    expect not is_allowed("officer", before: newer, db => db.hear_again(figures))
  }

  // What's refused has to be what was heard.
  expect not is_allowed("officer", before: newer, db => {
    db.hear_again([(2, 0), (1, 1)])
    db.edit_application(1, it => { it.status = :refused })
  })
}

fn State.hear_again(edit self, figures: [(Int, Int)]) {
  @edit_application(1, it => {
    it.hearing = Hearing { schedule: 2, farms: farms_with(figures), answer_by: deadline }
  })
}

test "only a newer schedule overtakes an application" {
  var state = canal_with_applications()
  expect not is_allowed("officer", before: state, db => db.edit_application(1, it => {
    it.status = :overtaken
  }))

  state.schedules.insert(2, schedule_from(1))
  expect is_allowed("officer", before: state, db => db.edit_application(1, it => {
    it.status = :overtaken
  }))

  expect not is_allowed("bo", before: state, db => db.edit_application(1, it => {
    it.status = :overtaken
  }))
}

// Ann applies for a list whose second farm has this id and name.
fn State.apply_with(edit self, id: Int, name: FarmName) {
  var application = anns_application()
  listed = [application.hearing.farms[0], Farm { id, name, acres: 1, travel: 0 }]
  application.hearing.farms = Farms.of(listed) else panic("those farms can share a week")
  @applications.put(3, application)
}

test "a new farm gets an id that no farm has had" {
  // Farm 3 has been removed, or was in an application that was refused.
  state = State { ..canal_with_applications(), last_farm_id: 3 }
  expect is_allowed("ann", before: state, db => {
    db.apply_with(4, "Dev")
    db.last_farm_id = 4
  })

  expect not is_allowed("ann", before: state, db => db.apply_with(each(2, 3), "Dev"))
  expect not is_allowed("ann", before: state, db => db.apply_with(3, "B"))
  expect not is_allowed("ann", before: state, db => { db.last_farm_id = 2 })
  week = state.canal.zone.week_at(filed)
  expect not is_allowed("officer", before: State { last_farm_id: 1 }, db => db.publish(week))
}

test "no id is used before it has been given" {
  expect not is_allowed("ann", db => db.apply_with(3, "Dev"))
  expect not is_allowed_with_account("officer", (db, id) => db.link(3, id))
  expect not is_allowed("officer", before: State {}, db => {
    db.publish(db.canal.zone.week_at(filed))
    db.last_farm_id = 1
  })
}
