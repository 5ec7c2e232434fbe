import test_tabs { css }
import server/scenarios { checkpoint, wait }
import ../share/farms { Farms }
import ../share/helpers { farms_with, moment }
import ../share/turns { turns_of }
import ./helpers/accounts { officer, signed_in }
import ./helpers/canals { canal_with_officers, wait_for_noon }
import ./helpers/replies { last_letter }
import ./helpers/screens { texts_at }
import ./helpers/steps {
  all_agree, answer, apply_for_area, apply_to_double, approve_from, record_as, serve_as,
}
import ./main { play }
import ./outbox { Topic }
import ./rows { Entry, Link, Schedule }

// Amar's 9 acres are approved from Mon 6 Sep, and on this day he applies for 10.
fn amar_applies_again(day: Int) {
  all_agree()
  approve_from("2027-09-06")
  if day > 0 { wait_for_noon(day) }
  wait(30s)
  _ = apply_for_area(signed_in("amar"), 0, 10)
}

const to_come =
  "That old turn doesn't start until Mon 6 Sep 2027, since it's from an earlier approval."

test "a letter says if its old turn hasn't started, and when it does" with scenarios {
  set_time_limit(2m)
  play(() => {
    since = checkpoint()
    day = each(0, 181)  // That's Wed 10 Mar, or Tue 7 Sep.
    amar_applies_again(day)
    wait(30s)
    letter = last_letter(since, "bano")
    expect letter[4].starts_with("Old turn: Thu 6:07 am to Sat 5:59 am")
    expect letter[6] == if day == 0 { to_come } else { "" }
  })
}

test "so do an approval's letter, its sheet and its page" with scenarios, test_tabs {
  play(() => {
    amar_applies_again(0)
    answer(signed_in("bano"), 2, 2, :agrees)
    serve_as("a", [3], 2)
    record_as("a", 3, :agrees, number: 2)
    wait_for_noon(7)
    since = checkpoint()
    (monday, more) =
      each(("2027-09-13", ""), ("2027-09-06", " The new turn takes its place from that same day."))
    approve_from(monday, 2)
    wait(30s)
    expect last_letter(since, "bano").has("{to_come}{more}")
    tab = officer().open_tab("/applications/2")
    expect tab.has_text(css("main"), "a change that's approved but hasn't started")
    tab.visit("/applications/2/new-turns")
    expect tab.is_visible("{to_come}{more}")

    tab.visit("/applications/1")
    expect not tab.has_text(css("main"), "hasn't started")
    tab.visit("/applications/1/new-turns")
    expect not tab.has_text(css(".sheet"), "doesn't start")
  })
}

test "a letter goes by its farm's turn, but a notice and the page go by the schedule"
    with scenarios, test_tabs {
  play(() => {
    canal_with_officers()
    approve_from("2027-04-12", apply_to_double(officer()))
    wait(30s)
    since = checkpoint()
    _ = apply_for_area(signed_in("amar"), 0, 18)
    wait(30s)
    letter = last_letter(since, "bano")
    expect letter[4].starts_with("Old turn: Wed 2:10 pm to Fri 10:00 pm")
    expect not letter.any(line => line.contains("start"))

    expect texts_at(officer(), "/applications/2/notices", ".sheet p").has(
      "The old turn here includes a change that's already approved, and starts on Mon 12 Apr 2027."
    )
    expect texts_at(signed_in("bano"), "/applications/2", "main p").has(
      "The old turns here include a change that's approved but hasn't started, so they may differ from this week's."
    )
  })
}

// An approved change: Amar's acres, and the weeks since the change before it. Few areas are drawn,
// so that a turn often stays or comes back.
type Area = Int where 1 <= it <= 3
type Weeks = Int where 0 <= it <= 3
type Days = Int where 0 <= it <= 70

fn banos_span(farms: Farms?) -> Text { words.span(turns_of(farms else panic("it has begun"))[1]) }

test "a letter's old turn is this week's, or the letter gives the first Monday that it's due" (
  changes: [(Area, Weeks); 3],
  days: Days,
  is_approved: Bool,
) {
  var db = State {}
  began = moment("2027-03-08T06:00:00+05:30")
  var week = db.canal.zone.week_at(began)
  db.schedules.insert(1, Schedule { first_week: week, farms: farms_with([(1, 0), (1, 0)]) })
  for i, (acres, gap) in changes {
    week += gap
    db.schedules.insert(i + 2, Schedule {
      first_week: week,
      farms: farms_with([(acres, 0), (1, 0)]),
    })
  }

  now = began + 24h * days
  hearing = Hearing { schedule: 4, farms: farms_with([(9, 0), (1, 0)]), answer_by: now + 168h }
  db.links.insert(2, Link { user_id: "bano" })
  db.applications.insert(1, Application { applicant_id: "amar", reason: "Land", hearing })
  this_week = db.canal.zone.week_at(now)
  had = List.filled_by(10, i => banos_span(db.farms_in(this_week + i)))
  if is_approved {
    db.schedules.insert(5, Schedule { first_week: max(week, this_week + 1), farms: hearing.farms })
    db.history.insert((1, 0), Entry { at: now, user_id: "b", event: :approved("Yes.") })
  }

  topic = if is_approved { Topic.approved(2) } else { :asked(4, 2) }
  text = write(db, DueLetter { user_id: "bano", number: 1, topic }, 0, now)?.text else ""
  weeks_to_go = had.find_where(span => text.contains("Old turn: {span}")) else panic("it's due")
  if weeks_to_go == 0 {
    expect not text.contains("doesn't start")
  } else {
    expect text.contains("doesn't start until {words.week_start(this_week + weeks_to_go)}")
  }
}
