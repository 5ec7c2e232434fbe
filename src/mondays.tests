// The officer chooses the Monday on which a change starts.
import tasks
import test_tabs { BrowserTab, css }
import server/scenarios { becomes_true, checkpoint, kill, start, wait }
import ../share/farms { Farm }
import ../share/helpers { moment }
import ../share/words
import ./cases
import ./helpers/accounts { officer, signed_in }
import ./helpers/canals { canal_with_officers, farmer_of, wait_for_noon }
import ./helpers/replies { acres_now, last_letter, letters }
import ./helpers/screens { table_rows, texts_at }
import ./helpers/steps {
  all_agree, answer, apply_for, apply_to_double, approve_from, chet_is_hurt, date, record_as,
  seen_docket, serve_as,
}
import ./links
import ./main { play }
import ./rulings

fn start_of(number: Int) -> Text? {
  officer().send(Server.cases.one(number)).first_week.map(words.week_start)
}

// This takes a time on the canal's clock, as in "2027-03-14T05:59".
fn wait_until(local: Str) { wait(moment("{local}:00+05:30") - Clock.now(), jumps: 1) }

test "a change starts at 6 am on the Monday that was chosen" with scenarios {
  play(() => {
    all_agree()
    approve_from("2027-04-12")
    wait_until("2027-04-12T05:59")
    expect acres_now(officer()) == ["6", "6", "6"]
    wait_until("2027-04-12T06:00")
    expect acres_now(officer()) == ["9", "6", "6"]
  })
}

test "any day but a Monday that's offered is refused with the reason, and nothing happens"
    with scenarios {
  play(() => {
    all_agree()
    wait(1m)
    (before, since) = (officer().send(Server.cases.one(1)), checkpoint())
    too_soon = "is too soon, since a change starts more than 24 hours after its ruling. The earliest Monday is Mon 15 Mar 2027."
    too_late = "is more than 26 weeks ahead. The latest Monday is Mon 6 Sep 2027."
    no_monday = "isn't a Monday, and turns change only at the start of a week."
    refusals: List<(Text, Text)> = [
      ("2027-03-08", "Mon 8 Mar 2027 {too_soon}"),
      ("2027-04-13", "Tue 13 Apr 2027 {no_monday}"),
      ("2027-04-11", "Sun 11 Apr 2027 {no_monday}"),
      ("2027-09-13", "Mon 13 Sep 2027 {too_late}"),
      ("0001-01-01", "Mon 1 Jan 1 {too_soon}"),
      ("9999-12-27", "Mon 27 Dec 9999 {too_late}"),
    ]
    for (day, reason) in refusals { expect approve_from(day) fails e and e.message == reason }

    expect officer().send(Server.cases.one(1)) == before and letters(since) == [0, 0, 0]
    approve_from("2027-09-06")
    expect start_of(1) == "Mon 6 Sep 2027"
  })
}

test "a later Monday shortens no wait" with scenarios {
  play(() => {
    chet_is_hurt()
    serve_as("a", [3])
    wait_for_noon(7, late: -1m)
    expect approve_from("2027-04-12") fails e
      and e.message.starts_with("One farm has yet to answer")
    wait_for_noon(7, late: 30s)
    approve_from("2027-04-12")
    expect start_of(1) == "Mon 12 Apr 2027"
  })
}

test "a refusal needs no Monday, so the passing of one doesn't stop it" with scenarios {
  play(() => {
    chet_is_hurt()
    serve_as("a", [3])
    refusal = Server.rulings.refuse(seen_docket(officer(), 1), "There's no deed.")
    wait(each(0h, 120h))
    officer().send(refusal)
    expect officer().send(Server.cases.one(1)).status is :refused
  })
}

test "a later ruling doesn't bring in an approved change before its Monday" with scenarios {
  play(() => {
    all_agree()
    approve_from("2027-04-12")
    second = apply_to_double(officer())
    expect approve_from(each("2027-03-08", "2027-03-15", "2027-04-05"), second) fails e
      and e.message.ends_with(
        "is too soon, since this builds on a change that's approved from Mon 12 Apr 2027. That's the earliest Monday."
      )
    approve_from("2027-04-12", second)
    wait_until("2027-04-12T05:59")
    expect acres_now(officer()) == ["6", "6", "6"]
    wait_until("2027-04-12T06:00")
    expect acres_now(officer()) == ["18", "12", "12"]
  })
}

test "of two officers who choose Mondays at once, the one who succeeds gets theirs" with scenarios {
  simulate(only: [], () => play(() => {
    all_agree()
    seen = seen_docket(officer(), 1)
    racing = [
      officer().new_call(Server.rulings.approve(seen, "Soon.", date("2027-03-15"))),
      signed_in("b").new_call(Server.rulings.approve(seen, "Later.", date("2027-04-12"))),
    ]

    succeeded = tasks.map_index(2, i => racing[i].send().status() == 200)
    expect succeeded[0] != succeeded[1]
    expect start_of(1) == if succeeded[0] { "Mon 15 Mar 2027" } else { "Mon 12 Apr 2027" }
  }))
}

// ## The form

const reasons_field = "Your reasons, for all the farmers to read"
const monday_field = "Monday on which the new turns start"

fn open_form(number: Int = 1) -> BrowserTab {
  tab = signed_in("b").open_tab("/applications/{number}")
  tab.type(reasons_field, "It's in order.")
  tab
}

fn offered(tab: BrowserTab) -> List<Text> { tab.texts(css("select[name=monday] option")) }

fn chosen(tab: BrowserTab) -> Text {
  words.week_start(tab.value(monday_field).to_int() else panic("a week is chosen"))
}

fn press_approve(tab: BrowserTab, confirming: Str) {
  tab.click("Approve")
  expect tab.is_visible("The new turns start at 6 am on {confirming}.")
  tab.click("Yes, approve")
}

test "the form offers the earliest Monday, and each later one for 26 weeks"
    with scenarios, test_tabs {
  play(() => {
    all_agree()
    tab = open_form()
    expect offered(tab) is ["Mon 15 Mar 2027", "Mon 22 Mar 2027", .., "Mon 6 Sep 2027"]
    expect offered(tab).size == 26 and chosen(tab) == "Mon 15 Mar 2027"
    press_approve(tab, confirming: "Mon 15 Mar 2027")
    expect start_of(1) == "Mon 15 Mar 2027"
  })
}

test "the officer chooses a later Monday, which the next form then begins with"
    with scenarios, test_tabs {
  play(() => {
    all_agree()
    tab = open_form()
    tab.type(monday_field, "Mon 12 Apr 2027")
    expect tab.is_visible("If you approve, the new turns start at 6 am on Mon 12 Apr 2027.")
    press_approve(tab, confirming: "Mon 12 Apr 2027")
    expect start_of(1) == "Mon 12 Apr 2027"

    next = open_form(apply_to_double(officer()))
    expect offered(next) is ["Mon 12 Apr 2027", .., "Mon 6 Sep 2027"]
    expect chosen(next) == "Mon 12 Apr 2027"
  })
}

test "a form that was opened on Saturday can be sent until 6 am on Sunday"
    with scenarios, test_tabs {
  play(() => {
    all_agree()
    wait_until("2027-03-13T23:50")
    tab = open_form()
    wait_until("2027-03-14T05:59")
    press_approve(tab, confirming: "Mon 15 Mar 2027")
    expect start_of(1) == "Mon 15 Mar 2027"
  })
}

test "a Monday that has come too near is refused, and only then does the form offer the next"
    with scenarios, test_tabs {
  play(() => {
    all_agree()
    wait_until("2027-03-13T23:50")
    tab = open_form()
    wait_until("2027-03-14T06:00")

    // Any save refreshes the page.
    if each(false, true) {
      _ = apply_to_double(officer())
      expect becomes_true(5s, () => offered(tab)[0] == "Mon 15 Mar 2027 (too soon)")
      expect tab.has_text(css("form"), "too late for the new turns to start on Mon 15 Mar 2027.")
    }

    expect chosen(tab) == "Mon 15 Mar 2027"
    press_approve(tab, confirming: "Mon 15 Mar 2027")
    expect tab.is_visible(
      "Mon 15 Mar 2027 is too soon, since a change starts more than 24 hours after its ruling. The earliest Monday is Mon 22 Mar 2027."
    )
    expect start_of(1) is none
    expect chosen(tab) == "Mon 22 Mar 2027" and offered(tab)[0] == "Mon 22 Mar 2027"
    press_approve(tab, confirming: "Mon 22 Mar 2027")
    expect start_of(1) == "Mon 22 Mar 2027"
  })
}

test "a later Monday stays chosen when the earliest moves on" with scenarios, test_tabs {
  play(() => {
    all_agree()
    wait_until("2027-03-13T23:50")
    tab = open_form()
    tab.type(monday_field, "Mon 12 Apr 2027")
    wait_until("2027-03-14T06:00")
    _ = apply_to_double(officer())
    expect becomes_true(5s, () => offered(tab)[0] == "Mon 22 Mar 2027")
    expect chosen(tab) == "Mon 12 Apr 2027"
  })
}

test "a reload brings back the Monday with the reasons, or says that the form is new"
    with scenarios, test_tabs {
  play(() => {
    all_agree()
    wait_until("2027-03-13T23:50")
    tab = open_form()
    tab.type(monday_field, "Mon 12 Apr 2027")
    tab.reload()
    expect chosen(tab) == "Mon 12 Apr 2027" and tab.value(reasons_field) == "It's in order."

    wait_until("2027-03-14T06:00")
    tab.reload()
    expect chosen(tab) == "Mon 22 Mar 2027" and tab.value(reasons_field) == ""
    expect tab.has_text(css("body"), "This page has changed")
  })
}

test "a Monday that has come too near doesn't stop the form from refusing"
    with scenarios, test_tabs {
  play(() => {
    all_agree()
    wait_until("2027-03-13T23:50")
    tab = open_form()
    wait_until("2027-03-14T06:00")
    tab.click("Refuse")
    tab.click("Yes, refuse")
    expect tab.is_visible("Refused by b.")
  })
}

// ## What everyone is told

fn reminders_of(name: Str) -> List<Text> {
  texts_at(signed_in(name), "/", ".reminder.primary span")
}

test "the page, the history, the letter, the print and the reminder give the chosen Monday"
    with scenarios, test_tabs {
  play(() => {
    all_agree()
    since = checkpoint()
    approve_from("2027-04-12")
    wait(30s)
    expect last_letter(since, "bano").has("From 6 am on Mon 12 Apr 2027, for your farm, Bano:")
    if each(false, true) {
      kill()
      start([])
    }

    tab = signed_in("bano").open_tab("/applications/1")
    expect tab.texts(css(".outcome strong"))
      == ["Approved by b. The new turns apply from 6 am on Mon 12 Apr 2027."]
    expect tab.texts(css(".history p")).last() == "b approved it, from 6 am on Mon 12 Apr 2027."
    expect officer().open_tab("/applications/1/new-turns").texts(css(".sheet h3"))
      == ["From 6 am on Mon 12 Apr 2027, your turn is Sat 6:09 am to Mon 6:00 am."]
    expect reminders_of("bano") == ["New turns start at 6 am on Mon 12 Apr 2027."]
  })
}

test "there's one reminder for each Monday on which new turns have yet to start"
    with scenarios, test_tabs {
  play(() => {
    all_agree()
    approve_from("2027-04-12")
    approve_from("2027-04-12", apply_to_double(officer()))
    approve_from("2027-05-10", apply_to_double(officer()))
    expect reminders_of("bano") == [
      "New turns start at 6 am on Mon 12 Apr 2027.",
      "New turns start at 6 am on Mon 10 May 2027.",
    ]
    wait_until("2027-04-12T06:00")
    expect reminders_of("bano") == ["New turns start at 6 am on Mon 10 May 2027."]
    wait_until("2027-05-10T06:00")
    expect reminders_of("bano").is_empty()
  })
}

// ## The weeks ahead

test "farmers page as far as the week in which a change starts, or two weeks if that's further"
    with scenarios, test_tabs {
  play(() => {
    all_agree()
    (monday, pages, last) = each(("2027-03-15", 2, "22 Mar"), ("2027-04-12", 5, "12 Apr"))
    approve_from(monday)
    tab = signed_in("bano").open_tab("/")
    for _ in 0..pages { tab.click("Later") }
    expect tab.is_visible("Week of Mon {last} 2027") and not tab.is_visible("Later")
    tab.visit("/?week=2027-04-19")
    expect tab.is_visible("Week of Mon {last} 2027")
  })
}

test "the week before the chosen one has the old turns, even after a restart"
    with scenarios, test_tabs {
  play(() => {
    all_agree()
    approve_from("2027-04-12")
    if each(false, true) {
      kill()
      start([])
    }

    tab = signed_in("bano").open_tab("/")
    tab.click("See that week")
    expect tab.is_visible("Week of Mon 12 Apr 2027") and not tab.is_visible("Later")
    expect table_rows(tab)[1].contains("| Thu 6:07 am | Sat 5:59 am |")
    tab.click("Earlier")
    expect tab.is_visible("Week of Mon 5 Apr 2027")
    expect table_rows(tab)[1].contains("| Wed 2:10 pm | Fri 10:00 pm |")
  })
}

fn next_turn_of(name: Str) -> List<Text> { texts_at(signed_in(name), "/", ".my-turn p") }

test "a farmer's next turn is an old one until the chosen week" with scenarios, test_tabs {
  play(() => {
    all_agree()
    approve_from("2027-04-12")
    wait_until("2027-04-06T12:00")
    expect next_turn_of("bano")[0] == "Wed 7 Apr, 2:10 pm"
    wait_until("2027-04-10T12:00")
    expect next_turn_of("bano")[0] == "Thu 15 Apr, 6:07 am"
  })
}

// Application 1 adds Dev after Chet, and is approved from Mon 12 Apr.
fn dev_is_added() {
  canal_with_officers()
  dev = Farm { id: -1, name: "Dev", acres: 6, travel: 10 }
  answer(signed_in("bano"), apply_for(signed_in("amar"), farms => farms.push(dev)), 2, :agrees)
  serve_as("a", [3])
  record_as("a", 3, :agrees)
  approve_from("2027-04-12")
}

test "a farmer whose farm is added is shown its first turn, and none before it"
    with scenarios, test_tabs {
  play(() => {
    dev_is_added()
    wait_for_noon(1)
    dev = farmer_of(officer(), "Dev", "dev")
    expect next_turn_of("dev")
      == ["Sat 17 Apr, 12:10 pm", "Starts in 37 days, and lasts 41 h 50 min, until Mon 6:00 am."]

    tab = dev.open_tab("/")
    for _ in 0..5 {
      expect table_rows(tab).size == 3 and tab.count(css(".bar.mine")) == 0
      tab.click("Later")
    }

    expect tab.is_visible("Week of Mon 12 Apr 2027")
    expect table_rows(tab)[3].starts_with("Dev Yours | 6 | 10 min | Sat 12:10 pm | Mon 6:00 am |")
  })
}

test "a farm that's added and then removed is linked and shown its turn, if it ever has one"
    with scenarios, test_tabs {
  play(() => {
    dev_is_added()
    removal = apply_for(officer(), farms => farms.truncate(3))
    serve_as("a", [3, 4], removal)  // Chet would have more of the night.
    wait_for_noon(8)
    is_ever_watered = each(true, false)
    approve_from(if is_ever_watered { "2027-04-19" } else { "2027-04-12" }, removal)
    expect officer().send(Server.links.list()).any(it => it.farm_name == "Dev") == is_ever_watered
    if not is_ever_watered { return }

    _ = farmer_of(officer(), "Dev", "dev")
    expect next_turn_of("dev")[0] == "Sat 17 Apr, 12:10 pm"
    wait_until("2027-04-19T06:00")
    expect next_turn_of("dev").is_empty()
  })
}

test "a farm's first turn is from the change that adds it, and not from one before"
    with scenarios, test_tabs {
  play(() => {
    all_agree()
    approve_from("2027-04-12")
    dev = Farm { id: -1, name: "Dev", acres: 7, travel: 10 }
    addition = apply_for(officer(), farms => farms.insert(0, dev))
    serve_as("a", [3], addition)
    wait_for_noon(8)
    approve_from("2027-09-13", addition)
    _ = farmer_of(officer(), "Dev", "dev")
    expect next_turn_of("dev")[0] == "Mon 13 Sep, 6:10 am"
  })
}
