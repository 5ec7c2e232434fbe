import tasks
import test_tabs { css }
import time
import server/scenarios { TestClient, becomes_true, kill, start, wait }
import ../share/farms { Farm }
import ./answers
import ./applications
import ./cases
import ./helpers/canals { Village, link, link_named, promote, village }
import ./helpers/replies { acres_now, stances }
import ./helpers/screens { table_rows }
import ./helpers/steps {
  answer, apply_for, apply_for_area, approve_now, earliest_monday, question, seen_docket, serve_as,
}
import ./links
import ./main { play }
import ./register
import ./schedule

test "an approval waits for every answer, and starts with the next week" with scenarios {
  play(() => {
    Village { officer, amar, bano, chet } = village()
    number = apply_for_area(chet, 2, 9)
    expect approve_now(officer, number) fails e and e.message.starts_with("2 farms have yet to")
    answer(amar, number, 1, :objects, "My wheat needs it.")
    expect approve_now(officer, number) fails e and e.message.starts_with("One farm has yet to")
    answer(bano, number, 2, :agrees)
    approve_now(officer, number)
    kill()
    start([])

    // It was 2:30 pm on Monday, so this is a minute before the week ends.
    wait(6 * 24h + 15h + 29m)
    expect acres_now(amar) == ["10", "6", "4"]
    wait(1m)
    expect acres_now(amar) == ["10", "6", "9"]
    last_week = amar.send(Server.schedule.week(time.Date.of(2027, 3, 1)))
    expect last_week.map(it => it.farms[2].acres) == 4
  })
}

test "silence holds up an approval for seven days, and no longer" with scenarios {
  play(() => {
    Village { officer, chet, .. } = village()
    number = apply_for_area(chet, 2, 9)
    wait(168h - 1m)
    expect approve_now(officer, number) fails e and e.message.contains("yet to answer")
    wait(1m)
    approve_now(officer, number)
    expect officer.send(Server.cases.one(number)).first_week.map(words.week_start)
      == "Mon 15 Mar 2027"
  })
}

test "a ruling is stopped by an answer that the officer hasn't seen, or a Monday that has come too near"
    with scenarios {
  play(() => {
    Village { officer, amar, bano, chet } = village()
    number = apply_for_area(chet, 2, 9)
    answer(amar, number, 1, :agrees)
    answer(bano, number, 2, :agrees)
    unanimous =
      Server.rulings.approve(seen_docket(officer, number), "All agree.", earliest_monday(officer))
    answer(bano, number, 2, :objects, "I've thought again.")
    expect officer.send(unanimous) fails e and e.message.contains("changed since")

    for_next_week =
      Server.rulings.approve(seen_docket(officer, number), "Overruled.", earliest_monday(officer))
    wait(6 * 24h)
    expect officer.send(for_next_week) fails e
      and e.message.starts_with("Mon 8 Mar 2027 is too soon")
  })
}

test "a refusal needn't wait, changes no turn, and is final" with scenarios {
  play(() => {
    Village { officer, amar, chet, .. } = village()
    number = apply_for_area(chet, 2, 9)
    seen = seen_docket(officer, number)
    officer.send(Server.rulings.refuse(seen, "There's no deed."))
    expect answer(amar, number, 1, :agrees) fails e and e.message.contains("already been refused")
    wait(2 * 168h)
    expect officer.send(
      Server.rulings.approve(seen, "On second thoughts.", earliest_monday(officer))
    ) fails e and e.message.contains("already been refused")
    expect acres_now(amar) == ["10", "6", "4"]
  })
}

test "a farmer can't rule, even after being made an officer" with scenarios {
  play(() => {
    Village { officer, chet, .. } = village()
    number = apply_for_area(chet, 2, 9)
    seen = seen_docket(officer, number)
    expect chet.send(Server.rulings.refuse(seen, "No.")) fails e and e.kind is :forbidden

    promote(officer, "Chet")
    expect chet.send(Server.cases.one(number)).docket is none
    expect chet.send(Server.rulings.approve(seen, "Yes.", earliest_monday(officer))) fails e
      and e.message.contains("another officer has to rule")
  })
}

test "a farmer who's made an officer can't unlink their farm to approve their own application"
    with scenarios {
  play(() => {
    Village { officer, amar, bano, chet } = village()
    number = apply_for_area(chet, 2, 9)
    answer(amar, number, 1, :objects, "My wheat needs it.")
    answer(bano, number, 2, :agrees)
    promote(officer, "Chet")
    for heir in [none, link_named(officer, "Bano").user_id] {
      unlinking = Server.links.set(Seen.of(link_named(officer, "Chet")), heir)
      expect chet.send(unlinking) fails e and e.message.starts_with("While you have a farm")
    }

    // Nor does it help if another officer unlinks it, or if they then apply afresh.
    link(officer, "Chet", none)
    expect chet.send(
      Server.rulings.approve(seen_docket(officer, number), "Yes.", earliest_monday(officer))
    ) fails e and e.message.starts_with("You applied for this")
    chet.send(Server.applications.withdraw(number))
    again = apply_for_area(chet, 2, 9)
    serve_as("admin", [3], again)
    wait(168h)
    expect chet.send(Server.cases.one(again)).docket is none
    expect chet.send(
      Server.rulings.approve(seen_docket(officer, again), "Yes.", earliest_monday(officer))
    ) fails e and e.message.starts_with("You applied for this")
    approve_now(officer, again)
  })
}

test "a former farmer rules only on what was applied for after they gave up their farm"
    with scenarios {
  play(() => {
    Village { officer, amar, bano, chet } = village()
    earlier = apply_for_area(chet, 2, 9)
    answer(amar, earlier, 1, :objects, "My wheat needs it.")
    promote(officer, "Amar")
    link(officer, "Amar", none)
    later = apply_for_area(bano, 1, 7)
    serve_as("admin", [1], earlier)
    serve_as("admin", [1], later)
    wait(168h)

    expect amar.send(Server.rulings.refuse(seen_docket(officer, earlier), "No.")) fails e
      and e.message.starts_with("You have had a farm since")
    expect amar.send(Server.register.open()).map(it => it.needs_me) == [false, true]
    approve_now(amar, later)
  })
}

test "an approval has the other open applications heard again, on top of it" with scenarios {
  play(() => {
    Village { officer, amar, bano, chet } = village()
    (first, second) = (apply_for_area(chet, 2, 9), apply_for_area(bano, 1, 7))
    answer(chet, second, 3, :agrees)
    old_screen = Server.answers.give(question(amar, second, 1), :agrees, "")
    wait(168h)
    old_docket = seen_docket(officer, second)
    approve_now(officer, first)

    case = amar.send(Server.cases.one(second))
    expect case.before.map(it => it.acres) == [10, 6, 9]
      and case.after.map(it => it.acres) == [10, 7, 9]
    expect stances(amar, second).all(it => it is none) and not case.is_time_up
    expect amar.send(old_screen) fails e and e.message.contains("changed since")
    expect officer.send(
      Server.rulings.approve(old_docket, "Yes.", earliest_monday(officer))
    ) fails e and e.message.contains("changed since")
    expect approve_now(officer, second) fails e and e.message.contains("yet to answer")

    wait(168h)
    approve_now(officer, second)
    expect acres_now(amar) == ["10", "6", "9"]
    wait(168h)
    expect acres_now(amar) == ["10", "7", "9"]
  })
}

test "an application that clashes with an approved one is overtaken" with scenarios {
  play(() => {
    Village { officer, bano, chet, .. } = village()
    (first, second) = (apply_for_area(chet, 2, 9), apply_for_area(bano, 2, 3))
    wait(168h)
    approve_now(officer, first)
    expect bano.send(Server.cases.one(second)).status is :overtaken
    expect apply_for_area(bano, 2, 3) == 3
  })
}

test "a new farm doesn't inherit the farmer of one that was removed" with scenarios {
  play(() => {
    Village { officer, chet, .. } = village()
    removal = apply_for(officer, farms => farms.truncate(2))
    wait(168h)
    approve_now(officer, removal)
    addition =
      apply_for(chet, farms => farms.push(Farm { id: 3, name: "Dev", acres: 4, travel: 60 }))
    wait(168h)
    approve_now(officer, addition)
    expect link_named(officer, "Dev").user_id is none
  })
}

test "of two approvals at once, one stands and the other application is heard again"
    with scenarios {
  simulate(only: [], () => play(() => {
    Village { officer, bano, chet, .. } = village()
    numbers = [apply_for_area(chet, 2, 9), apply_for_area(bano, 1, 7)]
    wait(168h)
    approvals = numbers.map(
      number => Server.rulings.approve(
        seen_docket(officer, number),
        "Yes.",
        earliest_monday(officer),
      )
    )
    replies = tasks.map_index(2, i => officer.post_call(approvals[i]))
    expect replies.count(reply => reply.status() == 200) == 1

    outcomes = numbers.map(number => officer.send(Server.cases.one(number)))
    expect outcomes.count(it => it.status is :approved) == 1
    expect outcomes.count(it => it.status is :open and it.schedule == 2 and not it.is_time_up) == 1
  }))
}

test "an objection that races an approval is either refused or stops it" with scenarios {
  simulate(only: [], () => play(() => {
    Village { officer, amar, bano, chet } = village()
    number = apply_for_area(chet, 2, 9)
    answer(amar, number, 1, :agrees)
    answer(bano, number, 2, :agrees)
    racing = [
      officer.new_call(
        Server.rulings.approve(seen_docket(officer, number), "All agree.", earliest_monday(officer))
      ),
      bano.new_call(Server.answers.give(question(bano, number, 2), :objects, "Wait!")),
    ]

    succeeded = tasks.map_index(2, i => racing[i].send().status() == 200)
    expect succeeded[0] != succeeded[1]
    expect (officer.send(Server.cases.one(number)).status is :approved) == succeeded[0]
    expect (stances(officer, number)[1] == :objects) == succeeded[1]
  }))
}

// ## Through the page

test "the officer waits, reads an objection, and approves" with scenarios, test_tabs {
  play(() => {
    Village { officer, amar, bano, chet } = village()
    number = apply_for_area(chet, 2, 9)
    answer(bano, number, 2, :agrees)
    tab = officer.open_tab("/applications/1")
    expect tab.is_disabled("Approve")
    expect tab.is_visible("You can approve this once 1 more farm has answered, or the time is up.")

    answer(amar, number, 1, :objects, "My wheat needs it.")
    expect becomes_true(5s, () => tab.is_enabled("Approve"))
    expect tab.has_text(css("form"), "My wheat needs it.")
    wait(1s)
    tab.click("Approve")
    expect tab.is_visible("Give a reason, in up to 1,000 characters.")

    // The first press after a new answer is stopped, in case the officer hadn't noticed it.
    tab.type("Your reasons, for all the farmers to read", "The deed is in order.")
    tab.click("Approve")
    expect tab.is_visible(
      "The new turns start at 6 am on Mon 8 Mar 2027. This overrules 1 objection."
    )
    tab.click("Yes, approve")
    expect tab.has_text(css("body"), "changed since")
    tab.click("Approve")
    tab.click("Yes, approve")
    expect tab.is_visible("Approved") and not tab.is_visible("Refuse")

    farmers = amar.open_tab("/applications/1")
    expect farmers.is_visible("The deed is in order.")
    farmers.click("6 am on Mon 8 Mar 2027")
    expect table_rows(farmers)[0]
      == "Amar Yours | 10 | 20 min | Mon 6:20 am | Thu 1:00 am | 66 h 40 min | 31 h"
  })
}

test "the officer refuses, and a farmer has no form to rule with" with scenarios, test_tabs {
  play(() => {
    Village { officer, chet, .. } = village()
    _ = apply_for_area(chet, 2, 9)
    (tab, applicants) = (officer.open_tab("/applications/1"), chet.open_tab("/applications/1"))
    expect not applicants.is_visible("Refuse")
    tab.type("Your reasons, for all the farmers to read", "There's no deed.")
    tab.click("Refuse")
    tab.click("Yes, refuse")
    expect becomes_true(5s, () => applicants.is_visible("Refused by Canal officer."))
    expect applicants.is_visible("There's no deed.")
  })
}

test "a form that was open during an approval doesn't undo it" with scenarios, test_tabs {
  play(() => {
    Village { officer, amar, bano, chet } = village()
    tab = bano.open_tab("/applications/new")
    tab.type("Acres of Bano", "7")
    tab.type("Why is it needed?", "A new survey.")

    first =
      apply_for(chet, farms => farms.insert(1, Farm { id: -1, name: "Dev", acres: 5, travel: 0 }))
    answer(amar, first, 1, :agrees)
    answer(bano, first, 2, :agrees)
    approve_now(officer, first)
    wait(3s)
    expect tab.has_text(css("main"), "a change that's approved but hasn't started")
    tab.click("Apply")
    expect tab.address() == "/applications/new" and tab.is_visible("Dev")
    tab.click("Apply")
    expect tab.address() == "/applications/2"
    expect tab.texts(css(".changes li")) == ["Bano: area from 6 to 7 acres"]
  })
}

test "a draft that was kept from before an approval doesn't undo it" with scenarios, test_tabs {
  play(() => {
    Village { officer, bano, chet, .. } = village()
    first = apply_for(chet, farms => {
      farms[0].acres = 5
      farms.insert(1, Farm { id: -1, name: "Dev", acres: 5, travel: 0 })
    })

    wait(168h)

    tab = bano.open_tab("/applications/new")
    tab.click("Remove Chet")
    tab.type("Why is it needed?", "Chet has left.")
    wait(5s)
    was_open = each(true, false)
    if not was_open { tab.visit("/") }
    approve_now(officer, first)
    wait(5s)
    if was_open { tab.reload() } else { tab.visit("/applications/new") }
    wait(5s)

    // It's only quoted.
    expect tab.count(css(".changes li")) == 0 and tab.has_text(css("main"), "Chet has left.")
  })
}
