// How long each farm has to answer, and what else an approval waits for.
import calls { Seen }
import tasks
import test_tabs { css }
import server/scenarios { TestClient, checkpoint, wait }
import ./applications
import ./cases
import ./helpers/accounts { officer, signed_in }
import ./helpers/canals { equal_canal, farmer_of, link, link_named, set_disabled, wait_for_noon }
import ./helpers/replies { last_letter, letters }
import ./helpers/screens { answer_column, can_press_approve, shown_to }
import ./helpers/steps {
  amar_applies, answer, approve_now, earliest_monday, expect_refused_until_noon, seen_docket,
}
import ./links
import ./main { play }
import ./people
import ./register
import ./rulings

test "a farmer who's linked late has seven days, and nobody else's time moves" with scenarios {
  play(() => {
    equal_canal(linked: ["Amar", "Bano"])
    number = amar_applies()
    answer(signed_in("bano"), number, 2, :agrees)
    wait_for_noon(9)
    since = checkpoint()
    chet = farmer_of(officer(), "Chet", "chet")
    wait(30s)
    expect last_letter(since, "chet").has("You can agree or object until Fri 26 Mar, 12:00 pm.")
    expect approve_now(officer(), number) fails e
      and e.message == "One farm has yet to answer. Their time ends on Fri 26 Mar, 12:00 pm."
    expect answer(signed_in("bano"), number, 2, :objects, "I've thought again.") fails e
      and e.message.starts_with("The time to answer ended on Wed 17 Mar, 12:00 pm.")

    wait_for_noon(10)
    answer(chet, number, 3, :objects, "My wheat needs it.")
    approve_now(officer(), number)
  })
}

test "a disabled farmer's silence never counts, and they have seven days once they're enabled"
    with scenarios, test_tabs {
  play(() => {
    equal_canal()
    number = amar_applies()
    wait_for_noon(1)
    set_disabled("Bano", true)
    answer(signed_in("chet"), number, 3, :agrees)

    wait_for_noon(20)
    expect approve_now(officer(), number) fails e and e.kind is :invalid
    tab = officer().open_tab("/applications/1")
    expect answer_column(tab) == ["Agrees", "Account disabled", "Agrees"]
    tab.close()
    since = checkpoint()
    set_disabled("Bano", false)
    expect letters(since) == [0, 1, 0]
    expect last_letter(since, "bano").has("You can agree or object until Tue 6 Apr, 12:00 pm.")

    if each(true, false) { return expect_refused_until_noon(27, number) }
    wait_for_noon(27, late: -1m)
    answer(signed_in("bano"), number, 2, :agrees)
    approve_now(officer(), number)
  })
}

test "an answer that was given before its account was disabled stands" with scenarios {
  play(() => {
    equal_canal()
    number = amar_applies()
    answer(signed_in("bano"), number, 2, :objects, "My wheat needs it.")
    wait_for_noon(1)
    set_disabled("Bano", true)
    answer(signed_in("chet"), number, 3, :agrees)
    approve_now(officer(), number)
  })
}

test "refusing and withdrawing never wait" with scenarios {
  play(() => {
    equal_canal()
    number = amar_applies()
    set_disabled("Bano", true)
    link(officer(), "Chet", none)
    if each(true, false) {
      officer().send(Server.rulings.refuse(seen_docket(officer(), number), "There's no deed."))
    } else {
      signed_in("amar").send(Server.applications.withdraw(number))
    }

    asked = officer().send(Server.cases.one(number)).asked
    expect asked.all(it => it.deadline is none and it.waits.is_empty())
  })
}

test "an approval that races a farmer's being shut out comes first or is refused" with scenarios {
  simulate(only: [], () => play(() => {
    equal_canal()
    number = amar_applies()
    wait_for_noon(8)
    (admin, banos) = (officer(), link_named(officer(), "Bano"))
    shutting_out = if each(true, false) {
      admin.new_call(Server.people.set_disabled(banos.user_id else "", true))
    } else {
      admin.new_call(Server.links.set(Seen.of(banos), none))
    }

    racing = [
      admin.new_call(
        Server.rulings.approve(seen_docket(admin, number), "Yes.", earliest_monday(admin))
      ),
      shutting_out,
    ]
    statuses = tasks.map_index(2, i => racing[i].send().status())
    case = admin.send(Server.cases.one(number))
    expect statuses == [if case.status is :approved { 200 } else { 400 }, 200]
    expect case.asked[1].waits.is_empty() == (case.status is not :open)
  }))
}

// ## Through the page

test "an application shows a farm's own deadline, and how long its being taken holds things up"
    with scenarios, test_tabs {
  play(() => {
    equal_canal()
    number = amar_applies()
    wait_for_noon(1)
    friend = farmer_of(officer(), "Bano", "friend")
    wait_for_noon(2, late: 30m)
    deadlines: List<Text> = [
      "The usual time to answer ends on Wed 17 Mar, 12:00 pm.",
      "For Bano, the time to answer ends on Thu 18 Mar, 12:00 pm.",
    ]
    hold = "Until Thu 18 Mar, 12:00 pm, seven days after Bano was taken from an account"
    silent = "For 2 farms to answer, or for their time to end"
    expect shown_to(officer()) == deadlines + [silent, hold, "Answers due in 5 days 23 h"]
    expect shown_to(signed_in("chet")) == deadlines + [silent, hold, "Answer within 4 days 23 h"]

    answer(friend, number, 2, :agrees)
    answer(signed_in("chet"), number, 3, :agrees)
    expect shown_to(officer()) == deadlines + [hold, "On hold for 5 days 23 h"]
    expect not can_press_approve() and not officer().send(Server.register.open())[0].needs_me

    wait_for_noon(8, late: 30s)
    expect shown_to(officer()) == [
      "The usual time to answer ended on Wed 17 Mar, 12:00 pm.",
      "For Bano, the time to answer ended on Thu 18 Mar, 12:00 pm.",
      "Ready for your ruling",
    ]
    expect can_press_approve()
  })
}

test "an application shows that it waits for a disabled account, and then takes its answer"
    with scenarios, test_tabs {
  play(() => {
    equal_canal()
    _ = amar_applies()

    // Bano's time has run out by then.
    wait_for_noon(8)
    expect can_press_approve()
    set_disabled("Bano", true)
    expect not can_press_approve()
    expect shown_to(signed_in("chet")) == [
      "The usual time to answer ended on Wed 17 Mar, 12:00 pm.",
      "For Bano, whose account is disabled. It has seven days to answer once that's enabled",
      "Waiting for a disabled account",
    ]

    set_disabled("Bano", false)
    expect not signed_in("chet").open_tab("/applications/1").is_visible("I agree")
    tab = signed_in("bano").open_tab("/applications/1")
    expect tab.is_visible("For Bano, the time to answer ends on Thu 25 Mar, 12:00 pm.")
    expect answer_column(tab) == ["Agrees", "Waiting", "No answer"]
    tab.click("I agree")
    expect can_press_approve()
  })
}
