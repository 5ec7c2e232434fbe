// A farmer who has been invited can't answer until they accept.
import tasks
import test_tabs { css }
import server/scenarios { anonymous, checkpoint, wait }
import ./helpers/accounts { accept, id_of, mailed_code, officer, send_invitation, signed_in }
import ./helpers/canals { equal_canal, link, set_disabled, wait_for_noon }
import ./helpers/replies { last_letter, letters }
import ./helpers/screens { answer_column, can_press_approve, shown_to }
import ./helpers/steps {
  amar_applies, answer, approve_now, earliest_monday, expect_refused_until_noon, seen_docket,
  serve_as,
}
import ./main { play }
import ./reset
import ./rulings

// Chet is invited and linked on day 0. At noon on this day, Amar applies, and Bano agrees. Returns
// the code in Chet's invitation.
fn chet_is_invited(applied_on: Int = 10) -> Text {
  equal_canal(linked: ["Amar", "Bano"])
  code = send_invitation("chet")
  link(officer(), "Chet", id_of(officer(), "chet"))
  wait_for_noon(applied_on)
  answer(signed_in("bano"), amar_applies(), 2, :agrees)
  code
}

test "an approval waits for an invitation, expired or not, and says what an officer can do"
    with scenarios, test_tabs {
  play(() => {
    _ = chet_is_invited(applied_on: each(1, 10))
    wait_for_noon(18)
    expect approve_now(officer(), 1) fails e
      and e.message
        == "One farm has yet to answer, and no time runs out until an invitation is accepted."
    expect not can_press_approve()
    expect shown_to(signed_in("bano"))[1..] == [
      "For Chet's invitation to be accepted. The farm then has seven days to answer",
      "Waiting for an invitation",
    ]

    advice = "You can invite the farmer again at People, or unlink the farm at Farms and serve it."
    tab = officer().open_tab("/applications/1")
    expect answer_column(tab) == ["Agrees", "Agrees", "Invited"]
    expect tab.texts(css(".advice")) == [advice]
    expect signed_in("bano").open_tab("/applications/1").count(css(".advice")) == 0
    officer().send(Server.rulings.refuse(seen_docket(officer(), 1), "There's no deed."))
  })
}

test "a farmer who accepts has seven days from then, and is mailed" with scenarios {
  play(() => {
    expired = chet_is_invited()
    wait_for_noon(19, late: -1h)
    expect accept(expired) fails _
    code = send_invitation("chet")
    wait_for_noon(19)
    since = checkpoint()
    accept(code)
    expect letters(since) == [0, 0, 1]
    expect last_letter(since, "chet").has("You can agree or object until Mon 5 Apr, 12:00 pm.")

    if each(true, false) { return expect_refused_until_noon(26, 1) }
    answer(signed_in("chet"), 1, 3, :objects, "My wheat needs it.")
    approve_now(officer(), 1)
  })
}

test "a farm whose invitation isn't accepted can be unlinked and served" with scenarios {
  play(() => {
    _ = chet_is_invited()
    wait_for_noon(19)
    link(officer(), "Chet", none)
    serve_as("admin", [3])
    expect_refused_until_noon(26, 1)
  })
}

test "a letter gives no deadline to someone who has yet to accept" with scenarios {
  play(() => {
    since = checkpoint()
    _ = chet_is_invited()
    wait(30s)
    expect last_letter(since, "chet")[7]
      == "You have seven days to agree or object from when you accept your invitation. If it has expired, ask the canal officer for another."
  })
}

test "enabling an account doesn't stand in for accepting its invitation" with scenarios, test_tabs {
  play(() => {
    _ = chet_is_invited()
    set_disabled("Chet", true)
    expect shown_to(officer())[1..3] == [
      "For Chet, whose account is disabled. It has seven days to answer once that's enabled",
      "For Chet's invitation to be accepted. The farm then has seven days to answer",
    ]

    set_disabled("Chet", false)
    wait_for_noon(30)
    expect approve_now(officer(), 1) fails e and e.message.contains("invitation")
  })
}

test "resetting a password gives no more time" with scenarios {
  play(() => {
    accept(chet_is_invited(applied_on: 1))
    wait_for_noon(5)
    since = checkpoint()
    anonymous().send(Server.reset.send_link("chet@example.com"))
    accept(mailed_code("chet", since))
    expect letters(since) == [0, 0, 1]
    expect_refused_until_noon(8, 1)
  })
}

test "an approval that races an acceptance is refused, whichever comes first" with scenarios {
  simulate(only: [], () => play(() => {
    _ = chet_is_invited()
    wait_for_noon(18)
    (admin, code) = (officer(), send_invitation("chet"))
    racing = [
      admin.new_call(Server.rulings.approve(seen_docket(admin, 1), "Yes.", earliest_monday(admin))),
      anonymous().new_call(Server.reset.set_password(code, "a-password")),
    ]
    expect tasks.map_index(2, i => racing[i].send().status()) == [400, 200]
  }))
}
