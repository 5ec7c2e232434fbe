// The seven days that an approval waits after a farm changes hands.
import test_tabs
import server/scenarios { checkpoint, wait }
import ./applications
import ./cases
import ./helpers/accounts { id_of, officer, send_invitation, signed_in }
import ./helpers/canals {
  canal_with_officers, equal_canal, farmer_of, link, link_named, wait_for_noon,
}
import ./helpers/replies { last_letter, letters }
import ./helpers/screens { can_press_approve, shown_to }
import ./helpers/steps {
  amar_applies, answer, approve_now, chet_is_hurt, expect_refused_until_noon, record_as, refusal_to,
  seen_docket, serve_as,
}
import ./main { play }
import ./people
import ./rulings

test "a farm that's given to a friend holds up an approval for seven days, whatever they answer"
    with scenarios {
  play(() => {
    equal_canal()
    number = amar_applies()
    wait_for_noon(1)
    answer(farmer_of(officer(), "Bano", "friend"), number, 2, :agrees)
    answer(signed_in("chet"), number, 3, :agrees)
    expect approve_now(officer(), number) fails e and e.kind is :invalid
    expect_refused_until_noon(8, number)
  })
}

test "a farm that was taken holds up an application that's made later" with scenarios {
  play(() => {
    equal_canal()
    friend = farmer_of(officer(), "Bano", "friend")
    wait_for_noon(2)
    number = amar_applies()
    answer(friend, number, 2, :agrees)
    answer(signed_in("chet"), number, 3, :agrees)
    expect_refused_until_noon(7, number)
  })
}

test "a farmer is told who took their farm and when, and nothing of the application"
    with scenarios {
  play(() => {
    equal_canal()
    _ = amar_applies()
    wait_for_noon(1)
    since = checkpoint()
    _ = farmer_of(officer(), "Bano", "friend")
    expect letters(since) == [0, 1, 0]
    expect last_letter(since, "bano") == [
      "Canal officer unlinked the farm Bano from your account on Thu 11 Mar, 12:00 pm.",
      "",
      "You can no longer answer for it. If that's a mistake, speak to a canal officer at once.",
    ]
  })
}

test "deleting an invitation takes its farm, which has to be served, and then still waits"
    with scenarios {
  play(() => {
    canal_with_officers()
    _ = send_invitation("chet")
    chet_id = id_of(officer(), "chet")
    link(officer(), "Chet", chet_id)
    answer(signed_in("bano"), amar_applies(), 2, :agrees)
    wait_for_noon(2)
    officer().send(Server.people.withdraw(chet_id))
    expect refusal_to("b") == "One farm has yet to be served."

    serve_as("a", [3])
    record_as("a", 3, :agrees)
    expect refusal_to("b")
      == "A farm that this hurts was taken from an account, so it waits until Fri 19 Mar, 12:00 pm."
  })
}

test "an account that can't be deleted keeps its farm and its answer, and isn't mailed"
    with scenarios {
  play(() => {
    chet_is_hurt()
    wait(30s)
    (before, since) = (officer().send(Server.cases.one(1)), checkpoint())
    expect officer().send(Server.people.withdraw(id_of(officer(), "bano"))) fails _
    expect officer().send(Server.cases.one(1)) == before and letters(since) == [0, 0, 0]
  })
}

// ## Linking a farm that has been served

// At noon on day 1, Chet's farm is linked to Amar.
fn chets_farm_goes_to_amar() {
  wait_for_noon(1)
  link(signed_in("a"), "Chet", link_named(officer(), "Amar").user_id)
}

test "linking a farm that has been served holds up an approval for seven days, but no refusal"
    with scenarios, test_tabs {
  play(() => {
    chet_is_hurt()
    serve_as("a", [3])
    if each(true, false) { record_as("a", 3, :objects, "My wheat needs it.") }
    chets_farm_goes_to_amar()
    answer(signed_in("amar"), 1, 3, :agrees)
    expect approve_now(signed_in("b"), 1) fails e
      and e.message
        == "A farm that this hurts was served and then linked to an account, so it waits until Thu 18 Mar, 12:00 pm."

    wait_for_noon(2, late: 30m)
    expect not can_press_approve("b")
    expect shown_to(signed_in("bano"))[2..] == [
      "Until Thu 18 Mar, 12:00 pm, seven days after Chet was linked to an account, since it had been served with a notice",
      "On hold for 5 days 23 h",
    ]

    if each(true, false) { return expect_refused_until_noon(8, name: each("a", "b")) }
    officer().send(Server.rulings.refuse(seen_docket(officer(), 1), "There's no deed."))
  })
}

test "withdrawing before the link and applying again after it saves no time" with scenarios {
  play(() => {
    chet_is_hurt()
    serve_as("a", [3])
    record_as("a", 3, :objects, "My wheat needs it.")
    signed_in("amar").send(Server.applications.withdraw(1))
    chets_farm_goes_to_amar()

    // By applying, Amar agrees for both of his farms.
    answer(signed_in("bano"), amar_applies(), 2, :agrees)
    expect_refused_until_noon(8, number: 2, name: "b")
  })
}

test "the first link of a farm that was never served holds nothing up" with scenarios {
  play(() => {
    chet_is_hurt()
    chets_farm_goes_to_amar()
    answer(signed_in("amar"), 1, 3, :agrees)
    approve_now(signed_in("a"), 1)
  })
}

test "of a farm's two waits the later one counts, and a tie counts as a taking" with scenarios {
  play(() => {
    chet_is_hurt()
    serve_as("a", [3])
    (amar_id, bano_id) = (id_of(officer(), "amar"), id_of(officer(), "bano"))
    wait_for_noon(1)
    link(officer(), "Chet", amar_id)
    wait_for_noon(2)
    link(officer(), "Chet", bano_id)
    expect refusal_to("b")
      == "A farm that this hurts was taken from an account, so it waits until Fri 19 Mar, 12:00 pm."

    wait_for_noon(3)
    link(officer(), "Chet", none)
    wait_for_noon(4)
    link(officer(), "Chet", amar_id)
    expect refusal_to("b")
      == "A farm that this hurts was served and then linked to an account, so it waits until Sun 21 Mar, 12:00 pm."
  })
}
