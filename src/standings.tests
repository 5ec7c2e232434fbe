// When an approval waits for several things, its refusal and its badge each name one.
import test_tabs
import server/scenarios
import ./helpers/accounts { id_of, officer, send_invitation, signed_in }
import ./helpers/canals {
  canal_with_officers, equal_canal, farmer_of, link, set_disabled, wait_for_noon,
}
import ./helpers/screens { shown_to, texts_at }
import ./helpers/steps { amar_applies, answer, chet_is_hurt, record_as, refusal_to, serve_as }
import ./main { play }

fn badge_for(name: Str) -> Text {
  texts_at(signed_in(name), "/applications", ".open-cases .badge").join(" | ")
}

// On day 1, Bano's farm is given to a friend, who agrees. On day 2, Chet is still silent.
fn banos_farm_is_held() {
  equal_canal()
  _ = amar_applies()
  wait_for_noon(1)
  answer(farmer_of(officer(), "Bano", "friend"), 1, 2, :agrees)
  wait_for_noon(2, late: 30m)
}

const held =
  "A farm that this hurts was taken from an account, so it waits until Thu 18 Mar, 12:00 pm."

test "a refusal names a hold before a silence, the list does the opposite, and the page has both"
    with scenarios, test_tabs {
  play(() => {
    banos_farm_is_held()
    expect refusal_to("admin") == held
    expect shown_to(officer())[2..] == [
      "For 1 farm to answer, or for their time to end",
      "Until Thu 18 Mar, 12:00 pm, seven days after Bano was taken from an account",
      "Answers due in 4 days 23 h",
    ]

    answer(signed_in("chet"), 1, 3, :agrees)
    expect badge_for("admin") == "On hold for 5 days 23 h"
  })
}

test "a refusal names a hold before a disabled account, and the list does the opposite"
    with scenarios, test_tabs {
  play(() => {
    banos_farm_is_held()
    set_disabled("Chet", true)
    expect refusal_to("admin") == held
    expect badge_for("admin") == "Waiting for a disabled account"
  })
}

test "a farm to serve comes before a hold, in a refusal and in the list" with scenarios, test_tabs {
  play(() => {
    banos_farm_is_held()
    link(officer(), "Chet", none)
    expect refusal_to("admin") == "One farm has yet to be served."
    expect badge_for("admin") == "1 farm to serve"
    expect badge_for("friend") == "Waiting for notices to be served"
  })
}

test "a disabled account comes before an invitation, and that before a deadline, but for one's own"
    with scenarios, test_tabs {
  play(() => {
    equal_canal(linked: ["Amar", "Bano"])
    _ = send_invitation("chet")
    link(officer(), "Chet", id_of(officer(), "chet"))
    _ = amar_applies()
    wait_for_noon(2, late: 30m)
    expect refusal_to("admin")
      == "2 farms have yet to answer, and no time runs out until an invitation is accepted."
    expect badge_for("amar") == "Waiting for an invitation"
    expect badge_for("bano") == "Answer within 4 days 23 h"

    // A farm that waits for both still counts once.
    set_disabled(each("Bano", "Chet"), true)
    expect refusal_to("admin")
      == "2 farms have yet to answer, and no time runs out while an account is disabled."
    expect badge_for("amar") == "Waiting for a disabled account"
  })
}

test "an officer's own wait comes last in a refusal, and counts as a hold in the list"
    with scenarios, test_tabs {
  play(() => {
    canal_with_officers()
    _ = amar_applies()
    wait_for_noon(1)
    friend = farmer_of(officer(), "Bano", "friend")
    wait_for_noon(2)
    serve_as("a", [3])
    record_as("a", 3, :agrees)
    answer(friend, 1, 2, :agrees)
    wait_for_noon(2, late: 30m)
    expect refusal_to("a") == held
    expect badge_for("a") == "On hold for 6 days 23 h"
      and badge_for("b") == "On hold for 5 days 23 h"

    wait_for_noon(8, late: 30s)
    expect refusal_to("a")
      == "You recorded a paper answer yourself, so you can't approve this until Fri 19 Mar, 12:00 pm."
  })
}

test "a silence comes before an officer's own wait, even if it ends sooner"
    with scenarios, test_tabs {
  play(() => {
    canal_with_officers()
    _ = amar_applies()
    wait_for_noon(2)
    serve_as("a", [3])
    record_as("a", 3, :agrees)
    wait_for_noon(2, late: 30m)
    expect refusal_to("a") == "One farm has yet to answer. Their time ends on Wed 17 Mar, 12:00 pm."
    expect badge_for("a") == "Answers due in 4 days 23 h"
  })
}

test "a farm that has answered holds nothing up while it's disabled, though its time doesn't end"
    with scenarios, test_tabs {
  play(() => {
    chet_is_hurt()
    wait_for_noon(1)
    answer(farmer_of(officer(), "Chet", "chet"), 1, 3, :agrees)
    set_disabled("Chet", true)
    wait_for_noon(9)
    expect shown_to(officer()) == [
      "The usual time to answer ended on Wed 17 Mar, 12:00 pm.",
      "For Chet, the time to answer ends on Thu 18 Mar, 12:00 pm.",
      "Ready for your ruling",
    ]
  })
}
