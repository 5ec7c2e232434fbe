import tasks
import test_tabs { BrowserTab, css }
import server/scenarios { becomes_true, checkpoint, wait }
import ./applications
import ./cases
import ./helpers/accounts { officer, signed_in }
import ./helpers/canals {
  equal_canal, farmer_of, link, link_named, promote, set_disabled, wait_for_noon,
}
import ./helpers/replies { last_letter, remarks_read_by }
import ./helpers/screens { answer_cells, answer_column, can_press_approve, shown_to, texts_at }
import ./helpers/steps {
  amar_applies, answer, apply_for, apply_for_area, approve_now, by_hand, chet_is_hurt,
  expect_refused_until_noon, is_refused_to, question, record_as, seen_docket, seen_round, serve_as,
  signed,
}
import ./links
import ./main { play }
import ./people
import ./register
import ./rows { Event }
import ./rulings

// What has happened to application 1 since Bano agreed.
fn later_events() -> List<Event> {
  officer().send(Server.cases.one(1)).history[3..].map(line => line.event)
}

test "a farm is served once in a hearing, and every farmer can read how" with scenarios, test_tabs {
  play(() => {
    chet_is_hurt()
    wait_for_noon(3)
    serve_as("a", [3])
    wait_for_noon(4)
    expect serve_as(each("a", "b"), [3]) fails e and e.message == "Chet has already been served."
    expect signed_in("bano").open_tab("/applications/1").texts(css(".history p"))[3..]
      == ["a recorded that Chet was served by Dev (by hand), witnessed by Eshar."]
  })
}

test "farms are served together or not at all, and never one that has an account" with scenarios {
  play(() => {
    chet_is_hurt()
    if each(true, false) { set_disabled("Bano", true) }
    refused: List<List<Int>> = [[2, 3], [3, 2], [3, 3], [3, 9], []]
    for farm_ids in refused {
      expect serve_as("a", farm_ids) fails e and e.kind is :invalid
    }

    expect record_as("a", 2, :agrees) fails e and e.message.starts_with("Bano has an account")
    expect later_events().is_empty()
    link(officer(), "Bano", none)
    serve_as("a", [2, 3])
    expect later_events()
      == [:set_aside("Bano"), :served("Bano", by_hand), :served("Chet", by_hand)]
  })
}

fn may_record_nothing(name: Str) -> Bool {
  (serve_as(name, [3]) fails e and e.kind is :forbidden)
    and (record_as(name, 3, :agrees) fails refusal and refusal.kind is :forbidden)
}

test "only an officer who may rule on an application records anything" with scenarios {
  play(() => {
    chet_is_hurt()
    if each(true, false) { serve_as("a", [3]) }
    expect may_record_nothing("bano")
    promote(officer(), "Amar")
    expect may_record_nothing("amar")
    link(officer(), "Amar", none)
    expect may_record_nothing("amar")
  })
}

test "a farm that isn't hurt isn't served, and nor is one on a closed application" with scenarios {
  play(() => {
    chet_is_hurt()

    // Chet's turn is the same, since the travel only moves from before Bano to before Amar.
    other = apply_for(officer(), farms => { (farms[0].travel, farms[1].travel) = (20, 0) })
    expect serve_as("a", [3], other) fails e and e.message == "This change doesn't hurt that farm."

    if each(true, false) {
      officer().send(Server.rulings.refuse(seen_docket(officer(), 1), "There's no deed."))
    } else {
      signed_in("amar").send(Server.applications.withdraw(1))
    }

    expect serve_as("a", [3]) fails e and e.message.starts_with("This application has already been")
    expect record_as("a", 3, :agrees) fails e and e.message.starts_with("This application has")
  })
}

test "linking a farm sets aside its service, so it's served anew once it's unlinked"
    with scenarios {
  play(() => {
    chet_is_hurt()
    serve_as("a", [3])
    _ = farmer_of(officer(), "Chet", "chet")
    link(officer(), "Chet", none)
    serve_as("a", [3])
    expect later_events()
      == [:served("Chet", by_hand), :service_set_aside("Chet"), :served("Chet", by_hand)]
  })
}

test "of two officers who record a service at once, one is refused" with scenarios {
  simulate(only: [], () => play(() => {
    chet_is_hurt()
    serving = Server.paper.serve(seen_round(1), [3], by_hand)
    racing = ["a", "b"].map(name => signed_in(name).new_call(serving))
    expect tasks.map_index(2, i => racing[i].send().status()).sorted() == [200, 400]
    expect later_events() == [:served("Chet", by_hand)]
  }))
}

// ## What an approval waits for

// How Amar, Bano and Chet stand, as Amar sees it.
fn standings(number: Int = 1) -> List<Text> {
  texts_at(signed_in("amar"), "/applications/{number}", answer_cells)
}

test "a farm that hasn't been served has no deadline, and holds up an approval for good"
    with scenarios, test_tabs {
  play(() => {
    chet_is_hurt()
    wait_for_noon(20)
    expect standings() == ["Agrees", "Agrees", "Not served"]
    expect officer().send(Server.cases.one(1)).asked[2].deadline is none
    expect approve_now(signed_in("a"), 1) fails e and e.message == "One farm has yet to be served."
    expect not can_press_approve("a")
    expect record_as("a", 3, :agrees) fails e and e.message == "Chet hasn't been served."

    lines: List<Text> = [
      "The usual time to answer ended on Wed 17 Mar, 12:00 pm.",
      "For 1 farm with no account to be served with a notice",
    ]
    expect shown_to(signed_in("a")) == lines + ["1 farm to serve"]
    expect shown_to(signed_in("bano")) == lines + ["Waiting for notices to be served"]
    expect signed_in("a").open_tab("/").texts(css(".reminder span"))
      == ["Application 1, from amar, has notices to be served."]
    expect signed_in("bano").send(Server.register.open()).map(it => (it.to_serve, it.needs_me))
      == [(none, false)]
  })
}

test "a farm has seven days from being served" with scenarios, test_tabs {
  play(() => {
    chet_is_hurt()
    wait_for_noon(3)
    serve_as("a", [3])
    expect standings() == ["Agrees", "Agrees", "Served"]
    wait_for_noon(10, late: -1m)
    expect is_refused_to("a") and is_refused_to("b")
    wait_for_noon(10, late: 30s)
    expect standings() == ["Agrees", "Agrees", "No answer"]
    approve_now(signed_in(each("a", "b")), 1)
  })
}

test "farms that are served together are shown one deadline" with scenarios, test_tabs {
  play(() => {
    equal_canal(linked: ["Amar"])
    _ = amar_applies()
    expect shown_to(officer()).last() == "2 farms to serve"
    wait_for_noon(1)
    serve_as("admin", [2, 3])
    expect shown_to(officer()) == [
      "The usual time to answer ends on Wed 17 Mar, 12:00 pm.",
      "For Bano and Chet, the time to answer ends on Thu 18 Mar, 12:00 pm.",
      "For 2 farms to answer, or for their time to end",
      "Answers due in 6 days 23 h",
    ]
  })
}

test "a service counts for one hearing of one application" with scenarios, test_tabs {
  play(() => {
    chet_is_hurt()
    banos = apply_for_area(signed_in("bano"), 1, 7)
    wait_for_noon(1)
    serve_as("a", [3])
    expect standings()[2] == "Served" and standings(banos)[2] == "Not served"
    wait_for_noon(2)
    serve_as("a", [3], banos)
    wait_for_noon(7)
    old_service = Server.paper.serve(seen_round(banos), [3], by_hand)
    old_answer = Server.paper.record_answer(question(officer(), banos, 3), :agrees, "", signed)

    wait_for_noon(8, late: 30s)
    approve_now(signed_in("a"), 1)
    expect standings(banos)[2] == "Not served"
    expect signed_in("a").send(old_service) fails e and e.message == heard_afresh

    wait_for_noon(9)
    serve_as("a", [3], banos)
    expect signed_in("a").send(old_answer) fails e and e.message == heard_afresh
    expect officer()
      .open_tab("/applications/2")
      .is_visible("For Chet, the time to answer ends on Fri 26 Mar, 12:00 pm.")
  })
}

// ## Answering on paper

// Chet is served on day 1, and A records his objection on day 2.
fn chet_objects() {
  chet_is_hurt()
  wait_for_noon(1)
  serve_as("a", [3])
  wait_for_noon(2)
  record_as("a", 3, :objects, "My wheat needs it.")
}

test "a paper answer is taken for seven days from the service" with scenarios {
  play(() => {
    chet_is_hurt()
    wait_for_noon(3)
    serve_as("a", [3])
    wait_for_noon(10, late: -1m)
    record_as("a", 3, :agrees)
    wait_for_noon(10, late: 30s)
    expect record_as("a", 3, :objects, "No.") fails e
      and e.message == "The time to answer ended on Sat 20 Mar, 12:00 pm."
  })
}

test "a paper answer needs a reason to object, and can be changed until there have been ten"
    with scenarios {
  play(() => {
    chet_is_hurt()
    serve_as("a", [3])
    late = Server.paper.record_answer(question(officer(), 1, 3), :agrees, "", signed)
    expect record_as("a", 3, :objects, " ") fails e and e.message.contains("why they object")
    record_as("a", 3, :objects, "No.")
    expect officer().send(late) fails e and e.message.contains("changed since")
    for _ in 0..9 { record_as("b", 3, :agrees) }
    expect record_as("a", 3, :agrees) fails e and e.message.contains("answered for 10 times")

    // They don't use up the answers of a farmer who's linked later.
    answer(farmer_of(officer(), "Chet", "chet"), 1, 3, :agrees)
  })
}

test "a paper answer ends the wait, but not for the officer who recorded the latest"
    with scenarios {
  play(() => {
    chet_objects()
    expect approve_now(signed_in("a"), 1) fails e
      and e.message
        == "You recorded a paper answer yourself, so you can't approve this until Thu 18 Mar, 12:00 pm."
    (recorder, other) = each(("a", "b"), ("b", "a"))
    if recorder == "b" {
      wait_for_noon(3)
      record_as("b", 3, :agrees)
    }

    if each(true, false) { return approve_now(signed_in(other), 1) }
    expect_refused_until_noon(8, name: recorder)
  })
}

test "a paper answer is marked, and the officer who recorded it is told why they wait"
    with scenarios, test_tabs {
  play(() => {
    chet_objects()
    tab = signed_in("bano").open_tab("/applications/1")
    expect answer_column(tab) == ["Agrees", "Agrees", "Objects on paper"]
    expect tab.texts(css(".history p")).last()
      == "a recorded that Chet objects on paper, signed by Chet Singh, witnessed by Fateh."
    expect not tab.is_visible("My wheat needs it.")
    tab.close()
    office = signed_in("b").open_tab("/applications/1")
    expect office.is_visible("My wheat needs it.")
    office.close()

    wait(30m)
    expect shown_to(signed_in("a"))[2..] == [
      "For you, until Thu 18 Mar, 12:00 pm, since you recorded the paper answer for Chet. Another officer needn't wait for that",
      "On hold for 5 days 23 h",
    ]
    expect shown_to(signed_in("b"))[2..] == ["Ready for your ruling"]
    expect shown_to(signed_in("bano"))[2..] == ["With the officer"]
    expect not can_press_approve("a") and can_press_approve("b")

    record_as("b", 3, :agrees)
    expect standings()[2] == "Agrees on paper"
    expect can_press_approve("a") and not can_press_approve("b")
    wait_for_noon(8, late: 30s)
    expect can_press_approve("b")
  })
}

test "a farm that's unlinked has to be served, and the wait after its being taken still applies"
    with scenarios, test_tabs {
  play(() => {
    chet_is_hurt()
    serve_as("a", [3])
    wait_for_noon(2)
    link(officer(), "Bano", none)
    expect standings() == ["Agrees", "Not served", "Served"]
    wait_for_noon(4)
    serve_as("a", [2])
    wait_for_noon(5)
    record_as("a", 2, :agrees)
    (day, name) = each((9, "b"), (11, "a"))
    expect_refused_until_noon(day, name: name)
  })
}

test "a paper answer's remark is only for those who may rule when they read it" with scenarios {
  play(() => {
    chet_objects()
    expect remarks_read_by(signed_in(each("a", "b"))) == ["My wheat needs it."]
    expect remarks_read_by(signed_in("bano")).is_empty()

    id = officer().send(Server.people.list()).first_where(it => it.name == "a")?.id
    officer().send(Server.people.set_role(id else "", :farmer))
    link(officer(), "Bano", id)
    expect signed_in("a").send(Server.cases.one(1)).asked[2].stance == :objects
    expect remarks_read_by(signed_in("a")).is_empty()
  })
}

test "a farmer who's linked after answering on paper is asked afresh, and can't read that remark"
    with scenarios, test_tabs {
  play(() => {
    chet_objects()
    wait_for_noon(3)
    since = checkpoint()
    _ = farmer_of(officer(), "Chet", "chet")
    wait(30s)
    expect standings()[2] == "Waiting"
    expect last_letter(since, "chet").has("You can agree or object until Sat 20 Mar, 12:00 pm.")
    expect later_events() == [
      :served("Chet", by_hand),
      :answered_on_paper("Chet", :objects, signed),
      :service_set_aside("Chet"),
      :set_aside("Chet"),
    ]
    expect remarks_read_by(signed_in("chet")).is_empty()
    expect record_as("b", 3, :agrees) fails e and e.message.starts_with("Chet has an account")

    wait_for_noon(4)
    link(officer(), "Chet", none)
    expect standings()[2] == "Not served"
  })
}

test "a paper answer that races its farm's being linked never counts" with scenarios {
  simulate(only: [], () => play(() => {
    chet_is_hurt()
    serve_as("a", [3])
    banos_id = link_named(officer(), "Bano").user_id
    racing = [
      signed_in("a")
        .new_call(Server.paper.record_answer(question(officer(), 1, 3), :agrees, "", signed)),
      officer().new_call(Server.links.set(Seen.of(link_named(officer(), "Chet")), banos_id)),
    ]

    statuses = tasks.map_index(2, i => racing[i].send().status())
    expect statuses == [if later_events().has(:set_aside("Chet")) { 200 } else { 400 }, 200]
    expect officer().send(Server.cases.one(1)).asked[2].stance is none and is_refused_to("b")
  }))
}

// ## Through the office's forms

fn on_paper(tab: BrowserTab) -> List<Text> { tab.texts(css(".paperwork tbody .badge")) }

fn enter_service(tab: BrowserTab) {
  tab.click("Posted at the farm")
  tab.type("Served by", "Dev")
  tab.type("Witness", "Eshar")
}

test "an officer ticks the farms that were served, and records them together"
    with scenarios, test_tabs {
  play(() => {
    equal_canal(linked: ["Amar"])
    _ = amar_applies()
    tab = officer().open_tab("/applications/1")
    expect on_paper(tab) == ["Not served", "Not served"]
    tab.click(css(".paperwork thead input"))
    tab.click("Record service for 2 farms")
    expect tab.is_visible("For Bano and Chet.")
    expect tab.has_text(css("dialog"), "the hearing that began on Wed 10 Mar, 12:00 pm.")

    enter_service(tab)
    tab.type(each("Served by", "Witness"), each(Text(" "), "ਸ".repeat(101)))
    tab.click("Save")
    expect tab.is_visible("Enter a name of up to 100 characters.")
    enter_service(tab)
    tab.set_network(:lost_reply(1))
    tab.click("Save")
    expect becomes_true(30s, () => on_paper(tab) == ["Served", "Served"])
    expect tab.count(css("dialog")) == 0
    expect tab.texts(css(".history p"))[2..] == ["Bano", "Chet"].map(farm => {
      "Canal officer recorded that {farm} was served by Dev (posted at the farm), witnessed by Eshar."
    })
  })
}

test "an officer records an objection, once it has a reason and a witness"
    with scenarios, test_tabs {
  play(() => {
    chet_is_hurt()
    serve_as("a", [3])
    tab = signed_in("a").open_tab("/applications/1")
    tab.click("Record answer for Chet")
    tab.click("They object")
    tab.type("Signed by", "ਸ".repeat(100))
    tab.click("Save")
    expect tab.is_visible("Enter a name of up to 100 characters.")
    tab.type("Witness", "Fateh")
    tab.click("Save")
    expect tab.is_visible("Give the reason why they object.")
    tab.type("Their reason", "My wheat needs it.")
    tab.click("Save")
    expect on_paper(tab) == ["Objects on paper"] and tab.count(css("dialog")) == 0
    expect remarks_read_by(signed_in("b")) == ["My wheat needs it."]
  })
}

test "a form that was opened before an application was heard afresh is always refused"
    with scenarios, test_tabs {
  play(() => {
    chet_is_hurt()
    serve_as("a", [3])
    record_as("a", 3, :agrees)
    banos = apply_for_area(signed_in("bano"), 1, 7)
    is_answer = each(true, false)
    if is_answer { serve_as("a", [3], banos) }
    tab = signed_in("a").open_tab("/applications/2")
    if is_answer {
      tab.click("Record answer for Chet")
      tab.click("They agree")
      tab.type("Signed by", "Chet Singh")
      tab.type("Witness", "Fateh")
    } else {
      tab.click("Record service for Chet")
      enter_service(tab)
    }

    approve_now(signed_in("b"), 1)
    if is_answer { serve_as("b", [3], banos) }
    wait(5s)
    for _ in 0..2 {
      tab.click("Save")
      expect tab.has_text(css("body"), heard_afresh)
    }

    expect standings(banos)[2] == if is_answer { "Served" } else { "Not served" }
  })
}

test "a farmer has no paperwork, and an officer who may not rule records none"
    with scenarios, test_tabs {
  play(() => {
    chet_is_hurt()
    expect on_paper(signed_in("amar").open_tab("/applications/1")).is_empty()
    promote(officer(), "Amar")
    link(officer(), "Amar", none)
    tab = signed_in("amar").open_tab("/applications/1")
    expect on_paper(tab) == ["Not served", "Not served"]
    expect tab.count(css(".paperwork tbody :is(button, input)")) == 0
  })
}
