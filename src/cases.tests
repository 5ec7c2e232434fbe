import calls { Seen }
import test_tabs { BrowserTab, css }
import server/scenarios { becomes_true, wait }
import ../share/farms { Farm, FarmName }
import ./helpers/canals { Village, farmer_of, link_named, published, village }
import ./helpers/replies { stances }
import ./helpers/screens { answer_column, enter_farm, table_rows }
import ./helpers/steps { answer, apply_for, apply_for_area, serve_as }
import ./links
import ./main { play }

test "a farmer reads what they'd lose, objects, and then agrees" with scenarios, test_tabs {
  play(() => {
    Village { amar, chet, .. } = village()
    _ = apply_for_area(chet, 2, 9)
    (tab, applicants) = (amar.open_tab("/applications/1"), chet.open_tab("/applications/1"))
    expect tab.is_visible("It loses 16 h 40 min a week.") and not tab.is_visible("Withdraw")
    expect tab.texts(css(".own-effect .turn-times > span"))
      == ["Mon 6:20 am to Thu 5:40 pm", "Mon 6:20 am to Thu 1:00 am"]
    expect tab.is_visible("The time to answer ends on Mon 8 Mar, 2:30 pm.")

    tab.click("I object")
    expect tab.is_visible("Tell the officer why you object.")
    tab.type("What should the officer know?", "My wheat needs it.")
    tab.click("I object")
    expect tab.is_visible("My wheat needs it.")
    expect becomes_true(3s, () => answer_column(applicants) == ["Objects", "Waiting", "Agrees"])
    expect applicants.is_visible("3 farms asked: 1 agreed, 1 objected, 1 not answered")
    expect not applicants.is_visible("My wheat needs it.")

    tab.click("Change my answer")
    tab.click("I agree")
    expect tab.is_visible("3 farms asked: 2 agreed, 0 objected, 1 not answered")
    expect tab.texts(css(".history p")) == [
      "chet applied.",
      "chet agreed for Chet.",
      "amar objected for Amar.",
      "amar agreed for Amar.",
    ]
  })
}

test "an answer whose reply is lost is recorded once" with scenarios, test_tabs {
  play(() => {
    Village { amar, chet, .. } = village()
    _ = apply_for_area(chet, 2, 9)
    tab = amar.open_tab("/applications/1")
    tab.set_network(:lost_reply(1))
    tab.click("I agree")
    expect becomes_true(30s, () => tab.is_visible("Change my answer"))
    expect amar.send(Server.cases.one(1)).history.size == 3
  })
}

test "silence shows as no answer once the time is up" with scenarios, test_tabs {
  play(() => {
    Village { officer, amar, chet, .. } = village()
    officer.send(Server.links.set(Seen.of(link_named(officer, "Bano")), none))
    _ = apply_for_area(chet, 2, 9)
    early = amar.open_tab("/applications/1")
    expect answer_column(early) == ["Waiting", "Not served", "Agrees"]
    early.close()
    serve_as("admin", [2])

    wait(168h)
    late = amar.open_tab("/applications/1")
    expect answer_column(late) == ["No answer", "No answer", "Agrees"]
      and not late.is_visible("I agree")
  })
}

test "an answer that arrives after the application is withdrawn is refused"
    with scenarios, test_tabs {
  play(() => {
    Village { amar, chet, .. } = village()
    _ = apply_for_area(chet, 2, 9)
    (slow, applicants) = (amar.open_tab("/applications/1"), chet.open_tab("/applications/1"))
    slow.set_network(:late_request(5s))
    slow.click("I agree")
    applicants.click("Withdraw")
    applicants.click("Withdraw it")
    expect applicants.is_visible("Withdrawn")
    expect becomes_true(20s, () => slow.has_text(css("body"), "has already been withdrawn."))
    wait(10s)
    expect stances(amar, 1)[0] is none
  })
}

// ## On a full canal

// Gives "Farm 1", "Farm 2" and so on, which aren't on the canal yet.
fn numbered(prefix: Str, count: Int) -> List<Farm> {
  List.filled_by(count, i => Farm {
    id: -1 - i,
    name: FarmName.of("{prefix} {i + 1}") else panic("that's a name"),
    acres: 5,
    travel: 2,
  })
}

test "a farm that's passed on has its row, even if the canal is full" with scenarios, test_tabs {
  set_time_limit(2m)
  play(() => {
    officer = published(numbered("Farm", 200))
    seller = farmer_of(officer, "Farm 50", "seller")
    number = apply_for(officer, farms => {
      farms[49] = Farm { id: -1, name: "Buyer", acres: 5, travel: 2 }
    })

    answer(seller, number, 50, :objects, "I never sold it.")
    rows = table_rows(officer.open_tab("/applications/1"))
    expect rows.size == 201
    expect rows[200]
      == "Farm 50 | Tue 11:41 pm to Wed 12:30 am 49 min, all at night | No turn | −49 min | −49 min | Objects"
  })
}

test "a full canal's old and new turns are printed whole" with scenarios, test_tabs {
  set_time_limit(2m)
  play(() => {
    officer = published(numbered("Farm", 200))
    _ = apply_for(officer, farms => {
      farms[49] = Farm { id: -1, name: "Buyer", acres: 5, travel: 2 }
    })

    tab = officer.open_tab("/applications/1")
    tab.set_printing(true)
    names = tab.texts(css(`table[aria-label="Old and new turns"] tbody td:first-child`))
    expect names.size == 201 and names.last() == "Farm 50"
    expect not tab.is_visible("Print")
  })
}

test "the form has a row for a farm that's passed on, even if the canal is full"
    with scenarios, test_tabs {
  set_time_limit(2m)
  play(() => {
    tab = published(numbered("Farm", 200)).open_tab("/applications/new")
    tab.click("Remove Farm 200")
    enter_farm(tab, 200, "Buyer", "5", "2")
    expect tab.texts(css("tbody td:first-child"))[198..] == ["Farm 199", "Buyer", "Farm 200"]
  })
}

test "replacing all of a full canal's farms gives 400 rows" with scenarios, test_tabs {
  set_time_limit(2m)
  play(() => {
    officer = published(numbered("Farm", 200))
    _ = apply_for(officer, farms => { farms = numbered("Buyer", 200) })
    tab = officer.open_tab("/applications/1")
    expect tab.count(css(`table[aria-label="Old and new turns"] tbody tr`)) == 400
  })
}

type Gap = Int where 0 <= it <= 20
type Count = Int where 1 <= it <= 180

test "the old and new turns have each old and added farm once, however they're sorted" (
  spare: Gap,
  replaced: Count,
) with scenarios, test_tabs {
  set_time_limit(2m)
  play(() => {
    (old_farms, added) = (numbered("Farm", 200 - spare), numbered("Buyer", replaced + spare))
    officer = published(old_farms)
    _ = apply_for(officer, farms => { farms = added + farms[replaced..] })

    tab = officer.open_tab("/applications/1")
    everyone = (old_farms + added).map(it => Text(it.name)).sorted()
    names = css(`table[aria-label="Old and new turns"] tbody td:first-child`)
    expect tab.texts(names).sorted() == everyone
    tab.click("Time")
    expect tab.texts(names).sorted() == everyone
  })
}
