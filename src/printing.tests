import test_tabs { BrowserTab, css }
import server/scenarios
import ../share/farms { Farm }
import ./cases
import ./helpers/accounts { officer, signed_in }
import ./helpers/canals { equal_canal, link, promote, set_disabled, wait_for_noon }
import ./helpers/steps {
  amar_applies, apply_for, apply_for_area, approve_now, chet_is_hurt, serve_as,
}
import ./main { play }

fn pages(tab: BrowserTab) -> List<Text> { tab.texts(css(".sheet h2")) }

test "a notice has what's asked, the farm's turns and room to answer, and records nothing"
    with scenarios, test_tabs {
  play(() => {
    chet_is_hurt()
    wait_for_noon(1)
    before = officer().send(Server.cases.one(1))
    tab = signed_in("a").open_tab("/applications/1")
    tab.click("Print all notices")
    expect pages(tab) == ["Notice to Chet"]
    expect tab.texts(css(".sheet h3")) == [
      "amar has applied for this change",
      "This would hurt your farm. It loses 7 h 59 min a week.",
      "Answer for Chet",
    ]
    expect tab.texts(css(".sheet .turn-times")) == [
      "Fri 10:10 pm to Mon 6:00 am 55 h 50 min, 31 h 50 min at night",
      "Sat 6:09 am to Mon 6:00 am 47 h 51 min, 24 h at night",
    ]
    expect tab.texts(css(".sheet p"))[..3] == [
      "Rampur Minor, application 1. This hearing began on Wed 10 Mar 2027, 12:00 pm.",
      "Amar: area from 6 to 9 acres",
      "Their reason: “I bought land.”",
    ]
    expect tab.is_visible(
      "You have seven days from being served with this notice to agree or object."
    )
    expect tab.texts(css(".choices span")) == ["I agree", "I object"]
    expect tab.count(css(".blank")) == 5 and not tab.has_text(css(".sheet"), "already approved")

    tab.click("Print")
    expect officer().send(Server.cases.one(1)) == before
  })
}

test "notices are printed for one hurt farm with no account, or for all" with scenarios, test_tabs {
  play(() => {
    equal_canal(linked: ["Amar"])
    _ = amar_applies()
    tab = officer().open_tab("/applications/1")
    tab.click("Print notice for Chet")
    expect pages(tab) == ["Notice to Chet"]
    tab.type("Which farms", "All farms with no account")
    expect pages(tab) == ["Notice to Bano", "Notice to Chet"]
    tab.type("Which farms", "Bano")
    expect pages(tab) == ["Notice to Bano"]

    set_disabled("Amar", true)
    tab.visit("/applications/1/notices?farm=1")
    expect pages(tab).is_empty() and tab.is_disabled("Print")

    // This hurts only Bano, since the travel moves from before Chet to before her.
    other = apply_for(officer(), farms => { (farms[1].travel, farms[2].travel) = (20, 0) })
    expect officer().send(Server.printing.notices(other)).sheets.map(it => it.label) == ["Bano"]
  })
}

test "a notice is for the latest hearing, and there's none once it's closed"
    with scenarios, test_tabs {
  play(() => {
    chet_is_hurt()
    _ = apply_for_area(signed_in("bano"), 1, 7)
    serve_as("a", [3])
    wait_for_noon(8)
    approve_now(officer(), 1)
    expect officer().send(Server.printing.notices(1)) fails e and e.kind is :invalid

    tab = officer().open_tab("/applications/2/notices")
    expect tab.has_text(css(".sheet"), "This hearing began on Thu 18 Mar 2027, 12:00 pm.")
    expect tab.texts(css(".sheet .turn-times > span"))[0] == "Sat 6:09 am to Mon 6:00 am"
    expect tab.has_text(css(".sheet"), "already approved, and starts on Mon 22 Mar 2027.")
  })
}

test "any officer with no farm can print, and nobody else" with scenarios {
  play(() => {
    chet_is_hurt()
    promote(officer(), "Amar")
    for name in ["bano", "amar"] {
      expect signed_in(name).send(Server.printing.notices(1)) fails e and e.kind is :forbidden
      expect signed_in(name).send(Server.printing.new_turns(1)) fails e and e.kind is :forbidden
    }

    link(officer(), "Amar", none)
    expect signed_in("amar").send(Server.printing.notices(1)).sheets.size == 2
  })
}

test "after an approval, an officer prints a farm's new turn and the Monday that it starts"
    with scenarios, test_tabs {
  play(() => {
    chet_is_hurt()
    wait_for_noon(3)
    serve_as("a", [3])
    expect officer().send(Server.printing.new_turns(1)) fails e and e.kind is :invalid
    wait_for_noon(10, late: 30s)
    approve_now(signed_in("a"), 1)

    button = "New turns for farms with no account"
    expect not signed_in("bano").open_tab("/applications/1").is_visible(button)
    tab = signed_in("a").open_tab("/applications/1")
    tab.click(button)
    expect pages(tab) == ["New turn for Chet"]
    expect tab.texts(css(".sheet h3"))
      == ["From 6 am on Mon 22 Mar 2027, your turn is Sat 6:09 am to Mon 6:00 am."]
    expect not tab.has_text(css(".sheet"), "approved since")
  })
}

test "new turns are printed for a farm that isn't hurt, is added or is removed, and say if they're old"
    with scenarios, test_tabs {
  play(() => {
    equal_canal(linked: ["Amar"])
    _ = apply_for(officer(), farms => {
      farms[2] = Farm { id: -1, name: "Dev", acres: 6, travel: 10 }
    })

    serve_as("admin", [3])
    wait_for_noon(8)
    approve_now(officer(), 1)
    approve_now(
      officer(),
      apply_for(officer(), farms => {
        for edit it in farms { it.acres = 7 }
      }),
    )

    tab = officer().open_tab("/applications/1/new-turns")
    (dev, chet) = ("Dev (coming on Mon 22 Mar 2027)", "Chet (going on Mon 22 Mar 2027)")
    expect pages(tab) == ["New turn for Bano", "New turn for {dev}", "New turn for {chet}"]
    expect tab.texts(css(".sheet h3")) == [
      "From 6 am on Mon 22 Mar 2027, your turn is Wed 2:10 pm to Fri 10:00 pm.",
      "From 6 am on Mon 22 Mar 2027, your turn is Fri 10:10 pm to Mon 6:00 am.",
      "From 6 am on Mon 22 Mar 2027, your farm is off the canal, and has no turn.",
    ]
    tab.type("Which farms", dev)
    expect pages(tab) == ["New turn for {dev}"] and tab.has_text(css(".sheet"), "approved since")
  })
}
