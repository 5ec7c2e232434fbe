import test_tabs { BrowserTab, css }
import server/scenarios
import ./account { signed_in }
import ./applications { apply_for, apply_for_area }
import ./cases
import ./hearings { amar_applies, equal_canal, officer, set_disabled, wait_for_noon }
import ./links { link, link_named }
import ./main { play }
import ./paper { chet_is_hurt, serve_as }
import ./people
import ./rulings { approve_now }

fn pages(tab: BrowserTab) -> List<Text> { tab.texts(css(".sheet h2")) }

test "a notice has what's asked, the farm's turns and room to answer, and records nothing"
    with scenarios, test_tabs {
  play(() => {
    chet_is_hurt()
    wait_for_noon(1)
    before = officer().send(Server.cases.one(1))
    tab = signed_in("a").open_tab("/applications/1")
    tab.click("Print all notices")
    expect pages(tab) == ["Notice to Chet"]
    expect tab.texts(css(".sheet h3")) == [
      "amar has applied for this change",
      "This would hurt your farm. It loses 7 h 59 min a week.",
      "Answer for Chet",
    ]
    expect tab.texts(css(".sheet .turn-times")) == [
      "Fri 10:10 pm to Mon 6:00 am 55 h 50 min, 31 h 50 min at night",
      "Sat 6:09 am to Mon 6:00 am 47 h 51 min, 24 h at night",
    ]
    expect tab.texts(css(".sheet p"))[..3] == [
      "Rampur Minor, application 1. This hearing began on Wed 10 Mar 2027, 12:00 pm.",
      "Amar: area from 6 to 9 acres",
      "Their reason: “I bought land.”",
    ]
    expect tab.is_visible(
      "You have seven days from being served with this notice to agree or object."
    )
    expect tab.texts(css(".choices span")) == ["I agree", "I object"]
    expect tab.count(css(".blank")) == 5 and not tab.has_text(css(".sheet"), "already approved")

    tab.click("Print")
    expect officer().send(Server.cases.one(1)) == before
  })
}

test "notices are printed for one hurt farm with no account, or for all" with scenarios, test_tabs {
  play(() => {
    equal_canal(linked: ["Amar"])
    _ = amar_applies()
    tab = officer().open_tab("/applications/1")
    tab.click("Print notice for Chet")
    expect pages(tab) == ["Notice to Chet"]
    tab.type("Which farms", "All farms with no account")
    expect pages(tab) == ["Notice to Bano", "Notice to Chet"]
    tab.type("Which farms", "Bano")
    expect pages(tab) == ["Notice to Bano"]

    set_disabled("Amar", true)
    tab.visit("/applications/1/notices?farm=1")
    expect pages(tab).is_empty() and tab.is_disabled("Print")

    // This hurts only Bano, since the travel moves from before Chet to before her.
    other = apply_for(officer(), farms => { (farms[1].travel, farms[2].travel) = (20, 0) })
    expect officer().send(Server.printing.notices(other)).effects.map(it => it.farm.name)
      == ["Bano"]
  })
}

test "a notice is for the latest hearing, and there's none once it's closed"
    with scenarios, test_tabs {
  play(() => {
    chet_is_hurt()
    _ = apply_for_area(signed_in("bano"), 1, 7)
    serve_as("a", [3])
    wait_for_noon(8)
    approve_now(officer(), 1)
    expect officer().send(Server.printing.notices(1)) fails e and e.kind is :invalid

    tab = officer().open_tab("/applications/2/notices")
    expect tab.has_text(css(".sheet"), "This hearing began on Thu 18 Mar 2027, 12:00 pm.")
    expect tab.texts(css(".sheet .turn-times > span"))[0] == "Sat 6:09 am to Mon 6:00 am"
    expect tab.has_text(css(".sheet"), "already approved, and starts on Mon 22 Mar 2027.")
  })
}

test "any officer with no farm can print, and nobody else" with scenarios {
  play(() => {
    chet_is_hurt()
    officer().send(Server.people.set_role(link_named(officer(), "Amar").user_id else "", :officer))
    for name in ["bano", "amar"] {
      expect signed_in(name).send(Server.printing.notices(1)) fails e and e.kind is :forbidden
    }

    link(officer(), "Amar", none)
    expect signed_in("amar").send(Server.printing.notices(1)).effects.size == 2
  })
}
