import test_tabs { css }
import server/scenarios { TestClient, kill, start, wait }
import ../share/helpers { listed }
import ./helpers/accounts { joined, signed_in }
import ./helpers/canals { Village, equal_canal, promote, published, three_farms, village }
import ./helpers/screens { bars_on, enter_farm, table_rows }
import ./helpers/steps { apply_for, apply_for_area }
import ./main { play }
import ./roles { Role }

test "an application has to change something, and leave a week that works" with scenarios {
  play(() => {
    chet = village().chet
    expect apply_for(chet, _ => {}) fails e and e.message == "You haven't changed anything yet."
    expect apply_for(chet, wanted => wanted.clear()) fails e
      and e.message == "List at least one farm."
    expect apply_for(chet, wanted => { wanted[0].name = "Chet's" }) fails e
      and e.message == "Amar can't be renamed."
    expect apply_for(chet, wanted => { wanted[0].travel = 10_020 }) fails e
      and e.message == "Travel time would take up the whole week."
  })
}

test "a farmer has one open application, which only they can withdraw" with scenarios {
  play(() => {
    Village { officer, amar, chet, .. } = village()
    number = apply_for_area(chet, 2, 9)
    expect apply_for_area(chet, 2, 8) fails e
      and e.message.starts_with("Your application 1 is still")
    for other in [amar, officer] {
      expect other.send(Server.applications.withdraw(number)) fails e and e.kind is :forbidden
    }

    chet.send(Server.applications.withdraw(number))
    expect chet.send(Server.applications.withdraw(number)) fails e
      and e.message == "This application has already been withdrawn."
    expect apply_for_area(chet, 2, 8) == 2
  })
}

test "a farmer can apply three times in a day, whatever their role" with scenarios {
  play(() => {
    Village { officer, bano, chet, .. } = village()
    role = each(Role.farmer, :officer)
    promote(officer, "Chet", role)
    for _ in 0..3 {
      chet.send(Server.applications.withdraw(apply_for_area(chet, 2, 9)))
    }

    expect apply_for_area(chet, 2, 9) fails e and e.message.contains("three times in a day")
    expect apply_for_area(bano, 1, 7) == 4
    wait(24h)
    expect apply_for_area(chet, 2, 9) == 5
  })
}

test "someone with no farm can't apply" with scenarios {
  play(() => {
    (_, stranger) = (published(), joined("stranger"))
    applying = Server.applications.apply(Seen.of(1), three_farms[1..], "Why not?")
    expect stranger.send(applying) fails e and e.kind is :forbidden
  })
}

test "an application is made once, even if it's sent again after a restart" with scenarios {
  play(() => {
    same_call = published().with_header("idempotency-key", "k1")
    applying = Server.applications.apply(Seen.of(1), three_farms[1..], "Amar has sold up.")
    expect same_call.send(applying) == 1
    kill()
    start([])
    expect same_call.send(applying) == 1
  })
}

// ## Through the page

test "a farmer sees everyone's old and new turns before applying" with scenarios, test_tabs {
  play(() => {
    tab = village().chet.open_tab("/applications/new")
    tab.type("Acres of Chet", "9")
    expect tab.texts(css(".changes li")) == ["Chet: area from 4 to 9 acres"]
    expect tab.has_text(css("aside"), "2 other farms would lose time or gain night hours")

    // The 10,000 minutes are now shared among 25 acres.
    expect table_rows(tab) == [
      "Amar | Mon 6:20 am to Thu 5:40 pm 83 h 20 min, 36 h at night"
        + " | Mon 6:20 am to Thu 1:00 am 66 h 40 min, 31 h at night"
        + " | −16 h 40 min | −5 h | Would be asked",
      "Bano | Thu 5:40 pm to Sat 7:40 pm 50 h, 25 h 40 min at night"
        + " | Thu 1:00 am to Fri 5:00 pm 40 h, 17 h at night"
        + " | −10 h | −8 h 40 min | Would be asked",
      "Chet Yours | Sat 8:40 pm to Mon 6:00 am 33 h 20 min, 21 h 20 min at night"
        + " | Fri 6:00 pm to Mon 6:00 am 60 h, 36 h at night"
        + " | +26 h 40 min | +14 h 40 min | You'd agree",
    ]

    expect tab.texts(css("td .danger")) == ["−16 h 40 min", "−10 h", "+14 h 40 min"]
    expect tab.texts(css("aside .turn-times > span"))
      == ["Sat 8:40 pm to Mon 6:00 am", "Fri 6:00 pm to Mon 6:00 am"]

    // Friday's old lane is drawn above its new one.
    expect tab.texts(css(bars_on(5))) == ["Bano", "Bano", "Chet"]

    tab.type("Why is it needed?", "I bought five acres.")
    tab.click("Apply")
    expect tab.address() == "/applications/1"
  })
}

test "the form explains a list that can't be used, and can start over" with scenarios, test_tabs {
  play(() => {
    tab = village().chet.open_tab("/applications/new")
    tab.type("Travel minutes to Chet", "10070")
    expect tab.is_visible("Travel time would take up the whole week.")
    tab.type("Travel minutes to Chet", "1.5")
    expect tab.is_visible("Each farm needs a name, its acres and whole minutes of travel.")

    tab.click("Remove Amar")
    tab.click("Start over")
    expect tab.value("Travel minutes to Chet") == "60" and tab.value("Acres of Amar") == "10.00"
    expect tab.is_visible("Change a figure, and you'll see its effect here.")
  })
}

test "an application that's half entered is still there after a reload" with scenarios, test_tabs {
  play(() => {
    tab = village().chet.open_tab("/applications/new")
    tab.type("Acres of Chet", "9")
    tab.click("Remove Amar")
    tab.type("Why is it needed?", "I bought Amar's land.")
    wait(5s)
    tab.reload()
    expect tab.texts(css(".changes li"))
      == ["Bano: travel from 0 to 20 min", "Chet: area from 4 to 9 acres", "Remove Amar"]
    expect tab.value("Why is it needed?") == "I bought Amar's land."

    // It isn't kept once it has been sent.
    tab.click("Apply")
    expect tab.address() == "/applications/1" and tab.is_visible("“I bought Amar's land.”")
    tab.visit("/applications/new")
    expect tab.count(css(".changes li")) == 0 and tab.value("Why is it needed?") == ""
  })
}

test "removing a farm adds its travel minutes to the next, and the applicant can alter that"
    with scenarios, test_tabs {
  play(() => {
    equal_canal()
    tab = signed_in("amar").open_tab("/applications/new")
    tab.click("Remove Chet")
    expect tab.texts(css(".changes li")) == ["Remove Chet"]
    tab.click("Start over")

    tab.click("Remove Bano")
    expect tab.value("Travel minutes to Chet") == "20"
    expect tab.texts(css(".changes li")) == ["Chet: travel from 10 to 20 min", "Remove Bano"]

    // Each has 5,025 minutes.
    expect tab.texts(css("tbody td:nth-child(3)")) == [
      "Mon 6:10 am to Thu 5:55 pm 83 h 45 min, 36 h at night",
      "Thu 6:15 pm to Mon 6:00 am 83 h 45 min, 47 h 45 min at night",
      "No turn",
    ]

    tab.type("Travel minutes to Chet", "15")
    expect tab.count(css(".to-check")) == 0
    tab.type("Why is it needed?", "Bano has left.")
    tab.click("Apply")
    expect tab.address() == "/applications/1"
    expect tab.texts(css(".changes li")) == ["Chet: travel from 10 to 15 min", "Remove Bano"]
  })
}

test "after a move, the form asks for the travel minutes that may be wrong to be checked"
    with scenarios, test_tabs {
  play(() => {
    equal_canal()
    tab = signed_in("amar").open_tab("/applications/new")
    tab.press_in("Move Chet", "space")
    tab.press("arrowup")
    tab.press("space")
    expect tab.texts(css(".changes li")) == ["New order: Chet, then Bano"]
    expect tab.texts(css(".to-check li")) == ["Chet now follows Amar", "Bano now follows Chet"]
    expect tab.has_text(css(".to-check"), "Check the travel minutes")
    tab.type("Why is it needed?", "The channel has been dug afresh.")
    tab.click("Apply")
    expect tab.address() == "/applications/1"
  })
}

test "a removal doesn't hide travel minutes that are blank or too many" with scenarios, test_tabs {
  play(() => {
    equal_canal()
    tab = signed_in("amar").open_tab("/applications/new")
    tab.type("Travel minutes to Bano", "")
    tab.click("Remove Bano")
    expect tab.texts(css(".to-check li")) == ["Chet now follows Amar"]

    tab.type("Travel minutes to Amar", "10075")
    tab.click("Remove Amar")
    expect tab.value("Travel minutes to Chet") == "10085"
    expect tab.is_visible("Each farm needs a name, its acres and whole minutes of travel.")
  })
}

test "a removal from the officer's first list changes no other figure" with scenarios, test_tabs {
  play(() => {
    tab = signed_in("admin").open_tab("/setup")
    enter_farm(tab, 1, "Amar", "6", "10")
    enter_farm(tab, 2, "Bano", "6", "15")
    tab.click("Remove farm 1")
    expect tab.value("Travel minutes to farm 1") == "15"
  })
}

type Place = Int where 0 <= it < 5
type Minutes = Int where 0 <= it <= 90

test "whichever farms are removed, water takes as long to get from the outlet to each that's left" (
  travels: [Minutes; 5],
  removals: [Place; 4],
) with scenarios, test_tabs {
  play(() => {
    canal = listed(travels.map(minutes => (1, minutes)))
    tab = published(canal).open_tab("/applications/new")
    var left = copy canal
    for place in removals {
      tab.click("Remove {left.remove(place % left.size).name}")
      var from_outlet = 0
      for farm in left {
        from_outlet += tab.value("Travel minutes to {farm.name}").to_int()
          else panic("it's a number")
        expect from_outlet == canal[..farm.id].sum(it => it.travel)
      }
    }
  })
}
