import test_tabs { BrowserTab, css }
import server/scenarios { TestClient, wait }
import ./helpers/accounts { joined, signed_in }
import ./helpers/canals { save_list, three_farms }
import ./helpers/screens { enter_farm }
import ./main { play }

test "the officer lists, reorders and removes farms" with scenarios, test_tabs {
  play(() => {
    officer = signed_in("admin")
    tab = officer.open_tab("/")
    tab.click("List the farms")
    enter_farm(tab, 1, "Bano", "6", "0")
    enter_farm(tab, 2, "Amar", "10.25", "20")
    enter_farm(tab, 3, "Chet", "0", "60")
    tab.click("Save and see the turns")
    expect tab.is_visible("Enter from 0.01 to 10,000 acres.")

    tab.click("Remove farm 3")
    tab.press_in("Move farm 2", "space")
    tab.press("arrowup")
    tab.press("space")
    tab.click("Save and see the turns")
    farms = officer.send(Server.setup.draft()).farms
    expect farms.map(farm => "{farm.name} {farm.acres} {farm.travel}")
      == ["Amar 10.25 20", "Bano 6.00 0"]
  })
}

test "a half-entered list is still there after a reload" with scenarios, test_tabs {
  play(() => {
    tab = signed_in("admin").open_tab("/setup")
    enter_farm(tab, 1, "Bano", "6", "0")
    wait(5s)
    tab.reload()
    expect tab.value("Name of farm 1") == "Bano"
  })
}

test "a farmer can't read or change the officer's list" with scenarios {
  play(() => {
    (saved, farmer) = (signed_in("admin").send(Server.setup.draft()), joined("amar"))
    expect farmer.send(Server.setup.draft()) fails e and e.kind is :forbidden
    expect farmer.send(Server.setup.save(Edit.of(saved, saved))) fails e and e.kind is :forbidden
  })
}

test "the officer checks the turns and publishes them, once" with scenarios, test_tabs {
  play(() => {
    officer = signed_in("admin")
    tab = officer.open_tab("/setup/review")
    expect tab.is_visible("List at least one farm.") and tab.is_disabled("Publish these turns")

    saved = save_list(officer, three_farms)
    tab.reload()
    expect tab.count(css("tbody tr")) == 3
    tab.click("Publish these turns")
    tab.click("Publish")
    expect tab.is_visible("Week of Mon 1 Mar 2027")

    expect officer.send(Server.setup.save(Edit.of(saved, saved))) fails e
      and e.message.contains("only by application")
    expect officer.send(Server.setup.publish(Seen.of(saved))) fails e
      and e.message.contains("only by application")
  })
}

test "a list isn't published if it's unusable, or has changed since it was checked" with scenarios {
  play(() => {
    officer = signed_in("admin")
    checked = save_list(officer, three_farms)
    twice = save_list(officer, three_farms + three_farms)
    expect officer.send(Server.setup.publish(Seen.of(checked))) fails e
      and e.message.contains("changed since")
    expect officer.send(Server.setup.publish(Seen.of(twice))) fails e
      and e.message == "A farm is listed twice."
  })
}
