import test_tabs { BrowserTab }
import server/scenarios
import ./account { joined, signed_in }
import ./main { play }

fn enter_farm(tab: BrowserTab, number: Int, name: Str, acres: Str, travel: Str) {
  tab.click("Add a farm")
  tab.type("Name of farm {number}", name)
  tab.type("Acres of farm {number}", acres)
  tab.type("Travel minutes to farm {number}", travel)
}

test "the officer lists, reorders and removes farms" with scenarios, test_tabs {
  play(() => {
    officer = signed_in("admin")
    tab = officer.open_tab("/")
    tab.click("List the farms")
    enter_farm(tab, 1, "Bano", "6", "0")
    enter_farm(tab, 2, "Amar", "10.25", "20")
    enter_farm(tab, 3, "Chet", "0", "60")
    tab.click("Save")
    expect tab.is_visible("Enter from 0.01 to 10,000 acres.")

    tab.click("Remove farm 3")
    tab.press_in("Move farm 2", "space")
    tab.press("arrowup")
    tab.press("space")
    tab.click("Save")
    farms = officer.send(Server.setup.draft()).farms
    expect farms.map(farm => "{farm.name} {farm.acres} {farm.travel}")
      == ["Amar 10.25 20", "Bano 6.00 0"]
  })
}

test "a farmer can't read or change the officer's list" with scenarios {
  play(() => {
    (saved, farmer) = (signed_in("admin").send(Server.setup.draft()), joined("amar"))
    expect farmer.send(Server.setup.draft()) fails e and e.kind is :forbidden
    expect farmer.send(Server.setup.save(Edit.of(saved, saved))) fails e and e.kind is :forbidden
  })
}
