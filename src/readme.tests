// Follows the example in README.md, in one tab. If this has to change, so does that.
import test_tabs { BrowserTab, css, open_tab }
import server/scenarios
import ./helpers/accounts { join_by_form, sign_in_by_form }
import ./helpers/screens { answer_column, enter_farm, table_rows }
import ./main { play }

fn sign_out(tab: BrowserTab) {
  tab.visit("/account")
  tab.click("Sign out")
}

fn switch_to(tab: BrowserTab, name: Str) {
  sign_out(tab)
  sign_in_by_form(tab, name, "a-password")
}

test "README.md's example goes from a new server to an approval, with no wait"
    with scenarios, test_tabs {
  set_time_limit(2m)
  play(() => {
    (tab, names) = (open_tab("/"), ["Amar", "Bano", "Chet"])
    for name in names {
      join_by_form(tab, name)
      expect tab.is_visible("Welcome, {name}")
      sign_out(tab)
    }

    sign_in_by_form(tab, "admin", "a-password")
    tab.click("List the farms")
    for i, name in names { enter_farm(tab, i + 1, name, "6", "10") }
    tab.click("Save and see the turns")
    tab.click("Publish these turns")
    tab.click("Publish")
    expect table_rows(tab) == [
      "Amar | 6 | 10 min | Mon 6:10 am | Wed 2:00 pm | 55 h 50 min | 24 h",
      "Bano | 6 | 10 min | Wed 2:10 pm | Fri 10:00 pm | 55 h 50 min | 28 h",
      "Chet | 6 | 10 min | Fri 10:10 pm | Mon 6:00 am | 55 h 50 min | 31 h 50 min",
    ]

    tab.click("Farms")
    for name in names {
      tab.click("Link {name}")
      tab.type("Account", name)
      tab.click("{name} ({name.lower_ascii()}@example.com)")
      tab.click("Save")
    }

    switch_to(tab, "amar")
    tab.click("Applications")
    tab.click("Apply for a change")
    tab.type("Acres of Amar", "9")
    expect tab.texts(css("td:nth-child(3) .turn-times > span"))
      == ["Mon 6:10 am to Thu 5:57 am", "Thu 6:07 am to Sat 5:59 am", "Sat 6:09 am to Mon 6:00 am"]
    expect tab.texts(css("td:nth-child(4)")) == ["+15 h 57 min", "−7 h 58 min", "−7 h 59 min"]
    expect tab.texts(css("td:nth-child(5)")) == ["+11 h 57 min", "−4 h 1 min", "−7 h 50 min"]
    expect answer_column(tab) == ["You'd agree", "Would be asked", "Would be asked"]
    tab.type("Why is it needed?", "I bought three acres.")
    tab.click("Apply")
    expect tab.is_visible("3 farms asked: 1 agreed, 0 objected, 2 not answered")

    switch_to(tab, "bano")
    tab.click("See it and answer")
    expect tab.is_visible("It loses 7 h 58 min a week.")
    tab.click("I agree")

    switch_to(tab, "chet")
    tab.click("See it and answer")
    tab.type("What should the officer know?", "My wheat needs it.")
    tab.click("I object")
    expect tab.is_visible("3 farms asked: 2 agreed, 1 objected, 0 not answered")

    switch_to(tab, "admin")
    tab.click("See it and rule")
    tab.type("Your reasons, for all the farmers to read", "The deed is in order.")
    tab.click("Approve")
    expect tab.has_text(css("dialog"), "This overrules 1 objection.")
    tab.click("Yes, approve")
    expect tab.is_visible("Approved")

    tab.click("Turns")
    tab.click("See that week")
    expect table_rows(tab) == [
      "Amar | 9 | 10 min | Mon 6:10 am | Thu 5:57 am | 71 h 47 min | 35 h 57 min",
      "Bano | 6 | 10 min | Thu 6:07 am | Sat 5:59 am | 47 h 52 min | 23 h 59 min",
      "Chet | 6 | 10 min | Sat 6:09 am | Mon 6:00 am | 47 h 51 min | 24 h",
    ]
  })
}
