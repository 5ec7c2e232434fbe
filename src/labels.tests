// A farm that's passed on may have the same name as the one that it replaces.
import calls { Seen }
import test_tabs { css }
import server/scenarios { TestClient, wait }
import ../share/farms { Farm }
import ../share/weeks
import ./account { joined, signed_in }
import ./applications { apply_for }
import ./cases
import ./hearings { amar_applies, equal_canal, officer, wait_for_noon }
import ./links
import ./main { play }
import ./paper { record_as, serve_as }
import ./people { id_of, invited }
import ./rulings { seen_docket }

// The week of Mon 12 Apr 2027.
const mid_april = 2_988

fn canal_with_officers() {
  for name in ["a", "b"] { _ = invited(name, :officer) }
  equal_canal(linked: ["Amar", "Bano"])
}

// Removes the last farm, which has no account, and adds a new Chet from this week.
fn pass_on(week: Int) {
  var seller = 0
  number = apply_for(officer(), farms => {
    seller = farms[2].id
    farms[2] = Farm { id: -1, name: "Chet", acres: 6, travel: 10 }
  })

  serve_as("a", [seller], number)
  record_as("a", seller, :agrees, number: number)
  ruler = signed_in("b")
  ruler.send(Server.rulings.approve(seen_docket(ruler, number), "Sold.", weeks.monday_of(week)))
}

fn shown_at(path: Str, selector: Str) -> List<Text> {
  tab = officer().open_tab(path)
  texts = tab.texts(css(selector))
  tab.close()
  texts
}

fn farms_listed() -> List<Text> { shown_at("/farms", "tbody td:first-child") }

const coming = "Chet (coming on Mon 12 Apr 2027)"
const going = "Chet (going on Mon 12 Apr 2027)"

test "an officer can tell the buyer's farm from the seller's, and links him to his own"
    with scenarios, test_tabs {
  play(() => {
    canal_with_officers()
    pass_on(mid_april)
    expect farms_listed() == ["Amar", "Bano", coming, going]
    expect shown_at("/applications/1/new-turns", ".sheet h2")
      == ["New turn for {coming}", "New turn for {going}"]
    expect shown_at("/applications/1/new-turns", "option")[1..] == [coming, going]

    buyer = joined("buyer")
    office = officer().open_tab("/farms")
    office.click("Link {coming}")
    expect office.is_visible("Who answers for {coming}?")
    office.type("Account", "buy")
    office.click("buyer (buyer@example.com)")
    office.click("Save")
    expect buyer.open_tab("/").texts(css(".my-turn .lead")) == ["Fri 16 Apr, 10:10 pm"]
  })
}

test "a notice says if it's for a farm that's still to come" with scenarios, test_tabs {
  play(() => {
    canal_with_officers()
    pass_on(mid_april)
    _ = amar_applies()
    expect shown_at("/applications/2/notices", ".sheet h2") == ["Notice to {coming}"]
  })
}

test "the seller's farm is shown as gone from 6 am that Monday" with scenarios, test_tabs {
  play(() => {
    canal_with_officers()
    pass_on(mid_april)
    sellers = officer().send(Server.links.list())[3]
    officer().send(Server.links.set(Seen.of(sellers), id_of(officer(), "amar")))
    wait_for_noon(33, late: -361m)
    expect farms_listed()[2..] == [coming, going]

    wait_for_noon(33, late: -360m)
    gone = "Chet (gone since Mon 12 Apr 2027)"
    expect farms_listed()[2..] == ["Chet", gone]
    expect shown_at("/applications/1/new-turns", ".sheet h2")
      == ["New turn for Chet", "New turn for {gone}"]
  })
}
