// A farm that's passed on may have the same name as the one that it replaces.
import calls { Seen }
import test_tabs { css }
import server/scenarios { TestClient, wait }
import ../share/farms { Farm }
import ../share/weeks
import ../share/words
import ./helpers/accounts { id_of, joined, officer, signed_in }
import ./helpers/canals { canal_with_officers, wait_for_noon }
import ./helpers/screens { texts_at }
import ./helpers/steps { amar_applies, apply_for, record_as, seen_docket, serve_as }
import ./links
import ./main { play }
import ./rulings
import ./schedule

// The week of Mon 12 Apr 2027.
const mid_april = 2_988

// Removes the last farm, which has no account, and adds a new Chet from this week.
fn pass_on(week: Int) {
  var seller = 0
  number = apply_for(officer(), farms => {
    seller = farms[2].id
    farms[2] = Farm { id: -1, name: "Chet", acres: 6, travel: 10 }
  })

  serve_as("a", [seller], number)
  record_as("a", seller, :agrees, number: number)
  ruler = signed_in("b")
  ruler.send(Server.rulings.approve(seen_docket(ruler, number), "Sold.", weeks.monday_of(week)))
}

fn farms_listed() -> List<Text> { texts_at(officer(), "/farms", "tbody td:first-child") }

const coming = "Chet (coming on Mon 12 Apr 2027)"
const going = "Chet (going on Mon 12 Apr 2027)"

test "an officer can tell the buyer's farm from the seller's, and links him to his own"
    with scenarios, test_tabs {
  play(() => {
    canal_with_officers()
    pass_on(mid_april)
    expect farms_listed() == ["Amar", "Bano", coming, going]
    expect texts_at(officer(), "/applications/1/new-turns", ".sheet h2")
      == ["New turn for {coming}", "New turn for {going}"]
    expect texts_at(officer(), "/applications/1/new-turns", "option")[1..] == [coming, going]

    buyer = joined("buyer")
    office = officer().open_tab("/farms")
    office.click("Link {coming}")
    expect office.is_visible("Who answers for {coming}?")
    office.type("Account", "buy")
    office.click("buyer (buyer@example.com)")
    office.click("Save")
    expect buyer.open_tab("/").texts(css(".my-turn .lead")) == ["Fri 16 Apr, 10:10 pm"]
  })
}

test "a notice says if it's for a farm that's still to come" with scenarios, test_tabs {
  play(() => {
    canal_with_officers()
    pass_on(mid_april)
    _ = amar_applies()
    expect texts_at(officer(), "/applications/2/notices", ".sheet h2") == ["Notice to {coming}"]
  })
}

test "the seller's farm is shown as gone from 6 am that Monday" with scenarios, test_tabs {
  play(() => {
    canal_with_officers()
    pass_on(mid_april)
    sellers = officer().send(Server.links.list())[3]
    officer().send(Server.links.set(Seen.of(sellers), id_of(officer(), "amar")))
    wait_for_noon(33, late: -361m)
    expect farms_listed()[2..] == [coming, going]

    wait_for_noon(33, late: -360m)
    gone = "Chet (gone since Mon 12 Apr 2027)"
    expect farms_listed()[2..] == ["Chet", gone]
    officer().send(Server.links.set(Seen.of(officer().send(Server.links.list())[3]), none))
    expect texts_at(officer(), "/applications/1/new-turns", ".sheet h2")
      == ["New turn for Chet", "New turn for {gone}"]
  })
}

test "a farm that's passed on again says when it comes and goes, or that it never will"
    with scenarios, test_tabs {
  play(() => {
    canal_with_officers()
    for week in [mid_april, mid_april + 1, mid_april + 1] { pass_on(week) }
    expect texts_at(officer(), "/applications/2/new-turns", ".sheet h2") == [
      "New turn for Chet (added for Mon 19 Apr 2027 by application 2, but removed again)",
      "New turn for Chet (coming on Mon 12 Apr 2027, and going on Mon 19 Apr 2027)",
    ]
  })
}

fn has_turn(farm_id: Int, week: Int) -> Bool {
  shown = officer().send(Server.schedule.week(weeks.monday_of(week))) else panic("it's published")
  shown.farms.any(it => it.id == farm_id)
}

type Weeks = Int where 0 <= it <= 1
type Day = Int where 30 <= it <= 55

test "however often a farm is passed on, no two look alike, and each has its own Mondays" (
  gaps: [Weeks; 3],
  day: Day,
  are_linked: Bool,
) with scenarios, test_tabs {
  set_time_limit(2m)
  play(() => {
    canal_with_officers()
    starts = List.filled_by(4, i => mid_april + gaps[..i].sum())
    for week in starts { pass_on(week) }

    // A farm that has gone is listed only if it's linked, and has a sheet only if it isn't.
    if are_linked {
      for link in officer().send(Server.links.list())[2..] {
        officer().send(Server.links.set(Seen.of(link), id_of(officer(), "amar")))
      }
    }

    wait_for_noon(day)
    for number in 1..=4 {
      headings = texts_at(officer(), "/applications/{number}/new-turns", ".sheet h2")
      expect Set.of(headings).size == headings.size
    }

    this_week = officer().send(Server.schedule.today())?.week else panic("it's published")
    rows = farms_listed()
    expect Set.of(rows).size == rows.size
    for i, link in officer().send(Server.links.list()) {
      for week in Set.of(starts) {
        (had, has) = (has_turn(link.farm_id, week - 1), has_turn(link.farm_id, week))
        (monday, is_ahead) = (words.week_start(week), week > this_week)
        expect rows[i].contains("coming on {monday}") == (is_ahead and has and not had)
        expect rows[i].contains("going on {monday}") == (is_ahead and had and not has)
        expect rows[i].contains("gone since {monday}") == (not is_ahead and had and not has)
      }
    }
  })
}
