import test_tabs { css }
import server/scenarios { TestClient, wait }
import ./applications
import ./helpers/accounts { joined }
import ./helpers/canals { Village, published, village }
import ./helpers/screens { table_rows }
import ./helpers/steps { answer, apply_for, apply_for_area, apply_to_add, approve_now, long_named }
import ./main { play }
import ./schedule

fn to_do(person: TestClient) -> List<Int> {
  person.send(Server.register.open()).filter(it => it.needs_me).map(it => it.number)
}

test "an application needs those who haven't answered, and then the officer" with scenarios {
  play(() => {
    Village { officer, amar, bano, chet } = village()
    number = apply_for_area(chet, 2, 9)
    answer(amar, number, 1, :agrees)
    everyone = [officer, amar, bano, chet]
    expect everyone.map(it => to_do(it).size) == [0, 0, 1, 0]
    wait(168h)
    expect everyone.map(it => to_do(it).size) == [1, 0, 0, 0]
  })
}

test "someone with no farm is shown no applications" with scenarios {
  play(() => {
    _ = apply_for_area(village().chet, 2, 9)
    stranger = joined("stranger")
    expect stranger.send(Server.register.open()).is_empty()
    expect stranger.send(Server.register.closed()) fails e and e.kind is :forbidden
    expect stranger.send(Server.schedule.today()) is none
  })
}

test "a farmer can't swell everyone's list by making and withdrawing huge applications"
    with scenarios {
  play(() => {
    Village { amar, chet, .. } = village()
    for _ in 0..3 {
      chet.send(Server.applications.withdraw(apply_to_add(chet, 197)))
    }

    expect amar.post_call(Server.register.closed()).body.size < 2_000
  })
}

type Sweep = add | remove | reorder | survey
type Extent = Int where 2 <= it <= 30

test "a row of either list is small, however much its application changes" (extent: Extent)
    with scenarios {
  play(() => {
    officer = published(long_named(31))
    sweep = each(Sweep.add, :remove, :reorder, :survey)
    number = apply_for(officer, farms => match sweep {
      :add => farms.extend(long_named(31 + extent)[31..])
      :remove => farms.remove_range(0, extent)
      :reorder => farms[..extent].reverse()
      :survey => for edit farm in farms[..extent] { (farm.acres, farm.travel) = (2, 1) }
    })

    // An open one also has a mark for each farm that's asked.
    asked = officer.send(Server.register.open())[0].asked.size
    expect officer.post_call(Server.register.open()).body.size < 600 + 70 * asked
    officer.send(Server.applications.withdraw(number))
    expect officer.post_call(Server.register.closed()).body.size < 600
  })
}

test "the first screen says what needs an answer, and when new turns start"
    with scenarios, test_tabs {
  play(() => {
    Village { officer, amar, bano, chet } = village()
    number = apply_for_area(chet, 2, 9)
    wait(25h + 30m)
    tab = amar.open_tab("/")
    expect tab.texts(css(".to-do")) == ["1"]
    expect tab.texts(css(".reminder span")) == [
      "chet has applied for a change that would hurt your turn. You have 5 days 22 h to answer.",
    ]
    tab.click("See it and answer")
    tab.click("I agree")
    answer(bano, number, 2, :agrees)
    approve_now(officer, number)

    tab.visit("/")
    expect tab.count(css(".to-do")) == 0
    expect tab.texts(css(".reminder span")) == ["New turns start at 6 am on Mon 8 Mar 2027."]
  })
}

test "the list has the open applications, and then the closed ones" with scenarios, test_tabs {
  play(() => {
    Village { amar, bano, chet, .. } = village()
    expect amar.open_tab("/applications").is_visible("No application is open.")
    bano.send(Server.applications.withdraw(apply_for_area(bano, 1, 7)))
    second = apply_for(chet, farms => { (farms[2].acres, farms[2].travel) = (9, 50) })
    answer(amar, second, 1, :objects, "No.")

    tab = amar.open_tab("/applications")
    expect tab.texts(css(".open-cases h2")) == ["Chet: area from 4 to 9 acres, and 1 more"]
    expect tab.is_visible("3 farms asked: 1 agreed, 1 objected, 1 not answered")
    expect tab.texts(css(".open-cases .badge")) == ["Answers due in 6 days 23 h"]
    expect [".notches i", ".notches .agrees", ".notches .objects"].map(it => tab.count(css(it)))
      == [3, 1, 1]
    expect table_rows(tab)
      == ["1. Bano: area from 6 to 7 acres | bano | Withdrawn | Mon 1 Mar 2027"]
  })
}
