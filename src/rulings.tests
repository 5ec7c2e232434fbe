import time
import server/scenarios { TestClient, kill, start, wait }
import ./answers { answer }
import ./applications { Village, apply_for, apply_for_area, village }
import ./links { link_named }
import ./main { play }
import ./cases
import ./schedule
import ./people

pub fn seen_docket(officer: TestClient, number: Int) -> Seen<Docket> {
  Seen.of(officer.send(Server.cases.one(number)).docket else panic("they can't rule on it"))
}

pub fn approve_now(officer: TestClient, number: Int) {
  officer.send(Server.rulings.approve(seen_docket(officer, number), "The deed is in order."))
}

// The acres of each farm in the week that's under way.
pub fn acres_now(viewer: TestClient) -> List<Text> {
  week = viewer.send(Server.schedule.week(none)) else panic("they can't see it")
  week.farms.map(farm => words.acres(farm.acres.units))
}

test "an approval waits for every answer, and starts with the next week" with scenarios {
  play(() => {
    Village { officer, amar, bano, chet } = village()
    number = apply_for_area(chet, 2, 9)
    expect approve_now(officer, number) fails e and e.message.starts_with("2 farms have yet to")
    answer(amar, number, 1, :objects, "My wheat needs it.")
    expect approve_now(officer, number) fails e and e.message.starts_with("One farm has yet to")
    answer(bano, number, 2, :agrees)
    approve_now(officer, number)
    kill()
    start([])

    // It was 2:30 pm on Monday, so this is a minute before the week ends.
    wait(6 * 24h + 15h + 29m)
    expect acres_now(amar) == ["10", "6", "4"]
    wait(1m)
    expect acres_now(amar) == ["10", "6", "9"]
    last_week = amar.send(Server.schedule.week(time.Date.of(2027, 3, 1)))
    expect last_week.map(it => it.farms[2].acres) == 4
  })
}

test "silence holds up an approval for seven days, and no longer" with scenarios {
  play(() => {
    Village { officer, chet, .. } = village()
    number = apply_for_area(chet, 2, 9)
    wait(168h - 1m)
    expect approve_now(officer, number) fails e and e.message.contains("yet to answer")
    wait(1m)
    approve_now(officer, number)
    expect officer.send(Server.cases.one(number)).first_week.map(words.week_start)
      == "Mon 15 Mar 2027"
  })
}

test "a ruling is stopped by an answer or a starting week that the officer hasn't seen"
    with scenarios {
  play(() => {
    Village { officer, amar, bano, chet } = village()
    number = apply_for_area(chet, 2, 9)
    answer(amar, number, 1, :agrees)
    answer(bano, number, 2, :agrees)
    unanimous = Server.rulings.approve(seen_docket(officer, number), "All agree.")
    answer(bano, number, 2, :objects, "I've thought again.")
    expect officer.send(unanimous) fails e and e.message.contains("changed since")

    for_next_week = Server.rulings.approve(seen_docket(officer, number), "Overruled.")
    wait(6 * 24h)
    expect officer.send(for_next_week) fails e and e.message.contains("changed since")
  })
}

test "a refusal needn't wait, changes no turn, and is final" with scenarios {
  play(() => {
    Village { officer, amar, chet, .. } = village()
    number = apply_for_area(chet, 2, 9)
    seen = seen_docket(officer, number)
    officer.send(Server.rulings.refuse(seen, "There's no deed."))
    expect answer(amar, number, 1, :agrees) fails e and e.message.contains("already been refused")
    wait(2 * 168h)
    expect officer.send(Server.rulings.approve(seen, "On second thoughts.")) fails e
      and e.message.contains("already been refused")
    expect acres_now(amar) == ["10", "6", "4"]
  })
}

test "a farmer can't rule, even after being made an officer" with scenarios {
  play(() => {
    Village { officer, chet, .. } = village()
    number = apply_for_area(chet, 2, 9)
    seen = seen_docket(officer, number)
    expect chet.send(Server.rulings.refuse(seen, "No.")) fails e and e.kind is :forbidden

    officer.send(Server.people.set_role(link_named(officer, "Chet").user_id else "", :officer))
    expect chet.send(Server.cases.one(number)).docket is none
    expect chet.send(Server.rulings.approve(seen, "Yes.")) fails e
      and e.message.contains("another officer has to rule")
  })
}
