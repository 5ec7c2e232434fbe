import tasks
import test_tabs { css }
import server/scenarios { TestClient }
import ./account { signed_in }
import ./answers { answer }
import ./applications { apply_for }
import ./cases
import ./hearings { amar_applies, equal_canal, officer, set_disabled, wait_for_noon }
import ./links { farmer_of, link, link_named }
import ./main { play }
import ./people { invited }
import ./rows { Event }
import ./rulings { seen_docket }

// Chet's farm has never had an account, and "a" and "b" are officers. At noon on day 0, Amar makes
// application 1, and Bano agrees.
pub fn chet_is_hurt() {
  for name in ["a", "b"] { _ = invited(name, :officer) }
  equal_canal(linked: ["Amar", "Bano"])
  answer(signed_in("bano"), amar_applies(), 2, :agrees)
}

const by_hand = Service { delivery: :by_hand, served_by: "Dev", witness: "Eshar" }

fn seen_round(number: Int) -> Seen<Round> {
  Seen.of(Round { number, schedule: officer().send(Server.cases.one(number)).schedule })
}

// Has the person with this name record the service.
pub fn serve_as(name: Str, farm_ids: List<Int>, number: Int = 1) {
  signed_in(name).send(Server.paper.serve(seen_round(number), farm_ids, by_hand))
}

// What has happened to application 1 since Bano agreed.
fn later_events() -> List<Event> {
  officer().send(Server.cases.one(1)).history[3..].map(line => line.event)
}

test "a farm is served once in a hearing, and every farmer can read how" with scenarios, test_tabs {
  play(() => {
    chet_is_hurt()
    wait_for_noon(3)
    serve_as("a", [3])
    wait_for_noon(4)
    expect serve_as(each("a", "b"), [3]) fails e and e.message == "Chet has already been served."
    expect signed_in("bano").open_tab("/applications/1").texts(css(".history p"))[3..]
      == ["a recorded that Chet was served by Dev (by hand), witnessed by Eshar."]
  })
}

test "farms are served together or not at all, and never one that has an account" with scenarios {
  play(() => {
    chet_is_hurt()
    if each(true, false) { set_disabled("Bano", true) }
    refused: List<List<Int>> = [[2, 3], [3, 2], [3, 3], [3, 9], []]
    for farm_ids in refused {
      expect serve_as("a", farm_ids) fails e and e.kind is :invalid
    }

    expect later_events().is_empty()
    link(officer(), "Bano", none)
    serve_as("a", [2, 3])
    expect later_events()
      == [:set_aside("Bano"), :served("Bano", by_hand), :served("Chet", by_hand)]
  })
}

test "only an officer who may rule on an application records a service" with scenarios {
  play(() => {
    chet_is_hurt()
    expect serve_as("bano", [3]) fails e and e.kind is :forbidden
    officer().send(Server.people.set_role(link_named(officer(), "Amar").user_id else "", :officer))
    expect serve_as("amar", [3]) fails e and e.kind is :forbidden
    link(officer(), "Amar", none)
    expect serve_as("amar", [3]) fails e and e.kind is :forbidden
  })
}

test "a farm that isn't hurt isn't served, and nor is one on a closed application" with scenarios {
  play(() => {
    chet_is_hurt()

    // Chet's turn is the same, since the travel only moves from before Bano to before Amar.
    other = apply_for(officer(), farms => { (farms[0].travel, farms[1].travel) = (20, 0) })
    expect serve_as("a", [3], other) fails e and e.message == "This change doesn't hurt that farm."

    if each(true, false) {
      officer().send(Server.rulings.refuse(seen_docket(officer(), 1), "There's no deed."))
    } else {
      signed_in("amar").send(Server.applications.withdraw(1))
    }

    expect serve_as("a", [3]) fails e and e.message.starts_with("This application has already been")
  })
}

test "linking a farm sets aside its service, so it's served anew once it's unlinked"
    with scenarios {
  play(() => {
    chet_is_hurt()
    serve_as("a", [3])
    _ = farmer_of(officer(), "Chet", "chet")
    link(officer(), "Chet", none)
    serve_as("a", [3])
    expect later_events()
      == [:served("Chet", by_hand), :service_set_aside("Chet"), :served("Chet", by_hand)]
  })
}

test "of two officers who record a service at once, one is refused" with scenarios {
  simulate(only: [], () => play(() => {
    chet_is_hurt()
    serving = Server.paper.serve(seen_round(1), [3], by_hand)
    racing = ["a", "b"].map(name => signed_in(name).new_call(serving))
    expect tasks.map_index(2, i => racing[i].send().status()).sorted() == [200, 400]
    expect later_events() == [:served("Chet", by_hand)]
  }))
}
