// How long each farm has to answer, and what else an approval waits for.
import server/scenarios { TestClient, checkpoint, wait }
import ../share/weeks { moment }
import ./account { signed_in }
import ./answers { answer }
import ./applications { apply_for_area }
import ./links { farmer_of }
import ./main { play }
import ./notices { last_letter, letters }
import ./rulings { approve_now }
import ./setup { published }

// Each has 3,350 minutes. If Amar's grows to 9 acres, both of the others lose time.
const equal_farms: List<Farm> = [
  Farm { id: 1, name: "Amar", acres: 6, travel: 10 },
  Farm { id: 2, name: "Bano", acres: 6, travel: 10 },
  Farm { id: 3, name: "Chet", acres: 6, travel: 10 },
]

// Publishes `equal_farms`, links these to farmers of the same name, and waits for noon on day 0.
pub fn equal_canal(linked: [Str] = ["Amar", "Bano", "Chet"]) {
  admin = published(equal_farms)
  for name in linked { _ = farmer_of(admin, name, name.lower_ascii()) }
  wait_for_noon(0)
}

// Day 0 is Wed 10 Mar. Requests take time, so a step that's meant to be seven days after another
// passes `late: 30s`. state.tests has the boundaries to the second.
pub fn wait_for_noon(day: Int, late: Duration = 0s) {
  wait(moment("2027-03-10T12:00:00+05:30") + 24h * day + late - Clock.now())
}

fn officer() -> TestClient { signed_in("admin") }
fn amar_applies() -> Int { apply_for_area(signed_in("amar"), 0, 9) }

fn expect_refused_until_noon(day: Int, number: Int) {
  wait_for_noon(day, late: -1m)
  expect approve_now(officer(), number) fails e and e.kind is :invalid
  wait_for_noon(day, late: 30s)
  approve_now(officer(), number)
}

test "a farm that's given to a friend holds up an approval for seven days, whatever they answer"
    with scenarios {
  play(() => {
    equal_canal()
    number = amar_applies()
    wait_for_noon(1)
    answer(farmer_of(officer(), "Bano", "friend"), number, 2, :agrees)
    answer(signed_in("chet"), number, 3, :agrees)
    expect approve_now(officer(), number) fails e and e.kind is :invalid
    expect_refused_until_noon(8, number)
  })
}

test "a farm that was taken holds up an application that's made later" with scenarios {
  play(() => {
    equal_canal()
    friend = farmer_of(officer(), "Bano", "friend")
    wait_for_noon(2)
    number = amar_applies()
    answer(friend, number, 2, :agrees)
    answer(signed_in("chet"), number, 3, :agrees)
    expect_refused_until_noon(7, number)
  })
}

test "a farmer is told who took their farm and when, and nothing of the application"
    with scenarios {
  play(() => {
    equal_canal()
    _ = amar_applies()
    wait_for_noon(1)
    since = checkpoint()
    _ = farmer_of(officer(), "Bano", "friend")
    expect letters(since) == [0, 1, 0]
    expect last_letter(since, "bano") == [
      "Canal officer unlinked the farm Bano from your account on Thu 11 Mar, 12:00 pm.",
      "",
      "You can no longer answer for it. If that's a mistake, speak to a canal officer at once.",
    ]
  })
}
