import server/scenarios { TestClient, kill, start }
import ../share/farms { Acres }
import ./account { joined }
import ./links { farmer_of }
import ./main { play }
import ./setup { published, three_farms }

pub data Village { officer: TestClient, amar: TestClient, bano: TestClient, chet: TestClient }

// The canal of `three_farms`, with a farmer for each.
pub fn village() -> Village {
  officer = published()
  Village {
    amar: farmer_of(officer, "Amar", "amar"),
    bano: farmer_of(officer, "Bano", "bano"),
    chet: farmer_of(officer, "Chet", "chet"),
    officer,
  }
}

// Applies for whatever `change` does to the latest list, and returns the application's number.
pub fn apply_for(applicant: TestClient, change: fn(edit List<Farm>)) -> Int {
  latest = applicant.send(Server.applications.basis())
  var wanted: List<Farm> = copy latest.farms
  change(edit wanted)
  applicant.send(Server.applications.apply(Seen.of(latest.schedule), wanted, "I bought land."))
}

pub fn apply_for_area(applicant: TestClient, position: Int, acres: Acres) -> Int {
  apply_for(applicant, wanted => { wanted[position].acres = acres })
}

test "an application has to change something, and leave a week that works" with scenarios {
  play(() => {
    chet = village().chet
    expect apply_for(chet, _ => {}) fails e and e.message == "You haven't changed anything yet."
    expect apply_for(chet, wanted => wanted.clear()) fails e
      and e.message == "List at least one farm."
    expect apply_for(chet, wanted => { wanted[0].name = "Chet's" }) fails e
      and e.message == "Amar can't be renamed."
    expect apply_for(chet, wanted => { wanted[0].travel = 10_020 }) fails e
      and e.message == "Travel time would take up the whole week."
  })
}

test "a farmer has one open application, which only they can withdraw" with scenarios {
  play(() => {
    Village { officer, amar, chet, .. } = village()
    number = apply_for_area(chet, 2, 9)
    expect apply_for_area(chet, 2, 8) fails e
      and e.message.starts_with("Your application 1 is still")
    for other in [amar, officer] {
      expect other.send(Server.applications.withdraw(number)) fails e and e.kind is :forbidden
    }

    chet.send(Server.applications.withdraw(number))
    expect chet.send(Server.applications.withdraw(number)) fails e
      and e.message == "This application has already been withdrawn."
    expect apply_for_area(chet, 2, 8) == 2
  })
}

test "someone with no farm can't apply" with scenarios {
  play(() => {
    (_, stranger) = (published(), joined("stranger"))
    applying = Server.applications.apply(Seen.of(1), three_farms[1..], "Why not?")
    expect stranger.send(applying) fails e and e.kind is :forbidden
  })
}

test "an application is made once, even if it's sent again after a restart" with scenarios {
  play(() => {
    same_call = published().with_header("idempotency-key", "k1")
    applying = Server.applications.apply(Seen.of(1), three_farms[1..], "Amar has sold up.")
    expect same_call.send(applying) == 1
    kill()
    start([])
    expect same_call.send(applying) == 1
  })
}
