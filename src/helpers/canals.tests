// Setting up a canal, and saying whose each farm is. Most scenes begin with one of two:
// - `village()` has farms of different sizes, so that a figure can't be right by luck. It begins on
//   Mon 1 Mar, and hands back its people. Use it unless the scene needs the other.
// - `equal_canal()` is the tickets' canal, in which a farm may have no account. It begins at noon
//   on Wed 10 Mar, for scenes about deadlines. Those disable accounts and outlast a session, so it
//   hands back nobody, and each step gets its person afresh from `signed_in` or `officer`.
import calls { Edit, Seen }
import server/scenarios { TestClient, wait }
import ../../share/farms { Farm }
import ../../share/helpers { moment }
import ../links { FarmLink }
import ../people
import ../roles { Role }
import ../setup { Setup }
import ./accounts { invited, joined, officer, signed_in }

// Amar, Bano and Chet have 5,000, 3,000 and 2,000 minutes, and travel takes the other 80.
pub const three_farms: List<Farm> = [
  Farm { id: 1, name: "Amar", acres: 10, travel: 20 },
  Farm { id: 2, name: "Bano", acres: 6, travel: 0 },
  Farm { id: 3, name: "Chet", acres: 4, travel: 60 },
]

pub data Village { officer: TestClient, amar: TestClient, bano: TestClient, chet: TestClient }

// The canal of `three_farms`, with a farmer for each.
pub fn village() -> Village {
  officer = published()
  Village {
    amar: farmer_of(officer, "Amar", "amar"),
    bano: farmer_of(officer, "Bano", "bano"),
    chet: farmer_of(officer, "Chet", "chet"),
    officer,
  }
}

// Each has 3,350 minutes. If Amar's grows to 9 acres, both of the others lose time.
const equal_farms: List<Farm> = [
  Farm { id: 1, name: "Amar", acres: 6, travel: 10 },
  Farm { id: 2, name: "Bano", acres: 6, travel: 10 },
  Farm { id: 3, name: "Chet", acres: 6, travel: 10 },
]

// Publishes `equal_farms`, links these to farmers of the same name, and waits for noon on day 0.
pub fn equal_canal(linked: [Str] = ["Amar", "Bano", "Chet"]) {
  admin = published(equal_farms)
  for name in linked { _ = farmer_of(admin, name, name.lower_ascii()) }
  wait_for_noon(0)
}

// Chet's farm has never had an account, and "a" and "b" are officers.
pub fn canal_with_officers() {
  for name in ["a", "b"] { _ = invited(name, :officer) }
  equal_canal(linked: ["Amar", "Bano"])
}

// Day 0 is Wed 10 Mar. Requests take time, so a step that's meant to be seven days after another
// passes `late: 30s`. state.tests has the boundaries to the second.
pub fn wait_for_noon(day: Int, late: Duration = 0s) {
  wait(moment("2027-03-10T12:00:00+05:30") + 24h * day + late - Clock.now())
}

// ## Publishing

pub fn save_list(officer: TestClient, farms: List<Farm>) -> Setup {
  setup = Setup { name: "Rampur Minor", zone: :india, farms }
  officer.send(Server.setup.save(Edit.of(officer.send(Server.setup.draft()), setup)))
}

// Publishes the first schedule, and returns the officer who did.
pub fn published(farms: List<Farm> = three_farms) -> TestClient {
  officer = signed_in("admin")
  officer.send(Server.setup.publish(Seen.of(save_list(officer, farms))))
  officer
}

// ## Farms and their accounts

pub fn link_named(officer: TestClient, farm_name: Str) -> FarmLink {
  farms = officer.send(Server.links.list())
  copy (farms.first_where(it => it.farm_name == farm_name) else panic("there's no such farm"))
}

pub fn link(officer: TestClient, farm_name: Str, user_id: Text?) {
  officer.send(Server.links.set(Seen.of(link_named(officer, farm_name)), user_id))
}

// Has someone join, and links them to the farm.
pub fn farmer_of(officer: TestClient, farm_name: Str, name: Str) -> TestClient {
  farmer = joined(name)
  id = officer.send(Server.links.accounts()).first_where(it => it.name == name)?.id
  link(officer, farm_name, id)
  farmer
}

// Gives a farm's farmer another role.
pub fn promote(admin: TestClient, farm_name: Str, role: Role = :officer) {
  user_id = link_named(admin, farm_name).user_id else panic("it has no account")
  admin.send(Server.people.set_role(user_id, role))
}

pub fn set_disabled(farm_name: Str, is_disabled: Bool) {
  user_id = link_named(officer(), farm_name).user_id else panic("it has no account")
  officer().send(Server.people.set_disabled(user_id, is_disabled))
}
