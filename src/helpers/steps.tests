// The steps of an application's life, each sent as the page would send it.
import calls { Seen }
import time
import server/scenarios { TestClient }
import ../../share/farms { Acres, Farm, FarmName }
import ../../share/weeks
import ../answers { Question, RemarkText }
import ../applications
import ../cases
import ../paper { Round }
import ../rows { Service, Signing, Stance }
import ../rulings { Docket }
import ./accounts { officer, signed_in }
import ./canals { canal_with_officers, wait_for_noon }

// ## Applying

// Applies for whatever `change` does to the latest list, and returns the application's number.
pub fn apply_for(applicant: TestClient, change: fn(edit List<Farm>)) -> Int {
  latest = applicant.send(Server.applications.basis())
  var wanted: List<Farm> = copy latest.farms
  change(edit wanted)
  applicant.send(Server.applications.apply(Seen.of(latest.schedule), wanted, "I bought land."))
}

pub fn apply_for_area(applicant: TestClient, position: Int, acres: Acres) -> Int {
  apply_for(applicant, wanted => { wanted[position].acres = acres })
}

// Doubling every area moves no turn, so it needs no answers and can be approved at once.
pub fn apply_to_double(applicant: TestClient) -> Int {
  apply_for(applicant, farms => {
    for edit it in farms { it.acres = it.acres * 2 }
  })
}

// On `equal_canal`, this hurts both of the others.
pub fn amar_applies() -> Int { apply_for_area(signed_in("amar"), 0, 9) }

// That many farms that aren't on the canal yet, with names that are nearly as long as can be.
pub fn long_named(count: Int) -> List<Farm> {
  List.filled_by(count, i => Farm {
    id: -1 - i,
    name: FarmName.of("{i} {"ਸ".repeat(50)}") else panic("that's a name"),
    acres: 1,
    travel: 0,
  })
}

pub fn apply_to_add(applicant: TestClient, count: Int) -> Int {
  apply_for(applicant, farms => farms.extend(long_named(count)))
}

// ## Answering

// The question for this farm, as the farmer's screen would now have it.
pub fn question(farmer: TestClient, number: Int, farm_id: Int) -> Seen<Question> {
  case = farmer.send(Server.cases.one(number))
  stance = case.asked.first_where(it => it.farm_id == farm_id)?.stance
  Seen.of(Question { number, schedule: case.schedule, farm_id, stance })
}

pub fn answer(
  farmer: TestClient,
  number: Int,
  farm_id: Int,
  stance: Stance,
  remark: RemarkText = "",
) {
  farmer.send(Server.answers.give(question(farmer, number, farm_id), stance, remark))
}

// ## On paper

pub const by_hand = Service { delivery: :by_hand, served_by: "Dev", witness: "Eshar" }

pub fn seen_round(number: Int) -> Seen<Round> {
  Seen.of(Round { number, schedule: officer().send(Server.cases.one(number)).schedule })
}

// Has the person with this name record the service.
pub fn serve_as(name: Str, farm_ids: List<Int>, number: Int = 1) {
  signed_in(name).send(Server.paper.serve(seen_round(number), farm_ids, by_hand))
}

pub const signed = Signing { signed_by: "Chet Singh", witness: "Fateh" }

pub fn record_as(
  name: Str,
  farm_id: Int,
  stance: Stance,
  remark: RemarkText = "",
  number: Int = 1,
) {
  asked = question(officer(), number, farm_id)
  signed_in(name).send(Server.paper.record_answer(asked, stance, remark, signed))
}

// ## Ruling

pub fn seen_docket(officer: TestClient, number: Int) -> Seen<Docket> {
  Seen.of(officer.send(Server.cases.one(number)).docket else panic("they can't rule on it"))
}

// It's the same for every application.
pub fn earliest_monday(officer: TestClient) -> time.Date {
  weeks.monday_of(officer.send(Server.cases.one(1)).starts.earliest)
}

pub fn approve_now(officer: TestClient, number: Int) {
  officer.send(
    Server.rulings.approve(
      seen_docket(officer, number),
      "The deed is in order.",
      earliest_monday(officer),
    )
  )
}

pub fn date(text: Str) -> time.Date { time.Date.parse(text) else panic("that isn't a date") }

pub fn approve_from(day: Str, number: Int = 1, name: Str = "b") {
  ruler = signed_in(name)
  ruler.send(Server.rulings.approve(seen_docket(ruler, number), "It's in order.", date(day)))
}

// Tries to approve application 1, and gives the reason why not.
pub fn refusal_to(name: Str) -> Text {
  approve_now(signed_in(name), 1) catch e { return e.message }
  "It was approved."
}

pub fn is_refused_to(name: Str, number: Int = 1) -> Bool {
  approve_now(signed_in(name), number) fails e and e.kind is :invalid
}

// Expects an approval to be refused a minute before noon on this day, and then makes it.
pub fn expect_refused_until_noon(day: Int, number: Int = 1, name: Str = "admin") {
  wait_for_noon(day, late: -1m)
  expect is_refused_to(name, number)
  wait_for_noon(day, late: 30s)
  approve_now(signed_in(name), number)
}

// ## Openings, on `equal_canal`

// Chet's farm has never had an account, and "a" and "b" are officers. At noon on day 0, Amar makes
// application 1, and Bano agrees.
pub fn chet_is_hurt() {
  canal_with_officers()
  answer(signed_in("bano"), amar_applies(), 2, :agrees)
}

// At noon on Wed 10 Mar, Amar's application for 9 acres is ready for any officer but "a".
pub fn all_agree() {
  chet_is_hurt()
  serve_as("a", [3])
  record_as("a", 3, :agrees)
}
