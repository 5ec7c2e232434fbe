import calls { Seen }
import test_tabs { css }
import server/access_test { Customer }
import server/request_search
import server/scenarios { TestClient, anonymous, wait }
import server/two_worlds
import ../share/farms { Farm, FarmName }
import ./account
import ./answers { Question }
import ./applications
import ./helpers/accounts { invited, joined, signed_in }
import ./helpers/canals {
  Village, equal_canal, farmer_of, link, link_named, promote, published, village,
}
import ./helpers/replies { remarks_read_by }
import ./helpers/steps {
  answer, apply_for_area, apply_to_double, approve_now, chet_is_hurt, question, record_as,
  seen_docket, serve_as, signed,
}
import ./links
import ./main { play }
import ./paper { Round }
import ./people
import ./register
import ./rows { Service, Signing }
import ./rulings { Docket }
import ./schedule

// The farmers share one canal, so this tests the roles: it finds each export by itself, and fails
// if one lets in a visitor, someone with no farm, or a role that's too low. That a farmer acts only
// for themselves is one of `State.rules`.
test "each route refuses those that it isn't for" with scenarios {
  set_time_limit(5m)
  access_test.run(play_on_canal, set_up_users, [:shared("/*")])
}

test "no request breaks a rule or panics" (seed: request_search.Seed) with scenarios {
  set_time_limit(5m)
  request_search.run(play_on_canal, seed, set_up_users)
}

// The first test lets a route send a farmer anything. These play a scene twice, changing only a
// secret, and fail if any route then sends an outsider something different.
test "only officers can tell what a farmer's email address is" with scenarios {
  set_time_limit(5m)
  two_worlds.run(play, worlds => {
    admin = published()
    bo = farmer_of(admin, "Bano", "bo")
    answer(bo, apply_for_area(bo, 1, 5), 2, :agrees)
    _ = worlds.secretly_either(
      owner: admin,
      outsiders: [bo, anonymous()],
      () => admin.post_call(Server.people.invite("Ann", "ann@example.com", :farmer)),
      () => admin.post_call(Server.people.invite("Ann", "amy@example.com", :farmer)),
    )
  })
}

test "neighbors can't tell why a farmer objected" with scenarios {
  set_time_limit(5m)
  two_worlds.run(play, worlds => {
    Village { amar, bano, chet, .. } = village()
    number = apply_for_area(chet, 2, 9)
    answer(bano, number, 2, :agrees)
    asked = question(amar, number, 1)
    _ = worlds.secretly_either(
      owner: amar,
      outsiders: [bano, chet, anonymous()],
      () => amar.post_call(Server.answers.give(asked, :objects, "My wheat needs it.")),
      () => amar.post_call(
        Server.answers.give(asked, :objects, "Chet never bought that land at all.")
      ),
    )
  })
}

test "farmers can't tell why someone objected on paper" with scenarios {
  set_time_limit(5m)
  two_worlds.run(play, worlds => {
    chet_is_hurt()
    serve_as("a", [3])
    (admin, recorder) = (signed_in("admin"), signed_in("a"))
    asked = question(admin, 1, 3)
    _ = worlds.secretly_either(
      owner: recorder,
      outsiders: [signed_in("amar"), signed_in("bano"), anonymous()],
      () => recorder.post_call(
        Server.paper.record_answer(asked, :objects, "My wheat needs it.", signed)
      ),
      () => recorder.post_call(
        Server.paper.record_answer(asked, :objects, "Amar never bought that land.", signed)
      ),
    )
  })
}

test "someone with no farm can't tell that a change was applied for or approved" with scenarios {
  set_time_limit(5m)
  two_worlds.run(play, worlds => {
    (admin, stranger) = (published(), joined("stranger"))
    _ = worlds.secretly(owner: admin, outsiders: [stranger, anonymous()], () => {
      approve_now(admin, apply_to_double(admin))
      farms = admin.send(Server.applications.basis()).farms
      admin.post_call(Server.applications.apply(Seen.of(2), farms[1..], "Amar has sold up."))
    })

    // Nor does a refusal say whether there's an application 2.
    asked = Question { number: 2, schedule: 2, farm_id: 1, stance: none }
    docket = Docket { number: 2, history_length: 1 }
    _ = stranger.post_call(Server.answers.give(Seen.of(asked), :agrees, ""))
    _ = stranger.post_call(Server.rulings.refuse(Seen.of(docket), "No."))
    service = Service { delivery: :posted, served_by: "Dev", witness: "Eshar" }
    _ = stranger.post_call(
      Server.paper.serve(Seen.of(Round { number: 2, schedule: 2 }), [1], service)
    )
    _ = stranger.post_call(Server.paper.record_answer(Seen.of(asked), :agrees, "", signed))
  })
}

test "an admin who has a farm is only a farmer, and never reads an objection from that time"
    with scenarios {
  play(() => {
    equal_canal()
    (officer, amar) = (signed_in("admin"), signed_in("amar"))
    number = apply_for_area(amar, 0, 9)
    answer(amar, number, 1, :agrees, "It's my own.")
    answer(signed_in("bano"), number, 2, :objects, "My wheat needs it.")
    banos = link_named(officer, "Bano")
    chet_id = link_named(officer, "Chet").user_id else ""
    promote(officer, "Amar", :admin)

    expect remarks_read_by(amar, number) == ["It's my own."]
    refusals = [
      amar.post_call(Server.people.list()),
      amar.post_call(Server.links.list()),
      amar.post_call(Server.links.accounts()),
      amar.post_call(Server.links.set(Seen.of(banos), each(none, some(chet_id)))),
      amar.post_call(Server.people.invite("Dev", "dev@example.com", :farmer)),
      amar.post_call(Server.people.withdraw(chet_id)),
      amar.post_call(Server.people.set_disabled(chet_id, true)),
      amar.post_call(Server.people.set_role(chet_id, :officer)),
    ]
    expect refusals.map(reply => reply.status()) == List.filled(8, 403)
    expect apply_for_area(amar, 0, 8) fails e and e.message.starts_with("Your application 1 is")

    link(officer, "Amar", none)
    expect amar.send(Server.people.list()).size == 4
    link(amar, "Amar", chet_id)
    expect remarks_read_by(amar, number) == ["It's my own."]
    expect amar.send(Server.rulings.refuse(seen_docket(officer, number), "No.")) fails e
      and e.kind is :forbidden

    // He has no stake in what's applied for from now on.
    later = apply_for_area(signed_in("chet"), 2, 9)
    answer(signed_in("bano"), later, 2, :objects, "Not again.")
    expect remarks_read_by(amar, later) == ["Not again."]
  })
}

test "a role adds nothing to a farmer's lists, even when a ruling is due" with scenarios {
  play(() => {
    Village { officer, amar, bano, chet } = village()
    bano.send(Server.applications.withdraw(apply_for_area(bano, 1, 7)))
    _ = apply_for_area(chet, 2, 9)
    wait(168h + 20s)
    before = lists_of(amar)
    role = each(Role.officer, :admin)
    promote(officer, "Amar", role)
    expect lists_of(amar) == before and not amar.send(Server.account.is_admin())
  })
}

fn lists_of(reader: TestClient) -> List<Text> {
  [
    reader.post_call(Server.register.open()).body,
    reader.post_call(Server.register.closed()).body,
    reader.post_call(Server.schedule.today()).body,
  ]
}

test "an officer who has a farm has a farmer's screen, which says why" with scenarios, test_tabs {
  play(() => {
    Village { officer, amar, .. } = village()
    why = "While you have a farm, you have only a farmer's powers."
    expect not amar.open_tab("/").has_text(css("main"), why)
    promote(officer, "Amar")

    tab = amar.open_tab("/")
    expect tab.has_text(css("main"), why) and tab.texts(css("nav a")) == ["Turns", "Applications"]
    tab.visit(each("/people", "/farms"))
    expect tab.has_text(css("h1"), why)

    link(officer, "Amar", none)
    tab.visit("/")
    expect not tab.has_text(css("main"), why)
    expect tab.texts(css("nav a")) == ["Turns", "Applications", "Farms", "People"]
  })
}

// Each lists what a role may use after `except`, so that a route that's added later is refused too.
const only_for_admins = """
  /_calls/people/* except /_calls/people/list /_calls/people/invite /_calls/people/withdraw
  /_calls/people/set_disabled
  """

const only_for_those_with_farms = """
  /_calls/* except /_calls/account/* /_calls/reset/* /_calls/session /_calls/sign_out
  /_calls/canal/overview /_calls/schedule/* /_calls/register/open
  """

const only_for_officers = """
  /_calls/* except /_calls/account/* /_calls/reset/* /_calls/session /_calls/sign_out
  /_calls/canal/overview /_calls/schedule/* /_calls/register/* /_calls/cases/one
  /_calls/applications/* /_calls/answers/give
  """

fn play_on_canal(scene: fn()) {
  play(() => {
    _ = published([
      Farm { id: 1, name: "North", acres: 10, travel: 20 },
      Farm { id: 2, name: "South", acres: 6, travel: 0 },
      Farm { id: 3, name: "Far North", acres: 2, travel: 5 },
      Farm { id: 4, name: "Far South", acres: 2, travel: 5 },
      Farm { id: 5, name: "Tail", acres: 2, travel: 5 },
    ])
    scene()
  })
}

// This is called for each of two users, on one server. Each gets a farm, and there's an application
// that's approved, one that's refused and two that are open. Tail, which has no account, answers
// one on paper.
fn set_up_users(name: Str) -> Customer {
  (signed_out, stranger, admin) = (joined("old-{name}"), joined("new-{name}"), signed_in("admin"))
  expect signed_out.post("/_calls/sign_out", "").status() == 204
  ((clerk, _), (leaver, leaver_id)) =
    (invited("clerk-{name}", :officer), invited("left-{name}", :officer))

  admin.send(Server.people.set_disabled(leaver_id, true))

  (position, farm) = if name == access_test.names[0] { (0, "North") } else { (1, "South") }
  user = farmer_of(admin, farm, name)
  promoted = farmer_of(admin, "Far {farm}", "far-{name}")
  promote(admin, "Far {farm}", :admin)

  approve_now(admin, apply_to_double(user))
  admin.send(Server.rulings.refuse(seen_docket(admin, apply_for_area(clerk, position, 1)), "No."))
  number = apply_for_area(user, position, 2)
  answer(user, number, position + 1, :agrees, "Signed, {name}")
  on_paper = apply_for_area(clerk, position, 99)
  serve_as("admin", [5], on_paper)
  record_as("admin", 5, :objects, "Signed, Tail", on_paper)
  Customer {
    people: [user],
    staff: [copy admin, copy clerk],  // They may see every user's data.
    staff_only: [
      "/_calls/people/*", "/_calls/setup/*", "/_calls/links/*", "/_calls/rulings/*",
      "/_calls/paper/*", "/_calls/printing/*",
    ],
    refused: [
      (signed_out, "/_calls/canal/overview"),
      (leaver, only_for_those_with_farms),
      (stranger, only_for_those_with_farms),
      (promoted, only_for_officers),
      (clerk, only_for_admins),
    ],
  }
}
