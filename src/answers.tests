import tasks
import server/scenarios { TestClient, wait }
import ./cases
import ./helpers/accounts { officer, signed_in }
import ./helpers/canals {
  Village, canal_with_officers, farmer_of, link_named, village, wait_for_noon,
}
import ./helpers/replies { stances }
import ./helpers/steps {
  amar_applies, answer, apply_for, apply_for_area, apply_to_double, approve_now, chet_is_hurt,
  earliest_monday, question, record_as, seen_docket, serve_as, signed,
}
import ./links
import ./main { play }
import ./paper
import ./rulings

test "those who are hurt answer for their own farms, and may change their minds" with scenarios {
  play(() => {
    Village { officer, amar, bano, chet } = village()
    number = apply_for_area(chet, 2, 9)
    expect stances(officer, number) == [none, none, some(:agrees)]
    for other in [bano, copy officer] {
      expect answer(other, number, 1, :agrees) fails e and e.kind is :forbidden
    }

    late = Server.answers.give(question(amar, number, 1), :agrees, "")
    expect answer(amar, number, 1, :objects, " ") fails e and e.message.contains("why you object")
    answer(amar, number, 1, :objects, "My wheat needs it.")
    expect amar.send(late) fails e and e.message.contains("changed since")
    expect stances(officer, number) == [some(:objects), none, some(:agrees)]
    answer(amar, number, 1, :agrees)
    expect stances(officer, number) == [some(:agrees), none, some(:agrees)]
  })
}

test "a farmer can't bury an application, or hold off its ruling, by answering without end"
    with scenarios {
  play(() => {
    Village { officer, amar, bano, chet } = village()
    number = apply_for_area(chet, 2, 9)
    answer(bano, number, 2, :agrees)
    for _ in 0..10 { answer(amar, number, 1, :objects, "No.") }

    approval =
      Server.rulings.approve(seen_docket(officer, number), "Overruled.", earliest_monday(officer))
    expect answer(amar, number, 1, :objects, "No.") fails e
      and e.message.starts_with("Amar has been answered for 10 times")
    officer.send(approval)
  })
}

test "a farm that has used up its answers has more with a new farmer, and when it's heard again"
    with scenarios {
  play(() => {
    Village { officer, amar, bano, chet } = village()
    earlier = apply_for_area(bano, 1, 7)
    wait(168h)
    number = apply_for_area(chet, 2, 9)
    for _ in 0..10 { answer(amar, number, 1, :agrees) }
    heir = farmer_of(officer, "Amar", "heir")
    for _ in 0..10 { answer(heir, number, 1, :agrees) }
    wait(168h)
    approve_now(officer, earlier)
    answer(heir, number, 1, :objects, "That's too much.")
    expect stances(officer, number)[0] == :objects
  })
}

test "a farm that isn't hurt isn't asked" with scenarios {
  play(() => {
    Village { amar, chet, .. } = village()

    // Amar's turn is the same, since the travel only moves from before Chet to before Bano.
    number = apply_for(chet, farms => { (farms[1].travel, farms[2].travel) = (60, 0) })
    expect answer(amar, number, 1, :objects, "I just do.") fails e
      and e.message.contains("doesn't hurt")
  })
}

test "answers are taken for seven days" with scenarios {
  play(() => {
    Village { amar, bano, chet, .. } = village()
    number = apply_for_area(chet, 2, 9)
    wait(168h - 1m)
    answer(amar, number, 1, :agrees)
    wait(1m)
    expect answer(bano, number, 2, :agrees) fails e
      and e.message.starts_with("The time to answer ended on Mon 8 Mar, 2:3")
  })
}

test "only its writer and the officer can read a remark" with scenarios {
  play(() => {
    Village { officer, amar, chet, .. } = village()
    number = apply_for_area(chet, 2, 9)
    answer(amar, number, 1, :objects, "He never bought it.")
    read = [amar, officer, chet].map(it => it.send(Server.cases.one(number)).history[2].remark)
    expect read == [some("He never bought it."), some("He never bought it."), none]
  })
}

test "an answer is set aside when its farm is given to another account" with scenarios {
  play(() => {
    Village { officer, amar, chet, .. } = village()
    number = apply_for_area(chet, 2, 9)
    answer(amar, number, 1, :agrees)
    heir = farmer_of(officer, "Amar", "heir")
    expect stances(officer, number)[0] is none
    expect amar.send(Server.cases.one(number)) fails e and e.kind is :forbidden

    answer(heir, number, 1, :objects, "That wasn't me.")
    events = officer.send(Server.cases.one(number)).history.map(line => line.event)
    expect events[2..]
      == [:answered("Amar", :agrees), :set_aside("Amar"), :answered("Amar", :objects)]
  })
}

test "an answer that races its farm's changing hands never counts" with scenarios {
  simulate(only: [], () => play(() => {
    Village { officer, amar, chet, .. } = village()
    number = apply_for_area(chet, 2, 9)
    heir = link_named(officer, "Bano").user_id
    racing = [
      amar.new_call(Server.answers.give(question(amar, number, 1), :agrees, "")),
      officer.new_call(Server.links.set(Seen.of(link_named(officer, "Amar")), heir)),
    ]

    statuses = tasks.map_index(2, i => racing[i].send().status())
    events = officer.send(Server.cases.one(number)).history.map(line => line.event)
    expect stances(officer, number)[0] is none
    if statuses[0] == 200 {
      expect statuses[1] == 200 and events[2..] == [:answered("Amar", :agrees), :set_aside("Amar")]
    } else {
      expect statuses == [403, 200] and events.size == 2
    }
  }))
}

// ## In the app and on paper, where an answer is wrong in several ways

// Gives what Bano and then A are told when each objects with no reason, for Bano's farm and Chet's.
fn refusals(banos: Seen<Question>, chets: Seen<Question>) -> List<Text> {
  var messages = List<Text>()
  signed_in("bano").send(Server.answers.give(banos, :objects, "")) catch e {
    messages.push(e.message)
  }

  signed_in("a").send(Server.paper.record_answer(chets, :objects, "", signed)) catch e {
    messages.push(e.message)
  }

  messages
}

test "an answer is refused first for its time, then an old screen, the limit and the reason"
    with scenarios {
  play(() => {
    canal_with_officers()
    _ = amar_applies()
    serve_as("a", [3])
    (banos, chets) = (question(officer(), 1, 2), question(officer(), 1, 3))
    expect refusals(banos, chets)
      == ["Tell the officer why you object.", "Give the reason why they object."]

    for _ in 0..10 {
      answer(signed_in("bano"), 1, 2, :agrees)
      record_as("a", 3, :agrees)
    }

    expect refusals(question(officer(), 1, 2), question(officer(), 1, 3)) == [
      "Bano has been answered for 10 times, so the last answer stands. Speak to the canal officer.",
      "Chet has been answered for 10 times, so the last answer stands.",
    ]
    expect refusals(banos, chets).map(it => it.contains("changed since")) == [true, true]

    wait_for_noon(7, late: 1m)
    expect refusals(banos, chets) == too_late
  })
}

const too_late: List<Text> = [
  "The time to answer ended on Wed 17 Mar, 12:00 pm. Speak to the canal officer.",
  "The time to answer ended on Wed 17 Mar, 12:00 pm.",
]

test "only a farmer who's too late is sent to the canal officer" with scenarios {
  play(() => {
    chet_is_hurt()
    serve_as("a", [3])
    wait_for_noon(7, late: 1m)
    expect refusals(question(officer(), 1, 2), question(officer(), 1, 3)) == too_late
  })
}

test "that a farm isn't hurt is said before its time is up on paper, but after that in the app"
    with scenarios {
  play(() => {
    canal_with_officers()
    _ = apply_to_double(officer())
    wait_for_noon(7, late: 1m)
    expect refusals(question(officer(), 1, 2), question(officer(), 1, 3))
      == [copy too_late[0], "This change doesn't hurt that farm."]
  })
}
