import server/scenarios { Checkpoint, checkpoint, last_as_reply, wait }
import ../share/farms { Farm }
import ./applications { Village, apply_for, apply_for_area, village }
import ./main { play }
import ./rulings { approve_now, seen_docket }

// How many letters Amar, Bano and Chet have each been sent.
fn letters(since: Checkpoint) -> List<Int> {
  wait(30s)
  ["amar", "bano", "chet"].map(name => since.outgoing_calls("MAIL {name}@example.com").size)
}

fn last_letter(since: Checkpoint, name: Str) -> List<Text> {
  last_as_reply(since.outgoing_calls("MAIL {name}@example.com")).body
    .lines()
    .map(line => Text(line))
}

test "those who have to answer are mailed what they'd lose" with scenarios {
  play(() => {
    (chet, since) = (village().chet, checkpoint())
    _ = apply_for_area(chet, 2, 9)
    expect letters(since) == [1, 1, 0]
    expect last_letter(since, "bano") == [
      "chet applied for this change on Rampur Minor:",
      "- Chet: area from 4 to 9 acres",
      "",
      "This would hurt your farm, Bano. It loses 10 h a week.",
      "Old turn: Thu 5:40 pm to Sat 7:40 pm (50 h, 25 h 40 min at night)",
      "New turn: Thu 1:00 am to Fri 5:00 pm (40 h, 17 h at night)",
      "",
      "You can agree or object until Mon 8 Mar, 2:30 pm.",
      "",
      "https://app.example/applications/1",
    ]
  })
}

test "an approval is mailed to all, with word of what it does to other applications"
    with scenarios {
  play(() => {
    Village { officer, amar, bano, chet } = village()
    first = apply_for_area(chet, 2, 9)
    _ = (apply_for_area(bano, 1, 7), apply_for_area(amar, 2, 3))
    wait(168h)
    since = checkpoint()
    approve_now(officer, first)

    // Each is told of the approval, is asked again about Bano's, and hears that Amar's is
    // overtaken.
    expect letters(since) == [3, 3, 3]
  })
}

test "an approval's mail gives the new turn, and when it starts" with scenarios {
  play(() => {
    Village { officer, chet, .. } = village()
    number = apply_for_area(chet, 2, 9)
    wait(168h)
    since = checkpoint()
    approve_now(officer, number)
    expect letters(since) == [1, 1, 1]
    expect last_letter(since, "amar")[3..8] == [
      "The canal officer has approved it: The deed is in order.",
      "",
      "From 6 am on Mon 15 Mar 2027, for your farm, Amar:",
      "Old turn: Mon 6:20 am to Thu 5:40 pm (83 h 20 min, 36 h at night)",
      "New turn: Mon 6:20 am to Thu 1:00 am (66 h 40 min, 31 h at night)",
    ]
  })
}

test "a refusal is mailed to the applicant and those who were asked" with scenarios {
  play(() => {
    Village { officer, chet, .. } = village()

    // This moves Bano an hour further into the night, and hurts nobody else.
    number = apply_for(chet, farms => { (farms[1].travel, farms[2].travel) = (60, 0) })
    wait(1m)
    since = checkpoint()
    officer.send(Server.rulings.refuse(seen_docket(officer, number), "It was measured last year."))
    expect letters(since) == [0, 1, 1]
    expect last_letter(since, "chet")
      .has("The canal officer has refused it: It was measured last year.")
  })
}

test "an applicant can't stop the mail by putting odd characters in a name" with scenarios {
  play(() => {
    (chet, since) = (village().chet, checkpoint())
    odd = Farm { id: -1, name: "ਦੇਵ\u{0}\r.\r\n.\r\n\u{7f}", acres: 20, travel: 0 }
    _ = apply_for(chet, farms => farms.push(odd))
    expect letters(since) == [1, 1, 0]
  })
}
