import server/scenarios {
  Checkpoint, PeerResponse, TestClient, checkpoint, kill, last_as_reply, set_peer, start,
  stored_rows, wait,
}
import ../share/farms { Acres, Farm }
import ./account { UserName }
import ./applications
import ./helpers/accounts { accept, mailed_code, signed_in }
import ./helpers/canals { Village, link, link_named, village }
import ./helpers/replies { last_letter, letters }
import ./helpers/steps { answer, apply_for, apply_for_area, apply_to_add, approve_now, seen_docket }
import ./main { play }
import ./people
import ./rulings

test "those who have to answer are mailed what they'd lose" with scenarios {
  play(() => {
    (chet, since) = (village().chet, checkpoint())
    _ = apply_for_area(chet, 2, 9)
    expect letters(since) == [1, 1, 0]
    expect last_letter(since, "bano") == [
      "chet applied for this change on Rampur Minor:",
      "- Chet: area from 4 to 9 acres",
      "",
      "This would hurt your farm, Bano. It loses 10 h a week.",
      "Old turn: Thu 5:40 pm to Sat 7:40 pm (50 h, 25 h 40 min at night)",
      "New turn: Thu 1:00 am to Fri 5:00 pm (40 h, 17 h at night)",
      "",
      "You can agree or object until Mon 8 Mar, 2:30 pm.",
      "",
      "https://app.example/applications/1",
    ]
  })
}

test "a crash just after an application doesn't lose its mail" with scenarios {
  play(() => {
    (chet, since) = (village().chet, checkpoint())
    _ = apply_for_area(chet, 2, 9)
    kill()
    expect ["amar", "bano"].any(name => since.outgoing_calls("MAIL {name}@example.com").is_empty())

    // A letter that the relay was taking at the crash is sent again, so one may come twice.
    start([])
    expect letters(since) is [1 | 2, 1 | 2, 0]
  })
}

// Unlinks a farm, and returns the id of the account that had it.
fn unlink(officer: TestClient, farm_name: Str) -> Text? {
  user_id = link_named(officer, farm_name).user_id
  link(officer, farm_name, none)
  user_id
}

test "a farmer who's linked to a hurt farm while it's being heard is asked" with scenarios {
  play(() => {
    Village { officer, chet, .. } = village()
    (amar_id, bano_id) = (unlink(officer, "Amar"), unlink(officer, "Bano"))

    // The first hurts only Bano, the second hurts both, and the third is closed.
    _ = apply_for(chet, farms => { (farms[1].travel, farms[2].travel) = (60, 0) })
    _ = apply_for_area(officer, 2, 9)
    officer.send(Server.applications.withdraw(apply_for_area(officer, 2, 8)))
    wait(24h)

    since = checkpoint()
    link(officer, "Amar", amar_id)
    link(officer, "Bano", bano_id)
    expect letters(since) == [1, 2, 0]
    expect last_letter(since, "amar")[3..] == [
      "This would hurt your farm, Amar. It loses 16 h 40 min a week.",
      "Old turn: Mon 6:20 am to Thu 5:40 pm (83 h 20 min, 36 h at night)",
      "New turn: Mon 6:20 am to Thu 1:00 am (66 h 40 min, 31 h at night)",
      "",
      "You can agree or object until Tue 9 Mar, 2:30 pm.",
      "",
      "https://app.example/applications/2",
    ]
  })
}

test "a farm's new farmer is asked even though the last one had answered" with scenarios {
  play(() => {
    Village { officer, amar, chet, .. } = village()
    answer(amar, apply_for_area(chet, 2, 9), 1, :agrees)
    wait(1m)
    since = checkpoint()
    link(officer, "Amar", link_named(officer, "Bano").user_id)
    expect letters(since) == [1, 1, 0]
    expect last_letter(since, "amar")[0].contains("unlinked the farm Amar")
    expect last_letter(since, "bano")[3].starts_with("This would hurt your farm, Amar.")
  })
}

test "a letter that's held up gives its farm's own deadline, or says that it has passed"
    with scenarios {
  play(() => {
    Village { officer, chet, .. } = village()
    amar_id = unlink(officer, "Amar")
    wait(1s)
    set_peer("smtp", :down)
    _ = apply_for_area(chet, 2, 9)
    wait(168h)
    link(officer, "Amar", amar_id)
    since = checkpoint()
    set_peer("smtp", :ok)
    wait(1h)
    expect letters(since) == [1, 1, 0]
    expect last_letter(since, "amar")[7] == "You can agree or object until Mon 15 Mar, 2:30 pm."
    expect last_letter(since, "bano")[7]
      == "The time to answer ended on Mon 8 Mar, 2:30 pm. Speak to the canal officer."
  })
}

test "a farmer who was disabled when the mail went out is asked once they're enabled"
    with scenarios {
  play(() => {
    Village { officer, chet, .. } = village()
    (amar_id, since) = (link_named(officer, "Amar").user_id else "", checkpoint())
    officer.send(Server.people.set_disabled(amar_id, true))
    _ = apply_for_area(chet, 2, 9)
    expect letters(since) == [0, 1, 0]

    for _ in 0..2 { officer.send(Server.people.set_disabled(amar_id, false)) }
    expect letters(since) == [1, 1, 0]
  })
}

test "an approval is mailed to all, with word of what it does to other applications"
    with scenarios {
  play(() => {
    Village { officer, amar, bano, chet } = village()
    first = apply_for_area(chet, 2, 9)
    _ = (apply_for_area(bano, 1, 7), apply_for_area(amar, 2, 3))
    wait(168h)
    since = checkpoint()
    approve_now(officer, first)

    // Each is told of the approval, is asked again about Bano's, and hears that Amar's is
    // overtaken.
    expect letters(since) == [3, 3, 3]
  })
}

test "an approval's mail gives the new turn, and when it starts" with scenarios {
  play(() => {
    Village { officer, chet, .. } = village()
    number = apply_for_area(chet, 2, 9)
    wait(168h)
    since = checkpoint()
    approve_now(officer, number)
    expect letters(since) == [1, 1, 1]
    expect last_letter(since, "amar")[3..8] == [
      "The canal officer has approved it: The deed is in order.",
      "",
      "From 6 am on Mon 15 Mar 2027, for your farm, Amar:",
      "Old turn: Mon 6:20 am to Thu 5:40 pm (83 h 20 min, 36 h at night)",
      "New turn: Mon 6:20 am to Thu 1:00 am (66 h 40 min, 31 h at night)",
    ]
  })
}

test "a refusal is mailed to the applicant and those who were asked" with scenarios {
  play(() => {
    Village { officer, chet, .. } = village()

    // This moves Bano an hour further into the night, and hurts nobody else.
    number = apply_for(chet, farms => { (farms[1].travel, farms[2].travel) = (60, 0) })
    wait(1m)
    since = checkpoint()
    officer.send(Server.rulings.refuse(seen_docket(officer, number), "It was measured last year."))
    expect letters(since) == [0, 1, 1]
    expect last_letter(since, "chet")
      .has("The canal officer has refused it: It was measured last year.")
  })
}

test "an applicant can't stop the mail by putting odd characters in a name" with scenarios {
  play(() => {
    (officer, invitation) = (village().officer, checkpoint())
    odd: UserName = "ਦੇਵ\u{0}\r.\r\n.\r\n\u{7f}"
    officer.send(Server.people.invite(odd, "dev@example.com", :officer))
    accept(mailed_code("dev", invitation))
    since = checkpoint()
    _ = apply_for_area(signed_in("dev"), 2, 9)
    expect letters(since) == [1, 1, 1] and last_letter(since, "amar")[0].starts_with("ਦੇਵ")
  })
}

type Extent = Int where 1 <= it <= 30

// One approval can queue a letter for every farm and every open application, all in one change.
test "a waiting letter of any kind takes little room, however much is applied for" (added: Extent)
    with scenarios {
  play(() => {
    Village { officer, amar, bano, chet } = village()
    approved = apply_for_area(chet, 2, 9)
    wait(168h)
    set_peer("smtp", :down)

    amar.send(Server.applications.withdraw(apply_to_add(amar, added)))
    refused = apply_to_add(amar, added)
    officer.send(Server.rulings.refuse(seen_docket(officer, refused), "No. ".repeat(250)))
    _ = (apply_to_add(bano, added), apply_for_area(amar, 2, 3))
    approve_now(officer, approved)
    link(officer, "Amar", unlink(officer, "Amar"))

    waiting = stored_rows("kit_jobs")
    expect waiting.size >= 20 and waiting.all(job => job.value.size < 500)
  })
}

test "a letter that's held up doesn't go to someone who has been unlinked meanwhile"
    with scenarios {
  play(() => {
    (Village { officer, chet, .. }, since) = (village(), checkpoint())
    set_peer("smtp", :down)
    _ = apply_for_area(chet, 2, 9)
    _ = unlink(officer, "Amar")
    set_peer("smtp", :ok)
    expect letters(since) == [1, 1, 0]
    expect last_letter(since, "amar")[0].contains("unlinked the farm Amar")
  })
}

test "a letter that's held up doesn't ask for an answer that can no longer be given"
    with scenarios {
  play(() => {
    (chet, since) = (village().chet, checkpoint())
    set_peer("smtp", :down)
    chet.send(Server.applications.withdraw(apply_for_area(chet, 2, 9)))
    set_peer("smtp", :ok)
    expect letters(since) == [1, 1, 0]
    expect last_letter(since, "amar").has("They have now withdrawn it.")
  })
}

test "an applicant who has been unlinked isn't sent the ruling" with scenarios {
  play(() => {
    Village { officer, chet, .. } = village()
    number = apply_for_area(chet, 2, 9)
    _ = unlink(officer, "Chet")
    wait(1m)
    since = checkpoint()
    officer.send(Server.rulings.refuse(seen_docket(officer, number), "That wasn't Chet."))
    expect letters(since) == [1, 1, 0]
  })
}

test "a farmer is told that their farm was taken, whatever is done before the letter can go"
    with scenarios {
  play(() => {
    officer = village().officer
    set_peer("smtp", :down)
    bano_id = link_named(officer, "Bano").user_id else ""
    is_disabled = each(true, false)
    if is_disabled { officer.send(Server.people.set_disabled(bano_id, true)) }
    link(officer, "Bano", each(none, link_named(officer, "Chet").user_id))
    if not is_disabled { link(officer, "Bano", bano_id) }

    wait(13 * 24h)
    since = checkpoint()
    set_peer("smtp", :ok)
    wait(1h)
    expect letters(since)[1] == 1
    expect last_letter(since, "bano")[0]
      == "Canal officer unlinked the farm Bano from your account on Mon 1 Mar, 2:30 pm."
  })
}

test "a farmer is still asked in time after four days without mail" with scenarios {
  play(() => {
    (chet, since) = (village().chet, checkpoint())
    set_peer("smtp", :down)
    _ = apply_for_area(chet, 2, 9)
    wait(4 * 24h)
    set_peer("smtp", :ok)
    wait(1h)
    expect letters(since) == [1, 1, 0]
  })
}

type Days = Int where 1 <= it <= 13

test "every letter arrives once mail works again, whatever was wrong for up to two weeks" (
  days: Days,
) with scenarios {
  set_time_limit(2m)
  play(() => {
    Village { officer, amar, chet, .. } = village()
    (approved, _) = (apply_for_area(chet, 2, 9), apply_for_area(amar, 2, 3))
    _ = apply_for_area(officer, 1, 7)
    wait(168h)

    // A relay says 552 when a mailbox is full.
    set_peer("smtp", each(PeerResponse.down, :status(451), :status(552)))
    approve_now(officer, approved)
    wait(24h * days)
    since = checkpoint()
    set_peer("smtp", :ok)
    wait(1h)

    // Each is told of the approval and of the application that it overtook, and is asked again.
    expect letters(since) == [3, 3, 3]
  })
}

test "a letter that's refused for two weeks is given up" with scenarios {
  play(() => {
    (chet, since) = (village().chet, checkpoint())
    set_peer("smtp", :status(550))
    _ = apply_for_area(chet, 2, 9)
    wait(15 * 24h)
    set_peer("smtp", :ok)
    later = checkpoint()
    wait(1h)
    expect letters(later) == [0, 0, 0] and since.was_logged("550")
  })
}

test "an approval's letter that's held up says if its turn has been replaced since" with scenarios {
  play(() => {
    Village { officer, chet, .. } = village()
    set_peer("smtp", :down)
    for acres in [Acres.units(900), Acres.units(800)] {
      number = apply_for_area(chet, 2, acres)
      wait(168h)
      approve_now(officer, number)
    }

    since = checkpoint()
    set_peer("smtp", :ok)
    wait(1h)
    sent = since.outgoing_calls("MAIL amar@example.com")
    warned = sent.filter(it => it.contains("Another change has been approved since"))
    expect sent.size == 2 and warned.size == 1 and warned[0].contains("from 4 to 9 acres")
  })
}
