import test_tabs
import server/scenarios { TestClient, checkpoint, wait }
import ./helpers/accounts { invited, joined }
import ./helpers/canals { farmer_of, link_named, published }
import ./helpers/replies { last_letter, letters }
import ./helpers/screens { table_rows }
import ./main { play }
import ./people
import ./schedule

test "a farmer sees the turns only while they're linked to a farm" with scenarios, test_tabs {
  play(() => {
    (officer, bano) = (published(), joined("bano"))
    expect bano.open_tab("/").is_visible("Welcome, bano")
    expect bano.send(Server.schedule.week(none)) is none

    office = officer.open_tab("/farms")
    expect office.is_visible("Not linked to any farm yet: bano.")
    office.click("Link Bano")
    office.type("Account", "ban")
    office.click("bano (bano@example.com)")
    office.click("Save")
    expect table_rows(office)
      == ["Amar | No account | Link", "Bano | bano | Change", "Chet | No account | Link"]
    expect bano.send(Server.schedule.week(none)) is not none

    office.click("Link Bano")
    office.click("Unlink bano")
    expect bano.send(Server.schedule.week(none)) is none
  })
}

test "a farm isn't linked by a farmer, to an officer, or from an old screen" with scenarios {
  play(() => {
    officer = published()
    ((amar, amar_id), (_, clerk_id)) = (invited("amar"), invited("clerk", :officer))
    seen = Seen.of(link_named(officer, "Amar"))
    expect amar.send(Server.links.set(seen, amar_id)) fails e and e.kind is :forbidden
    expect officer.send(Server.links.set(seen, clerk_id)) fails e
      and e.message.contains("can't also answer for a farm")

    _ = farmer_of(officer, "Amar", "another")
    expect officer.send(Server.links.set(seen, amar_id)) fails e
      and e.message.contains("changed since")
  })
}

test "deleting an invitation leaves its farm with no account, and tells whoever was invited"
    with scenarios {
  play(() => {
    officer = published()
    officer.send(Server.people.invite("Amar", "amar@example.com", :farmer))
    id = copy officer.send(Server.links.accounts())[0].id
    officer.send(Server.links.set(Seen.of(link_named(officer, "Amar")), id))
    wait(1m)
    since = checkpoint()
    officer.send(Server.people.withdraw(id))
    expect link_named(officer, "Amar").user_id is none
    expect letters(since) == [1, 0, 0]
    expect last_letter(since, "amar")[0].starts_with("Canal officer unlinked the farm Amar from")
  })
}
