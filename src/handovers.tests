// The seven days that an approval waits after a farm changes hands.
import server/scenarios
import ./helpers/accounts { id_of, officer, send_invitation, signed_in }
import ./helpers/canals { canal_with_officers, link, wait_for_noon }
import ./helpers/steps { amar_applies, answer, chet_is_hurt, record_as, refusal_to, serve_as }
import ./main { play }
import ./people

test "of a farm's two waits the later one counts, and a tie counts as a taking" with scenarios {
  play(() => {
    chet_is_hurt()
    serve_as("a", [3])
    (amar_id, bano_id) = (id_of(officer(), "amar"), id_of(officer(), "bano"))
    wait_for_noon(1)
    link(officer(), "Chet", amar_id)
    wait_for_noon(2)
    link(officer(), "Chet", bano_id)
    expect refusal_to("b")
      == "A farm that this hurts was taken from an account, so it waits until Fri 19 Mar, 12:00 pm."

    wait_for_noon(3)
    link(officer(), "Chet", none)
    wait_for_noon(4)
    link(officer(), "Chet", amar_id)
    expect refusal_to("b")
      == "A farm that this hurts was served and then linked to an account, so it waits until Sun 21 Mar, 12:00 pm."
  })
}

test "deleting an invitation takes its farm, which has to be served, and then still waits"
    with scenarios {
  play(() => {
    canal_with_officers()
    _ = send_invitation("chet")
    chet_id = id_of(officer(), "chet")
    link(officer(), "Chet", chet_id)
    answer(signed_in("bano"), amar_applies(), 2, :agrees)
    wait_for_noon(2)
    officer().send(Server.people.withdraw(chet_id))
    expect refusal_to("b") == "One farm has yet to be served."

    serve_as("a", [3])
    record_as("a", 3, :agrees)
    expect refusal_to("b")
      == "A farm that this hurts was taken from an account, so it waits until Fri 19 Mar, 12:00 pm."
  })
}
