import test_tabs { css }
import server/scenarios { checkpoint, wait }
import ./account { signed_in }
import ./answers { answer }
import ./applications { apply_for_area }
import ./hearings { officer, wait_for_noon }
import ./main { play }
import ./mondays { all_agree, approve_from }
import ./notices { last_letter }
import ./paper { record_as, serve_as }

// Amar's 9 acres are approved from Mon 6 Sep, and on this day he applies for 10.
fn amar_applies_again(day: Int) {
  all_agree()
  approve_from("2027-09-06")
  if day > 0 { wait_for_noon(day) }
  wait(30s)
  _ = apply_for_area(signed_in("amar"), 0, 10)
}

const to_come =
  "That old turn doesn't start until Mon 6 Sep 2027, since it's from an earlier approval."

test "a letter says if its old turn hasn't started, and when it does" with scenarios {
  set_time_limit(2m)
  play(() => {
    since = checkpoint()
    day = each(0, 181)  // That's Wed 10 Mar, or Tue 7 Sep.
    amar_applies_again(day)
    wait(30s)
    letter = last_letter(since, "bano")
    expect letter[4].starts_with("Old turn: Thu 6:07 am to Sat 5:59 am")
    expect letter[6] == if day == 0 { to_come } else { "" }
  })
}

test "so do an approval's letter, its sheet and its page" with scenarios, test_tabs {
  play(() => {
    amar_applies_again(0)
    answer(signed_in("bano"), 2, 2, :agrees)
    serve_as("a", [3], 2)
    record_as("a", 3, :agrees, number: 2)
    wait_for_noon(7)
    since = checkpoint()
    (monday, more) =
      each(("2027-09-13", ""), ("2027-09-06", " The new turn takes its place from that same day."))
    approve_from(monday, 2)
    wait(30s)
    expect last_letter(since, "bano").has("{to_come}{more}")
    tab = officer().open_tab("/applications/2")
    expect tab.has_text(css("main"), "a change that's approved but hasn't started")
    tab.visit("/applications/2/new-turns")
    expect tab.is_visible("{to_come}{more}")

    tab.visit("/applications/1")
    expect not tab.has_text(css("main"), "hasn't started")
    tab.visit("/applications/1/new-turns")
    expect not tab.has_text(css(".sheet"), "doesn't start")
  })
}
