import calls { Seen }
import test_tabs { css }
import server/scenarios
import ../share/farms { FarmName }
import ./account { signed_in }
import ./applications { apply_for }
import ./main { play }
import ./setup { enter_farm, published, save_list, three_farms }

fn new_farm(name: FarmName) -> Farm { Farm { id: -1, name, acres: 6, travel: 10 } }

// Gives the reason why a farm of this name can't join Amar, Bano and Chet, if there is one.
fn refusal_of(name: FarmName, is_first_list: Bool) -> Text? {
  {
    if is_first_list {
      officer = signed_in("admin")
      saved = save_list(officer, three_farms + [new_farm(name)])
      officer.send(Server.setup.publish(Seen.of(saved)))
    } else {
      _ = apply_for(published(), farms => farms.push(new_farm(name)))
    }
  } catch e {
    return e.message
  }

  none
}

const two_chets = "Two farms are called Chet. Add something that tells them apart."

test "a new farm's name is refused if it looks like another's, or disturbs the text around it"
    with scenarios {
  play(() => {
    cases: List<(FarmName, Text)> = [
      ("Chet\u{200b}", two_chets),
      ("Ch\u{200d}et", two_chets),
      ("Dev\u{202e}", "The name Dev has a character that changes the direction of text."),
      ("Dev\nSingh", "The name Dev Singh has a line break."),
      ("Dev\u{7}", "The name Dev has a control character."),
      ("\u{ad}", "A farm's name has only characters that don't show."),
    ]
    (name, reason) = cases[each(0..6)]
    expect refusal_of(name, is_first_list: each(true, false)) == reason
  })
}

test "Gurmukhi and Urdu names are accepted, with their joiners" with scenarios {
  play(() => {
    names: List<FarmName> = ["ਚੇਤ ਸਿੰਘ", "علی\u{200c}پور"]
    expect refusal_of(names[each(0, 1)], is_first_list: each(true, false)) is none
  })
}

test "the form says what's wrong with a name before it's sent" with scenarios, test_tabs {
  play(() => {
    tab = published().open_tab("/applications/new")
    enter_farm(tab, 4, "Chet\u{200b}", "6", "10")
    expect tab.texts(css("aside .alert")) == [two_chets]
  })
}
