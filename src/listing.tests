import calls { Seen }
import test_tabs { css }
import unicode
import server/scenarios
import ../share/farms { FarmName }
import ../share/names
import ./helpers/accounts { signed_in }
import ./helpers/canals { published, save_list, three_farms }
import ./helpers/screens { enter_farm }
import ./helpers/steps { apply_for }
import ./main { play }
import ./merge
import ./setup

fn new_farm(name: FarmName) -> Farm { Farm { id: -1, name, acres: 6, travel: 10 } }

// Gives the reason why a farm of this name can't join Amar, Bano and Chet, if there is one.
fn refusal_of(name: FarmName, is_first_list: Bool) -> Text? {
  {
    if is_first_list {
      officer = signed_in("admin")
      saved = save_list(officer, three_farms + [new_farm(name)])
      officer.send(Server.setup.publish(Seen.of(saved)))
    } else {
      _ = apply_for(published(), farms => farms.push(new_farm(name)))
    }
  } catch e {
    return e.message
  }

  none
}

const two_chets = "Two farms are called Chet. Add something that tells them apart."

test "a new farm's name is refused if it looks like another's, or disturbs the text around it"
    with scenarios {
  play(() => {
    cases: List<(FarmName, Text)> = [
      ("Chet\u{200b}", two_chets),
      ("Ch\u{200d}et", two_chets),
      ("Dev\u{202e}", "The name Dev has a character that changes the direction of text."),
      ("Dev\nSingh", "The name Dev Singh has a line break."),
      ("Dev\u{7}", "The name Dev has a control character."),
      ("\u{ad}", "A farm's name has only characters that don't show."),
    ]
    (name, reason) = cases[each(0..6)]
    expect refusal_of(name, is_first_list: each(true, false)) == reason
  })
}

test "Gurmukhi and Urdu names are accepted, with their joiners" with scenarios {
  play(() => {
    written: List<FarmName> = ["ਚੇਤ ਸਿੰਘ", "علی\u{200c}پور"]
    expect refusal_of(written[each(0, 1)], is_first_list: each(true, false)) is none
  })
}

test "the form says what's wrong with a name before it's sent" with scenarios, test_tabs {
  play(() => {
    tab = published().open_tab("/applications/new")
    enter_farm(tab, 4, "Chet\u{200b}", "6", "10")
    expect tab.texts(css("aside .alert")) == [two_chets]
  })
}

// ## Whole kinds of character, as Unicode lists them

fn chars_with(property: Str) -> List<Char> {
  ranges = unicode.property_ranges(property) else panic("there's no such property")
  var found = List<Char>()
  for range in ranges.chunks(2) {
    for code in range[0]..=range[1] { found.push(Char.of(u32(code)) else continue) }
  }

  found
}

fn name_with(name: Str, at: Int, added: Char) -> FarmName {
  var text = ""
  for i, c in name.chars.list() {
    if i == at { text.push_char(added) }
    text.push_char(c)
  }

  if at >= name.char_count() { text.push_char(added) }
  FarmName.of(text) else panic("that's a name")
}

fn is_accepted(entered: [Farm], known: [Farm]) -> Bool {
  var db = State { last_farm_id: 9 }
  not (accept(edit db, entered, known) fails _)
}

const samples: List<FarmName> = ["Chet", "ਚੇਤ ਸਿੰਘ", "علی پور", "Rene\u{301}e"]

type Place = Int where 0 <= it <= 8

test "no character that doesn't show makes a name new, wherever it's put" (at: Place) {
  set_time_limit(2m)
  name = samples[each(0..4)]
  old_farm = Farm { ..new_farm(name), id: 1 }
  for hidden in chars_with("Default_Ignorable_Code_Point") {
    twin = new_farm(name_with(name, at, hidden))
    expect not is_accepted([twin, old_farm], [old_farm]) and not is_accepted([old_farm, twin], [])
  }
}

test "no kind or number of spaces makes a name new" {
  old_farm = Farm { ..new_farm("Dev Singh"), id: 1 }
  for space in chars_with("White_Space") {
    for name in [name_with("DevSingh", 3, space), name_with("Dev Singh", 3, space)] {
      expect not is_accepted([old_farm, new_farm(name)], [old_farm])
    }
  }
}

test "a new name has no control, line break or override, but may have joiners and marks" (
  at: Place,
) {
  name = samples[each(0..4)]
  harmless: [Char] = ['\u{200c}', '\u{200d}', '\u{200e}', '\u{200f}', '\u{61c}']
  for c in ["Cc", "Zl", "Zp", "Bidi_Control", "Join_Control"].flat_map(chars_with) {
    expect is_accepted([new_farm(name_with(name, at, c))], []) == harmless.has(c)
  }
}

test "published names stop no application, and overtake none" (name: FarmName, added: Char) {
  twin = FarmName.of("{name}{each(added, '\u{200b}', '\u{202e}', '\n')}") else return
  base = [Farm { ..new_farm(name), id: 1 }, Farm { ..new_farm(twin), id: 2 }]
  var wanted: List<Farm> = copy base, latest: List<Farm> = copy base
  buyers: List<FarmName> = ["Dev", "Eshar", "Fateh"]
  taken = base.map(farm => names.key(farm.name))
  wanted.push(
    new_farm(buyers.first_where(it => not taken.has(names.key(it))) else panic("one is free"))
  )
  latest[0].acres = 9
  expect is_accepted(wanted, base) and is_accepted(latest, base)
  expect merge.carry_over(base, wanted, latest) is not none
}
