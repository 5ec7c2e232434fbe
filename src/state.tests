// These tests break each rule in `State.rules` on purpose. The mutations never do, so nothing else
// would notice if a rule were weakened or removed. The same works for a rule that you add.

import ../share/farms { Farm }

fn schedule_from(first_week: Int) -> Schedule {
  farms = Farms.of([Farm { id: 1, name: "Ann", acres: 1, travel: 0 }]) else panic("that's valid")
  Schedule { first_week, farms }
}

// Returns whether the rules let `user_id` make this edit, starting from a State with one
// schedule.
fn is_allowed(user_id: Str, role: Int = 0, make_edit: fn(edit State)) -> Bool {
  var before = State {}
  before.schedules.insert(1, schedule_from(0))
  var after = copy before, tx = saved_state.fake_tx(user_id, Moment.epoch(), role)
  make_edit(edit after)
  saved_state.run_rules(before, after, edit tx)
  tx.broken_rule is none  // It's an Error, whose text() is the rule's message, or else its name.
}

test "only staff can set someone else's name" {
  expect is_allowed("ann", current => current.names.put("ann", "Ann"))
  expect not is_allowed("bo", current => current.names.put("ann", "Ann"))
  expect is_allowed("bo", Role.officer.rank(), current => current.names.put("ann", "Ann"))
}

test "a published schedule is never edited or removed" {
  expect not is_allowed("ann", current => current.schedules.remove(1))
  expect not is_allowed("ann", current => current.schedules.put(1, schedule_from(7)))
}

test "the canal's name and clock are fixed once it has turns" {
  expect not is_allowed("ann", current => { current.canal.zone = :pakistan })
}

test "only an officer says whose a farm is" {
  expect is_allowed("bo", Role.officer.rank(), current => current.links.put(1, Link {
    user_id: "ann",
  }))

  expect not is_allowed("ann", current => current.links.put(1, Link { user_id: "ann" }))
}
