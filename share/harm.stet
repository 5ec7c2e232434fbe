// Works out what a change would do to each farm, and whom it would hurt.
import ./farms { Farm, Farms }
import ./turns { Turn, turns_of }
import ./weeks { night_between }

// Gives the ids of the farms that have to be heard before `before` can become `after`.
pub fn hurt_farms(before: Farms, after: Farms) -> List<Int> {
  claim is_who_is_hurt(result, turns_of(before), turns_of(after))

  hurt_between(turns_of(before), turns_of(after))
}

fn hurt_between(old_turns: [Turn], new_turns: [Turn]) -> List<Int> {
  claim is_who_is_hurt(result, old_turns, new_turns)

  hurt = old_turns.filter(turn => not new_turns.any(it => it.is_as_good_as(turn)))
  hurt.map(turn => turn.farm.id)
}

spec fn is_who_is_hurt(ids: [Int], old_turns: [Turn], new_turns: [Turn]) -> Bool {
  // A farm that isn't asked keeps all its minutes, and gets no more of the night.
  misses_nobody = every was in old_turns { ids.has(was.farm.id) or is_no_worse_off(was, new_turns) }

  // Nobody else can hold up a change.
  adds_nobody = every id in ids {
    any was in old_turns { was.farm.id == id and not is_no_worse_off(was, new_turns) }
  }

  misses_nobody and adds_nobody
}

spec fn is_no_worse_off(was: Turn, new_turns: [Turn]) -> Bool {
  any turn in new_turns {
    turn.farm.id == was.farm.id
      and turn.end - turn.start >= was.end - was.start
      and night_between(turn.start, turn.end) <= night_between(was.start, was.end)
  }
}

// `before` is none for a farm that would be added, and `after` for one that would be removed.
pub data Effect { farm: Farm, before: Turn?, after: Turn?, is_hurt: Bool }

pub fn Effect.minutes_gained(self) -> Int {
  (@after?.minutes() else 0) - (@before?.minutes() else 0)
}

pub fn Effect.night_gained(self) -> Int { (@after?.night() else 0) - (@before?.night() else 0) }

// Gives the farms in their new order, and then those that would be removed.
pub fn effects(before: Farms, after: Farms) -> List<Effect> {
  // No farm is left out, whether it stays, is added or is removed.
  claim every farm in before { result.any(it => it.farm.id == farm.id) }
  claim every farm in after { result.any(it => it.farm.id == farm.id) }

  (old_turns, new_turns, hurt) = (turns_of(before), turns_of(after), hurt_farms(before, after))
  removed = before.filter(farm => farms.with_id(after, farm.id) is none)
  concerned = after + removed
  prove every farm in before { concerned.any(it => it.id == farm.id) }
  concerned.map(farm => Effect {
    farm,
    before: old_turns.first_where(turn => turn.farm.id == farm.id),
    after: new_turns.first_where(turn => turn.farm.id == farm.id),
    is_hurt: hurt.has(farm.id),
  })
}
