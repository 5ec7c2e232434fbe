// The turns of any one week, and where the water is now.
import time
import server/backend { Now, User }
import ../share/farms { Farms, minutes_in_week }
import ../share/turns { Turn, turns_of }
import ../share/weeks
import ./access
import ./state { State }

// The weeks are shown this far ahead, or as far as an approved change's start.
const weeks_ahead = 2

pub data Week { number: Int, farms: Farms, has_earlier: Bool, has_later: Bool }

// Gives this week, or else the one that's nearest to `date` of those that can be shown. There's
// none until the turns are published, or for someone who may not see them.
export query week(user: User, db: State, now: Now, date: time.Date?) -> Week? {
  claim if succeeds and result is some(shown) { db.farms_in(shown.number) == shown.farms }

  // It's the week that was asked for, if that can be shown.
  spec under_way = db.canal.zone.week_at(now)
  spec asked = if date is some(day) { weeks.week_of(day) } else { under_way }
  spec furthest = max(under_way + 2, db.schedules.row(db.schedules.size())?.first_week else 0)
  claim if access.may_view(db, user) and db.schedules.row(1) is some(oldest) {
    if oldest.first_week <= asked <= furthest { succeeds and result?.number == asked }
  }

  // Nothing further is shown.
  claim if succeeds and result is some(shown) and db.schedules.row(1) is some(oldest) {
    shown.number <= max(oldest.first_week, furthest)
  }

  if not access.may_view(db, user) { return none }
  first = (try db.schedules.get(1)).first_week
  this_week = db.canal.zone.week_at(now)
  last = max(this_week + weeks_ahead, db.last_start())
  number = max(first, min(last, date.map(it => weeks.week_of(it)) else this_week))
  farms = db.farms_in(number) else panic("the first schedule had begun")
  Week { number, farms, has_earlier: number > first, has_later: number < last }
}

pub data DatedTurn { week: Int, turn: Turn }

// `minute` counts from the start of `week`. `flowing` is the turn that the water is at, or is on
// its way to, and `mine` has the next turn to end for each of the user's farms.
pub data Today {
  week: Int,
  minute: Int,
  flowing: Turn,
  mine: List<DatedTurn>,
  new_turns_from: List<Int>,
}

export query today(user: User, db: State, now: Now) -> Today? {
  claim if not access.may_view(db, user) { succeeds and result is none }
  claim if succeeds and result is some(shown) {
    shown.week == db.canal.zone.week_at(now)
      and shown.minute == (now.seconds() - db.canal.zone.start_of(shown.week)) / 60
  }

  // Each of the user's turns is a turn of the week that it's shown for.
  claim if succeeds and result is some(shown) {
    every dated in shown.mine { is_real(db, dated) }
  }

  if not access.may_view(db, user) { return none }
  this_week = db.canal.zone.week_at(now)
  minute = db.canal.zone.minute_at(now) - this_week * minutes_in_week
  coming =
    dated_turns(db, this_week).filter(it => it.turn.end > minute) + dated_turns(db, this_week + 1)

  flowing = (try coming.first()).turn
  new_turns_from = coming_starts(db, this_week)
  mine = db.farm_ids_of(user.id).filter_map(id => {
    coming.first_where(it => it.turn.farm.id == id) else first_turn(db, new_turns_from, id)
  })

  Today {
    week: this_week,
    minute,
    flowing,
    mine: mine.sorted_by(it => (it.week, it.turn.start)),
    new_turns_from,
  }
}

// Gives each coming week in which an approved change starts, soonest first.
fn coming_starts(db: State, this_week: Int) -> List<Int> {
  var starts = List<Int>()
  for row in db.schedules.all().reversed() {
    first_week = row.value().first_week
    if first_week <= this_week { break }
    if starts.last() != first_week { starts.push(first_week) }
  }

  starts.reversed()
}

// For a farm that's added in one of these weeks.
fn first_turn(db: State, starts: [Int], farm_id: Int) -> DatedTurn? {
  claim if result is some(dated) { is_real(db, dated) and dated.turn.farm.id == farm_id }

  week = try starts.first_where(it => has_turn(db, it, farm_id))
  dated_turns(db, week).first_where(it => it.turn.farm.id == farm_id)
}

fn has_turn(db: State, week: Int, farm_id: Int) -> Bool {
  db.farms_in(week) is some(farms) and farms.any(it => it.id == farm_id)
}

fn dated_turns(db: State, week: Int) -> List<DatedTurn> {
  claim every dated in result { is_real(db, dated) }

  farms = db.farms_in(week) else return []
  turns_of(farms).map(turn => DatedTurn { week, turn })
}

spec fn is_real(db: State, dated: DatedTurn) -> Bool {
  db.farms_in(dated.week) is some(farms) and turns_of(farms).has(dated.turn)
}
