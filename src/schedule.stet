// The turns of any one week.
import time
import server/backend { Now, User }
import ../share/farms { Farms }
import ../share/weeks
import ./access
import ./state { State }

// Nothing is ever approved for further ahead than this.
const weeks_ahead = 2

pub data Week { number: Int, farms: Farms, has_earlier: Bool, has_later: Bool }

// Gives this week, or else the one that's nearest to `date` of those that can be shown. There's
// none until the turns are published, or for someone who may not see them.
export query week(user: User, db: State, now: Now, date: time.Date?) -> Week? {
  if not access.may_view(db, user) { return none }
  first = (try db.schedules.get(1)).first_week
  this_week = db.canal.zone.week_at(now)
  last = this_week + weeks_ahead
  number = max(first, min(last, date.map(it => weeks.week_of(it)) else this_week))
  farms = db.farms_in(number) else panic("the first schedule had begun")
  Week { number, farms, has_earlier: number > first, has_later: number < last }
}
