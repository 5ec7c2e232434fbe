// Once a change is approved, the old and new turns in every other open application are no longer
// the real ones. So each is worked out again, and the farmers are asked afresh.
import server/backend { Tx }
import server/store
import ./carried
import ./merge
import ./rows { Application, Hearing, Schedule, time_to_answer }
import ./state { State }

pub fn update_others(edit db: State, tx: Tx, approved: Int) {
  spec original = db.applications
  for (number, found) in db.open_applications() {
    // Each application is as it was, or has been updated once.
    invariant every n: Int {
      identical(db.applications.row(n), original.row(n))
        or (original.row(n) is some(was)
          and db.applications.row(n) is some(it)
          and is_update(was, it, db.schedules, tx.now))
    }

    updated = on_latest_schedule(db, found, tx.now)
    is_open = updated.status is :open
    db.applications.put(number, updated)
    db.record(tx, number, if is_open { :heard_again(approved) } else { :overtaken(approved) })
  }
}

fn on_latest_schedule(db: State, found: Application, now: Moment) -> Application {
  claim is_update(found, result, db.schedules, now)

  (earlier, latest) = (found.hearing, db.schedules.size())
  if found.status is not :open or earlier.schedule >= latest { panic("it should be out of date") }

  farms = merge.carry_over(db.farms_of(earlier.schedule), earlier.farms, db.farms_of(latest))
    else return Application { ..found, status: :overtaken }
  hearing = Hearing { schedule: latest, farms, answer_by: now + time_to_answer }
  Application { ..found, hearing }
}

spec fn is_update(
  was: Application,
  updated: Application,
  schedules: store.Table<Int, Schedule>,
  now: Moment,
) -> Bool {
  is_overtaken = identical(updated, Application { ..was, status: :overtaken })
  is_heard_again = identical(updated, Application { ..was, hearing: updated.hearing })
    and updated.hearing.schedule == schedules.size()
    and updated.hearing.answer_by == now + time_to_answer
    and schedules.row(was.hearing.schedule) is some(base)
    and schedules.row(updated.hearing.schedule) is some(latest)
    and carried.is_same_change(base.farms, was.hearing.farms, latest.farms, updated.hearing.farms)
  was.status is :open
    and was.hearing.schedule < schedules.size()
    and (is_overtaken or is_heard_again)
}
