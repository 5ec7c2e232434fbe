// Names differ only within one schedule, so a list that mixes schedules says which farms are
// coming, and which are going or gone.
import ../share/farms { Farm }
import ../share/words
import ./state { State }

// A farm is on the canal from one week until the start of another. `added_by` is an application.
data Stay { added_by: Int?, from: Int, until: Int? = none }

pub type Labels { stays: Map<Int, Stay>, this_week: Int }

pub fn Labels.new(db: State, now: Moment) -> Labels {
  var stays = Map<Int, Stay>(), earlier = List<Int>()
  for row in db.schedules.all() {
    schedule = row.value()
    ids = schedule.farms.map(farm => farm.id)
    for id in ids {
      if stays.has(id) { continue }
      stays[id] = Stay { added_by: schedule.application, from: schedule.first_week }
    }

    for id in earlier {
      if not ids.has(id) and edit stays.get(id) is some(stay) { stay.until = schedule.first_week }
    }

    earlier = ids
  }

  Labels { stays, this_week: db.canal.zone.week_at(now) }
}

// As in "Chet (going on Mon 12 Apr 2027)", for a farm of any schedule.
pub fn Labels.of(self, farm: Farm) -> Text {
  stay = @stays.get(farm.id) else panic("it's in a schedule")
  var notes = List<Text>()
  if stay.added_by is some(number) {
    monday = words.week_start(stay.from)
    if stay.until == stay.from {
      return "{farm.name} (added for {monday} by application {number}, but removed again)"
    }

    if stay.from > @this_week { notes.push("coming on {monday}") }
  }

  if stay.until is some(week) {
    notes.push(
      "{if week > @this_week { "going on" } else { "gone since" }} {words.week_start(week)}"
    )
  }

  if notes.is_empty() { Text(farm.name) } else { "{farm.name} ({notes.join(", and ")})" }
}
