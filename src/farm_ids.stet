// The rules that keep a new farm from inheriting another's farmer or answers. No id in use is above
// `last_farm_id`, and a new farm's is above what that was, so no farm has ever had it.
import ../share/farms { Farm }
import ./state { State }

// A list first enters the store as the first schedule, or in a new application. Other rules say
// what may become of it.
pub fn new_farms_get_new_ids(before: State, after: State) -> Bool {
  in_first_schedule = after.schedules.all_changes(before.schedules, (number, _, new_row) => {
    schedule = new_row else return true
    number != 1 or are_known_or_new(schedule.farms, [], before.last_farm_id)
  })

  in_applications = after.applications.all_changes(before.applications, (_, old_row, new_row) => {
    (none, some(filed)) = (old_row, new_row) else return true
    basis = after.schedules.get(filed.hearing.schedule) else return false
    are_known_or_new(filed.hearing.farms, basis.farms, before.last_farm_id)
  })

  after.last_farm_id >= before.last_farm_id and in_first_schedule and in_applications
}

// A known farm keeps its name, or its id would in effect have gone to another.
pub fn are_known_or_new(listed: [Farm], known: [Farm], last_id: Int) -> Bool {
  listed.all(
    farm => farm.id > last_id or known.any(was => was.id == farm.id and was.name == farm.name)
  )
}

pub fn are_counted(before: State, after: State) -> Bool {
  last = after.last_farm_id
  after.schedules.all_new_values(before.schedules, it => it.farms, farms => are_up_to(farms, last))
    and after.applications.all_new_values(
      before.applications,
      it => it.hearing.farms,
      farms => are_up_to(farms, last),
    )
    and after.links.all_changes(before.links, (id, _, link) => link is none or id <= last)
}

pub fn are_up_to(listed: [Farm], last_id: Int) -> Bool { listed.all(farm => farm.id <= last_id) }

pub spec fn are_all_counted(state: State) -> Bool {
  every key: Int {
    (if state.schedules.row(key) is some(schedule) {
      are_up_to(schedule.farms, state.last_farm_id)
    })
      and (if state.applications.row(key) is some(application) {
        are_up_to(application.hearing.farms, state.last_farm_id)
      })
      and (if state.links.row(key) is not none { key <= state.last_farm_id })
  }
}

pub proof fn a_new_canal_has_no_ids() { claim are_all_counted(State {}) }
