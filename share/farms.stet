// The figures that a schedule is worked out from.
import ./names

pub const minutes_in_week = 10_080
pub const max_farms = 200

// A form shows the message that follows each `where`.
pub type FarmName = Text
  where not it.is_blank() and it.char_count() <= 60, "Enter a name of up to 60 characters."

pub type Acres = Decimal(2) where 0.01 <= it <= 10_000, "Enter from 0.01 to 10,000 acres."
pub type Travel = Int where 0 <= it < minutes_in_week, "Enter whole minutes, less than a week."

// `travel` is the minutes that water takes to get here from the farm before, or from the outlet.
pub data Farm { key id: Int, name: FarmName, acres: Acres, travel: Travel }

// The farms along the canal, in the order that water reaches them.
pub type Farms = List<Farm> where can_share_week(it)

pub fn with_id(farms: [Farm], id: Int) -> read Farm? { farms.first_where(farm => farm.id == id) }

// Areas are compared in hundredths of an acre.
pub fn area(farm: Farm) -> Int { farm.acres.units }
pub fn total_area(farms: [Farm]) -> Int { farms.sum(area) }
pub fn total_travel(farms: [Farm]) -> Int { farms.sum(farm => farm.travel) }

// The minutes that are left to share, once the water has done its traveling.
pub fn watering_minutes(farms: [Farm]) -> Int { minutes_in_week - total_travel(farms) }

pub fn can_share_week(farms: [Farm]) -> Bool {
  1 <= farms.size <= max_farms and has_distinct_ids(farms) and first_dry(farms) is none
}

fn has_distinct_ids(farms: [Farm]) -> Bool {
  farms.all(farm => farms.count(other => other.id == farm.id) == 1)
}

// Finds a farm whose share of the week would be less than a minute.
fn first_dry(farms: [Farm]) -> Int? {
  (minutes, whole) = (watering_minutes(farms), total_area(farms))
  farms.find_where(farm => minutes * area(farm) < whole)
}

// Says what's wrong with a list that someone has entered, if anything is. The names of the farms
// in `published` can't be changed, so they're never at fault.
pub fn problem(farms: [Farm], published: [Farm]) -> Text? {
  claim if result is none { can_share_week(farms) }

  if farms.is_empty() { return "List at least one farm." }
  if farms.size > max_farms { return "A canal can have up to {max_farms} farms." }
  if not has_distinct_ids(farms) { return "A farm is listed twice." }
  if problem_with_names(farms, published) is some(found) { return found }
  if watering_minutes(farms) <= 0 { return "Travel time would take up the whole week." }
  dry = try first_dry(farms)
  "{farms[dry].name} would get less than a minute of water."
}

fn problem_with_names(farms: [Farm], published: [Farm]) -> Text? {
  var taken = Set<Text>()
  for farm in farms {
    if with_id(published, farm.id) is not none { taken.add(names.key(farm.name)) }
  }

  for farm in farms {
    if with_id(published, farm.id) is not none { continue }
    if names.problem(farm.name) is some(found) { return found }
    if not taken.add(names.key(farm.name)) {
      return "Two farms are called {names.as_seen(farm.name)}. Add something that tells them apart."
    }
  }

  none
}
