// Shares the week among the farms. Times here are minutes since the week began.
import decimal
import ./farms { Farm, Farms, area, minutes_in_week, total_travel, watering_minutes }
import ./weeks

// The farm has the whole flow from `start` up to `end`. For `farm.travel` minutes before that, the
// water is on its way there.
pub data Turn { farm: Farm, start: Int, end: Int }

pub fn Turn.minutes(self) -> Int { @end - @start }
pub fn Turn.night(self) -> Int { weeks.night_between(@start, @end) }

pub fn Turn.is_as_good_as(self, other: Turn) -> Bool {
  @farm.id == other.farm.id and @minutes() >= other.minutes() and @night() <= other.night()
}

pub fn turns_of(farms: Farms) -> List<Turn> {
  // Every farm has one turn, in the canal's order.
  claim result.size == farms.size
  claim every i in 0..farms.size { result[i].farm == farms[i] }

  // Turns and travel fill the week exactly, with no gap and no overlap.
  claim result[0].start == farms[0].travel
  claim every i in 1..farms.size { result[i].start == result[i - 1].end + farms[i].travel }
  claim result[farms.size - 1].end == 7 * 24 * 60

  // Each turn is less than a minute from the farm's exact share.
  claim every i in 0..farms.size { is_fair(result[i].minutes(), farms[i], farms) }

  // Nobody is left dry, and no two farms ever have the water at once.
  claim every turn in result { 0 <= turn.start < turn.end <= minutes_in_week }
  claim every i in 0..farms.size {
    every j in 0..i { result[j].end <= result[i].start }
  }

  shares = shares_of(farms)
  var turns = List<Turn>(), clock = 0
  for i, farm in farms {
    invariant turns.size == i and clock == total_travel(farms[..i]) + shares[..i].sum()
    invariant clock == if i == 0 { 0 } else { turns[i - 1].end }
    invariant every k in 0..i {
      turns[k].farm == farms[k] and turns[k].minutes() == shares[k]
    }

    invariant every k in 0..i { 0 <= turns[k].start < turns[k].end <= clock }
    invariant every k in 0..i {
      every j in 0..k { turns[j].end <= turns[k].start }
    }

    start = clock + farm.travel
    clock = start + shares[i]
    turns.push(Turn { farm, start, end: clock })
  }

  turns
}

// The minutes that each farm gets, rounded by the largest remainder.
fn shares_of(farms: Farms) -> List<Int> {
  claim result.size == farms.size and result.sum() == watering_minutes(farms)
  claim every i in 0..farms.size { is_fair(result[i], farms[i], farms) }
  claim every i in 0..farms.size { result[i] >= 1 }

  decimal.split_by_weights(watering_minutes(farms), farms.map(area))
    else panic("every farm has some land")
}

spec fn is_fair(minutes: Int, farm: Farm, farms: [Farm]) -> Bool {
  to_share = 7 * 24 * 60 - farms.sum(it => it.travel)
  all_land = farms.sum(it => it.acres.units)
  (minutes - 1) * all_land < to_share * farm.acres.units < (minutes + 1) * all_land
}
