// Plain values for any test. The helpers for scenes are in src/helpers/.
import time
import ./farms { Acres, Farm, FarmName, Farms }

// Makes farms from their acres and travel minutes. They're named A, B, C and numbered 1, 2, 3.
pub fn listed(figures: [(Int, Int)]) -> List<Farm> {
  List.filled_by(figures.size, i => Farm {
    id: i + 1,
    name: FarmName.of("{Char(u8('A' + i))}") else panic("that's a name"),
    acres: Acres.units(figures[i].0 * 100),
    travel: figures[i].1,
  })
}

pub fn farms_with(figures: [(Int, Int)]) -> Farms {
  Farms.of(listed(figures)) else panic("those farms can't share a week")
}

pub fn three() -> List<Farm> { listed([(10, 20), (6, 0), (4, 60)]) }

pub fn moment(text: Str) -> Moment { time.parse(text) else panic("that isn't a time") }
