// A week's turns to the minute, and the sum that shows they fill it.
import fields
import extra/data_table
import ../../share/farms { Acres }
import ../../share/turns { Turn }
import ../../share/weeks
import ../../share/words

// A table with no pager drops the rows beyond its first page, so this is the largest there can be.
pub const all_rows = data_table.Query { page_size: 0xffff_ffff }

data Row {
  id: Int,
  name: Text,
  acres: Acres,
  travel: Int,
  start: Int,
  end: Int,
  minutes: Int,
  night: Int,
}

Row is fields.Fields

fn row_of(turn: Turn) -> Row {
  Row {
    id: turn.farm.id,
    name: turn.farm.name,
    acres: turn.farm.acres,
    travel: turn.farm.travel,
    start: turn.start,
    end: turn.end,
    minutes: turn.minutes(),
    night: turn.night(),
  }
}

pub view TurnsTable(turns: [Turn], mine: [Int] = []) {
  var query = all_rows
  live columns = [
    data_table.column("name", "Farm"),
    data_table.column("acres", "Acres"),
    data_table.column("travel", "Travel"),
    data_table.column("start", "From"),
    data_table.column("end", "Until"),
    data_table.column("minutes", "Turn"),
    data_table.column("night", "At night"),
  ]
  live table = data_table.table(
    turns.map(row_of),
    row => "{row.id}",
    @columns,
    @query,
    on.query: @query = value,
  )
  live watering = turns.sum(turn => turn.minutes())
  live travel = turns.sum(turn => turn.farm.travel)
  live land = words.acres(turns.sum(turn => farms.area(turn.farm)))

  <data_table.Table table={@table} label="Turns" class="compact-cards">
    view cell(row, field) {
      match field {
        "name" => <FarmName name={row.name} is_mine={mine.has(row.id)}/>
        "acres" => "{words.acres(row.acres.units)}"
        "travel" => "{words.length(row.travel)}"
        "start" => "{words.weekly_time(row.start)}"
        "end" => "{words.weekly_time(row.end)}"
        "minutes" => "{words.length(row.minutes)}"
        else => "{words.length(row.night)}"
      }
    }
  </data_table.Table>
  <p class="muted week-sum">
    "{@land} acres share {words.length(@watering)} of water. With {words.length(@travel)} of travel, that makes {words.length(@watering + @travel)}."
  </p>
}

pub view FarmName(name: Str, is_mine: Bool) {
  <strong class.my-farm={is_mine}>{name}</strong>
  if is_mine {
    " "
    <span class="badge primary">"Yours"</span>
  }
}
