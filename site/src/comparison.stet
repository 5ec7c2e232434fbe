// Everyone's old and new turns, side by side.
import fields
import icons { Icon }
import extra/data_table
import ../../share/farms { Farms }
import ../../share/harm { Effect }
import ../../share/turns { Turn, turns_of }
import ../../share/words
import ./badges { AnswerBadge, Mark }
import ./turns_table { FarmName, all_rows }
import ./week_chart { Lane, WeekChart }

// `position` is where the farm's Effect is, and the other fields are for sorting.
data Row { position: Int, name: Text, time: Int, night: Int }

Row is fields.Fields

fn row_of(position: Int, effect: Effect) -> Row {
  Row {
    position,
    name: effect.farm.name,
    time: effect.minutes_gained(),
    night: effect.night_gained(),
  }
}

// `marks` has the farms that would be hurt, by id.
pub view Comparison(before: Farms, after: Farms, mine: [Int], marks: Map<Int, Mark>) {
  live effects = harm.effects(before, after)
  live rows = List.filled_by(@effects.size, i => row_of(i, @effects[i]))
  var query = all_rows
  live columns = [
    data_table.column("name", "Farm"),
    data_table.column("before", "Old turn", has_data: false),
    data_table.column("after", "New turn", has_data: false),
    data_table.column("time", "Time"),
    data_table.column("night", "At night"),
    data_table.column("answer", "Answer", has_data: false),
  ]
  live table =
    data_table.table(@rows, row => "{row.position}", @columns, @query, on.query: @query = value)

  <section>
    <h2>"Everyone's old and new turns"</h2>
    <WeekChart
      lanes={[
        Lane { label: "Old", turns: turns_of(before) },
        Lane { label: "New", turns: turns_of(after) },
      ]}
      mine={mine}
    />
    <data_table.Table table={@table} label="Old and new turns">
      view cell(row, field) {
        effect = @effects.get(row.position) else return
        match field {
          "name" => <FarmName name={row.name} is_mine={mine.has(effect.farm.id)}/>
          "before" => <TurnTimes turn={effect.before}/>
          "after" => <TurnTimes turn={effect.after}/>
          "time" => <Difference minutes={row.time} is_worse={effect.is_hurt and row.time < 0}/>
          "night" => <Difference minutes={row.night} is_worse={effect.is_hurt and row.night > 0}/>
          else => if marks.get(effect.farm.id) is some(mark) {
            <AnswerBadge mark={mark}/>
          } else {
            <span class="muted">"Not hurt"</span>
          }
        }
      }
    </data_table.Table>
  </section>
}

view TurnTimes(turn: Turn?) {
  if turn is some(shown) {
    <span class="turn-times">
      <span>{words.span(shown)}</span>
      " "
      <small>"{words.length(shown.minutes())}, {words.night_part(shown)}"</small>
    </span>
  } else {
    <span class="muted">"No turn"</span>
  }
}

view Difference(minutes: Int, is_worse: Bool) {
  <span class.danger={is_worse} class.muted={minutes == 0}>{words.difference(minutes)}</span>
}

// What a change would do to one farm, for that farm's own farmer.
pub view OwnEffect(effect: Effect) {
  <div class="own-effect">
    <div><small>"Old turn"</small><TurnTimes turn={effect.before}/></div>
    <Icon name={icons.arrow_right}/>
    <div><small>"New turn"</small><TurnTimes turn={effect.after}/></div>
  </div>
}

// An application is compared with the latest approved turns, which may not be this week's.
pub view NotYetInForce() {
  <p class="muted">
    "The old turns here include a change that's approved but hasn't started, so they may differ from this week's."
  </p>
}
