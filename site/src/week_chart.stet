// Draws a week as seven rows, each from 6 am to 6 am, so that the right half of each is night. A
// band above the row marks that, since a tint or a line across a turn would make it look like two.
import icons { Icon }
import ../../share/turns { Turn }
import ../../share/weeks { minutes_in_day }
import ../../share/words

// One schedule. A chart that compares two has a lane for each in every day.
pub data Lane { label: Text = "", turns: List<Turn> }

// The part of a turn that falls on one day, in minutes since that day's dawn.
data Piece { turn: Turn, from: Int, to: Int }

fn pieces_on(day: Int, turns: [Turn]) -> List<Piece> {
  dawn = day * minutes_in_day
  pieces = turns.map(turn => Piece {
    turn,
    from: max(turn.start - dawn, 0),
    to: min(turn.end - dawn, minutes_in_day),
  })

  pieces.filter(piece => piece.from < piece.to)
}

fn percent_of_day(minutes: Int) -> F64 { F64(minutes * 100) / F64(minutes_in_day) }

// `mine` has the ids of the farms that stand out, and `now` is a minute of the week to mark.
pub view WeekChart(lanes: [Lane], mine: [Int] = [], now: Int? = none) {
  <figure class="week-chart" class.compared={lanes.size > 1}>
    <div role="img" aria-label="The week's turns, day by day. The table has the same times.">
      <div class="hours">
        <span><Icon name={icons.sun}/>"6 am"</span>
        <span>"Noon"</span>
        <span><Icon name={icons.moon}/>"6 pm"</span>
        <span>"Midnight"</span>
      </div>
      for day in 0..7 {
        <div class="day">
          <div class="night-band">
            <span class="next-day">{words.weekdays[(day + 1) % 7]}</span>
          </div>
          <b>{words.weekdays[day]}</b>
          for i, lane in lanes key i {
            <small>{lane.label}</small>
            <div class="track">
              for piece in pieces_on(day, lane.turns) key piece.turn.farm.id {
                <Bar piece={piece} is_mine={mine.has(piece.turn.farm.id)}/>
              }
              if now is some(minute) and minute / minutes_in_day == day {
                <span class="now" style.left="{percent_of_day(minute % minutes_in_day)}%"></span>
              }
            </div>
          }
        </div>
      }
    </div>
    <figcaption>
      if not mine.is_empty() { <span><i class="swatch mine"></i>"Yours"</span> }
      if now is not none { <span><i class="swatch present"></i>"Now"</span> }
      <span><i class="swatch night"></i>"Night. The next day begins at midnight"</span>
      <span><i class="swatch travel"></i>"Water on its way"</span>
    </figcaption>
  </figure>
}

view Bar(piece: Piece, is_mine: Bool) {
  live farm = piece.turn.farm

  <span
    class="bar crop-{@farm.id.floor_mod(4)}"
    class.mine={is_mine}
    style.left="{percent_of_day(piece.from)}%"
    style.width="{percent_of_day(piece.to - piece.from)}%"
    data-tip="{@farm.name}: {words.span(piece.turn)}"
  >
    <span>{@farm.name}</span>
  </span>
}
