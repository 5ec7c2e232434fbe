// What a farmer opens the app for: when their water comes, and who has it now.
import icons { Icon }
import ../../share/farms { minutes_in_week }
import ../../share/words
import ../../src/schedule { DatedTurn, Today }

pub view TodayCards(today: Today) {
  live turn = today.flowing

  <div class="today screen-only">
    for mine in today.mine key mine.turn.farm.id { <MyTurn mine={mine} today={today}/> }
    <div class="card">
      <h2><Icon name={icons.waves}/>"The water now"</h2>
      if today.minute < @turn.start {
        <p class="lead">"On its way to {@turn.farm.name}"</p>
        <p>"Due {words.weekly_time(@turn.start)}."</p>
      } else {
        <p class="lead">"With {@turn.farm.name}"</p>
        <p>"Until {words.weekly_time(@turn.end)}."</p>
      }
    </div>
  </div>
}

view MyTurn(mine: DatedTurn, today: Today) {
  live turn = mine.turn
  live to_go = (mine.week - today.week) * minutes_in_week + @turn.start - today.minute
  live end = words.weekly_time(@turn.end)

  <div class="card my-turn">
    <h2><Icon name={icons.droplets}/>"Your turn · {@turn.farm.name}"</h2>
    if @to_go > 0 {
      <p class="lead">{words.dated_time(mine.week, @turn.start)}</p>
      <p>
        "Starts in {words.time_to_go(@to_go)}, and lasts {words.length(@turn.minutes())}, until {@end}."
      </p>
    } else {
      <p class="lead">"The water is yours"</p>
      <p>"{words.length(@turn.end - today.minute)} left, until {@end}."</p>
    }
  </div>
}
