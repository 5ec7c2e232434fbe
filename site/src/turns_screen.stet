// The week's turns.
import icons { Icon }
import time
import ../../share/turns { turns_of }
import ../../share/weeks
import ../../share/words
import ../../src/canal
import ../../src/register
import ../../src/schedule { Week }
import ./layout { Shell }
import ./reminders { Reminders }
import ./today_cards { TodayCards }
import ./turns_table { TurnsTable }
import ./week_chart { Lane, WeekChart }

view TurnsScreen(week: time.Date? = none) at "/" in Shell {
  live overview = await Server.canal.overview()
  live shown = await Server.schedule.week(week)
  live today = await Server.schedule.today()
  live open = await Server.register.open()

  <title>"Turns on {@overview.canal_name}"</title>
  if @shown is some(shown) {
    <Reminders open={@open} new_turns_from={@today?.new_turns_from else []}/>
    if @today is some(today) { <TodayCards today={today}/> }
    <WeekTurns
      week={shown}
      mine={@overview.my_farm_ids}
      now={if @today?.week == shown.number { @today?.minute } else { none }}
    />
  } else if not @overview.may_view {
    <div class="empty">
      <Icon name={icons.wheat}/>
      <h1>"Welcome, {@overview.my_name}"</h1>
      <p>
        "Tell the canal officer which farm is yours. Its turn will be here once they've linked it to your account."
      </p>
    </div>
  } else {
    <div class="empty">
      <Icon name={icons.waves}/>
      <h1>"There are no turns yet"</h1>
      <p>"List the farms along the canal, and the week is shared among them by their land."</p>
      <a class="button primary" href="/setup">"List the farms"</a>
    </div>
  }
}

view WeekTurns(week: Week, mine: [Int], now: Int?) {
  live turns = turns_of(week.farms)

  <header>
    <hgroup>
      <h1>"Week of {words.week_start(week.number)}"</h1>
      <p>"It runs from 6 am that Monday to 6 am on the next."</p>
    </hgroup>
    <div class="row screen-only">
      if week.has_earlier {
        <a class="button ghost" href="/?week={weeks.monday_of(week.number - 1)}">
          <Icon name={icons.chevron_left}/>
          "Earlier"
        </a>
      }
      if week.has_later {
        <a class="button ghost" href="/?week={weeks.monday_of(week.number + 1)}">
          "Later"
          <Icon name={icons.chevron_right}/>
        </a>
      }
      <button on.click={Window.print()}><Icon name={icons.printer}/>"Print"</button>
    </div>
  </header>
  <WeekChart lanes={[Lane { turns: @turns }]} mine={mine} now={now}/>
  <TurnsTable turns={@turns} mine={mine}/>
}
