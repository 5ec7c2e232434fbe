// Where the officer lists the farms for the first time.
import calls
import drafts
import editing { Draft }
import router
import widgets/dialog
import ../../share/farms { Farms }
import ../../share/turns { turns_of }
import ../../share/weeks { Zone }
import ../../src/setup
import ./farms_editor { FarmsEditor }
import ./layout { Field, Shell }
import ./turns_table { TurnsTable }
import ./week_chart { Lane, WeekChart }

view SetupScreen() at "/setup" in Shell {
  live saved = await Server.setup.draft()
  var draft = Draft.of(@saved)

  <title>"List the farms"</title>
  <hgroup>
    <h1>"List the farms"</h1>
    <p>
      "Travel is the minutes that water takes to reach a farm from the one before, or from the outlet. Farmers don't see this list until you publish it."
    </p>
  </hgroup>
  <form
    class="card reading"
    edits={edit @draft}
    key={1}
    on.submit={
      await Server.setup.save(form)
      router.push("/setup/review")
    }
  >
    <div class="columns">
      <Field label="Canal's name" value={edit @draft.name}/>
      <label>
        "Clock"
        <select value={edit @draft.zone}>
          for zone in Zone.all {
            <option value={zone}>{zone.title}</option>
          }
        </select>
      </label>
    </div>
    <FarmsEditor farms={edit @draft.farms}/>
    <drafts.Autosave name="setup"/>
    <footer><button class="primary">"Save and see the turns"</button></footer>
  </form>
}

view ReviewScreen() at "/setup/review" in Shell {
  live saved = await Server.setup.draft()
  live decision = calls.deciding_on(@saved)
  live problem = farms.problem(@saved.farms, [])

  action publish() {
    skip if running

    detail = "They apply from this week. After that, they change only by application."
    if await dialog.confirm("Publish these turns?", detail, accept: "Publish") {
      await Server.setup.publish(@decision.seen)
      router.push("/")
    }
  }

  <title>"Check the turns"</title>
  <header>
    <hgroup>
      <h1>"Check the turns"</h1>
      <p>"{@saved.name}, by {@saved.zone.title}'s clock. These aren't published yet."</p>
    </hgroup>
    <a class="button" href="/setup">"Change the list"</a>
    <button class="primary" disabled={@problem is not none} on.click={publish()}>
      "Publish these turns"
    </button>
  </header>
  if @problem is some(problem) {
    <p class="alert warning">{problem}</p>
  } else if Farms.of(@saved.farms) is some(listed) {
    turns = turns_of(listed)
    <WeekChart lanes={[Lane { turns }]}/>
    <TurnsTable turns={turns}/>
  }
}
