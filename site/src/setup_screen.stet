// Where the officer lists the farms for the first time.
import editing { Draft }
import ../../share/weeks { Zone }
import ../../src/setup
import ./farms_editor { FarmsEditor }
import ./layout { Field, Shell }

view SetupScreen() at "/setup" in Shell {
  live saved = await Server.setup.draft()
  var draft = Draft.of(@saved)

  <title>"List the farms"</title>
  <hgroup>
    <h1>"List the farms"</h1>
    <p>
      "Travel is the minutes that water takes to reach a farm from the one before, or from the outlet. Nobody else sees this list until you publish it."
    </p>
  </hgroup>
  <form class="card reading" edits={edit @draft} key={1} on.submit={await Server.setup.save(form)}>
    <div class="columns">
      <Field label="Canal's name" value={edit @draft.name}/>
      <label>
        "Clock"
        <select value={edit @draft.zone}>
          for zone in Zone.all {
            <option value={zone}>{zone.title}</option>
          }
        </select>
      </label>
    </div>
    <FarmsEditor farms={edit @draft.farms}/>
    <footer><button class="primary">"Save"</button></footer>
  </form>
}
