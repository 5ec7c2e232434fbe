// Where someone tries out a change, sees what it would do, and applies for it.
import calls
import drafts
import editing { Draft }
import router
import ../../share/changes
import ../../share/farms { Farm, Farms }
import ../../share/harm
import ../../src/applications { Basis, Reason }
import ../../src/canal
import ../../src/schedule
import ./badges { Mark }
import ./comparison { Comparison, NotYetInForce, OwnEffect }
import ./farms_editor { FarmsEditor }
import ./layout { Shell }

// All that the form holds, so that it's kept through a reload.
data Entered { farms: List<Farm>, reason: Reason? = none }

// What has been entered so far comes to one of these.
type Trial = unchanged | unusable(Text) | usable(Farms)

fn try_out(current: Farms, entered: List<Farm>?) -> Trial {
  listed =
    entered else return :unusable("Each farm needs a name, its acres and whole minutes of travel.")
  if farms.problem(listed, current) is some(problem) { return :unusable(problem) }
  if changes.describe(current, listed).is_empty() { return :unchanged }
  :usable(Farms.of(listed) else panic("a list with no problem can share the week"))
}

view ApplyScreen() at "/applications/new" in Shell {
  live basis = await Server.applications.basis()
  live overview = await Server.canal.overview()
  live today = Server.schedule.today()

  <title>"Apply for a change"</title>
  <hgroup>
    <h1>"Apply for a change"</h1>
    <p>"Change any figure, or drag a farm to another place. Nothing is sent until you apply."</p>
  </hgroup>
  if @basis.in_the_way is some(number) {
    <p class="alert warning">
      <span>
        "You can try out changes here, but can't apply while "
        <a href="/applications/{number}">"your application {number}"</a>
        " is open."
      </span>
    </p>
  }
  if @today is some(some(today)) and not today.new_turns_from.is_empty() { <NotYetInForce/> }
  <ApplyForm basis={@basis} mine={@overview.my_farm_ids}/>
}

view ApplyForm(basis: Basis, mine: [Int]) {
  live current = Entered { farms: basis.farms }

  // allow(unchecked-edit): applying overwrites nothing, and `decision` catches a newer schedule.
  var draft = Draft.of(@current)
  live decision = calls.deciding_on(basis.schedule)
  live trial = try_out(basis.farms, @draft.farms.value())

  // Put back on a newer schedule, a list would ask to remove any farm that has been added. This
  // doesn't follow `basis`, since a new name would clear a form that's open.
  var draft_name = "change to schedule {basis.schedule}"

  fn apply(entered: Entered) -> Int {
    reason = entered.reason else fail calls.invalid("Say why it's needed.")
    await Server.applications.apply(@decision.seen, entered.farms, reason)
  }

  <form
    class="apply"
    edits={edit @draft}
    key={1}
    on.submit={
      number = await apply(form)
      form.reset()
      router.push("/applications/{number}")
    }
  >
    <FarmsEditor farms={edit @draft.farms} published={basis.farms}/>
    <aside class="card stack">
      <h2>"What would happen"</h2>
      match @trial {
        :unchanged => <p class="muted">"Change a figure, and you'll see its effect here."</p>
        :unusable(problem) => <p class="alert warning">{problem}</p>
        :usable(proposed) => <Outlook before={basis.farms} after={proposed} mine={mine}/>
      }
      <div>
        <label>
          "Why is it needed?"
          <textarea value={edit @draft.reason} rows="3" required></textarea>
        </label>
      </div>
      <div class="row">
        <button class="primary" disabled={basis.in_the_way is not none}>"Apply"</button>
        if @trial is not :unchanged {
          <button type="button" class="ghost" on.click={@draft.farms.set(basis.farms)}>
            "Start over"
          </button>
        }
      </div>
      <drafts.Autosave name={@draft_name}/>
    </aside>
  </form>
  if @trial is :usable(proposed) {
    marks = Map.of(
      harm.hurt_farms(basis.farms, proposed),
      id => (id, if mine.has(id) { Mark.would_agree } else { Mark.would_be_asked }),
    )
    <Comparison before={basis.farms} after={proposed} mine={mine} marks={marks}/>
  }
}

view Outlook(before: Farms, after: Farms, mine: [Int]) {
  live effects = harm.effects(before, after)
  live others = @effects.count(it => it.is_hurt and not mine.has(it.farm.id))
  live to_check = changes.to_check(before, after)

  <ul class="changes">
    for line in changes.describe(before, after) { <li>{line}</li> }
  </ul>
  if not @to_check.is_empty() {
    <div class="alert warning to-check">
      <strong>"Check the travel minutes of these farms"</strong>
      <ul>
        for line in @to_check { <li>{line}</li> }
      </ul>
    </div>
  }
  for effect in @effects if mine.has(effect.farm.id) key effect.farm.id {
    <div class="stack own">
      <h3>"For {effect.farm.name}"</h3>
      <OwnEffect effect={effect}/>
    </div>
  }
  <p role="status">
    if @others == 0 {
      "Nobody else would lose time or gain night hours, so nobody else has to answer."
    } else {
      "{@others.with_noun("other farm", "other farms")} would lose time or gain night hours, and would have seven days to answer."
    }
  </p>
}
