// Where an officer hears the hurt farms that have no account.
import calls { Seen }
import fields
import icons { Icon }
import locale
import extra/data_table
import widgets/dialog
import ../../share/words
import ../../src/answers { Question }
import ../../src/cases { Case }
import ../../src/paper { Round }
import ../../src/rows { Service, Signing }
import ../../src/standings { Standing }
import ./badges { AnswerBadge, mark_of }
import ./layout { Field }
import ./turns_table { all_rows }
import ./waits { name_of }

data Row { farm_id: Int, name: Text }

Row is fields.Fields

// A dialog stays with the hearing that it was opened on, so the server refuses it if the
// application is heard afresh meanwhile.
data Serving { round: Round, began: Moment, farms: List<Row> }
data Answering { round: Round, farm: Row }

fn asked_of(case: Case, farm: Row) -> read Standing? {
  case.asked.first_where(it => it.farm_id == farm.farm_id)
}

pub view Paperwork(case: Case) {
  live round = Round { number: case.number, schedule: case.schedule }
  live may_record = case.docket is not none
  live rows = case.asked
    .filter(it => not it.has_account)
    .map(it => Row { farm_id: it.farm_id, name: name_of(case, it) })
  var query = all_rows
  live columns = [
    data_table.column("name", "Farm"),
    data_table.column("answer", "Answer", has_data: false),
    data_table.actions_column("Paperwork", width: 260),
  ]
  live table = data_table.table(
    @rows,
    row => "{row.farm_id}",
    @columns,
    @query,
    selectable: @may_record,
    on.query: @query = value,
  )
  live ticked = @rows.filter(
    row => @table.selected.has("{row.farm_id}") and asked_of(case, row)?.waits.has(:service) == true
  )
  var serving: Serving? = none
  var answering: Answering? = none

  fn begin_serving(farms: List<Row>) {
    @serving = Serving { round: @round, began: case.began, farms }
  }

  if not @rows.is_empty() {
    <section class="paperwork screen-only">
      <header>
        <hgroup>
          <h2>"Farms with no account"</h2>
          <p>"Each has to be served with a notice, and then has seven days to answer on paper."</p>
        </hgroup>
        <div class="row">
          <a class="button" href="/applications/{case.number}/notices">
            <Icon name={icons.printer}/>"Print all notices"
          </a>
          if not @ticked.is_empty() {
            <button on.click={begin_serving(@ticked)}>
              "Record service for {@ticked.size.with_noun("farm", "farms")}"
            </button>
          }
        </div>
      </header>
      <data_table.Table table={@table} label="Farms with no account">
        view cell(row, field) {
          asked = asked_of(case, row) else return
          match field {
            "name" => <strong>{row.name}</strong>
            "answer" => <AnswerBadge mark={mark_of(asked)}/>
            else => {
              <a
                class="button small ghost"
                aria-label="Print notice for {row.name}"
                href="/applications/{case.number}/notices?farm={row.farm_id}"
              >
                "Print notice"
              </a>
              if @may_record and asked.waits.has(:service) {
                <button
                  class="small"
                  aria-label="Record service for {row.name}"
                  on.click={begin_serving([row])}
                >
                  "Record service"
                </button>
              } else if @may_record and asked.deadline?.has_passed == false {
                <button
                  class="small"
                  aria-label="Record answer for {row.name}"
                  on.click={@answering = Answering { round: @round, farm: row }}
                >
                  "Record answer"
                </button>
              }
            }
          }
        }
      </data_table.Table>
    </section>
  }
  if @serving is some(serving) {
    <ServiceDialog
      case={case}
      serving={serving}
      on.save={@table.clear_selection()}
      on.close={@serving = none}
    />
  }
  if @answering is some(answering) {
    <AnswerDialog case={case} answering={answering} on.close={@answering = none}/>
  }
}

view ServiceDialog(case: Case, serving: Serving, on.save, on.close) {
  action save(service: Service) {
    skip if running

    // allow(unchecked-edit): this is the round that the dialog was opened on, which no refresh changes.
    await Server.paper.serve(Seen.of(serving.round), serving.farms.map(it => it.farm_id), service)
    await on.save()
    await on.close()
  }

  <dialog.Dialog aria-label="Record service" on.close={on.close()}>
    <form on.submit={save(form)}>
      <h2>"Who served the notice?"</h2>
      <p>"For {locale.list(serving.farms.map(it => it.name))}."</p>
      <p class="muted">
        "The notice has to be for the hearing that began on {words.instant(case.zone, serving.began)}. The seven days run from now, and this can't be undone."
      </p>
      <fieldset name="delivery">
        <legend>"How it was served"</legend>
        <label><input type="radio" name="delivery" value="by_hand" required/> "By hand"</label>
        <label>
          <input type="radio" name="delivery" value="posted" required/> "Posted at the farm"
        </label>
      </fieldset>
      <Field label="Served by" name="served_by"/>
      <Field label="Witness" name="witness"/>
      <footer>
        <button type="button" on.click={on.close()}>"Cancel"</button>
        <button class="primary">"Save"</button>
      </footer>
    </form>
  </dialog.Dialog>
}

view AnswerDialog(case: Case, answering: Answering, on.close) {
  live decision = calls.deciding_on(Question {
    number: answering.round.number,
    schedule: answering.round.schedule,
    farm_id: answering.farm.farm_id,
    stance: asked_of(case, answering.farm)?.stance,
  })

  <dialog.Dialog aria-label="Record answer" on.close={on.close()}>
    // The reason mustn't stay on the device of someone who may later lose the right to read it.
    <form
      data-never-store=""
      on.submit={
        await Server.paper.record_answer(@decision.seen, form)
        await on.close()
      }
    >
      <h2>"What did {answering.farm.name} answer?"</h2>
      <p class="muted">
        "Once you've recorded this, you can't approve until the farm's seven days are up. Another officer can."
      </p>
      <fieldset name="stance">
        <legend>"Their answer"</legend>
        <label><input type="radio" name="stance" value="agrees" required/> "They agree"</label>
        <label><input type="radio" name="stance" value="objects" required/> "They object"</label>
      </fieldset>
      <div>
        <label>"Their reason" <textarea name="remark" rows="2"></textarea></label>
        <small class="muted">
          "An objection needs one. Only the officers who may rule can read it."
        </small>
      </div>
      <Field label="Signed by" name="signed_by"/>
      <Field label="Witness" name="witness"/>
      <footer>
        <button type="button" on.click={on.close()}>"Cancel"</button>
        <button class="primary">"Save"</button>
      </footer>
    </form>
  </dialog.Dialog>
}
