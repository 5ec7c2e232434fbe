// Every application, with the open ones first.
import fields
import icons { Icon }
import time
import extra/data_table
import ../../share/words
import ../../src/register { ClosedCase, OpenCase }
import ../../src/rows { Status }
import ./badges { StatusBadge, Tally }
import ./layout { Shell }

view RegisterScreen() at "/applications" in Shell {
  live open = await Server.register.open()
  live closed = await Server.register.closed()

  <title>"Applications"</title>
  <header>
    <hgroup>
      <h1>"Applications"</h1>
      <p>"The turns change only after everyone who would lose out has had their say."</p>
    </hgroup>
    <a class="button primary" href="/applications/new">
      <Icon name={icons.plus}/>"Apply for a change"
    </a>
  </header>
  if @open.is_empty() { <p class="empty">"No application is open."</p> }
  <div class="open-cases">
    for case in @open.sorted_by(it => not it.needs_me) { <OpenCard case={case}/> }
  </div>
  if not @closed.is_empty() { <ClosedTable closed={@closed}/> }
}

view OpenCard(case: OpenCase) {
  <a class="card stack" href="/applications/{case.number}" aria-label="Application {case.number}">
    <div class="row">
      <small class="muted">"Application {case.number}, from {case.applicant}"</small>
      match case.stage {
        :awaiting_ruling => <span class="badge" class.warning={case.needs_me}>
          if case.needs_me { "Ready for your ruling" } else { "With the officer" }
        </span>
        :awaiting_answers(minutes) => <span class="badge" class.warning={case.needs_me}>
          "{if case.needs_me { "Answer within" } else { "Answers due in" }} {words.time_to_go(minutes)}"
        </span>
        :awaiting_service => <span class="badge" class.warning={case.needs_me}>
          if case.to_serve is some(count) {
            "{count.with_noun("farm", "farms")} to serve"
          } else {
            "Waiting for notices to be served"
          }
        </span>
        :awaiting_disabled_account => <span class="badge">"Waiting for a disabled account"</span>
        :awaiting_invitation => <span class="badge">"Waiting for an invitation"</span>
        :held(minutes) => <span class="badge">"On hold for {words.time_to_go(minutes)}"</span>
      }
    </div>
    <h2>{case.headline}</h2>
    <Tally asked={case.asked}/>
  </a>
}

data Row { number: Int, change: Text, applicant: Text, status: Status, closed_on: time.Date }

Row is fields.Fields

view ClosedTable(closed: [ClosedCase]) {
  live rows = closed.map(it => Row {
    number: it.number,
    change: it.headline,
    applicant: it.applicant,
    status: it.status,
    closed_on: it.closed_on,
  })

  live columns = [
    data_table.column("change", "Application", cell_class: "wrap", also_shows: ["number"]),
    data_table.column("applicant", "From"),
    data_table.column("status", "Outcome"),
    data_table.column("closed_on", "Closed"),
  ]
  live table = data_table.table(@rows, row => "{row.number}", @columns)

  <section>
    <h2>"Closed"</h2>
    <data_table.DataTable table={@table} label="Closed applications">
      view cell(row, field) {
        match field {
          "change" => <a class="row-link" href="/applications/{row.number}">
            "{row.number}. {row.change}"
          </a>
          "applicant" => "{row.applicant}"
          "status" => <StatusBadge status={row.status}/>
          else => "{words.day(row.closed_on)} {row.closed_on.year}"
        }
      }
    </data_table.DataTable>
  </section>
}
