// One application: what it asks for, what it does to everyone, and who has answered.
import icons { Icon }
import widgets/dialog
import ../../share/changes
import ../../share/harm
import ../../src/applications
import ../../src/canal
import ../../src/cases { Case }
import ./answer_form { OwnFarm }
import ./badges { StatusBadge, Tally, mark_of }
import ./comparison { Comparison, NotYetInForce }
import ./history { History }
import ./layout { Shell }
import ./paperwork { Paperwork }
import ./ruling { Outcome, RulingForm }
import ./waits { Deadlines, Waits }

view CaseScreen(number: Int) at "/applications/{number}" in Shell {
  live case = await Server.cases.one(number)
  live overview = await Server.canal.overview()
  live mine = @overview.my_farm_ids
  live own_effects = harm.effects(@case.before, @case.after).filter(it => @mine.has(it.farm.id))
  live marks = Map.of(@case.asked, asked => (asked.farm_id, mark_of(asked)))

  <title>"Application {number}"</title>
  <Heading case={@case} is_officer={@overview.is_officer}/>
  <Outcome case={@case}/>
  <div class="columns">
    <div class="card stack">
      <h2>"What's asked for"</h2>
      <ul class="changes">
        for line in changes.describe(@case.before, @case.after) { <li>{line}</li> }
      </ul>
      <p class="written">"“{@case.reason}”"</p>
    </div>
    <div class="card stack">
      <h2>"Answers"</h2>
      <Tally asked={@case.asked.map(it => it.stance)}/>
      if @case.status is :open {
        <Deadlines case={@case}/>
        <Waits case={@case} is_officer={@overview.is_officer}/>
      }
    </div>
  </div>
  if @case.old_schedule_starts is not none { <NotYetInForce/> }
  for effect in @own_effects key effect.farm.id { <OwnFarm case={@case} effect={effect}/> }
  if @case.docket is some(docket) { <RulingForm case={@case} docket={docket}/> }
  if @case.status is :open and @overview.is_officer { <Paperwork case={@case}/> }
  <Comparison before={@case.before} after={@case.after} mine={@mine} marks={@marks}/>
  <History case={@case}/>
}

view Heading(case: Case, is_officer: Bool) {
  action withdraw() {
    skip if running

    detail = "The answers so far won't count if you apply again."
    if await dialog.confirm("Withdraw this application?", detail, accept: "Withdraw it") {
      await Server.applications.withdraw(case.number)
    }
  }

  <header>
    <hgroup>
      <h1>"Application {case.number} " <StatusBadge status={case.status}/></h1>
      <p>"From {case.applicant}"</p>
    </hgroup>
    <div class="row screen-only">
      if case.may_withdraw {
        <button class="ghost" on.click={withdraw()}>"Withdraw"</button>
      }
      if is_officer and case.status is :approved {
        <a class="button" href="/applications/{case.number}/new-turns">
          "New turns for farms with no account"
        </a>
      }
      <button on.click={Window.print()}><Icon name={icons.printer}/>"Print"</button>
    </div>
  </header>
}
