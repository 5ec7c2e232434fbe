// The papers for the farms that have no account, with a page for each farm.
import icons { Icon }
import ../../share/harm { Effect }
import ../../share/words
import ../../src/printing { NewTurns, Notices, Sheet }
import ./comparison { OwnEffect }
import ./layout { Shell }

view NoticesScreen(
  number: Int,
  edit farm: Int? = none,
) at "/applications/{number}/notices" in Shell {
  live notices = await Server.printing.notices(number)

  <Toolbar title="Notices" number={number} sheets={@notices.sheets} farm={edit @farm}/>
  <div>
    for sheet in chosen(@notices.sheets, @farm) key sheet.effect.farm.id {
      <Notice number={number} notices={@notices} label={sheet.label} effect={sheet.effect}/>
    }
  </div>
}

view NewTurnsScreen(
  number: Int,
  edit farm: Int? = none,
) at "/applications/{number}/new-turns" in Shell {
  live turns = await Server.printing.new_turns(number)

  <Toolbar title="New turns" number={number} sheets={@turns.sheets} farm={edit @farm}/>
  <div>
    for sheet in chosen(@turns.sheets, @farm) key sheet.effect.farm.id {
      <NewTurn number={number} turns={@turns} label={sheet.label} effect={sheet.effect}/>
    }
  </div>
}

fn chosen(sheets: [Sheet], farm_id: Int?) -> List<Sheet> {
  sheets.filter(it => farm_id is none or it.effect.farm.id == farm_id)
}

view Toolbar(title: Str, number: Int, sheets: [Sheet], edit farm: Int?) {
  live count = chosen(sheets, @farm).size

  <title>"{title} for application {number}"</title>
  <header class="screen-only">
    <hgroup>
      <h1>{title}</h1>
      <p>
        "For "
        <a href="/applications/{number}">"application {number}"</a>
        ". Printing records nothing."
      </p>
    </hgroup>
    <div class="row">
      <select aria-label="Which farms" value={edit @farm}>
        <option value="">"All farms with no account"</option>
        for sheet in sheets key sheet.effect.farm.id {
          <option value="{sheet.effect.farm.id}">{sheet.label}</option>
        }
      </select>
      <button class="primary" disabled={@count == 0} on.click={Window.print()}>
        <Icon name={icons.printer}/>
        "Print"
      </button>
    </div>
  </header>
  if @count == 0 { <p class="empty">"There's nothing to print."</p> }
}

view Notice(number: Int, notices: Notices, label: Str, effect: Effect) {
  live began = words.instant_in_full(notices.zone, notices.began)

  <article class="sheet">
    <hgroup>
      <h2>"Notice to {label}"</h2>
      <p>"{notices.canal_name}, application {number}. This hearing began on {@began}."</p>
    </hgroup>
    <h3>"{notices.applicant} has applied for this change"</h3>
    <p class="asked written" class.long={notices.changes.size > 10}>{notices.changes.join("\n")}</p>
    <p class="reason" class.long={notices.reason.char_count() > 300}>
      "Their reason: “{notices.reason}”"
    </p>
    <h3>"This would hurt your farm. {words.how_hurt(effect) else ""}"</h3>
    <OwnEffect effect={effect}/>
    if notices.old_schedule_starts is some(week) {
      <p>
        "The old turn here includes a change that's already approved, and starts on {words.week_start(week)}."
      </p>
    }
    <p>
      <strong>"You have seven days from being served with this notice to agree or object."</strong>
      " Get your answer to the canal office within that time. After it, the officer may rule without hearing you."
    </p>
    <div class="reply">
      <h3>"Answer for {label}"</h3>
      <p>"To application {number}, in the hearing that began on {@began}."</p>
      <p class="choices"><span>"I agree"</span><span>"I object"</span></p>
      <p class="blank tall">"Reason, which an objection needs"</p>
      <div class="signatures">
        <p class="blank">"Farmer's name"</p>
        <p class="blank">"Signature or thumbprint, before the witness"</p>
        <p class="blank">"Witness's name"</p>
        <p class="blank">"Witness's signature, and the date"</p>
      </div>
    </div>
  </article>
}

view NewTurn(number: Int, turns: NewTurns, label: Str, effect: Effect) {
  live start = "From 6 am on {words.week_start(turns.first_week)}"

  <article class="sheet">
    <hgroup>
      <h2>"New turn for {label}"</h2>
      <p>"{turns.canal_name}. Application {number} has been approved."</p>
    </hgroup>
    if effect.after is some(turn) {
      <h3>"{@start}, your turn is {words.span(turn)}."</h3>
    } else {
      <h3>"{@start}, your farm is off the canal, and has no turn."</h3>
    }
    <OwnEffect effect={effect}/>
    if turns.old_turn_starts.get(effect.farm.id) is some(week) {
      <p>{words.old_turn_to_come(week, turns.first_week)}</p>
    }
    if turns.is_replaced {
      <p>
        <strong>
          "Another change has been approved since, so check your turn at the canal office."
        </strong>
      </p>
    }
  </article>
}
