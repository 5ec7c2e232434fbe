// The officer's form for ruling, and the ruling as everyone then reads it.
import calls
import widgets/dialog
import ../../share/weeks
import ../../share/words
import ../../src/cases { Case }
import ../../src/rulings { Docket }
import ./history
import ./waits

type Verdict = approve | refuse

pub view RulingForm(case: Case, docket: Docket) {
  live decision = calls.deciding_on(docket)
  live silent = waits.count_silent(case)
  live objections = case.asked.count(it => it.stance == :objects)
  live must_wait = @silent > 0 or waits.is_held_up(case)

  // This doesn't follow the earliest week, so a refresh can't move what the officer has seen.
  var first_week = case.starts.earliest
  var why_moved: Text? = none
  live is_too_soon = @first_week < case.starts.earliest
  live start = "6 am on {words.week_start(@first_week)}"

  action rule(verdict: Verdict, reasons: rulings.Reason) {
    skip if running

    match verdict {
      :approve => {
        monday = weeks.monday_of(@first_week)
        detail = "The new turns start at {@start}.{objections_note(@objections)}"
        if await dialog.confirm("Approve this change?", detail, accept: "Yes, approve") {
          await Server.rulings.approve(@decision.seen, reasons, monday) catch refusal {
            if refusal.field != "monday" { fail refusal }

            // A field's own message goes when its value changes, so this one is kept apart.
            @why_moved = refusal.message
            current = await Server.cases.one(case.number)
            @first_week = max(@first_week, current.starts.earliest)
          }
        }
      }
      :refuse => {
        detail = "The turns stay as they are."
        if await dialog.confirm(
          "Refuse this change?",
          detail,
          accept: "Yes, refuse",
          is_destructive: true,
        ) {
          await Server.rulings.refuse(@decision.seen, reasons)
        }
      }
    }
  }

  <form class="card call-to-act screen-only" on.submit={rule(form)}>
    <h2>"Your ruling"</h2>
    <p role="status">
      if waits.is_held_up(case) {
        "You can't approve this yet. What it waits for is listed under Answers."
      } else if @must_wait {
        "You can approve this once {@silent.with_noun("more farm has", "more farms have")} answered, or the time is up."
      } else if @is_too_soon {
        "It's too late for the new turns to start on {words.week_start(@first_week)}. Choose a later Monday."
      } else {
        "If you approve, the new turns start at {@start}."
      }
    </p>
    for line in case.history {
      remark = line.remark else continue
      <blockquote>
        <small class="muted">
          "{history.sentence(case, line)} {words.instant(case.zone, line.at)}"
        </small>
        <p class="written">{remark}</p>
      </blockquote>
    }
    <div>
      <label>
        "Your reasons, for all the farmers to read" <textarea name="reasons" rows="2"></textarea>
      </label>
    </div>
    <div>
      <label>
        "Monday on which the new turns start"
        <select name="monday" value={edit @first_week} on.change={@why_moved = none}>
          if @is_too_soon {
            <option value="{@first_week}">"{words.week_start(@first_week)} (too soon)"</option>
          }
          for week in case.starts.earliest..=case.starts.latest {
            <option value="{week}">{words.week_start(week)}</option>
          }
        </select>
      </label>
      <small class="muted">
        "No change can start before one that was approved earlier, so a late Monday holds back any that follow."
      </small>
    </div>
    if @why_moved is some(reason) { <p class="alert danger" role="alert">{reason}</p> }
    <div class="row">
      <button class="primary" name="verdict" value="approve" disabled={@must_wait}>
        "Approve"
      </button>
      <button class="danger" name="verdict" value="refuse">"Refuse"</button>
    </div>
  </form>
}

fn objections_note(count: Int) -> Text {
  if count == 0 {
    ""
  } else {
    " This overrules {count.with_noun("objection", "objections")}."
  }
}

// How a closed application ended, which is the last line of its history.
pub view Outcome(case: Case) {
  last = case.history.last() else return

  match last.event {
    :approved(reasons) => <div class="alert success outcome">
      if case.first_week is some(week) {
        <strong>
          "Approved by {last.who}. The new turns apply from "
          <a href="/?week={weeks.monday_of(week)}">"6 am on {words.week_start(week)}"</a>
          "."
        </strong>
      }
      <p class="written">{reasons}</p>
    </div>
    :refused(reasons) => <div class="alert danger outcome">
      <strong>"Refused by {last.who}."</strong>
      <p class="written">{reasons}</p>
    </div>
    :overtaken(other) => <div class="alert outcome">
      <p>
        <a href="/applications/{other}">"Application {other}"</a>
        " was approved first, and this one doesn't fit with it. If it's still needed, apply again."
      </p>
    </div>
    else => {}
  }
}
