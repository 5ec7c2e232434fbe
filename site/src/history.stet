// All that has happened to an application, oldest first.
import icons { Icon }
import ../../share/words
import ../../src/cases { Case, HistoryLine }

pub fn sentence(case: Case, line: HistoryLine) -> Text {
  match line.event {
    :applied => "{line.who} applied."
    :answered(farm, :agrees) => "{line.who} agreed{on_behalf(line.who, farm)}."
    :answered(farm, :objects) => "{line.who} objected{on_behalf(line.who, farm)}."
    :answered_on_paper(farm, stance, signing) => "{line.who} recorded that {farm} {stance.name} on paper, signed by {signing.signed_by}, witnessed by {signing.witness}."
    :set_aside(farm) => "{line.who} changed who answers for {farm}, so its answer was set aside."
    :served(farm, service) => "{line.who} recorded that {farm} was served by {service.served_by} ({service.delivery.label}), witnessed by {service.witness}."
    :service_set_aside(farm) =>
      "{line.who} linked {farm} to an account, so its service was set aside."
    :withdrew => "{line.who} withdrew the application."
    :approved(_) => {
      week = case.first_week else panic("an approval adds the next schedule")
      "{line.who} approved it, from 6 am on {words.week_start(week)}."
    }
    :refused(_) => "{line.who} refused it."
    :heard_again(other) => "Application {other} was approved, so this one was worked out again. Earlier answers no longer count."
    :overtaken(other) => "Application {other} was approved, and this one doesn't fit with it."
  }
}

// Most farms go by their farmer's name, which needn't be said twice.
fn on_behalf(who: Str, farm: Str) -> Text {
  if who == farm { "" } else { " for {farm}" }
}

pub view History(case: Case) {
  <section>
    <h2>"History"</h2>
    <ol class="history">
      for line in case.history {
        <li>
          <p>{sentence(case, line)}</p>
          <small>{words.instant(case.zone, line.at)}</small>
          if line.remark is some(remark) {
            <blockquote class="screen-only">
              <Icon
                name={icons.lock}
                aria-label={
                  if line.event is :answered(_, _) {
                    "Only for its writer and the officer"
                  } else {
                    "Only for the officers who may rule"
                  }
                }
              />
              <span class="written">{remark}</span>
            </blockquote>
          }
        </li>
      }
    </ol>
  </section>
}
