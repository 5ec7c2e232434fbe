// The small labels that say how an application or an answer stands.
import ../../src/cases { Asked }
import ../../src/rows { Status }

pub view StatusBadge(status: Status) {
  match status {
    :open => <span class="badge primary">"Open"</span>
    :approved => <span class="badge success">"Approved"</span>
    :refused => <span class="badge danger">"Refused"</span>
    :withdrawn => <span class="badge">"Withdrawn"</span>
    :overtaken => <span class="badge">"Overtaken"</span>
  }
}

pub view AnswerBadge(asked: Asked, can_still_answer: Bool) {
  match asked.stance {
    some(:agrees) => <span class="badge success">"Agrees"</span>
    some(:objects) => <span class="badge danger">"Objects"</span>
    none if not can_still_answer => <span class="badge">"No answer"</span>
    none if asked.has_account => <span class="badge warning">"Waiting"</span>
    none => <span class="badge warning">"No account"</span>
  }
}

// A bar with a notch for each farm that's asked, and the same counts in words.
pub view Tally(asked: [Asked]) {
  live agree = asked.count(it => it.stance == :agrees)
  live object = asked.count(it => it.stance == :objects)
  live silent = asked.size - @agree - @object

  <div class="tally">
    if asked.is_empty() {
      <p>"This hurts nobody, so no answers are needed."</p>
    } else {
      <div class="notches" aria-hidden="true">
        for i in 0..asked.size {
          <i class.agrees={i < @agree} class.objects={@agree <= i < @agree + @object}></i>
        }
      </div>
      <p>
        "{asked.size.with_noun("farm", "farms")} asked: {@agree} agreed, {@object} objected, {@silent} not answered"
      </p>
    }
  </div>
}
