// The small labels that say how an application or an answer stands.
import ../../src/rows { Stance, Status }
import ../../src/standings { Standing }

pub view StatusBadge(status: Status) {
  match status {
    :open => <span class="badge primary">"Open"</span>
    :approved => <span class="badge success">"Approved"</span>
    :refused => <span class="badge danger">"Refused"</span>
    :withdrawn => <span class="badge">"Withdrawn"</span>
    :overtaken => <span class="badge">"Overtaken"</span>
  }
}

// What's shown for a farm that would be hurt. The last two are for a change that's only being tried
// out.
pub table Mark     | label: Str         | tone: Literal {
  agrees           | "Agrees"           | "success"
  objects          | "Objects"          | "danger"
  agrees_on_paper  | "Agrees on paper"  | "success"
  objects_on_paper | "Objects on paper" | "danger"
  waiting          | "Waiting"          | "warning"
  not_served       | "Not served"       | "warning"
  served           | "Served"           | "warning"
  disabled         | "Account disabled" | "warning"
  invited          | "Invited"          | "warning"
  no_answer        | "No answer"        | "muted"
  would_be_asked   | "Would be asked"   | "warning"
  would_agree      | "You'd agree"      | "success"
}

pub fn mark_of(standing: Standing) -> Mark {
  match standing.stance {
    some(:agrees) => if standing.is_on_paper { :agrees_on_paper } else { :agrees }
    some(:objects) => if standing.is_on_paper { :objects_on_paper } else { :objects }
    none => match standing.waits.first() {
      some(:service) => :not_served
      some(:disabled_account) => :disabled
      some(:invitation) => :invited
      some(:answer(_)) => if standing.has_account { :waiting } else { :served }
      some(:hold(_) | :recorder(_)) | none => :no_answer
    }
  }
}

pub view AnswerBadge(mark: Mark) {
  <span class="badge {mark.tone}">{mark.label}</span>
}

// A bar with a notch for each farm that's asked, and the same counts in words.
pub view Tally(asked: [Stance?]) {
  live agree = asked.count(it => it == :agrees)
  live object = asked.count(it => it == :objects)
  live silent = asked.size - @agree - @object

  <div class="tally">
    if asked.is_empty() {
      <p>"This hurts nobody, so no answers are needed."</p>
    } else {
      <div class="notches" aria-hidden="true">
        for i in 0..asked.size {
          <i class.agrees={i < @agree} class.objects={@agree <= i < @agree + @object}></i>
        }
      </div>
      <p>
        "{asked.size.with_noun("farm", "farms")} asked: {@agree} agreed, {@object} objected, {@silent} not answered"
      </p>
    }
  </div>
}
