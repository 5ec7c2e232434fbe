// The rows that the server saves. state.stet has their tables.
import server/store
import ../share/farms { Farm, Farms }
import ../share/weeks { Zone }

pub type CanalName = Text
  where not it.is_blank() and it.char_count() <= 80, "Enter a name of up to 80 characters."

// `draft_farms` is the officer's list, until it's published.
pub data Canal { name: CanalName = "Our canal", zone: Zone = :india, draft_farms: List<Farm> = [] }

// The farms that share the water from `first_week` on, until a later schedule starts. Each one but
// the first comes from an application.
pub data Schedule { first_week: Int, farms: Farms, application: Int? = none }

// Says whose account speaks for a farm.
pub data Link { user_id: Text }

pub data LinkIndexes { user: store.Index<Text> }

pub LinkIndexes is store.Indexes<Int, Link> {
  fn add_keys(edit self, _farm_id: Int, link: Link) { @user.add(link.user_id) }
}

pub const time_to_answer = 7 * 24h

// How long no change that hurts a farm can be approved, once it's been taken from an account,
// or linked after being served.
pub const hold_after_handover = 7 * 24h

// How often a farm's farmer may answer in one hearing. Each answer stays in the history for good.
pub const max_answers = 10

pub type Reason = Text
  where not it.is_blank() and it.char_count() <= 1_000, "Give a reason, in up to 1,000 characters."

pub type Status = open | approved | refused | withdrawn | overtaken

// What's put to the farmers: that `farms` should replace the schedule with this number. A farm's
// own deadline may be later than `answer_by`.
pub data Hearing { schedule: Int, farms: Farms, answer_by: Moment }

pub fn Hearing.began(self) -> Moment { @answer_by - time_to_answer }

pub data Application {
  applicant_id: Text,
  reason: Reason,
  hearing: Hearing,
  status: Status = :open,
}

pub data ApplicationIndexes { status: store.Index<Text> }

pub ApplicationIndexes is store.Indexes<Int, Application> {
  fn add_keys(edit self, _number: Int, application: Application) {
    @status.add(application.status.name)
  }
}

pub type Stance = agrees | objects

// `user_id` is the farmer, or the officer who recorded an answer that's on paper.
pub data Answer { user_id: Text, stance: Stance, is_on_paper: Bool = false }

// What a farmer wrote to the officer with an answer.
pub data Remark { text: Text }

// Someone who served a notice, signed an answer or witnessed either.
pub type NameOnPaper = Text
  where not it.is_blank() and it.char_count() <= 100, "Enter a name of up to 100 characters."

pub table Delivery | label: Str {
  by_hand          | "by hand"
  posted           | "posted at the farm"
}

// How a notice reached a farm that has no account.
pub data Service { delivery: Delivery, served_by: NameOnPaper, witness: NameOnPaper }

// Who put their name to an answer on paper.
pub data Signing { signed_by: NameOnPaper, witness: NameOnPaper }

pub type Event =
  | applied
  | answered(farm_name: Text, stance: Stance)
  | set_aside(farm_name: Text)
  | withdrew
  | approved(reasons: Text)
  | refused(reasons: Text)
  | heard_again(after: Int)  // These two name the application that was approved.
  | overtaken(by: Int)
  | served(farm_name: Text, service: Service)
  | service_set_aside(farm_name: Text)
  | answered_on_paper(farm_name: Text, stance: Stance, signing: Signing)

// One line of an application's history.
pub data Entry { at: Moment, user_id: Text, event: Event }
