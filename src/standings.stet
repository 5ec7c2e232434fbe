// How each farm that a change would hurt stands, and so all that an approval waits for. The refusal
// of an approval, the list of applications and an application's page only put this into words.
import ./deadlines
import ./handovers { Hold }
import ./hearings
import ./rows { Application, Stance }
import ./state { State }

// Something about a farm that keeps an application from being approved. A farm's waits are listed
// in this order.
pub type Wait =
  | service                  // It has no account, and hasn't been served.
  | disabled_account         // It has yet to answer, and its account is disabled.
  | invitation               // It has yet to answer, and its farmer hasn't accepted.
  | answer(until: Moment)    // It can answer, and hasn't yet.
  | recorder(until: Moment)  // The reader recorded its answer, so it's only on their word.
  | hold(Hold)               // It has lately changed hands.

pub data Deadline { at: Moment, has_passed: Bool }

// A farm has no deadline while it waits to be served or for its farmer to be let in. Once the
// application is closed, it has neither a deadline nor any waits.
pub data Standing {
  key farm_id: Int,
  has_account: Bool,
  stance: Stance?,
  is_on_paper: Bool,
  deadline: Deadline? = none,
  waits: List<Wait> = [],
}

// `ruler_id` is the reader's, if they may rule on it.
pub fn of_hurt_farms(
  db: State,
  number: Int,
  found: Application,
  ruler_id: Text?,
  now: Moment,
) -> List<Standing> {
  hearings.hurt_ids(db, found.hearing).map(id => of_farm(db, number, found, id, ruler_id, now))
}

fn of_farm(
  db: State,
  number: Int,
  found: Application,
  farm_id: Int,
  ruler_id: Text?,
  now: Moment,
) -> Standing {
  answer = db.answers.get((number, found.hearing.schedule, farm_id))
  farmer = db.farmer_of(farm_id)
  var standing = Standing {
    farm_id,
    has_account: farmer is not none,
    stance: answer?.stance,
    is_on_paper: answer?.is_on_paper == true,
  }

  if found.status is not :open { return standing }

  // No time runs out for a farmer who can't sign in.
  is_disabled = farmer is some(user_id) and db.disabled.has(user_id)
  is_invited = farmer is some(user_id) and db.invited.has(user_id)
  is_shut_out = is_disabled or is_invited
  match deadlines.answer_by(db, number, found.hearing, farm_id) {
    none => standing.waits.push(:service)
    some(_) if answer is none and is_shut_out => {
      if is_disabled { standing.waits.push(:disabled_account) }
      if is_invited { standing.waits.push(:invitation) }
    }
    some(at) if now >= at => standing.deadline = Deadline { at, has_passed: not is_shut_out }
    some(at) => {
      standing.deadline = Deadline { at, has_passed: false }
      if answer is none { standing.waits.push(:answer(at)) }
      if answer is some(given) and given.user_id == ruler_id { standing.waits.push(:recorder(at)) }
    }
  }

  if handovers.hold_on(db, farm_id, now) is some(hold) { standing.waits.push(:hold(hold)) }
  standing
}

pub fn Standing.needs_service(self) -> Bool { @waits.has(:service) }

pub fn Standing.has_yet_to_answer(self) -> Bool {
  @waits.any(it => it is :answer(_) | :disabled_account | :invitation)
}

// Gives the wait to name where there's room for just one. That's the one of the lowest rank, and of
// those, the one that ends last.
pub fn foremost(hurt: [Standing], rank: fn(Wait) -> Int) -> Wait? {
  hurt.flat_map(it => it.waits).max_by(wait => (-rank(wait), end_of(wait)))
}

// Those that have no end all tie.
fn end_of(wait: Wait) -> Moment {
  match wait {
    :answer(until) | :recorder(until) => until
    :hold(hold) => hold.until
    :service | :disabled_account | :invitation => Moment.from_seconds(0)
  }
}
