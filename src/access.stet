// Who may see and do what. Queries and mutations ask these functions, and don't test the user
// themselves. An export that's only for officers takes `Staff` instead.
import server/backend { User }
import ./roles { Role }
import ./state { State }

pub fn is_officer(user: User) -> Bool { user.role >= Role.officer.rank() }

// Anyone can join, so an account alone isn't enough.
pub fn may_view(db: State, user: User) -> Bool {
  is_officer(user) or not db.farm_ids_of(user.id).is_empty()
}
