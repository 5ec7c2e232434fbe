// Who may see and do what. Queries and mutations ask these functions, and don't test the user
// themselves. An export that's only for officers takes `Staff` instead.
import calls
import server/backend { User }
import ./roles { Role }

pub fn is_officer(user: User) -> Bool { user.role >= Role.officer.rank() }

// Refuses anyone who has no business with the canal.
pub fn check_may_view(user: User) {
  if not is_officer(user) {
    fail calls.forbidden("Ask the canal officer to link you to your farm.")
  }
}
