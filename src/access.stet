// Who may do what. Everyone who has signed in may see the whole library, so these are about
// changes.
import calls
import server/backend { User }
import ./roles
import ./state { State, Tub }

// `deed` ends the sentence "Only the quality lead can …".
pub fn check_lead(user: User, deed: Str) {
  claim succeeds == roles.is_lead(user.role)

  if not roles.is_lead(user.role) { fail calls.forbidden("Only the quality lead can {deed}.") }
}

pub fn tub_to_change(db: State, user: User, number: Int, deed: Str) -> Tub {
  check_lead(user, deed)
  db.tub(number)
}
