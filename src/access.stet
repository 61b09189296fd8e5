// Who may do what. Everyone who has signed in may see the whole library, so these are about
// changes.
import calls
import server/backend { User }
import ./roles
import ./state { Loan, State, Tub }

// `deed` ends the sentence "Only the quality lead can …".
pub fn check_lead(user: User, deed: Str) {
  claim succeeds == roles.is_lead(user.role)

  if not roles.is_lead(user.role) { fail calls.forbidden("Only the quality lead can {deed}.") }
}

// A tub has to be on the shelf to be changed, since its card and its pieces travel with it.
pub fn tub_to_change(db: State, user: User, number: Int, deed: Str) -> Tub {
  check_lead(user, deed)
  tub = db.tub(number)
  if tub.loan is not none {
    fail calls.invalid("{tub.name} is out on loan. Check it in first.")
  }

  tub
}

pub fn holds(user: User, loan: Loan) -> Bool { loan.holder_id == user.id }

pub fn check_may_return(user: User, loan: Loan) {
  if not holds(user, loan) { check_lead(user, "check in someone else's tub") }
}

pub fn is_offered(user: User, loan: Loan) -> Bool { loan.offered_to == user.id }

// Anyone but the colleague who was picked is told the same, since it may have been theirs before.
pub fn tub_to_take_over(db: State, user: User, number: Int, loan_id: Str) -> Tub {
  if db.tubs.get(number) is some(tub)
      and tub.loan is some(loan)
      and loan.id == loan_id
      and is_offered(user, loan) {
    return tub
  }

  fail calls.not_found("That offer has gone, so you can't take the tub over.")
}

// Not even the quality lead can offer someone else's tub, or withdraw their offer.
pub fn loan_to_pass_on(db: State, user: User, number: Int, loan_id: Str) -> (Tub, Loan) {
  tub = db.tub(number)
  if tub.loan is some(loan) and loan.id == loan_id {
    if not holds(user, loan) { fail calls.forbidden("Only its holder can pass a tub on.") }

    return (tub, loan)
  }

  fail calls.invalid("That loan has already ended.")
}
