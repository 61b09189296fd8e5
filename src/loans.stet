// Borrowing and returning. Changes take effect one at a time, so of two people who ask at once, the
// second finds the first one's loan.
import calls
import server/backend { Tx, User }
import server/store
import ./access
import ./account
import ./history
import ./roles
import ./state { Loan, State, Tub }

export mutation borrow(user: User, edit db: State, edit tx: Tx, number: Int) {
  // The rules would all hold if every request were refused, so this says exactly when one isn't.
  claim succeeds == (old db).can_lend(number, tx.now)
  claim if succeeds { db.tubs.row(number)?.loan?.holder_id == user.id }

  // Nobody walks off with a card that a plan has made wrong, even if that isn't saved yet. The
  // first claim covers this, but only if `can_lend` is right about plans.
  claim if succeeds and db.tubs.row(number) is some(taken) {
    every i, id in taken.contents {
      if db.materials.row(id)?.plan is some(plan) and plan.at <= tx.now {
        taken.card.get(i)?.chute == plan.chute
      }
    }
  }

  // `give_back` tells one loan from the next by its id, so that has to be a new one.
  claim if succeeds {
    any Tx.new_id() returned id { db.tubs.row(number)?.loan?.id == id }
  }

  // The loan is all that's new, in this tub or any other.
  claim db.changes_only_tub(old db, number)
  claim if succeeds {
    db.tubs.row(number) is some(lent) and (old db).tubs.row(number) == Tub { ..lent, loan: none }
  }

  claim if succeeds { db.has_one_more_event(old db) }

  var tub = db.tub(number)
  if tub.loan is some(loan) {
    if access.holds(user, loan) { fail calls.invalid("You already have {tub.name}.") }
    fail calls.invalid("{account.name_of(db, loan.holder_id)} has already borrowed {tub.name}.")
  }

  if not db.has_current_card(tub, tx.now) {
    fail calls.invalid("{tub.name} is held back until the quality lead has fixed its card.")
  }

  tub.loan = Loan { id: tx.new_id(), holder_id: user.id, since: tx.now }
  history.record_tub(edit db, edit tx, :borrowed, number, tub)
  db.tubs.put(number, tub)
}

// If that loan is already over, there's nothing to do. So a return from a screen that's out of date
// still works, and can't end a later loan. Returns the name of anyone who has the tub by such a
// loan.
export mutation give_back(
  user: User,
  edit db: State,
  edit tx: Tx,
  number: Int,
  loan_id: Text,
) -> Text? {
  // A panic would get past the other claims. The exception is for the store making an id twice.
  claim never panics except [store.panic_key_is_taken]

  // The only thing that's refused is a trainer ending someone else's loan.
  claim fails
    == ((old db).tubs.row(number)?.loan is some(open)
      and open.id == loan_id
      and open.holder_id != user.id
      and not roles.is_lead(user.role))

  // The loan ends and the rest of the tub stays.
  claim if succeeds and (old db).tubs.row(number) is some(was) {
    db.tubs.row(number) == if was.loan?.id == loan_id { Tub { ..was, loan: none } } else { was }
  }

  // The rules stay, so any flag does too. No other loan ends, even if it's the lead who asks, and a
  // retired tub doesn't come back.
  claim db.changes_only_tub(old db, number)
  claim if (old db).tubs.row(number)?.loan?.id != loan_id {
    identical(db, old db)
  } else {
    fails or db.has_one_more_event(old db)
  }

  // Nobody is sent to the shelf for a tub that someone has.
  claim if succeeds {
    result == (db.tubs.row(number)?.loan).map(later => db.names.row(later.holder_id) else "")
  }

  var tub = db.tubs.get(number) else return none
  loan = copy (tub.loan else return none)
  if loan.id != loan_id { return account.name_of(db, loan.holder_id) }
  access.check_may_return(user, loan)

  // A full store refuses new loans, so this can only happen once more for each tub.
  tx.allow_when_full()
  history.record_loan_end(edit db, edit tx, :returned, number, tub)
  tub.loan = none
  db.tubs.put(number, tub)
  none
}
