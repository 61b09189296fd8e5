// Passing a tub on. An offer is a part of its loan, so there's one at most, and it goes when the
// loan ends. Each mutation names the loan, so that a screen that's behind can't reach a later one.
import calls
import extra/text_order
import server/backend { Tx, User }
import ./access
import ./account
import ./history
import ./people
import ./spelling
import ./state { database, Loan, State, Tub }

pub data Colleague { key id: Text, name: Text }

// Gives everyone else who can sign in, in alphabetical order.
export query colleagues(user: User) -> List<Colleague> {
  var others = people.all_who_can_sign_in()
    .filter(id => id != user.id)
    .map(id => Colleague { id, name: account.name_of(database.state(), id) })
  text_order.sort_by(edit others, colleague => spelling.tidy(colleague.name))
  others
}

// Makes an offer, in place of any that the loan has.
export mutation make(
  user: User,
  edit db: State,
  edit tx: Tx,
  number: Int,
  loan_id: Text,
  colleague_id: Text,
) {
  claim succeeds
    == (is_holder(user, old db, number, loan_id)
      and colleague_id != user.id
      and people.can_sign_in(old tx, colleague_id))
  claim if succeeds { only_sets_offer(old db, db, number, colleague_id) }

  (tub, loan) = access.loan_to_pass_on(db, user, number, loan_id)
  if colleague_id == user.id { fail calls.invalid("You already have {tub.name}.") }
  if not people.can_sign_in(tx, colleague_id) {
    fail calls.invalid("That colleague can't sign in. Choose someone else.")
  }

  db.tubs.put(number, Tub { ..tub, loan: Loan { ..loan, offered_to: colleague_id } })
}

export mutation withdraw(user: User, edit db: State, number: Int, loan_id: Text) {
  claim succeeds == is_holder(user, old db, number, loan_id)
  claim if succeeds { only_sets_offer(old db, db, number, none) }

  (tub, loan) = access.loan_to_pass_on(db, user, number, loan_id)
  db.tubs.put(number, Tub { ..tub, loan: Loan { ..loan, offered_to: none } })
}

// This begins a loan, so it needs a current card just as borrowing does. Otherwise a flagged tub
// could go from shift to shift, and never come back to be fixed.
export mutation take_over(user: User, edit db: State, edit tx: Tx, number: Int, loan_id: Text) {
  claim succeeds
    == ((old db).tubs.row(number) is some(asked)
      and asked.loan?.id == loan_id
      and asked.loan?.offered_to == user.id
      and (old db).card_is_right(asked, tx.now))
  claim if fails { identical(db, old db) }

  // The loan is all that's new. It has a new id, so a late return of the old one can't end it.
  claim db.changes_only_tub(old db, number)
  claim if succeeds and (old db).tubs.row(number) is some(was) {
    any Tx.new_id() returned id {
      db.tubs.row(number) == Tub { ..was, loan: Loan { id, holder_id: user.id, since: tx.now } }
    }
  }

  claim if succeeds { db.has_one_more_event(old db) }

  tub = access.tub_to_take_over(db, user, number, loan_id)
  if not db.has_current_card(tub, tx.now) {
    fail calls.invalid("{tub.name} is held back until the quality lead has fixed its card.")
  }

  history.record_loan_end(edit db, edit tx, :taken_over, number, tub)
  loan = Loan { id: tx.new_id(), holder_id: user.id, since: tx.now }
  db.tubs.put(number, Tub { ..tub, loan })
}

spec fn is_holder(user: User, db: State, number: Int, loan_id: Str) -> Bool {
  db.tubs.row(number)?.loan is some(loan) and loan.id == loan_id and loan.holder_id == user.id
}

// Whether this offer is all that's new. So the tub stays with its holder, and nothing is recorded.
spec fn only_sets_offer(before: State, after: State, number: Int, offered_to: Text?) -> Bool {
  after.changes_only_tub(before, number)
    and identical(after.history, before.history)
    and before.tubs.row(number) is some(tub)
    and tub.loan is some(loan)
    and after.tubs.row(number) == Tub { ..tub, loan: Loan { ..loan, offered_to } }
}
