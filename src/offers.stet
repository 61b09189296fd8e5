// Passing a tub on. An offer is a part of its loan, so there's one at most, and it goes when the
// loan ends. Each mutation names the loan, so that a screen that's behind can't reach a later one.
import calls
import extra/text_order
import server/backend { Tx, User }
import ./access
import ./account
import ./people
import ./spelling
import ./state { database, Loan, State, Tub }

pub data Colleague { key id: Text, name: Text }

// Gives everyone else who can sign in, in alphabetical order.
export query colleagues(user: User) -> List<Colleague> {
  var others = people.all_who_can_sign_in()
    .filter(id => id != user.id)
    .map(id => Colleague { id, name: account.name_of(database.state(), id) })
  text_order.sort_by(edit others, colleague => spelling.tidy(colleague.name))
  others
}

// Makes an offer, in place of any that the loan has.
export mutation make(
  user: User,
  edit db: State,
  edit tx: Tx,
  number: Int,
  loan_id: Text,
  colleague_id: Text,
) {
  claim succeeds
    == (is_holder(user, old db, number, loan_id)
      and colleague_id != user.id
      and people.can_sign_in(old tx, colleague_id))
  claim if succeeds { only_sets_offer(old db, db, number, colleague_id) }

  (tub, loan) = access.loan_to_pass_on(db, user, number, loan_id)
  if colleague_id == user.id { fail calls.invalid("You already have {tub.name}.") }
  if not people.can_sign_in(tx, colleague_id) {
    fail calls.invalid("That colleague can't sign in. Choose someone else.")
  }

  db.tubs.put(number, Tub { ..tub, loan: Loan { ..loan, offered_to: colleague_id } })
}

export mutation withdraw(user: User, edit db: State, number: Int, loan_id: Text) {
  claim succeeds == is_holder(user, old db, number, loan_id)
  claim if succeeds { only_sets_offer(old db, db, number, none) }

  (tub, loan) = access.loan_to_pass_on(db, user, number, loan_id)
  db.tubs.put(number, Tub { ..tub, loan: Loan { ..loan, offered_to: none } })
}

spec fn is_holder(user: User, db: State, number: Int, loan_id: Str) -> Bool {
  db.tubs.row(number)?.loan is some(loan) and loan.id == loan_id and loan.holder_id == user.id
}

// Whether this offer is all that's new. So the tub stays with its holder, and nothing is recorded.
spec fn only_sets_offer(was: State, now: State, number: Int, offered_to: Text?) -> Bool {
  now.changes_only_tub(was, number)
    and identical(now.history, was.history)
    and was.tubs.row(number) is some(tub)
    and tub.loan is some(loan)
    and now.tubs.row(number) == Tub { ..tub, loan: Loan { ..loan, offered_to } }
}
