// The store's rules for borrowing, passing on and returning.
part of state

fn check_loans(before: State, after: State, edit tx: saved_state.Tx) {
  State { tubs, .. } = after

  lends_ready_tubs = tx.keeps_rule(
    "a tub is only lent to whoever asked, with a current card, from the shelf or by an offer to them",
    tubs.all_changes(before.tubs, (_, old_tub, new_tub) => {
      tub = new_tub else return true
      loan = tub.loan else return true
      is_same_loan(old_tub?.loan, loan)
        or ((old_tub?.loan is none or old_tub?.loan?.offered_to == tx.user_id)
          and after.has_current_card(tub, tx.now)
          and loan.holder_id == tx.user_id)
    }),
  )
  proved require lends_ready_tubs

  holders_make_offers = tx.keeps_rule(
    "a loan begins with no offer, and only its holder can make, replace or withdraw one",
    tubs.all_changes(before.tubs, (_, old_tub, new_tub) => {
      loan = new_tub?.loan else return true
      if not is_same_loan(old_tub?.loan, loan) { return loan.offered_to is none }
      old_tub?.loan == loan or loan.holder_id == tx.user_id
    }),
  )
  proved require holders_make_offers

  // The two rules above say how a tub can be passed on.
  loans_only_end = tx.keeps_rule(
    "a tub that's out can only be passed on, or returned by its holder or the quality lead",
    tubs.all_changes(before.tubs, (_, old_tub, new_tub) => {
      loan = old_tub?.loan else return true
      differ_only_in_loan(old_tub, new_tub)
        and (new_tub?.loan is not none or is_by_a_lead(tx) or loan.holder_id == tx.user_id)
    }),
  )
  proved require loans_only_end
}

// This is false for a tub that's being added or removed.
fn differ_only_in_loan(old_tub: Tub?, new_tub: Tub?) -> Bool {
  (some(was), some(tub)) = (old_tub, new_tub) else return false
  Tub { ..was, loan: tub.loan } == tub
}

// Whether they differ only in their offers, or there's no loan either time.
fn is_same_loan(old_loan: Loan?, new_loan: Loan?) -> Bool {
  (some(was), some(loan)) = (old_loan, new_loan) else return old_loan == new_loan
  was.id == loan.id and was.holder_id == loan.holder_id and was.since == loan.since
}
