// The store's rules for tubs and their cards.
part of state

fn check_tubs(before: State, after: State, edit tx: saved_state.Tx) {
  State { tubs, last_tub_number, .. } = after

  lead_keeps_tubs = tx.keeps_rule(
    "only the quality lead can confirm a card, or add, edit or retire a tub",
    tubs.all_changes(
      before.tubs,
      (_, old_tub, new_tub) => is_by_a_lead(tx) or differ_only_in_loan(old_tub, new_tub),
    ),
  )
  proved require lead_keeps_tubs

  numbers_are_new = tx.keeps_rule(
    "a tub's number is never used again",
    last_tub_number >= before.last_tub_number
      and tubs.all_changes(before.tubs, (number, old_tub, _) => {
        old_tub is not none or before.last_tub_number < number <= last_tub_number
      }),
  )
  proved require numbers_are_new

  new_cards_are_current = tx.keeps_rule(
    "a card is only ever replaced by a current one",
    tubs.all_changes(before.tubs, (_, old_tub, new_tub) => {
      tub = new_tub else return true
      old_tub is none or old_tub?.card == tub.card or after.has_current_card(tub, tx.now)
    }),
  )
  proved require new_cards_are_current

  cards_are_signed = tx.keeps_rule(
    "a new card or confirmation has the user and the time of its change",
    tubs.all_changes(before.tubs, (_, old_tub, new_tub) => {
      tub = new_tub else return true
      ((old_tub?.card else []) == tub.card and old_tub?.confirmed == tub.confirmed)
        or tub.confirmed == Stamp { user_id: tx.user_id, at: tx.now }
    }),
  )
  proved require cards_are_signed
}
