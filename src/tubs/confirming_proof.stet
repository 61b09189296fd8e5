// What the claims in confirming.stet mean, and the lemmas that their proof needs. None of it runs.
part of tubs

// A ticked tub gets its new card if it's on the shelf and its card is as it was shown. Any other
// stays as it was, and is named as refused if it was ticked.
spec fn is_outcome(
  before: State,
  after: State,
  number: Int,
  ticked: Card?,
  is_refused: Bool,
  confirmed: Stamp,
) -> Bool {
  if ticked is some(card)
      and before.tubs.row(number) is some(tub)
      and tub.loan is none
      and card == Card(before, tub, confirmed.at) {
    not is_refused and after.tubs.row(number) == state.Tub { ..tub, card: card.correct, confirmed }
  } else {
    is_refused == (ticked is not none) and after.tubs.row(number) == before.tubs.row(number)
  }
}

// Whether each tub that has changed has a new event for its confirmation.
spec fn has_confirmations(before: State, after: State) -> Bool {
  every number: Int {
    if after.tubs.row(number) is some(tub) and before.tubs.row(number) != tub {
      has_confirmation(before, after, "{tub.name} (tub {number})")
    }
  }
}

spec fn has_confirmation(before: State, after: State, subject: Str) -> Bool {
  any id, event in after.history.contents() {
    before.history.row(id) is none and event.action == :card_confirmed and event.subject == subject
  }
}

// If each of two steps records its confirmations, so do both together.
proof fn confirmations_add_up(first: State, second: State, third: State, tx: Tx) {
  require second.only_adds_events(first, tx) and third.only_adds_events(second, tx)
  require has_confirmations(first, second) and has_confirmations(second, third)
  claim has_confirmations(first, third)

  prove every number: Int {
    if third.tubs.row(number) is some(tub) and first.tubs.row(number) != tub {
      has_confirmation(first, third, "{tub.name} (tub {number})")
    }
  } by {
    if third.tubs.row(number) is some(tub) {
      events_stay_new(first, second, third, tx, "{tub.name} (tub {number})")
    }
  }
}

// An event that's new in either of two steps is new after both.
proof fn events_stay_new(first: State, second: State, third: State, tx: Tx, subject: Str) {
  require second.only_adds_events(first, tx) and third.only_adds_events(second, tx)
  claim if has_confirmation(first, second, subject) or has_confirmation(second, third, subject) {
    has_confirmation(first, third, subject)
  }
}
