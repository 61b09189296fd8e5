// How the quality lead confirms corrected cards, one at a time or several together.
part of tubs

// The lead says that the tub now holds the card that they were shown.
export mutation confirm_card(
  user: User,
  edit db: State,
  edit tx: Tx,
  number: Int,
  seen: Seen<Card>,
) {
  // The rules would all hold if no card could be confirmed, so this says exactly when one can.
  claim succeeds
    == (roles.is_lead(user.role)
      and (old db).tubs.row(number) is some(asked)
      and asked.loan is none
      and seen.value == Card(old db, asked, tx.now))
  claim if fails { identical(db, old db) }
  claim if succeeds {
    db.tubs.row(number) is some(fixed) and db.card_is_right(fixed, tx.now)
  }

  // No other card is replaced. The card is all that's fixed, and not the contents or a rule.
  claim db.changes_only_tub(old db, number)
  claim if succeeds {
    (old db).tubs.row(number) is some(was)
      and db.tubs.row(number) == state.Tub {
        ..was,
        card: seen.value.correct,
        confirmed: Stamp { user_id: user.id, at: tx.now },
      }
  }

  // Its one event names this tub. The store's rules ask for that event too, but only once a change
  // is over, and `confirm_cards` needs to know it after each tub.
  claim if succeeds { db.has_one_more_event(old db) }
  claim db.only_adds_events(old db, tx)
  claim if succeeds and db.tubs.row(number) is some(fixed) {
    has_confirmation(old db, db, "{fixed.name} (tub {number})")
  }

  var tub = access.tub_to_change(db, user, number, "confirm a card")
  card = Card(db, tub, tx.now)
  seen.check_unchanged(
    card,
    message: "This card has changed since you saw it. Check it again before you confirm.",
  )
  fixed_lines = card.corrections.map(fix => "Line {fix.number}").join(", ")
  history.record_tub(edit db, edit tx, :card_confirmed, number, tub, fixed_lines)
  tub.card = card.correct
  tub.confirmed = Stamp { user_id: user.id, at: tx.now }
  db.tubs.put(number, tub)
}

// Confirms each tub's card just as `confirm_card` would, and returns why any were refused. Both
// maps are by tub number.
export mutation confirm_cards(
  user: User,
  edit db: State,
  edit tx: Tx,
  ticked: Map<Int, Card>,
) -> Map<Int, Text> {
  claim succeeds == roles.is_lead(user.role)
  claim identical(db, State { ..old db, tubs: db.tubs, history: db.history })

  // Each tub's outcome depends only on its own tick, and on the library as it was.
  claim if succeeds {
    every number: Int {
      is_outcome(old db, db, number, ticked.get(number), result.has(number), Stamp {
        user_id: user.id,
        at: tx.now,
      })
    }
  }

  // Each tub that's confirmed has its own event, and there are no others.
  claim has_confirmations(old db, db) and db.only_adds_events(old db, tx)
  claim if succeeds {
    db.history.size() - (old db).history.size() == ticked.size - result.size
  }

  access.check_lead(user, "confirm a card")
  var refusals = Map<Int, Text>()
  for number, card in ticked {
    invariant db.history.size() - (old db).history.size() + refusals.size + _rest.size()
      == ticked.size
    invariant every other: Int {
      is_outcome(
        old db,
        db,
        other,
        if _rest.has(other) { none } else { ticked.get(other) },
        refusals.has(other),
        Stamp { user_id: user.id, at: tx.now },
      )
    }

    spec earlier = db
    confirm_card(user, edit db, edit tx, number, Seen.of(card)) catch calls.CallError(e) {
      refusals[number] = e.message
      continue
    }

    proof confirmations_add_up(old db, earlier, db, tx)
  }

  refusals
}
