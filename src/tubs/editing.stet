// How the quality lead adds, edits and retires a tub.
part of tubs

// A new tub has a blank card, so it's held back until the lead has confirmed one.
export mutation add(user: User, edit db: State, edit tx: Tx, details: Details) -> Int {
  claim succeeds == (roles.is_lead(user.role) and (old db).has_materials(details.contents))
  claim if succeeds {
    db.tubs.row(result) is some(added) and Details(added) == details and added.card.is_empty()
  }

  // This follows from the blank card, but only while a tub can't be empty.
  claim if succeeds { not db.can_lend(result, tx.now) }

  claim if succeeds {
    State { ..db, last_tub_number: (old db).last_tub_number }.changes_only_tub(old db, result)
      and db.has_one_more_event(old db)
  }

  access.check_lead(user, "add a tub")
  Details { name, about, color, contents } = details
  check_materials_exist(db, contents)
  tub = state.Tub { name, about, color, contents }
  number = db.add_tub(tub)
  history.record_tub(edit db, edit tx, :tub_added, number, tub)
  number
}

// This leaves the card as it is, so a change of contents flags the tub.
export mutation update(
  user: User,
  edit db: State,
  edit tx: Tx,
  number: Int,
  change: Edit<Details>,
) -> Details {
  claim db.changes_only_tub(old db, number)
  claim if succeeds {
    (old db).tubs.row(number) is some(was)
      and db.tubs.row(number) is some(tub)
      and Details(tub) == result
      and tub.card == was.card
      and tub.confirmed == was.confirmed
  }

  saved = access.tub_to_change(db, user, number, "edit a tub")
  details = change.over(Details(saved))
  Details { name, about, color, contents } = details
  check_materials_exist(db, contents)
  edited = state.Tub { ..saved, name, about, color, contents }
  if edited != saved {
    history.record_tub(edit db, edit tx, :tub_edited, number, edited)
  }

  db.tubs.put(number, edited)
  details
}

export mutation retire(user: User, edit db: State, edit tx: Tx, number: Int, seen: Seen<Details>) {
  claim succeeds
    == (roles.is_lead(user.role)
      and (old db).tubs.row(number) is some(asked)
      and asked.loan is none
      and seen.value == Details(asked))
  claim db.changes_only_tub(old db, number)
  claim if succeeds {
    db.tubs.row(number) is none and db.has_one_more_event(old db)
  }

  saved = access.tub_to_change(db, user, number, "retire a tub")
  seen.check_unchanged(Details(saved))
  db.tubs.remove(number)
  history.record_tub(edit db, edit tx, :tub_retired, number, saved)
}

fn check_materials_exist(db: State, contents: [Text]) {
  if not db.has_materials(contents) {
    fail calls.invalid("One of those materials isn't in the library.")
  }
}
