// The tubs on the shelf, and what the quality lead does to them.
import calls { Edit, Seen }
import server/backend { Now, Tx, User }
import ../share/looks { Color }
import ./access
import ./account
import ./cards { Correction, Line }
import ./history
import ./materials { Material }
import ./roles
import ./state { Contents, Name, Note, Stamp, State }

// What the lead can edit.
pub data Details { name: Name, about: Note, color: Color = :green, contents: Contents }

// What a tub's card says, what it should say, and the difference.
pub data Card { printed: List<Line>, correct: List<Line>, corrections: List<Correction> }

pub data Confirmation { name: Text, at: Moment }

pub data Offer { colleague: Text, is_for_me: Bool }

pub data Loan { id: Text, holder: Text, since: Moment, is_mine: Bool, offer: Offer? }

pub data Tub {
  key number: Int,
  details: Details,
  pieces: List<Material>,
  card: Card,
  confirmed: Confirmation?,
  loan: Loan?,
  is_ready: Bool,
}

// Whether this is the truth about its tub, as told to `user` at `now`.
pub spec fn Tub.is_true_of(self, db: State, user: User, now: Moment) -> Bool {
  db.tubs.row(@number) is some(saved)
    and @details.name == saved.name
    and @details.contents == saved.contents
    and @pieces.size == saved.contents.size
    and every i, piece in @pieces {
      piece.id == saved.contents[i]
        and db.materials.row(piece.id) is some(material)
        and piece.details.name == material.name
        and piece.chute == material.chute_at(now)
        and piece.plan?.chute == material.plan_after(now)?.chute
        and piece.plan?.at == material.plan_after(now)?.at
    }
    and @card.is_true_of(db, saved, now)
    and @loan?.id == saved.loan?.id
    and (@loan?.is_mine == true) == (saved.loan?.holder_id == user.id)
    and (@loan?.offer is none) == (saved.loan?.offered_to is none)
    and (@loan?.offer?.is_for_me == true) == (saved.loan?.offered_to == user.id)
    and @is_ready == db.can_lend(@number, now)
}

// There's one correction for each line that's wrong, and for no other, with the words that it
// needs.
spec fn Card.is_true_of(self, db: State, saved: state.Tub, now: Moment) -> Bool {
  @printed == saved.card
    and @corrections.is_empty() == db.card_is_right(saved, now)
    and every i in 0..max(@correct.size, saved.contents.size) {
      @correct.get(i) == db.right_line(saved, i, now)
    }
    and every i in 0..max(saved.card.size, saved.contents.size) {
      saved.card.get(i) == db.right_line(saved, i, now)
        or any fix in @corrections { fix.number == i + 1 }
    }
    and every i in 1..@corrections.size { @corrections[i - 1].number < @corrections[i].number }
    and every fix in @corrections {
      fix.printed != fix.correct
        and fix.printed == saved.card.get(fix.number - 1)
        and fix.correct == db.right_line(saved, fix.number - 1, now)
    }
}

fn Details.new(saved: state.Tub) -> Details {
  Details { name: saved.name, about: saved.about, color: saved.color, contents: saved.contents }
}

fn Card.new(db: State, saved: state.Tub, now: Moment) -> Card {
  claim result.corrections.is_empty() == db.card_is_right(saved, now)
  claim result.is_true_of(db, saved, now)

  // Nobody is left teaching a wrong chute: each such line has a correction with today's.
  claim every i in 0..saved.contents.size {
    if db.materials.row(saved.contents[i]) is some(material)
        and saved.card.get(i)?.chute != material.chute_at(now) {
      any fix in result.corrections {
        fix.number == i + 1 and fix.correct?.chute == material.chute_at(now)
      }
    }
  }

  correct = db.correct_card(saved, now)
  Card { corrections: cards.corrections(saved.card, correct), printed: saved.card, correct }
}

fn Loan.new(db: State, user: User, saved: state.Loan) -> Loan {
  holder = account.name_of(db, saved.holder_id)
  offer = saved.offered_to.map(id => Offer {
    colleague: account.name_of(db, id),
    is_for_me: access.is_offered(user, saved),
  })

  Loan { id: saved.id, holder, since: saved.since, is_mine: access.holds(user, saved), offer }
}

fn Tub.new(db: State, user: User, number: Int, saved: state.Tub, now: Moment) -> Tub {
  card = Card(db, saved, now)
  is_ready = saved.loan is none and card.corrections.is_empty()
  Tub {
    number,
    details: Details(saved),
    pieces: saved.contents.map(id => Material(id, db.material(id), now)),
    card,
    confirmed: saved.confirmed.map(stamp => Confirmation {
      name: account.name_of(db, stamp.user_id),
      at: stamp.at,
    }),
    loan: saved.loan.map(loan => Loan(db, user, loan)),
    is_ready,
  }
}

export query list(user: User, db: State, now: Now) -> List<Tub> {
  claim if db.is_valid() { succeeds }

  // Every tub is listed once, so no holder's is missing.
  claim if succeeds {
    every number: Int {
      if db.tubs.row(number) is not none {
        any tub in result { tub.number == number }
      }
    }
  }

  claim if succeeds {
    every i in 1..result.size { result[i - 1].number < result[i].number }
  }

  claim if succeeds {
    every tub in result { tub.is_true_of(db, user, now) }
  }

  db.tubs.all().keys().map(number => Tub(db, user, number, db.tub(number), now))
}

export query one(user: User, db: State, now: Now, number: Int) -> Tub {
  claim if db.is_valid() { succeeds == (db.tubs.row(number) is not none) }
  claim if succeeds { result.number == number and result.is_true_of(db, user, now) }

  Tub(db, user, number, db.tub(number), now)
}

// A new tub has a blank card, so it's held back until the lead has confirmed one.
export mutation add(user: User, edit db: State, edit tx: Tx, details: Details) -> Int {
  claim succeeds == (roles.is_lead(user.role) and (old db).has_materials(details.contents))
  claim if succeeds {
    db.tubs.row(result) is some(added)
      and Details(added) == details
      and added.card.is_empty()
      and not db.can_lend(result, tx.now)
  }

  claim if succeeds {
    State { ..db, last_tub_number: (old db).last_tub_number }.changes_only_tub(old db, result)
      and db.has_one_more_event(old db)
  }

  access.check_lead(user, "add a tub")
  Details { name, about, color, contents } = details
  check_materials_exist(db, contents)
  tub = state.Tub { name, about, color, contents }
  number = db.add_tub(tub)
  history.record_tub(edit db, edit tx, :tub_added, number, tub)
  number
}

// This leaves the card as it is, so a change of contents flags the tub.
export mutation update(
  user: User,
  edit db: State,
  edit tx: Tx,
  number: Int,
  change: Edit<Details>,
) -> Details {
  claim db.changes_only_tub(old db, number)
  claim if succeeds {
    (old db).tubs.row(number) is some(was)
      and db.tubs.row(number) is some(tub)
      and Details(tub) == result
      and tub.card == was.card
      and tub.confirmed == was.confirmed
  }

  saved = access.tub_to_change(db, user, number, "edit a tub")
  details = change.over(Details(saved))
  Details { name, about, color, contents } = details
  check_materials_exist(db, contents)
  edited = state.Tub { ..saved, name, about, color, contents }
  if edited != saved {
    history.record_tub(edit db, edit tx, :tub_edited, number, edited)
  }

  db.tubs.put(number, edited)
  details
}

export mutation retire(user: User, edit db: State, edit tx: Tx, number: Int, seen: Seen<Details>) {
  claim succeeds
    == (roles.is_lead(user.role)
      and (old db).tubs.row(number) is some(asked)
      and asked.loan is none
      and seen.value == Details(asked))
  claim db.changes_only_tub(old db, number)
  claim if succeeds {
    db.tubs.row(number) is none and db.has_one_more_event(old db)
  }

  saved = access.tub_to_change(db, user, number, "retire a tub")
  seen.check_unchanged(Details(saved))
  db.tubs.remove(number)
  history.record_tub(edit db, edit tx, :tub_retired, number, saved)
}

// The lead says that the tub now holds the card that they were shown.
export mutation confirm_card(
  user: User,
  edit db: State,
  edit tx: Tx,
  number: Int,
  seen: Seen<Card>,
) {
  // The rules would all hold if no card could be confirmed, so this says exactly when one can.
  claim succeeds
    == (roles.is_lead(user.role)
      and (old db).tubs.row(number) is some(asked)
      and asked.loan is none
      and seen.value == Card(old db, asked, tx.now))
  claim if fails { identical(db, old db) }
  claim if succeeds {
    db.tubs.row(number) is some(fixed)
      and fixed.card == seen.value.correct
      and db.card_is_right(fixed, tx.now)
  }

  // No other card is replaced. The card is all that's fixed, and not the contents or a rule.
  claim db.changes_only_tub(old db, number)
  claim if succeeds {
    (old db).tubs.row(number) is some(was)
      and db.tubs.row(number) == state.Tub {
        ..was,
        card: seen.value.correct,
        confirmed: Stamp { user_id: user.id, at: tx.now },
      }
  }

  // Its one event names this tub.
  claim if succeeds { db.has_one_more_event(old db) }
  claim db.only_adds_events(old db, tx)
  claim if succeeds and db.tubs.row(number) is some(fixed) {
    has_confirmation(old db, db, "{fixed.name} (tub {number})")
  }

  var tub = access.tub_to_change(db, user, number, "confirm a card")
  card = Card(db, tub, tx.now)
  seen.check_unchanged(
    card,
    message: "This card has changed since you saw it. Check it again before you confirm.",
  )
  fixed_lines = card.corrections.map(fix => "Line {fix.number}").join(", ")
  history.record_tub(edit db, edit tx, :card_confirmed, number, tub, fixed_lines)
  tub.card = card.correct
  tub.confirmed = Stamp { user_id: user.id, at: tx.now }
  db.tubs.put(number, tub)
}

// Confirms each tub's card just as `confirm_card` would, and returns why any were refused. Both
// maps are by tub number.
export mutation confirm_cards(
  user: User,
  edit db: State,
  edit tx: Tx,
  ticked: Map<Int, Card>,
) -> Map<Int, Text> {
  claim succeeds == roles.is_lead(user.role)
  claim identical(db, State { ..old db, tubs: db.tubs, history: db.history })

  // Each tub's outcome depends only on its own tick, and on the library as it was.
  claim if succeeds {
    every number: Int {
      is_outcome(old db, db, number, ticked.get(number), result.has(number), Stamp {
        user_id: user.id,
        at: tx.now,
      })
    }
  }

  // Each tub that's confirmed has its own event, and there are no others.
  claim has_confirmations(old db, db) and db.only_adds_events(old db, tx)
  claim if succeeds {
    db.history.size() - (old db).history.size() == ticked.size - result.size
  }

  access.check_lead(user, "confirm a card")
  var refusals = Map<Int, Text>()
  for number, card in ticked {
    invariant db.history.size() - (old db).history.size() + refusals.size + _rest.size()
      == ticked.size
    invariant every other: Int {
      is_outcome(
        old db,
        db,
        other,
        if _rest.has(other) { none } else { ticked.get(other) },
        refusals.has(other),
        Stamp { user_id: user.id, at: tx.now },
      )
    }

    spec earlier = db
    confirm_card(user, edit db, edit tx, number, Seen.of(card)) catch calls.CallError(e) {
      refusals[number] = e.message
      continue
    }

    prove every other: Int {
      if db.tubs.row(other) is some(tub) and (old db).tubs.row(other) != tub {
        has_confirmation(old db, db, "{tub.name} (tub {other})")
      }
    } by {
      if db.tubs.row(other) is some(tub) {
        events_stay_new(old db, earlier, db, tx, "{tub.name} (tub {other})")
      }
    }
  }

  refusals
}

// A ticked tub gets its new card if it's on the shelf and its card is as it was shown. Any other
// stays as it was, and is named as refused if it was ticked.
spec fn is_outcome(
  before: State,
  after: State,
  number: Int,
  ticked: Card?,
  is_refused: Bool,
  confirmed: Stamp,
) -> Bool {
  if ticked is some(card)
      and before.tubs.row(number) is some(tub)
      and tub.loan is none
      and card == Card(before, tub, confirmed.at) {
    not is_refused and after.tubs.row(number) == state.Tub { ..tub, card: card.correct, confirmed }
  } else {
    is_refused == (ticked is not none) and after.tubs.row(number) == before.tubs.row(number)
  }
}

// Whether each tub that has changed has a new event for its confirmation.
spec fn has_confirmations(before: State, after: State) -> Bool {
  every number: Int {
    if after.tubs.row(number) is some(tub) and before.tubs.row(number) != tub {
      has_confirmation(before, after, "{tub.name} (tub {number})")
    }
  }
}

spec fn has_confirmation(before: State, after: State, subject: Str) -> Bool {
  any id, event in after.history.contents() {
    before.history.row(id) is none and event.action == :card_confirmed and event.subject == subject
  }
}

// An event that's new in either of two steps is new after both.
proof fn events_stay_new(first: State, second: State, third: State, tx: Tx, subject: Str) {
  require second.only_adds_events(first, tx) and third.only_adds_events(second, tx)
  claim if has_confirmation(first, second, subject) or has_confirmation(second, third, subject) {
    has_confirmation(first, third, subject)
  }
}

fn check_materials_exist(db: State, contents: [Text]) {
  if not db.has_materials(contents) {
    fail calls.invalid("One of those materials isn't in the library.")
  }
}
