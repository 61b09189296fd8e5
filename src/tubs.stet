// The tubs, as the page is told about them. What the quality lead does to them is in the parts.
part tubs/editing, tubs/confirming, tubs/confirming_proof

import calls { Edit, Seen }
import server/backend { Now, Tx, User }
import ../share/looks { Color }
import ./access
import ./account
import ./cards { Correction, Line }
import ./history
import ./materials { Material }
import ./roles
import ./state { Contents, Name, Note, Stamp, State }

// What the lead can edit.
pub data Details { name: Name, about: Note, color: Color = :green, contents: Contents }

// What a tub's card says, what it should say, and the difference.
pub data Card { printed: List<Line>, correct: List<Line>, corrections: List<Correction> }

pub data Confirmation { name: Text, at: Moment }

pub data Offer { colleague: Text, is_for_me: Bool }

pub data Loan { id: Text, holder: Text, since: Moment, is_mine: Bool, offer: Offer? }

pub data Tub {
  key number: Int,
  details: Details,
  pieces: List<Material>,
  card: Card,
  confirmed: Confirmation?,
  loan: Loan?,
  is_ready: Bool,
}

// Whether this is the truth about its tub, as told to `user` at `now`.
pub spec fn Tub.is_true_of(self, db: State, user: User, now: Moment) -> Bool {
  db.tubs.row(@number) is some(saved)
    and @details.name == saved.name
    and @details.contents == saved.contents
    and @pieces.size == saved.contents.size
    and every i, piece in @pieces {
      piece.id == saved.contents[i]
        and db.materials.row(piece.id) is some(material)
        and piece.details.name == material.name
        and piece.chute == material.chute_at(now)
        and piece.plan?.chute == material.plan_after(now)?.chute
        and piece.plan?.at == material.plan_after(now)?.at
    }
    and @card.is_true_of(db, saved, now)
    and @loan?.id == saved.loan?.id
    and (@loan?.is_mine == true) == (saved.loan?.holder_id == user.id)
    and (@loan?.offer is none) == (saved.loan?.offered_to is none)
    and (@loan?.offer?.is_for_me == true) == (saved.loan?.offered_to == user.id)
    and @is_ready == db.can_lend(@number, now)
}

// There's one correction for each line that's wrong, and for no other, with the words that it
// needs.
spec fn Card.is_true_of(self, db: State, saved: state.Tub, now: Moment) -> Bool {
  @printed == saved.card
    and @corrections.is_empty() == db.card_is_right(saved, now)
    and every i in 0..max(@correct.size, saved.contents.size) {
      @correct.get(i) == db.right_line(saved, i, now)
    }
    and every i in 0..max(saved.card.size, saved.contents.size) {
      saved.card.get(i) == db.right_line(saved, i, now)
        or any fix in @corrections { fix.number == i + 1 }
    }
    and every i in 1..@corrections.size { @corrections[i - 1].number < @corrections[i].number }
    and every fix in @corrections {
      fix.printed != fix.correct
        and fix.printed == saved.card.get(fix.number - 1)
        and fix.correct == db.right_line(saved, fix.number - 1, now)
    }
}

fn Details.new(saved: state.Tub) -> Details {
  Details { name: saved.name, about: saved.about, color: saved.color, contents: saved.contents }
}

fn Card.new(db: State, saved: state.Tub, now: Moment) -> Card {
  claim result.is_true_of(db, saved, now)

  // Nobody is left teaching a wrong chute: each such line has a correction with today's. That
  // follows from the claim above, but doesn't use `is_true_of` or `right_line`, so it checks those
  // too.
  claim every i in 0..saved.contents.size {
    if db.materials.row(saved.contents[i]) is some(material)
        and saved.card.get(i)?.chute != material.chute_at(now) {
      any fix in result.corrections {
        fix.number == i + 1 and fix.correct?.chute == material.chute_at(now)
      }
    }
  }

  correct = db.correct_card(saved, now)
  Card { corrections: cards.corrections(saved.card, correct), printed: saved.card, correct }
}

fn Loan.new(db: State, user: User, saved: state.Loan) -> Loan {
  holder = account.name_of(db, saved.holder_id)
  offer = saved.offered_to.map(id => Offer {
    colleague: account.name_of(db, id),
    is_for_me: access.is_offered(user, saved),
  })

  Loan { id: saved.id, holder, since: saved.since, is_mine: access.holds(user, saved), offer }
}

fn Tub.new(db: State, user: User, number: Int, saved: state.Tub, now: Moment) -> Tub {
  card = Card(db, saved, now)
  is_ready = saved.loan is none and card.corrections.is_empty()
  Tub {
    number,
    details: Details(saved),
    pieces: saved.contents.map(id => Material(id, db.material(id), now)),
    card,
    confirmed: saved.confirmed.map(stamp => Confirmation {
      name: account.name_of(db, stamp.user_id),
      at: stamp.at,
    }),
    loan: saved.loan.map(loan => Loan(db, user, loan)),
    is_ready,
  }
}

export query list(user: User, db: State, now: Now) -> List<Tub> {
  claim if db.is_valid() { succeeds }

  // Every tub is listed once, so no holder's is missing.
  claim if succeeds {
    every number: Int {
      if db.tubs.row(number) is not none {
        any tub in result { tub.number == number }
      }
    }
  }

  claim if succeeds {
    every i in 1..result.size { result[i - 1].number < result[i].number }
  }

  claim if succeeds {
    every tub in result { tub.is_true_of(db, user, now) }
  }

  db.tubs.all().keys().map(number => Tub(db, user, number, db.tub(number), now))
}

export query one(user: User, db: State, now: Now, number: Int) -> Tub {
  claim if db.is_valid() { succeeds == (db.tubs.row(number) is not none) }
  claim if succeeds { result.number == number and result.is_true_of(db, user, now) }

  Tub(db, user, number, db.tub(number), now)
}
