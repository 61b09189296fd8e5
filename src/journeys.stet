// Proves what several calls do in a row, made as the page makes them. Nothing runs this code.
// `is_caught_up` leaves out the wait between a plan's time and its being saved as the rule, in
// which that rule can't be changed.
import calls { Seen }
import server/backend { Tx, User }
import ../share/chutes { Chute }
import ./loans
import ./materials { Material }
import ./plans
import ./roles
import ./state { Note, State }
import ./tubs

// No tub is ever stuck. Whatever state it's in, the lead can check it in and confirm the card that
// they're shown, and then it's shown as ready and anyone can borrow it.
pub fn can_be_made_ready(
  edit db: State,
  edit tx: Tx,
  lead: User,
  trainer: User,
  number: Int,
) -> Bool fails nothing {
  proved require db.is_valid() and db.tubs.row(number) is not none and roles.is_lead(lead.role)
  claim result

  {
    shown = tubs.one(lead, db, tx.now, number)
    if shown.loan is some(loan) { _ = loans.give_back(lead, edit db, edit tx, number, loan.id) }
    tubs.confirm_card(lead, edit db, edit tx, number, Seen.of(shown.card))
    is_ready = tubs.one(trainer, db, tx.now, number).is_ready
    loans.borrow(trainer, edit db, edit tx, number)
    is_ready
  } catch _ {
    false
  }
}

// The brief's own story. A rule changes while a tub is out, and makes a line of its card wrong.
// The holder's loans then have that line's correction, their return works, and nobody gets the tub.
pub fn holder_is_told_and_tub_is_held_back(
  edit db: State,
  edit tx: Tx,
  lead: User,
  holder: User,
  next: User,
  number: Int,
  index: Int,
  chute: Chute,
  reason: Note,
) -> Bool fails nothing {
  proved require db.is_valid() and db.is_caught_up(tx.now) and roles.is_lead(lead.role)
  claim result

  saved = db.tubs.get(number) else return true
  id = saved.contents.get(index) else return true
  material = db.materials.get(id) else return false
  if saved.loan?.holder_id != holder.id { return true }
  if material.chute == chute or saved.card.get(index)?.chute == chute { return true }

  {
    seen = Seen.of(Material(id, material, tx.now))
    materials.change_rule(lead, edit db, edit tx, seen, chute, reason)
    prove db.tubs.row(number) == saved and not db.card_is_right(saved, tx.now)
    shown = tubs.list(holder, db, tx.now).first_where(tub => tub.number == number) else return false
    prove shown.number == number and shown.is_true_of(db, holder, tx.now)
    prove db.right_line(saved, index, tx.now)?.chute == chute
    prove any fix in shown.card.corrections { fix.number == index + 1 }
    loan = shown.loan else return false
    is_told = loan.is_mine
      and shown.card.corrections.any(fix => fix.number == index + 1 and fix.correct?.chute == chute)
    prove is_told and saved.loan?.id == loan.id
    _ = loans.give_back(holder, edit db, edit tx, number, loan.id)
    prove db.tubs.row(number) is some(back)
      and back.loan is none
      and not db.card_is_right(back, tx.now)
    prove db.is_valid()
    returned = tubs.one(next, db, tx.now, number)
    if not is_told or returned.loan is not none or returned.is_ready { return false }
  } catch _ {
    return false
  }

  loans.borrow(next, edit db, edit tx, number) catch _ { return true }
  false
}

// A plan's story. It holds no tub back when it's made. From its time on, a tub whose card it makes
// wrong isn't lent and the plan can't be cancelled, even before it's saved as the rule. Saving it
// changes the rule, and adds one event however often that's tried.
pub fn plan_takes_effect_once(
  edit db: State,
  edit early: Tx,
  edit late: Tx,
  lead: User,
  trainer: User,
  number: Int,
  index: Int,
  chute: Chute,
  at: Moment,
) -> Bool fails nothing {
  proved require db.is_valid() and db.is_caught_up(early.now) and roles.is_lead(lead.role)
  proved require early.now < at <= late.now
  claim result

  tub = db.tubs.get(number) else return true
  id = tub.contents.get(index) else return true
  material = db.materials.get(id) else return false
  if material.chute == chute or not db.has_current_card(tub, early.now) { return true }

  seen = Seen.of(Material(id, material, early.now))
  plans.set(lead, edit db, edit early, seen, chute, at, "") catch _ { return false }

  plans.save_if_due(edit db, edit early, id)
  if not db.has_current_card(tub, early.now) { return false }

  shown = Seen.of(Material(id, db.materials.get(id) else return false, early.now))
  is_lent = {
    loans.borrow(trainer, edit db, edit late, number)
    true
  } catch _ {
    false
  }

  is_cancelled = {
    plans.cancel(lead, edit db, edit late, shown)
    true
  } catch _ {
    false
  }

  if is_lent or is_cancelled { return false }

  event_count = db.history.size()
  plans.save_if_due(edit db, edit late, id)
  plans.save_if_due(edit db, edit late, id)
  db.materials.get(id)?.chute == chute and db.history.size() - event_count == 1
}
