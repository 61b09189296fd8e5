// Proves what several calls do in a row, made as the page makes them. Nothing runs this code.
import calls { Seen }
import server/backend { Tx, User }
import ./loans
import ./materials { Material }
import ./roles
import ./state { Note, State }
import ./tubs

// No tub is ever stuck. Whatever state it's in, the lead can check it in and confirm the card that
// they're shown, and then it's shown as ready and anyone can borrow it.
pub fn can_be_made_ready(
  edit db: State,
  edit tx: Tx,
  lead: User,
  trainer: User,
  number: Int,
) -> Bool fails nothing {
  proved require db.is_valid() and db.tubs.row(number) is not none and roles.is_lead(lead.role)
  claim result

  {
    shown = tubs.one(lead, db, number)
    if shown.loan is some(loan) { loans.give_back(lead, edit db, edit tx, number, loan.id) }
    tubs.confirm_card(lead, edit db, edit tx, number, Seen.of(shown.card))
    is_ready = tubs.one(trainer, db, number).is_ready
    loans.borrow(trainer, edit db, edit tx, number)
    is_ready
  } catch _ {
    false
  }
}
