// What every screen that shows a tub says about it, and the buttons for borrowing and returning.
import icons { Icon }
import locale
import widgets/dialog
import widgets/toasts
import ../../src/loans
import ../../src/tubs { Loan, Tub }
import ./drawings { TubPicture }
import ./plan_parts { ComingBadge }

pub fn is_flagged(tub: Tub) -> Bool { not tub.card.corrections.is_empty() }
pub fn is_mine(tub: Tub) -> Bool { tub.loan?.is_mine == true }

// A tub's picture, with what's said about it alongside.
pub view TubPanel(tub: Tub, children: view()) {
  <div class="tub-panel"><TubPicture tub={tub}/><div class="stack">children()</div></div>
}

pub view Badges(tub: Tub) {
  <div class="badges">
    if tub.is_ready {
      <span class="badge success"><Icon name={icons.check}/>"Ready"</span>
    }
    if tub.loan is some(loan) {
      <span class="badge" class.mine={loan.is_mine}>
        <Icon name={icons.user}/>
        {whereabouts(loan)}
      </span>
    }
    if is_flagged(tub) {
      <span class="badge warning"><Icon name={icons.flag}/>{flag_label(tub)}</span>
    }
    <ComingBadge tub={tub}/>
  </div>
}

fn whereabouts(loan: Loan) -> Text {
  if loan.is_mine { "With you" } else { "With {loan.holder}" }
}

fn flag_label(tub: Tub) -> Text {
  if tub.card.printed.is_empty() { return "Needs its first card" }
  "{tub.card.corrections.size.with_noun("line", "lines")} to fix"
}

pub view LoanDate(loan: Loan) {
  <p class="muted loan-date">"{whereabouts(loan)} since {locale.date_time(loan.since)}"</p>
}

pub view BorrowButton(tub: Tub) {
  <button
    class="primary"
    aria-label="Borrow {tub.details.name}"
    on.click={
      await Server.loans.borrow(tub.number)
      toasts.show("{tub.details.name} is yours. Look for tub {tub.number}.", kind: :success)
    }
  >
    "Borrow"
  </button>
}

pub view ReturnButton(tub: Tub, loan: Loan) {
  <button aria-label="Return {tub.details.name}" on.click={await give_back(tub, loan)}>
    <Icon name={icons.undo_2}/>"Return"
  </button>
}

// The lead's way to end someone else's loan.
pub view CheckInButton(tub: Tub, loan: Loan) {
  <button
    aria-label="Check in {tub.details.name}"
    on.click={
      asked_about = copy loan
      question = "Is {tub.details.name} back on the shelf?"
      if await dialog.confirm(question, "This ends {loan.holder}'s loan.", accept: "Check it in") {
        await give_back(tub, asked_about)
      }
    }
  >
    <Icon name={icons.undo_2}/>"Check in"
  </button>
}

fn give_back(tub: Tub, loan: Loan) {
  later_holder = await Server.loans.give_back(tub.number, loan.id)
  if later_holder is some(name) {
    toasts.show("That loan has ended. {tub.details.name} is now with {name}.")
  } else if is_flagged(tub) {
    toasts.show("{tub.details.name} is returned, and is held back until its card is fixed.")
  } else {
    toasts.show("{tub.details.name} is returned.", kind: :success)
  }
}
