// Passing a tub on: what's said about an offer, and the buttons for its two people.
import icons { Icon }
import widgets/dialog
import widgets/toasts
import ../../src/offers
import ../../src/tubs { Loan, Tub }
import ./tub_parts { is_flagged }

pub fn is_offered_to_me(tub: Tub) -> Bool { tub.loan?.offer?.is_for_me == true }

pub view OfferSummary(tub: Tub, loan: Loan) {
  offer = loan.offer else return

  <p class="offer">
    if offer.is_for_me {
      "Offered to you by {loan.holder}."
    } else {
      "Offered to {offer.colleague}."
    }
    if is_flagged(tub) { " It can't be taken over while its card is out of date." }
  </p>
}

pub view PassOnButtons(tub: Tub, loan: Loan) {
  var is_open = false

  <button aria-label="Pass on {tub.details.name}" on.click={@is_open = true}>
    <Icon name={icons.forward}/>"Pass on"
  </button>
  if loan.offer is not none {
    <button
      aria-label="Withdraw offer of {tub.details.name}"
      on.click={await Server.offers.withdraw(tub.number, loan.id)}
    >
      "Withdraw offer"
    </button>
  }
  if @is_open {
    <PassOnDialog tub={tub} loan={loan} on.close={@is_open = false}/>
  }
}

view PassOnDialog(tub: Tub, loan: Loan, on.close) {
  live colleagues = Server.offers.colleagues()

  <dialog.Dialog aria-label="Pass a tub on" on.close={on.close()}>
    <h2>"Pass {tub.details.name} on"</h2>
    <form
      key={loan.id}
      on.submit={
        await Server.offers.make(tub.number, loan.id, form)
        on.close()
      }
    >
      <label>
        "Colleague"
        <select name="colleague_id" required>
          <option value="">
            if @colleagues?.size == 0 { "Nobody else can sign in" } else { "Choose a colleague" }
          </option>
          for colleague in @colleagues else [] {
            <option value={colleague.id}>{colleague.name}</option>
          }
        </select>
      </label>
      <p class="muted">
        "It stays with you until they take it over, under My loans."
        if loan.offer is some(offer) { " This replaces your offer to {offer.colleague}." }
      </p>
      if is_flagged(tub) {
        <p class="warning">"They can't do that while its card is out of date."</p>
      }
      <footer>
        <button type="button" on.click={on.close()}>"Cancel"</button>
        <button class="primary">"Offer it"</button>
      </footer>
    </form>
  </dialog.Dialog>
}

pub view TakeOverButton(tub: Tub, loan: Loan) {
  <button
    class="primary"
    aria-label="Take over {tub.details.name}"
    on.click={
      await Server.offers.take_over(tub.number, loan.id)
      toasts.show("{tub.details.name} is yours.", kind: :success)
    }
  >
    "Take over"
  </button>
}
