// The lead's button for a flagged tub, which opens the corrected card to print and confirm.
import calls
import icons { Icon }
import widgets/dialog
import widgets/toasts
import ../../src/tubs { Tub }
import ./answer_card { AnswerCard, Corrections }

pub view FixCardButton(tub: Tub, on.confirm) {
  var is_open = false

  <button
    class="primary"
    aria-label="Fix the card of {tub.details.name}"
    on.click={@is_open = true}
  >
    "Fix the card"
  </button>
  if @is_open {
    <FixCardDialog tub={tub} on.confirm={await on.confirm()} on.close={@is_open = false}/>
  }
}

// Printing a page that has an open dialog prints just the dialog.
view FixCardDialog(tub: Tub, on.confirm, on.close) {
  live decision = calls.deciding_on(tub.card)

  <dialog.Dialog aria-label="Corrected card" on.close={on.close()}>
    <form
      on.submit={
        await Server.tubs.confirm_card(tub.number, @decision.seen)
        toasts.show("{tub.details.name} is ready to borrow.", kind: :success)
        await on.confirm()
        on.close()
      }
    >
      <div class="stack screen-only">
        // Otherwise the focus would start at the first button, and scroll the correction away.
        <h2 tabindex="-1" autofocus>"Put this card in tub {tub.number}"</h2>
        if not tub.card.printed.is_empty() { <Corrections tub={tub}/> }
      </div>
      <AnswerCard tub={tub} lines={tub.card.correct}/>
      <footer class="screen-only">
        <button type="button" on.click={on.close()}>"Cancel"</button>
        <button type="button" on.click={Window.print()}><Icon name={icons.printer}/>"Print"</button>
        <button class="primary">"Confirm it's in the tub"</button>
      </footer>
    </form>
  </dialog.Dialog>
}
