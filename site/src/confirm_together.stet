// Ticking flagged tubs, and confirming their cards with one press.
import widgets/dialog
import widgets/toasts
import ../../src/tubs { Tub }

// Each ticked tub by its number, as it was shown when it was ticked. A tick outlasts any change to
// its tub, so that the server refuses it and the lead is told why.
pub type Ticks = Map<Int, Tub>

pub view TickBox(tub: Tub, edit ticks: Ticks) {
  // A tick that came back after a reload would be for a card that might have changed since.
  <label data-never-store="">
    <input
      type="checkbox"
      aria-label="The new card is in {tub.details.name}"
      checked={@ticks.has(tub.number)}
      on.change={
        if checked { @ticks[tub.number] = tub } else { _ = @ticks.swap_remove(tub.number) }
      }
    />
    "The new card is in it"
  </label>
}

pub view ConfirmTicked(edit ticks: Ticks, can_tick: Bool) {
  var refusals: List<Text> = []

  fn confirm() {
    sent = @ticks.values().sorted_by(tub => tub.number)
    reasons = await Server.tubs.confirm_cards(Map.of(sent, tub => (tub.number, tub.card)))
    for tub in sent { _ = @ticks.swap_remove(tub.number) }
    @refusals = sent.filter_map(tub => {
      "{tub.details.name} (tub {tub.number}): {try reasons.get(tub.number)}"
    })

    confirmed = sent.count(tub => not reasons.has(tub.number))
    if confirmed > 0 {
      toasts.show("Confirmed {confirmed.with_noun("card", "cards")}.", kind: :success)
    }
  }

  if can_tick or not @ticks.is_empty() {
    <div class="row confirm-bar">
      <button class="primary" disabled={@ticks.is_empty()} on.click={await confirm()}>
        "Confirm the ticked cards"
      </button>
      <span class="muted">"{@ticks.size} ticked"</span>
    </div>
  }
  if not @refusals.is_empty() {
    <dialog.AlertDialog aria-label="Cards that weren't confirmed" on.close={@refusals = []}>
      <h2 tabindex="-1" autofocus>"These weren't confirmed"</h2>
      <ul class="refusals">
        for refusal in @refusals { <li>{refusal}</li> }
      </ul>
      <footer><button on.click={@refusals = []}>"Close"</button></footer>
    </dialog.AlertDialog>
  }
}
