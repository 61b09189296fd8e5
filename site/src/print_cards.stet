// The lead's dialog for printing many cards at once.
import icons { Icon }
import locale
import widgets/dialog
import ../../src/cards { Line }
import ../../src/tubs { Tub }
import ./answer_card { AnswerCard }
import ./tub_parts { is_flagged }

// The corrected cards of the flagged tubs, or the cards that change at a planned time.
pub type Printout = corrected | planned(at: Moment)

pub fn Printout.includes(self, tub: Tub) -> Bool {
  match self {
    :corrected => is_flagged(tub)
    :planned(at) => tub.pieces.any(piece => piece.plan?.at == at)
  }
}

// Returns the card as it will read once every plan up to and including `at` has taken effect.
fn card_from(tub: Tub, at: Moment) -> List<Line> {
  tub.pieces.map(piece => {
    chute = if piece.plan is some(plan) and plan.at <= at { plan.chute } else { piece.chute }
    Line { material: piece.details.name, chute }
  })
}

// `all_tubs` is in order of number. Printing a page that has an open dialog prints just the dialog.
pub view PrintDialog(printout: Printout, all_tubs: [Tub], on.close) {
  live included = all_tubs.filter(tub => printout.includes(tub))

  <dialog.Dialog aria-label="Cards to print" on.close={on.close()}>
    <div class="stack screen-only">
      <h2>
        match printout {
          :corrected => "Corrected cards"
          :planned(at) => "Cards for {locale.date_time(at)}"
        }
      </h2>
      <div class="row">
        <button class="primary" disabled={@included.is_empty()} on.click={Window.print()}>
          <Icon name={icons.printer}/>"Print {@included.size.with_noun("sheet", "sheets")}"
        </button>
        <button on.click={on.close()}>"Close"</button>
      </div>
    </div>
    <div>
      for tub in @included {
        <div class="card-sheet">
          match printout {
            :corrected => <AnswerCard tub={tub} lines={tub.card.correct}/>
            :planned(at) => <AnswerCard tub={tub} lines={card_from(tub, at)} use_from={at}/>
          }
        </div>
      }
    </div>
  </dialog.Dialog>
}
