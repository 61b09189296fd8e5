// One tub, with its card and what's inside it.
import locale
import ../../src/account
import ../../src/tubs { Tub }
import ./answer_card { AnswerCard, Corrections }
import ./confirm_card { FixCardButton }
import ./drawings { Piece }
import ./offer_parts { OfferSummary, PassOnButtons }
import ./plan_parts { Notices }
import ./shell { Shell }
import ./tub_forms { EditTubButtons, EditTubDialog }
import ./tub_parts { Badges, BorrowButton, CheckInButton, is_flagged, ReturnButton, TubPanel }

view TubScreen(number: Int) at "/tubs/{number}" in Shell {
  live tub = await Server.tubs.one(number)
  live is_lead = await Server.account.is_lead()

  // The screen keeps the open dialog, so that it stays if someone borrows the tub meanwhile.
  var is_editing = false

  <title>{@tub.details.name}</title>
  <TubPanel tub={@tub}>
    <hgroup><h1>{@tub.details.name}</h1><p>{@tub.details.about}</p></hgroup>
    <div class="row">
      <Badges tub={@tub}/>
      if @tub.loan is some(loan) {
        <p class="muted">"Borrowed {locale.date_time(loan.since)}"</p>
      }
    </div>
    if @tub.loan is some(loan) { <OfferSummary tub={@tub} loan={loan}/> }
    <div class="row"><Actions tub={@tub} is_lead={@is_lead} on.edit={@is_editing = true}/></div>
  </TubPanel>
  <div class="columns">
    <CardSection tub={@tub}/>
    <ContentsSection tub={@tub}/>
  </div>
  if @is_editing {
    <EditTubDialog tub={@tub} on.close={@is_editing = false}/>
  }
}

view Actions(tub: Tub, is_lead: Bool, on.edit) {
  match tub.loan {
    some(loan) if loan.is_mine => {
      <ReturnButton tub={tub} loan={loan}/>
      <PassOnButtons tub={tub} loan={loan}/>
    }
    some(loan) => if is_lead { <CheckInButton tub={tub} loan={loan}/> }
    none => {
      if tub.is_ready { <BorrowButton tub={tub}/> }
      if is_lead and is_flagged(tub) { <FixCardButton tub={tub}/> }
      if is_lead { <EditTubButtons tub={tub} on.edit={on.edit()}/> }
    }
  }
}

view CardSection(tub: Tub) {
  <section class="stack">
    <h2>"The card in the tub"</h2>
    <AnswerCard tub={tub} lines={tub.card.printed}/>
    if is_flagged(tub) { <Corrections tub={tub}/> }
    <Notices tub={tub}/>
    if tub.confirmed is some(confirmed) {
      <p class="muted">"Last confirmed by {confirmed.name} on {locale.date_time(confirmed.at)}."</p>
    }
  </section>
}

view ContentsSection(tub: Tub) {
  <section>
    <h2>"What's inside"</h2>
    <ul class="list">
      for piece in tub.pieces {
        <li>
          <Piece shape={piece.details.shape} color={piece.details.color}/>
          <div>{piece.details.name}<small>{piece.details.tip}</small></div>
        </li>
      }
    </ul>
  </section>
}
