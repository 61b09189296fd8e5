// The tubs that the user is holding, with any corrections to their cards and any changes to come,
// and those that they've been offered.
import ../../src/tubs { Loan, Tub }
import ./answer_card { Corrections }
import ./offer_parts { is_offered_to_me, OfferSummary, PassOnButtons, TakeOverButton }
import ./plan_parts { Notices }
import ./shell { Shell }
import ./tub_parts { is_flagged, is_mine, LoanDate, ReturnButton, TubPanel }

view LoansScreen() at "/loans" in Shell {
  live all_tubs = await Server.tubs.list()
  live held = @all_tubs.filter(is_mine)

  <title>"My loans"</title>
  <header>
    <hgroup>
      <h1>"My loans"</h1><p>"If a rule changes while you have a tub, the correction shows here."</p>
    </hgroup>
  </header>
  for tub in @all_tubs if is_offered_to_me(tub) {
    if tub.loan is some(loan) { <OfferPanel tub={tub} loan={loan}/> }
  }
  if @held.is_empty() {
    <div class="empty"><p>"You aren't holding any tubs."</p><a href="/">"Browse the shelf"</a></div>
  }
  for tub in @held {
    if tub.loan is some(loan) { <LoanPanel tub={tub} loan={loan}/> }
  }
}

view LoanPanel(tub: Tub, loan: Loan) {
  <TubPanel tub={tub}>
    <hgroup><h2>{tub.details.name}</h2><LoanDate loan={loan}/></hgroup>
    if is_flagged(tub) {
      <p>
        "Its card is out of date. Teach it this way, and leave the card for the quality lead to fix."
      </p>
      <Corrections tub={tub}/>
    } else {
      <p class="success">"Its card is current."</p>
    }
    <Notices tub={tub}/>
    <OfferSummary tub={tub} loan={loan}/>
    <div class="row">
      <ReturnButton tub={tub} loan={loan}/>
      <PassOnButtons tub={tub} loan={loan}/>
      <a class="button ghost" href="/tubs/{tub.number}">"See the card"</a>
    </div>
  </TubPanel>
}

view OfferPanel(tub: Tub, loan: Loan) {
  <TubPanel tub={tub}>
    <h2>{tub.details.name}</h2>
    <OfferSummary tub={tub} loan={loan}/>
    <div class="row">
      if not is_flagged(tub) { <TakeOverButton tub={tub} loan={loan}/> }
      <a class="button ghost" href="/tubs/{tub.number}">"See the card"</a>
    </div>
  </TubPanel>
}
