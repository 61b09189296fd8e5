// The lead's to-do list, which is every tub that's flagged.
import ../../src/account
import ../../src/tubs { Tub }
import ./answer_card { Corrections }
import ./confirm_card { FixCardButton }
import ./shell { Shell }
import ./tub_parts { CheckInButton, is_flagged, LoanDate, TubPanel }

view CardsScreen() at "/cards" in Shell {
  live all_tubs = await Server.tubs.list()
  live is_lead = await Server.account.is_lead()

  // Those that can be fixed now come first.
  live flagged = @all_tubs.filter(is_flagged).sorted_by(tub => tub.loan is not none)

  <title>"Cards to fix"</title>
  <header>
    <hgroup>
      <h1>"Cards to fix"</h1>
      <p>"Nobody can borrow these tubs until the quality lead confirms a corrected card."</p>
    </hgroup>
  </header>
  if @flagged.is_empty() { <p class="empty">"Every card is current."</p> }
  for tub in @flagged { <FlaggedTub tub={tub} is_lead={@is_lead}/> }
}

view FlaggedTub(tub: Tub, is_lead: Bool) {
  <TubPanel tub={tub}>
    <hgroup>
      <h2>{tub.details.name}</h2>
      if tub.loan is some(loan) { <LoanDate loan={loan}/> } else { <p>"It's on the shelf."</p> }
    </hgroup>
    <Corrections tub={tub}/>
    if is_lead {
      <div class="row">
        if tub.loan is some(loan) {
          <CheckInButton tub={tub} loan={loan}/>
          <p class="muted">"Its holder can see this. Fix the card when it's back."</p>
        } else {
          <FixCardButton tub={tub}/>
        }
      </div>
    }
  </TubPanel>
}
