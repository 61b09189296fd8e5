// The lead's to-do list, which is every tub that's flagged and each time that has plans.
import icons { Icon }
import locale
import ../../src/account
import ../../src/materials { Material }
import ../../src/tubs { Tub }
import ./answer_card { Corrections }
import ./confirm_card { FixCardButton }
import ./confirm_together { ConfirmTicked, TickBox, Ticks }
import ./print_cards { PrintDialog, Printout }
import ./shell { Shell }
import ./tub_parts { CheckInButton, is_flagged, LoanDate, TubPanel }

view CardsScreen() at "/cards" in Shell {
  live all_tubs = await Server.tubs.list()
  live all_materials = await Server.materials.list()
  live is_lead = await Server.account.is_lead()
  var printing: Printout? = none
  var ticks: Ticks = Map()

  // Those that can be fixed now come first.
  live flagged = @all_tubs.filter(is_flagged).sorted_by(tub => tub.loan is not none)

  <title>"Cards to fix"</title>
  <header>
    <hgroup>
      <h1>"Cards to fix"</h1>
      <p>"Nobody can borrow these tubs until the quality lead confirms a corrected card."</p>
    </hgroup>
    if @is_lead and not @flagged.is_empty() {
      <button on.click={@printing = :corrected}>
        <Icon name={icons.printer}/>"Print all corrected cards"
      </button>
    }
  </header>
  if @flagged.is_empty() { <p class="empty">"Every card is current."</p> }
  for tub in @flagged {
    <FlaggedTub tub={tub} is_lead={@is_lead} ticks={edit @ticks}/>
  }
  if @is_lead {
    <ConfirmTicked ticks={edit @ticks} can_tick={@flagged.any(tub => tub.loan is none)}/>
  }
  <PlannedTimes
    all_materials={@all_materials}
    all_tubs={@all_tubs}
    is_lead={@is_lead}
    on.print={@printing = value}
  />
  if @printing is some(printout) {
    <PrintDialog printout={printout} all_tubs={@all_tubs} on.close={@printing = none}/>
  }
}

view FlaggedTub(tub: Tub, is_lead: Bool, edit ticks: Ticks) {
  <TubPanel tub={tub}>
    <hgroup>
      <h2>{tub.details.name}</h2>
      if tub.loan is some(loan) { <LoanDate loan={loan}/> } else { <p>"It's on the shelf."</p> }
    </hgroup>
    <Corrections tub={tub}/>
    if is_lead {
      <div class="row">
        if tub.loan is some(loan) {
          <CheckInButton tub={tub} loan={loan}/>
          <p class="muted">"Its holder can see this. Fix the card when it's back."</p>
        } else {
          <FixCardButton tub={tub} on.confirm={_ = @ticks.swap_remove(tub.number)}/>
          <TickBox tub={tub} ticks={edit @ticks}/>
        }
      </div>
    }
  </TubPanel>
}

view PlannedTimes(all_materials: [Material], all_tubs: [Tub], is_lead: Bool, on.print: Printout) {
  live times = Set.of(all_materials.filter_map(material => material.plan?.at)).keys().sorted()

  if @times.is_empty() { return }
  <section class="planned">
    <h2>"Planned changes"</h2>
    <ul class="list">
      for at in @times key at.ms() {
        (printout, label) = (Printout.planned(at), locale.date_time(at))
        card_count = all_tubs.count(tub => printout.includes(tub))
        <li>
          <div><h3>{label}</h3><small>{changes_at(all_materials, at).join(", ")}</small></div>
          if card_count == 0 {
            <span class="muted">"No card is affected."</span>
          } else if is_lead {
            cards = card_count.with_noun("card", "cards")
            <button aria-label="Print {cards} for {label}" on.click={on.print(printout)}>
              <Icon name={icons.printer}/>"Print {cards}"
            </button>
          }
        </li>
      }
    </ul>
  </section>
}

fn changes_at(all_materials: [Material], at: Moment) -> List<Text> {
  all_materials.filter_map(material => {
    plan = try material.plan
    if plan.at == at { "{material.details.name} to {plan.chute.label}" } else { none }
  })
}
