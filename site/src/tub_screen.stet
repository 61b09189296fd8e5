// One tub, with its card and what's inside it.
import locale
import ../../src/account
import ../../src/tubs { Tub }
import ./answer_card { AnswerCard, Corrections }
import ./confirm_card { FixCardButton }
import ./drawings { Piece, TubPicture }
import ./layout { Shell }
import ./tub_forms { EditTubButtons }
import ./tub_parts { Badges }

view TubScreen(number: Int) at "/tubs/{number}" in Shell {
  live tub = await Server.tubs.one(number)
  live is_lead = await Server.account.is_lead()

  <title>{@tub.details.name}</title>
  <div class="tub-panel">
    <TubPicture tub={@tub}/>
    <div class="stack">
      <hgroup><h1>{@tub.details.name}</h1><p>{@tub.details.about}</p></hgroup>
      <Badges tub={@tub}/>
      <div class="row">
        if @is_lead and not @tub.card.corrections.is_empty() { <FixCardButton tub={@tub}/> }
        if @is_lead { <EditTubButtons tub={@tub}/> }
      </div>
    </div>
  </div>
  <div class="columns">
    <CardSection tub={@tub}/>
    <ContentsSection tub={@tub}/>
  </div>
}

view CardSection(tub: Tub) {
  <section class="stack">
    <h2>"The card in the tub"</h2>
    <AnswerCard tub={tub} lines={tub.card.printed}/>
    if not tub.card.corrections.is_empty() { <Corrections tub={tub}/> }
    if tub.confirmed is some(confirmed) {
      <p class="muted">"Last confirmed by {confirmed.name} on {locale.date_time(confirmed.at)}."</p>
    }
  </section>
}

view ContentsSection(tub: Tub) {
  <section>
    <h2>"What's inside"</h2>
    <ul class="list">
      for piece in tub.pieces {
        <li>
          <Piece shape={piece.details.shape} color={piece.details.color}/>
          <div>{piece.details.name}<small>{piece.details.tip}</small></div>
        </li>
      }
    </ul>
  </section>
}
