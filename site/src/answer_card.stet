// An answer card, and the corrections that it needs.
import locale
import ../../share/chutes { Chute }
import ../../src/cards { Correction, Line }
import ../../src/tubs { Tub }

pub view ChuteTag(chute: Chute) {
  <span class="chute-tag chute-{chute.name}">{chute.label}</span>
}

// Draws `lines` as the tub's card, and strikes out any that isn't right. A card with `use_from` is
// for that time, so today's rules don't judge it.
pub view AnswerCard(tub: Tub, lines: [Line], use_from: Moment? = none) {
  <div class="answer-card light">
    <h3>"Tub {tub.number} · {tub.details.name}"</h3>
    if use_from is some(at) {
      <div class="use-from">"Use from {locale.date_time(at)}"</div>
    }
    if lines.is_empty() { <p>"There's no card in this tub yet."</p> }
    <ol>
      for i, line in lines key i {
        is_wrong = use_from is none and tub.card.correct.get(i) != line
        <li class.wrong={is_wrong}>
          <span class="line-number">"{i + 1}. "</span>
          <span class="material">"{line.material} "</span>
          if is_wrong {
            <s>{line.chute.label}</s><b>" Fix"</b>
          } else {
            <ChuteTag chute={line.chute}/>
          }
        </li>
      }
    </ol>
  </div>
}

pub view Corrections(tub: Tub) {
  <ul class="corrections">
    for correction in tub.card.corrections {
      <li>
        <p class="correction">
          <b>"Line {correction.number}: "</b><Instruction correction={correction}/>
        </p>
        if reason_for(tub, correction) is some(reason) { <small>{reason}</small> }
      </li>
    }
  </ul>
}

// Returns the reason that the lead gave, if this correction comes from a change of rule.
fn reason_for(tub: Tub, correction: Correction) -> Text? {
  (printed, piece) = (try correction.printed, try tub.pieces.get(correction.number - 1))
  change = try piece.last_change
  if printed.material != piece.details.name or change.reason.is_blank() { return none }
  change.reason
}

view Instruction(correction: Correction) {
  match (correction.printed, correction.correct) {
    (some(printed), some(correct)) if printed.material == correct.material => {
      "{correct.material} now goes to "
      <ChuteTag chute={correct.chute}/>
      " instead of {printed.chute.label}."
    }
    (some(printed), some(correct)) => "Change {quoted(printed)} to {quoted(correct)}."
    (none, some(correct)) => "Add {quoted(correct)}."
    (some(printed), none) => "Remove {quoted(printed)}."
    (none, none) => {}
  }
}

fn quoted(line: Line) -> Text { "“{line.material} → {line.chute.label}”" }
