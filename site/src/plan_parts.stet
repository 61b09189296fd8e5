// What the screens say about a rule change that's planned.
import icons { Icon }
import locale
import ../../share/chutes { Chute }
import ../../src/materials { Plan }
import ../../src/tubs { Tub }

pub fn describe(chute: Chute, at: Moment) -> Text { "{chute.label} from {locale.date_time(at)}" }

pub view PlanSummary(plan: Plan) {
  <p class="plan coming">"Planned: {describe(plan.chute, plan.at)}. {plan.reason}"</p>
}

// A change that's coming to a line of a tub's card, counting from 1.
data Notice { key number: Int, material: Text, plan: Plan }

fn notices(tub: Tub) -> List<Notice> {
  // Each piece that has a plan has a notice, and no other does.
  claim every i, piece in tub.pieces {
    piece.plan is none or any notice in result { notice.number == i + 1 }
  }

  claim every notice in result {
    tub.pieces.get(notice.number - 1) is some(piece)
      and piece.details.name == notice.material
      and piece.plan == notice.plan
  }

  var found = List<Notice>()
  for i, piece in tub.pieces {
    if piece.plan is some(plan) {
      found.push(Notice { number: i + 1, material: piece.details.name, plan })
    }
  }

  found.sorted_by(notice => (notice.plan.at, notice.number))
}

pub view ComingBadge(tub: Tub) {
  if tub.pieces.any(piece => piece.plan is not none) {
    <span class="badge coming"><Icon name={icons.calendar_clock}/>"Change coming"</span>
  }
}

// Nobody should teach these early, so each begins with its date, and has no chute's colored tag.
pub view Notices(tub: Tub) {
  live coming = notices(tub)

  if @coming.is_empty() { return }
  <div class="notices coming">
    <p class="heading"><Icon name={icons.calendar_clock}/>"Coming later. Don't teach this yet."</p>
    <ul>
      for Notice { number, material, plan } in @coming key number {
        <li>
          "From {locale.date_time(plan.at)}, line {number}: {material} will go to {plan.chute.label}. "
          if not plan.reason.is_blank() { <small>{plan.reason}</small> }
        </li>
      }
    </ul>
  </div>
}
