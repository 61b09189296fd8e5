// What the screens say about a rule change that's planned.
import locale
import ../../share/chutes { Chute }
import ../../src/materials { Plan }

pub fn describe(chute: Chute, at: Moment) -> Text { "{chute.label} from {locale.date_time(at)}" }

pub view PlanSummary(plan: Plan) {
  <p class="plan coming">"Planned: {describe(plan.chute, plan.at)}. {plan.reason}"</p>
}
