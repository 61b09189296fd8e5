// The lead's dialog for sending a material to a different chute, now or at a later time.
import calls
import widgets/dialog
import widgets/toasts
import ../../share/chutes { Chute }
import ../../src/materials { Material }
import ../../src/plans
import ../../src/tubs { Tub }
import ./answer_card { ChuteTag }
import ./layout { Field }
import ./material_forms { ChuteField }
import ./plan_parts { PlanSummary }
import ./tub_parts { Badges }

table When | label: Str {
  now      | "Now"
  later    | "Later"
}

// `affected` is the tubs that contain the material.
pub view RuleDialog(material: Material, affected: [Tub], on.close) {
  live name = material.details.name
  live decision = calls.deciding_on(material)
  var when = When.now

  <dialog.Dialog class="rule-dialog" aria-label="Change a rule" on.close={on.close()}>
    <h2>"Change the rule for {@name}"</h2>
    <form
      key={material.id}
      on.submit={
        if @when is :now {
          await Server.materials.change_rule(@decision.seen, form)
          toasts.show("The rule for {@name} has changed.", kind: :success)
        } else {
          await Server.plans.set(@decision.seen, form)
          toasts.show("The change for {@name} is planned.", kind: :success)
        }
        on.close()
      }
    >
      <div class="stack scrolling">
        <p>"Today it goes to " <ChuteTag chute={material.chute}/></p>
        if material.plan is some(plan) { <PlanSummary plan={plan}/> }
        <ChuteField label="New chute" choices={Chute.all.filter(chute => chute != material.chute)}/>
        <fieldset class="row">
          <legend>"When"</legend>
          for choice in When.all {
            <label>
              <input
                type="radio"
                name="when"
                value={choice.name}
                checked={@when == choice}
                on.change={@when = choice}
              />
              {choice.label}
            </label>
          }
        </fieldset>
        if @when is :later {
          <Field label="Date and time" name="at" type="datetime-local" required/>
        } else if material.plan is some(plan) {
          <p class="muted">
            "The plan stays, unless you choose {plan.chute.label}, which ends it."
          </p>
        }
        <Field
          label="Why (optional)"
          name="reason"
          placeholder="Trainers see this with the correction"
          autocomplete="off"
        />
        <AffectedTubs affected={affected}/>
      </div>
      <footer>
        <button type="button" on.click={on.close()}>"Cancel"</button>
        <button class="primary">{button_label(@when, material.plan is not none)}</button>
      </footer>
    </form>
  </dialog.Dialog>
}

table button_label(when: When, has_plan: Bool) -> Str {
  :now   | _     => "Change the rule"
  :later | false => "Plan the change"
  :later | true  => "Replace the plan"
}

view AffectedTubs(affected: [Tub]) {
  if affected.is_empty() {
    <p class="muted">"No tub contains it, so no card is affected."</p>
    return
  }
  <div>
    <h3>"This affects {affected.size.with_noun("card", "cards")}"</h3>
    <ul class="list">
      for tub in affected {
        <li><div>"{tub.details.name} "</div><Badges tub={tub}/></li>
      }
    </ul>
  </div>
}
