// Today's rules, as one panel for each chute.
import calls
import icons { Icon }
import locale
import widgets/dialog
import ../../share/chutes { Chute }
import ../../src/account
import ../../src/materials { Material, Plan }
import ../../src/plans
import ../../src/tubs
import ./drawings { Piece }
import ./shell { Shell }
import ./material_forms { EditMaterialDialog, NewMaterialDialog }
import ./plan_parts { describe, PlanSummary }
import ./rule_dialog { RuleDialog }

// The screen keeps the open dialog, so that it stays if its material moves to another panel.
type OpenDialog = adding | editing(id: Text) | changing_rule(id: Text)

view RulesScreen() at "/rules" in Shell {
  live all_materials = await Server.materials.list()
  live all_tubs = await Server.tubs.list()
  live is_lead = await Server.account.is_lead()
  var open: OpenDialog? = none

  <title>"Chute rules"</title>
  <header>
    <hgroup><h1>"Chute rules"</h1><p>"Where each material goes today."</p></hgroup>
    if @is_lead {
      <button on.click={@open = :adding}><Icon name={icons.plus}/>"Add a material"</button>
    }
  </header>
  <div class="chutes">
    for chute in Chute.all {
      sent_here = @all_materials.filter(material => material.chute == chute)
      <article class="chute-panel chute-{chute.name}">
        <h2><Icon name={icons.arrow_down_to_line}/>{chute.label}</h2>
        if sent_here.is_empty() { <p class="muted">"Nothing goes down this chute."</p> }
        <ul>
          for material in sent_here {
            <MaterialRow material={material} is_lead={@is_lead} on.open={@open = value}/>
          }
        </ul>
      </article>
    }
  </div>
  if @open is some(:adding) { <NewMaterialDialog on.close={@open = none}/> }
  for material in @all_materials {
    if @open == some(:editing(material.id)) {
      <EditMaterialDialog material={material} on.close={@open = none}/>
    }
    if @open == some(:changing_rule(material.id)) {
      affected = @all_tubs.filter(tub => tub.details.contents.has(material.id))
      <RuleDialog material={material} affected={affected} on.close={@open = none}/>
    }
  }
}

view MaterialRow(material: Material, is_lead: Bool, on.open: OpenDialog) {
  live name = material.details.name

  <li>
    <Piece shape={material.details.shape} color={material.details.color}/>
    <div>
      <h3>{@name}</h3>
      <p class="muted">{material.details.tip}</p>
      if material.last_change is some(change) {
        <p class="last-change warning">
          "Moved from {change.old_chute.label} on {locale.date_time(change.at)}. {change.reason}"
        </p>
      }
      if material.plan is some(plan) {
        <PlanSummary plan={plan}/>
        if is_lead { <CancelPlanButton material={material} plan={plan}/> }
      }
    </div>
    if is_lead {
      <button
        class="small"
        aria-label="Change the chute for {@name}"
        on.click={on.open(:changing_rule(material.id))}
      >
        "Change"
      </button>
      <button
        class="ghost icon small"
        aria-label="Edit {@name}"
        on.click={on.open(:editing(material.id))}
      >
        <Icon name={icons.pencil}/>
      </button>
    }
  </li>
}

view CancelPlanButton(material: Material, plan: Plan) {
  live name = material.details.name
  live decision = calls.deciding_on(material)

  <button
    class="link small"
    aria-label="Cancel the plan for {@name}"
    on.click={
      (question, detail) = ("Cancel the plan for {@name}?", "It's {describe(plan.chute, plan.at)}.")
      if await dialog.confirm(question, detail, accept: "Cancel the plan", decline: "Keep it") {
        await Server.plans.cancel(@decision.seen)
      }
    }
  >
    "Cancel plan"
  </button>
}
