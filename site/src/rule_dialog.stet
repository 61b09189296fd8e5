// The lead's dialog for sending a material to a different chute.
import calls
import widgets/dialog
import widgets/toasts
import ../../share/chutes { Chute }
import ../../src/materials { Material }
import ../../src/tubs { Tub }
import ./answer_card { ChuteTag }
import ./layout { Field }
import ./material_forms { ChuteField }
import ./tub_parts { Badges }

// `affected` is the tubs that contain the material.
pub view RuleDialog(material: Material, affected: [Tub], on.close) {
  live name = material.details.name
  live decision = calls.deciding_on(material)

  <dialog.Dialog aria-label="Change a rule" on.close={on.close()}>
    <h2>"Change the rule for {@name}"</h2>
    <form
      key={material.id}
      on.submit={
        await Server.materials.change_rule(@decision.seen, form)
        toasts.show("The rule for {@name} has changed.", kind: :success)
        on.close()
      }
    >
      <p>"Today it goes to " <ChuteTag chute={material.chute}/></p>
      <ChuteField label="New chute" choices={Chute.all.filter(chute => chute != material.chute)}/>
      <Field
        label="Why (optional)"
        name="reason"
        placeholder="Trainers see this with the correction"
        autocomplete="off"
      />
      <AffectedTubs affected={affected}/>
      <footer>
        <button type="button" on.click={on.close()}>"Cancel"</button>
        <button class="primary">"Change the rule"</button>
      </footer>
    </form>
  </dialog.Dialog>
}

view AffectedTubs(affected: [Tub]) {
  if affected.is_empty() {
    <p class="muted">"No tub contains it, so no card is affected."</p>
    return
  }
  <div>
    <h3>"This affects {affected.size.with_noun("card", "cards")}"</h3>
    <ul class="list">
      for tub in affected {
        <li><div>"{tub.details.name} "</div><Badges tub={tub}/></li>
      }
    </ul>
  </div>
}
