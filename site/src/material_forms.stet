// The lead's dialogs for adding a material and editing one.
import editing { Draft }
import widgets/dialog
import ../../share/chutes { Chute }
import ../../share/looks { Color, Shape }
import ../../src/materials { Details, Material }
import ./drawings { Piece }
import ./layout { Field }

pub view NewMaterialDialog(on.close) {
  var draft = Draft<Details>.blank()

  <dialog.Dialog aria-label="New material" on.close={on.close()}>
    <h2>"Add a material"</h2>
    <form
      edits={edit @draft}
      key={1}
      on.submit={
        _ = await Server.materials.add(form)
        on.close()
      }
    >
      <MaterialFields draft={edit @draft}/>
      <ChuteField label="Chute" choices={Chute.all}/>
      <footer>
        <button type="button" on.click={on.close()}>"Cancel"</button>
        <button class="primary">"Add material"</button>
      </footer>
    </form>
  </dialog.Dialog>
}

pub view EditMaterialDialog(material: Material, on.close) {
  var draft = Draft.of(material.details)

  <dialog.Dialog aria-label="Material details" on.close={on.close()}>
    <h2>"Edit a material"</h2>
    <form
      edits={edit @draft}
      key={material.id}
      on.submit={
        await Server.materials.update(material.id, form)
        on.close()
      }
    >
      <MaterialFields draft={edit @draft}/>
      <p class="muted">
        "Its name is printed on cards, so a new name flags the tubs that hold it."
      </p>
      <footer>
        <button type="button" on.click={on.close()}>"Cancel"</button>
        <button class="primary">"Save"</button>
      </footer>
    </form>
  </dialog.Dialog>
}

view MaterialFields(edit draft: Draft<Details>) {
  <Field label="Name" value={edit @draft.name} required autocomplete="off"/>
  <Field label="How to spot it" value={edit @draft.tip} autocomplete="off"/>
  <fieldset class="picker">
    <legend>"Shape"</legend>
    for shape in Shape.all {
      <label>
        <input type="radio" aria-label={shape.name} value={shape.name} checked={edit @draft.shape}/>
        <Piece shape={shape} color={@draft.color.value() else :clear}/>
      </label>
    }
  </fieldset>
  <ColorPicker color={edit @draft.color}/>
}

pub view ChuteField(label: Str, choices: [Chute]) {
  <label>
    {label}
    <select name="chute" required>
      <option value="">"Choose a chute"</option>
      for chute in choices { <option value={chute.name}>{chute.label}</option> }
    </select>
  </label>
}

pub view ColorPicker(edit color: Draft<Color>) {
  <fieldset class="picker">
    <legend>"Color"</legend>
    for choice in Color.all {
      <label>
        <input type="radio" aria-label={choice.name} value={choice.name} checked={edit @color}/>
        <span class="swatch color-{choice.name}"></span>
      </label>
    }
  </fieldset>
}
