// The lead's buttons for packing a tub, editing one and retiring one.
import calls
import editing { Draft }
import icons { Icon }
import router
import text_search
import widgets/combobox
import widgets/dialog
import ../../src/materials
import ../../src/tubs { Details, Tub }
import ./layout { Field }
import ./material_forms { ColorPicker }

pub view NewTubButton() {
  var is_open = false

  <button on.click={@is_open = true}><Icon name={icons.plus}/>"Pack a tub"</button>
  if @is_open { <NewTubDialog on.close={@is_open = false}/> }
}

pub view EditTubButtons(tub: Tub, on.edit) {
  live decision = calls.deciding_on(tub.details)

  <button class="ghost" on.click={on.edit()}><Icon name={icons.pencil}/>"Edit"</button>
  <button
    class="ghost"
    on.click={
      (question, detail) = ("Retire {tub.details.name}?", "It leaves the shelf for good.")
      if await dialog.confirm(question, detail, accept: "Retire it", is_destructive: true) {
        await Server.tubs.retire(tub.number, @decision.seen)
        router.replace("/")
      }
    }
  >
    <Icon name={icons.archive}/>"Retire"
  </button>
}

view NewTubDialog(on.close) {
  var draft = Draft<Details>.blank()

  <dialog.Dialog aria-label="New tub" on.close={on.close()}>
    <h2>"Pack a tub"</h2>
    <form
      edits={edit @draft}
      key={1}
      on.submit={
        number = await Server.tubs.add(form)
        router.push("/tubs/{number}")
      }
    >
      <TubFields draft={edit @draft}/>
      <footer>
        <button type="button" on.click={on.close()}>"Cancel"</button>
        <button class="primary">"Add tub"</button>
      </footer>
    </form>
  </dialog.Dialog>
}

pub view EditTubDialog(tub: Tub, on.close) {
  var draft = Draft.of(tub.details)

  <dialog.Dialog aria-label="Tub details" on.close={on.close()}>
    <h2>"Edit tub {tub.number}"</h2>
    <form
      edits={edit @draft}
      key={tub.number}
      on.submit={
        await Server.tubs.update(tub.number, form)
        on.close()
      }
    >
      <TubFields draft={edit @draft}/>
      <p class="muted">"Changing what's inside holds the tub back until its card is fixed."</p>
      <footer>
        <button type="button" on.click={on.close()}>"Cancel"</button>
        <button class="primary">"Save"</button>
      </footer>
    </form>
  </dialog.Dialog>
}

view TubFields(edit draft: Draft<Details>) {
  live all_materials = Server.materials.list()
  live options = (@all_materials else []).map(material => combobox.Option {
    value: material.id,
    label: material.details.name,
  })

  live chosen =
    @draft.contents.filter_map(id => @options.first_where(option => option.value == id.text()))
  var search = ""

  // This edits the draft's rows, since there may be too few or too many until the form is saved.
  fn choose(picked: [combobox.Option]) {
    @draft.contents.clear()
    for option in picked { @draft.contents.add().set(option.value) }
  }

  <Field label="Name" value={edit @draft.name} required autocomplete="off"/>
  <Field label="What it teaches" value={edit @draft.about} autocomplete="off"/>
  <div class="stack" style.gap="0.4rem">
    <label for="contents">"What's inside, in the card's order"</label>
    <combobox.MultiSelect
      id="contents"
      form-part={edit @draft.contents}
      chosen={@chosen}
      options={@options.filter(option => text_search.contains(option.label, @search))}
      on.search={@search = value}
      on.change={choose(value)}
    />
  </div>
  <ColorPicker color={edit @draft.color}/>
}
