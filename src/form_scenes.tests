// What the lead has entered in a form stays there, whatever other people do meanwhile.
import calls { Edit }
import test_tabs { css }
import server/scenarios { wait }
import ./loans
import ./main { play }
import ./tubs
import ./helpers/lending { return_call }
import ./helpers/plant { Plant, confirm, sample_plant, tub }
import ./helpers/rulebook { rename, send_to }

with scenarios, test_tabs

table Form         | address: Str | button: Str                       | field: Str {
  new_tub          | "/"          | "Pack a tub"                      | "What it teaches"
  tub_details      | "/tubs/1"    | "Edit"                            | "What it teaches"
  new_material     | "/rules"     | "Add a material"                  | "How to spot it"
  material_details | "/rules"     | "Edit Black tray"                 | "How to spot it"
  rule             | "/rules"     | "Change the chute for Black tray" | "Why (optional)"
  invitation       | "/people"    | "Invite someone"                  | "Their name"
}

// Each is done to tub 1 or its black tray, and is allowed after the one before it.
type Meanwhile = borrow | change_rule | give_back | rename_material | edit_tub | confirm_card

fn Meanwhile.happen(self, plant: Plant) {
  match self {
    :borrow => plant.amara.send(Server.loans.borrow(1))
    :change_rule => send_to(plant.lead, "black_tray", :residue)
    :give_back => _ = plant.amara.send(return_call(plant.amara, 1))
    :rename_material => rename(plant.lead, "black_tray", "Dark tray")
    :edit_tub => {
      was = tub(plant.lead, 1).details
      _ = plant.lead.send(Server.tubs.update(1, Edit.of(was, tubs.Details { ..was, name: "Noon" })))
    }
    :confirm_card => confirm(plant.lead, 1)
  }
}

test "each of the lead's forms stays open, and keeps its text, as the library changes" {
  form = each(Form.all)
  play(() => {
    plant = sample_plant()
    tab = plant.lead.open_tab(form.address)
    tab.click(form.button)
    tab.type(form.field, "Half a thought")
    for change in Meanwhile.all {
      change.happen(plant)
      wait(2s)
      expect tab.count(css("dialog")) == 1 and tab.value(form.field) == "Half a thought"
    }
  })
}
