import test_tabs { css }
import server/scenarios { anonymous, wait }
import ./loans
import ./main { play }
import ./retyping { Retyping }
import ./tubs
import ./helpers/accounts { invited, signed_in }
import ./helpers/plant { confirm, sample_plant, tub }
import ./helpers/rulebook { rename }

with scenarios

test "a new library has every chute and no materials, and a visitor can't see even that"
    with test_tabs {
  play(() => {
    tab = invited("ann").open_tab("/rules")
    expect tab.texts(css("h2"))
      == ["Paper", "Cartons", "Rigid plastics", "Film", "Metals", "Glass", "Residue"]
    expect tab.count(css("h3")) == 0
    expect anonymous().send(Server.materials.list()) fails e and e.kind is :signed_out
  })
}

test "the lead adds a material and edits it, and a trainer sees it under its chute" with test_tabs {
  play(() => {
    (office, floor) = (signed_in("lead").open_tab("/rules"), invited("ann").open_tab("/rules"))
    office.click("Add a material")
    office.type("Name", "Foil pouch")
    office.click("pouch")
    office.click("silver")
    office.type("Chute", "Residue")
    office.click("Add material")
    office.click("Edit Foil pouch")
    office.type("How to spot it", "Shiny inside.")
    office.click("Save")

    wait(2s)
    expect floor.texts(css(".chute-residue h3")) == ["Foil pouch"]
    expect floor.is_visible("Shiny inside.") and floor.count(css(".piece.color-silver")) == 1
    expect floor.count(css("main button")) == 0
  })
}

test "a trainer can't add or edit a material" {
  play(() => {
    (ann, tray, cup) =
      (invited("ann"), Details { name: "Tray", tip: "" }, Details { name: "Cup", tip: "" })
    id = signed_in("lead").send(Server.materials.add(tray, :plastics))
    expect ann.send(Server.materials.add(cup, :paper)) fails e
      and e.message == "Only the quality lead can add a material."
    expect ann.send(Server.materials.update(id, Edit.of(tray, cup))) fails e
      and e.kind is :forbidden
  })
}

test "two materials can't share a name, however it's typed" {
  play(() => {
    (lead, cup) = (signed_in("lead"), Details { name: "Cup", tip: "" })
    _ = lead.send(Server.materials.add(Details { name: "Black tray", tip: "" }, :plastics))
    id = lead.send(Server.materials.add(cup, :paper))
    twin = Details { name: " black  TRAY ", tip: "" }
    refusal = "There's already a material called Black tray."
    expect lead.send(Server.materials.add(twin, :film)) fails e and e.message == refusal
    expect lead.send(Server.materials.update(id, Edit.of(cup, twin))) fails e
      and e.message == refusal
  })
}

test "a character that can't be seen doesn't make a name a different one" {
  play(() => {
    lead = signed_in("lead")
    _ = lead.send(Server.materials.add(Details { name: "Black tray", tip: "" }, :plastics))
    twin = Details { name: "Black\u{200b} tray", tip: "" }
    expect lead.send(Server.materials.add(twin, :film)) fails e
      and e.message == "There's already a material called Black tray."
  })
}

test "a stray space after a material's name doesn't hold its tubs back" with test_tabs {
  play(() => {
    plant = sample_plant()
    tab = plant.lead.open_tab("/rules")
    tab.click("Edit Black tray")
    tab.type("Name", "Black tray ")
    tab.click("Save")
    expect plant.amara.open_tab("/cards").texts(css(".correction")).is_empty()
    plant.amara.send(Server.loans.borrow(1))
  })
}

test "a name is the same name however it's typed" (first: Retyping, second: Retyping) {
  set_time_limit(5m)
  play(() => {
    (lead, retyped) = (signed_in("lead"), Details { name: second.apply("Café cup"), tip: "" })
    id = lead.send(Server.materials.add(Details { name: first.apply("Café cup"), tip: "" }, :paper))
    confirm(lead, lead.send(Server.tubs.add(tubs.Details {
      name: "Cups",
      about: "",
      contents: [id],
    })))

    expect lead.send(Server.materials.add(retyped, :film)) fails e and e.kind is :invalid

    // The tub is held back just while its card reads differently from the rule.
    for (name, is_ready) in [(retyped.name, true), ("Cafe cup", false), (retyped.name, true)] {
      rename(lead, id, name)
      expect tub(lead, 1).is_ready == is_ready
    }
  })
}

test "a name of which nothing can be seen is refused" {
  play(() => {
    unseen = Details { name: "\u{200e}", tip: "" }
    expect signed_in("lead").send(Server.materials.add(unseen, :film)) fails e
      and e.message == "Enter a name of up to 40 characters."
  })
}
