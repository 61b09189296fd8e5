// A tub's own screen, and how the lead packs, edits and retires one.
import test_tabs { BrowserTab, css }
import server/scenarios { wait }
import ./loans
import ./main { play }
import ./materials
import ./helpers/lending { return_call }
import ./helpers/plant { sample_plant, tub }

with scenarios, test_tabs

fn pick_material(tab: BrowserTab, name: Str) {
  tab.type("What's inside, in the card's order", name)
  tab.click(css("[role=option]", text: name))
}

test "a trainer reads a tub's card, and isn't offered the lead's buttons" {
  play(() => {
    tab = sample_plant().amara.open_tab("/")
    tab.click("Lunch rush")
    expect tab.texts(css(".answer-card li")) == [
      "1. Coated cup Cartons",
      "2. Black tray Rigid plastics",
      "3. Foil pouch Residue",
      "4. Drink can Metals",
    ]
    expect tab.has_text(css("main"), "Last confirmed by Quality lead on Mar 1, 2027")
    expect not tab.is_visible("Edit") and not tab.is_visible("Retire")
  })
}

test "the lead packs a tub, which is held back until they confirm its card" {
  play(() => {
    tab = sample_plant().lead.open_tab("/")
    tab.click("Pack a tub")
    tab.type("Name", "Night shift")
    tab.click("Add tub")
    expect tab.has_text(css("dialog"), "Choose from 1 to 12 different materials.")
    pick_material(tab, "Jam jar")
    pick_material(tab, "Drink can")
    tab.click("Add tub")
    expect tab.address() == "/tubs/9" and tab.is_visible("Needs its first card")
    expect tab.texts(css(".correction"))
      == ["Line 1: Add “Jam jar → Glass”.", "Line 2: Add “Drink can → Metals”."]

    tab.click("Fix the card of Night shift")
    expect tab.texts(css("dialog .answer-card li")) == ["1. Jam jar Glass", "2. Drink can Metals"]
    tab.click("Confirm it's in the tub")
    expect tab.is_visible("Ready") and tab.is_visible("Night shift is ready to borrow.")
  })
}

test "taking out a middle piece lists each line that moves" {
  play(() => {
    tab = sample_plant().lead.open_tab("/tubs/7")
    tab.click("Edit")
    tab.click(css(".chip:nth-child(2) .chip-remove"))
    tab.click("Save")
    expect tab.is_visible("2 lines to fix")
    expect tab.texts(css(".wrong .material")) == ["Foil pouch", "Toothpaste tube"]
    expect tab.texts(css(".correction")) == [
      "Line 2: Change “Foil pouch → Residue” to “Toothpaste tube → Residue”.",
      "Line 3: Remove “Toothpaste tube → Residue”.",
    ]
  })
}

test "the lead can empty a tub and fill it afresh, but can't save it empty" {
  play(() => {
    lead = sample_plant().lead
    tab = lead.open_tab("/tubs/7")
    tab.click("Edit")
    for name in ["Shopping bag", "Foil pouch", "Toothpaste tube"] { tab.click("Remove: {name}") }
    tab.click("Save")
    expect tab.has_text(css("dialog"), "Choose from 1 to 12 different materials.")
    pick_material(tab, "Jam jar")
    tab.click("Save")
    expect tub(lead, 7).details.contents == ["jam_jar"]
  })
}

test "a lead who picks a 13th material is told the limit, and can take one out" {
  play(() => {
    lead = sample_plant().lead
    picked = copy lead.send(Server.materials.list())[..13]
    tab = lead.open_tab("/")
    tab.click("Pack a tub")
    tab.type("Name", "Big")
    for material in picked { pick_material(tab, material.details.name) }
    tab.click("Add tub")
    expect tab.has_text(css("dialog"), "Choose from 1 to 12 different materials.")
    tab.click("Remove: {picked[0].details.name}")
    tab.click("Add tub")
    expect tub(lead, 9).details.contents == picked[1..].map(material => material.id)
  })
}

test "the lead's edit waits, and isn't lost, if someone borrows the tub meanwhile" {
  play(() => {
    plant = sample_plant()
    tab = plant.lead.open_tab("/tubs/7")
    tab.click("Edit")
    tab.click("Remove: Foil pouch")
    pick_material(tab, "Jam jar")
    plant.amara.send(Server.loans.borrow(7))
    wait(2s)
    tab.click("Save")
    expect tab.has_text(css("dialog"), "Soft and squishy is out on loan. Check it in first.")

    _ = plant.amara.send(return_call(plant.amara, 7))
    wait(2s)
    tab.click("Save")
    expect tub(plant.lead, 7).details.contents == ["shopping_bag", "toothpaste", "jam_jar"]
  })
}

test "a retired tub leaves the shelf, and its address says so" {
  play(() => {
    tab = sample_plant().lead.open_tab("/tubs/7")
    tab.click("Retire")
    tab.click("Retire it")
    expect tab.address() == "/" and tab.count(css(".tile")) == 7
    tab.visit("/tubs/7")
    expect tab.is_visible("There's no tub 7. It may have been retired.")
  })
}
