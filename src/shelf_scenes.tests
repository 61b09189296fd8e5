// Browsing the shelf, through the page.
import test_tabs { BrowserTab, css }
import server/scenarios
import ./loans
import ./main { play }
import ./materials
import ./tubs
import ./helpers/accounts { invited, signed_in }
import ./helpers/plant { sample_plant, tub }

with scenarios, test_tabs

fn tile_names(tab: BrowserTab) -> List<Text> { tab.texts(css(".tile h2")) }

test "only the lead is offered the samples, which fill the shelf" {
  play(() => {
    expect not invited("ann").open_tab("/").is_visible("Load the samples")
    tab = signed_in("lead").open_tab("/")
    tab.type("A password for the sample trainers", "a-password")
    tab.click("Load the samples")
    expect tab.texts(css(".tile .badge")) == List.filled(8, Text("Ready"))
  })
}

test "a tile lists and draws what its tub holds" {
  play(() => {
    tab = sample_plant().amara.open_tab("/?search=squishy")
    expect tab.texts(css(".holds")) == ["Shopping bag, Foil pouch, Toothpaste tube"]
    expect tab.count(css(".piece")) == 3 and tab.count(css(".color-red .piece.color-purple")) == 1
    expect tab.texts(css(".tub text")) == ["7"]
  })
}

test "a search finds tubs by a material or a number" {
  play(() => {
    tab = sample_plant().amara.open_tab("/")
    tab.type("Search", "BLACK tray ")
    expect tile_names(tab) == ["Lunch rush", "Tricky trays", "Final exam"]
    tab.type("Search", "tub 5")
    expect tile_names(tab) == ["Bottle bank"]
    tab.type("Search", "piano")
    expect tab.is_visible("No tubs match.")
  })
}

test "each filter counts and shows its own tubs" {
  play(() => {
    plant = sample_plant()
    plant.amara.send(Server.loans.borrow(2))
    plant.bruno.send(Server.loans.borrow(5))
    _ = plant.lead.send(Server.tubs.add(tubs.Details { ..tub(plant.lead, 1).details, name: "New" }))
    tab = plant.amara.open_tab("/")
    expect tab.texts(css(".segmented button")) == ["All 9", "Ready 6", "On loan 2", "Flagged 1"]
    expect tab.count(css(".tile button")) == 6
    tab.click("On loan 2")
    expect tile_names(tab) == ["Tricky trays", "Bottle bank"]
    tab.click("Flagged 1")
    expect tile_names(tab) == ["New"] and tab.count(css(".tub-flag")) == 1
  })
}

test "the samples aren't offered once the lead has added a material" {
  play(() => {
    lead = signed_in("lead")
    _ = lead.send(Server.materials.add(materials.Details { name: "Tray", tip: "" }, :plastics))
    expect not lead.open_tab("/").is_visible("Load the samples")
  })
}
