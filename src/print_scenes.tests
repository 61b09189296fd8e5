// Printing many cards at once, from To fix.
import test_tabs { BrowserTab, css }
import server/scenarios { wait }
import ./loans
import ./main { play }
import ./materials
import ./helpers/browser { read }
import ./helpers/clock { march, wait_until }
import ./helpers/events { events }
import ./helpers/plant { held_back, sample_plant }
import ./helpers/rulebook { make_the_plan, planning, rename_and_repack, send_to }

with scenarios, test_tabs

fn open_printout(tab: BrowserTab, day: Int) {
  tab.click(css(".planned button[aria-label*='Mar {day},']"))
}

// Gives the number of each sheet's tub.
fn sheets(tab: BrowserTab) -> List<Int> {
  read(tab, ".card-sheet h3").filter_map(title => title.words().list()[1].to_int())
}

test "the lead prints every flagged tub's corrected card by number, even one that's out" {
  play(() => {
    plant = sample_plant()
    tab = plant.lead.open_tab("/cards")
    expect not tab.is_visible("Print all corrected cards")
    plant.amara.send(Server.loans.borrow(1))
    send_to(plant.lead, "foil_pouch", :film)
    make_the_plan(plant.lead)
    wait(2s)
    tab.click("Print all corrected cards")
    expect sheets(tab) == [1, 3, 7, 8] and read(tab, ".use-from").is_empty()
    expect read(tab, ".card-sheet:first-child li") == [
      "1. Coated cup Cartons",
      "2. Black tray Rigid plastics",
      "3. Foil pouch Film",
      "4. Drink can Metals",
    ]
    tab.click("Print 4 sheets")
    expect held_back(plant.lead) == [1, 3, 7, 8]
    expect events(plant.lead).size == 3
  })
}

test "the cards for a planned time have each plan up to then, and no later one" {
  play(() => {
    lead = sample_plant().lead
    lead.send(planning(lead, "foil_pouch", :film, march(15)))
    make_the_plan(lead)
    tab = lead.open_tab("/cards")
    open_printout(tab, 8)
    expect sheets(tab) == [1, 2, 8]
    expect read(tab, ".use-from") == List.filled(3, Text("Use from Mar 8, 2027, 6:00 AM"))
    expect read(tab, ".card-sheet li").filter(line => line.contains("Foil pouch"))
      == ["3. Foil pouch Residue", "5. Foil pouch Residue"]
    tab.click("Close")

    open_printout(tab, 15)
    expect sheets(tab) == [1, 3, 7, 8]
    expect read(tab, ".use-from") == List.filled(4, Text("Use from Mar 15, 2027, 6:00 AM"))
    expect read(tab, ".card-sheet:first-child li") == [
      "1. Coated cup Cartons",
      "2. Black tray Residue",
      "3. Foil pouch Film",
      "4. Drink can Metals",
    ]
    tab.click("Print 4 sheets")
    expect held_back(lead).is_empty()
  })
}

test "the cards for a planned time follow renaming and repacking" {
  play(() => {
    lead = sample_plant().lead
    make_the_plan(lead)
    rename_and_repack(lead)
    tab = lead.open_tab("/cards")
    open_printout(tab, 8)
    expect sheets(tab) == [1, 2, 5, 8]
    expect read(tab, ".card-sheet:nth-child(3) li") == ["1. Dark tray Residue", "2. Jam jar Glass"]
  })
}

test "each time that has plans is listed once until it comes, and only the lead can print for it" {
  play(() => {
    plant = sample_plant()
    lead = copy plant.lead
    spare = lead.send(Server.materials.add(materials.Details { name: "Cork", tip: "" }, :residue))
    lead.send(planning(lead, spare, :paper, march(9)))
    lead.send(planning(lead, "foil_pouch", :film, march(8)))
    make_the_plan(lead)
    (office, floor) = (lead.open_tab("/cards"), plant.amara.open_tab("/cards"))
    expect read(office, ".planned h3") == ["Mar 8, 2027, 6:00 AM", "Mar 9, 2027, 6:00 AM"]
    expect read(office, ".planned small")
      == ["Black tray to Residue, Foil pouch to Film", "Cork to Paper"]
    expect read(office, ".planned button") == ["Print 5 cards"]
    expect floor.count(css("main button")) == 0
    floor.close()
    office.close()
    wait_until(march(8, "06:01"))
    expect read(lead.open_tab("/cards"), ".planned h3") == ["Mar 9, 2027, 6:00 AM"]
  })
}

test "on paper there are only the cards" {
  play(() => {
    lead = sample_plant().lead
    send_to(lead, "shopping_bag", :residue)
    make_the_plan(lead)
    tab = lead.open_tab("/cards")
    tab.click("Print all corrected cards")
    tab.set_printing(true)
    expect tab.screen().lines()[..3]
      == ["at /cards", "(dialog: Cards to print)", "Tub 7 · Soft and squishy"]
    expect tab.screen().ends_with("6. Yogurt pot Rigid plastics")
  })
}
