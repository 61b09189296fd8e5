// How people find out that a card needs fixing, wherever they are in the app.
import test_tabs { css }
import server/scenarios { wait }
import ./loans
import ./main { play }
import ./sample_data { SampleMaterial }
import ./tubs
import ./helpers/plant { Plant, confirm, sample_plant }
import ./helpers/rulebook { send_to }

with scenarios, test_tabs

test "the lead works through the flagged tubs, starting with those on the shelf" {
  play(() => {
    plant = sample_plant()
    tab = plant.lead.open_tab("/cards")
    expect tab.is_visible("Every card is current.")
    plant.amara.send(Server.loans.borrow(1))
    send_to(plant.lead, "black_tray", :residue)
    wait(2s)
    expect tab.texts(css(".tub-panel h2")) == ["Tricky trays", "Final exam", "Lunch rush"]
    expect tab.texts(css("nav .count")) == ["3"]
      and not tab.is_visible("Fix the card of Lunch rush")

    tab.click("Fix the card of Tricky trays")
    expect tab.texts(css("dialog .answer-card li")) == [
      "1. Clear punnet Rigid plastics",
      "2. Foil tray Metals",
      "3. Black tray Residue",
      "4. Pulp tray Paper",
    ]
    tab.click("Confirm it's in the tub")
    expect tab.texts(css(".tub-panel h2")) == ["Final exam", "Lunch rush"]
    plant.bruno.send(Server.loans.borrow(2))
  })
}

test "only the holder of a flagged tub is warned on other screens" {
  play(() => {
    plant = sample_plant()
    for number in [1, 4] { plant.amara.send(Server.loans.borrow(number)) }
    plant.bruno.send(Server.loans.borrow(5))
    (amara, bruno) = (plant.amara.open_tab("/"), plant.bruno.open_tab("/"))
    send_to(plant.lead, "black_tray", :residue)
    wait(2s)
    expect amara.texts(css(".alert"))
      == ["You're holding an out-of-date card in Lunch rush. See the correction"]
    expect amara.texts(css("nav .count")) == ["2"]
    expect amara.texts(css(".segmented button")) == ["All 8", "Ready 3", "On loan 3", "Flagged 3"]
    expect bruno.count(css(".alert")) == 0 and bruno.texts(css("nav .count")) == ["1"]
    bruno.visit("/cards")
    expect bruno.count(css("main button")) == 0
  })
}

test "a holder's warning names each flagged tub, until the lead checks one in and fixes it" {
  play(() => {
    Plant { lead, amara, .. } = sample_plant()
    for number in [2, 1] { amara.send(Server.loans.borrow(number)) }
    send_to(lead, "black_tray", :residue)
    (floor, office) = (amara.open_tab("/"), lead.open_tab("/cards"))
    warning = "You're holding an out-of-date card in"
    expect floor.texts(css(".alert"))
      == ["{warning} Lunch rush and Tricky trays. See the correction"]

    office.click("Check in Tricky trays")
    office.click("Check it in")
    expect office.is_visible("Tricky trays is returned, and is held back until its card is fixed.")
    office.click("The new card is in Tricky trays")
    office.click("Confirm the ticked cards")
    expect office.is_visible("Confirmed 1 card.")
    expect office.texts(css(".tub-panel h2")) == ["Final exam", "Lunch rush"]
    wait(2s)
    expect floor.texts(css(".alert")) == ["{warning} Lunch rush. See the correction"]
  })
}

test "a 12-line card's dialog opens at its top, where the correction is" {
  play(() => {
    lead = sample_plant().lead
    contents = SampleMaterial.all[..12].map(material => Text(material.name))
    number = lead.send(Server.tubs.add(tubs.Details { name: "Dozen", about: "", contents }))
    confirm(lead, number)
    send_to(lead, "black_tray", :residue)
    tab = lead.open_tab("/cards")
    tab.resize(1280, 700)
    tab.click("Fix the card of Dozen")
    expect tab.bounding_box(css("dialog h2")).y > tab.bounding_box(css("dialog")).y
  })
}
