import server/scenarios { TestClient }
import ../share/chutes { Chute }
import ./main { play }
import ./materials
import ./helpers/accounts { invited, signed_in }
import ./helpers/plant { confirm, tub }

with scenarios

fn add_material(lead: TestClient, name: Str, chute: Chute) -> Text {
  lead.send(Server.materials.add(materials.Details { name, tip: "" }, chute))
}

// Adds tub 1, with a tray and then a cup in it.
fn add_lunch_tub(lead: TestClient) -> Details {
  contents: List<Text> = [
    add_material(lead, "Tray", :plastics),
    add_material(lead, "Cup", :cartons),
  ]
  details = Details { name: "Lunch", about: "", contents }
  expect lead.send(Server.tubs.add(details)) == 1
  details
}

const tray_line = Line { material: "Tray", chute: :plastics }
const cup_line = Line { material: "Cup", chute: :cartons }

test "a new tub is flagged until its first card is confirmed" {
  play(() => {
    lead = signed_in("lead")
    _ = add_lunch_tub(lead)
    expect tub(lead, 1).card.corrections.size == 2
    confirm(lead, 1)
    card = tub(lead, 1).card
    expect card.printed == [tray_line, cup_line] and card.corrections.is_empty()
  })
}

test "taking a material out of a tub flags its line" {
  play(() => {
    lead = signed_in("lead")
    both = add_lunch_tub(lead)
    confirm(lead, 1)
    just_tray = Details { ..both, contents: [both.contents[0]] }
    _ = lead.send(Server.tubs.update(1, Edit.of(both, just_tray)))
    expect tub(lead, 1).card.corrections
      == [Correction { number: 2, printed: cup_line, correct: none }]
  })
}

test "renaming a material flags its line, but a new tip doesn't" {
  play(() => {
    lead = signed_in("lead")
    _ = add_lunch_tub(lead)
    confirm(lead, 1)
    cup = copy tub(lead, 1).pieces[1]
    with_tip = materials.Details { ..cup.details, tip: "Waxy." }
    _ = lead.send(Server.materials.update(cup.id, Edit.of(cup.details, with_tip)))
    expect tub(lead, 1).card.corrections.is_empty()
    renamed = materials.Details { ..with_tip, name: "Coated cup" }
    _ = lead.send(Server.materials.update(cup.id, Edit.of(with_tip, renamed)))
    expect tub(lead, 1).card.corrections.map(fix => fix.number) == [2]
  })
}

test "a tub can't hold a material that doesn't exist" {
  play(() => {
    lead = signed_in("lead")
    real = add_lunch_tub(lead)
    unreal = Details { ..real, contents: ["nothing"] }
    expect lead.send(Server.tubs.add(unreal)) fails e and e.kind is :invalid
    expect lead.send(Server.tubs.update(1, Edit.of(real, unreal))) fails e and e.kind is :invalid
  })
}

test "a retired tub's number isn't used again" {
  play(() => {
    lead = signed_in("lead")
    details = add_lunch_tub(lead)
    lead.send(Server.tubs.retire(1, Seen.of(details)))
    expect lead.send(Server.tubs.add(details)) == 2
    expect tub(lead, 1) fails e and e.message == "There's no tub 1. It may have been retired."
  })
}

test "a trainer can't confirm a card, or add, edit or retire a tub" {
  play(() => {
    (details, ann) = (add_lunch_tub(signed_in("lead")), invited("ann"))
    renaming = Edit.of(details, Details { ..details, name: "Mine" })
    expect confirm(ann, 1) fails e and e.message == "Only the quality lead can confirm a card."
    expect ann.send(Server.tubs.add(details)) fails e and e.kind is :forbidden
    expect ann.send(Server.tubs.update(1, renaming)) fails e and e.kind is :forbidden
    expect ann.send(Server.tubs.retire(1, Seen.of(details))) fails e and e.kind is :forbidden
  })
}
