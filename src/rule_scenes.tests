// What follows from a change of rule. The samples have a black tray on line 2 of tub 1, line 3 of
// tub 2 and line 1 of tub 8.
import calls { Seen }
import tasks
import test_tabs { css }
import server/scenarios { TestClient, kill, start, wait }
import ./loans
import ./main { play }
import ./tubs
import ./helpers/plant { confirm, sample_plant, tub }
import ./helpers/rulebook { rule_change, send_to }

with scenarios

fn lines_to_fix(client: TestClient) -> List<(Int, Int)> {
  client.send(Server.tubs.list())
    .flat_map(it => it.card.corrections.map(fix => (it.number, fix.number)))
}

test "a new rule flags the exact line in each tub that has the material, and that lasts" {
  play(() => {
    plant = sample_plant()
    plant.amara.send(Server.loans.borrow(2))
    send_to(plant.lead, "black_tray", :residue)
    kill()
    start([])
    expect lines_to_fix(plant.amara) == [(1, 2), (2, 3), (8, 1)]
  })
}

test "changing a rule back clears the cards that weren't fixed, and flags the one that was" {
  play(() => {
    lead = sample_plant().lead
    send_to(lead, "black_tray", :residue)
    confirm(lead, 2)
    send_to(lead, "black_tray", :plastics)
    expect lines_to_fix(lead) == [(2, 3)]
  })
}

test "a card isn't confirmed if another rule has changed since the lead saw it" {
  play(() => {
    lead = sample_plant().lead
    send_to(lead, "black_tray", :residue)
    seen = tub(lead, 1).card
    send_to(lead, each("black_tray", "foil_pouch"), :film)
    expect lead.send(Server.tubs.confirm_card(1, Seen.of(seen))) fails e
      and e.code == "changed_elsewhere"
    expect tub(lead, 1).card.printed == seen.printed
  })
}

test "a rule isn't changed by a trainer, to the same chute, or from a screen that's behind" {
  play(() => {
    plant = sample_plant()
    expect send_to(plant.amara, "black_tray", :residue) fails e
      and e.message == "Only the quality lead can change a rule."
    expect send_to(plant.lead, "black_tray", :plastics) fails e
      and e.message == "Black tray already goes to Rigid plastics."
    late = rule_change(plant.lead, "black_tray", :film)
    send_to(plant.lead, "black_tray", :residue)
    expect plant.lead.send(late) fails e and e.code == "changed_elsewhere"
  })
}

test "someone who borrows just as a rule changes is either refused or given the correction" {
  play(() => {
    plant = sample_plant()
    changing = rule_change(plant.lead, "black_tray", :residue)
    simulate(only: [], () => {
      replies = tasks.map_index(2, i => {
        if i == 0 {
          plant.amara.post_call(Server.loans.borrow(1))
        } else {
          plant.lead.post_call(changing)
        }
      })

      after = tub(plant.amara, 1)
      expect (after.loan is not none) == (replies[0].status() == 200)
      expect after.card.corrections.map(fix => fix.number) == [2]
    })
  })
}

test "a holder sees the correction at once, and the flag stays when they return the tub"
    with test_tabs {
  play(() => {
    plant = sample_plant()
    plant.amara.send(Server.loans.borrow(1))
    (floor, office) = (plant.amara.open_tab("/loans"), plant.lead.open_tab("/rules"))
    office.click("Change the chute for Black tray")
    expect office.texts(css("dialog li"))
      == ["Lunch rush With Amara Okafor", "Tricky trays Ready", "Final exam Ready"]
    expect office.is_visible("This affects 3 cards")
    office.type("New chute", "Residue")
    office.type("Why (optional)", "Our buyer no longer takes black plastic.")
    office.click("Change the rule")
    expect office.texts(css(".chute-residue h3")) == ["Black tray", "Foil pouch", "Toothpaste tube"]
    expect office.has_text(css(".last-change"), "Moved from Rigid plastics")

    wait(2s)
    expect floor.texts(css(".correction"))
      == ["Line 2: Black tray now goes to Residue instead of Rigid plastics."]
    expect floor.is_visible("Our buyer no longer takes black plastic.")
    floor.click("Return Lunch rush")
    expect floor.is_visible("Lunch rush is returned, and is held back until its card is fixed.")
    floor.visit("/tubs/1")
    expect floor.is_visible("1 line to fix") and floor.count(css(".tub-panel button")) == 0
    expect plant.amara.send(Server.loans.borrow(1)) fails e and e.message.contains("held back")
  })
}

test "the lead is stopped once if the card changes while they have it open" with test_tabs {
  play(() => {
    lead = sample_plant().lead
    send_to(lead, "black_tray", :residue)
    tab = lead.open_tab("/tubs/1")
    tab.click("Fix the card of Lunch rush")
    send_to(lead, "foil_pouch", :film)
    wait(2s)
    tab.click("Confirm it's in the tub")
    expect tub(lead, 1).card.corrections.size == 2 and tab.has_text(css("dialog"), "has changed")
    tab.click("Confirm it's in the tub")
    expect tab.is_visible("Borrow Lunch rush")
  })
}
