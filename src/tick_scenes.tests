// Confirming several cards with one press. Each scene sends Foil pouch to Film while Amara has tub
// 1, which flags tubs 1, 3, 7 and 8.
import calls { Seen }
import tasks
import test_tabs { BrowserTab, css }
import server/scenarios { TestClient, wait }
import ./loans
import ./main { play }
import ./tubs
import ./helpers/accounts { invited }
import ./helpers/clock { jump_to, march }
import ./helpers/events { events }
import ./helpers/plant { Plant, confirm, held_back, sample_plant, tub }
import ./helpers/rulebook { make_the_plan, send_to }

with scenarios, test_tabs

fn flagged_plant() -> Plant {
  plant = sample_plant()
  plant.amara.send(Server.loans.borrow(1))
  send_to(plant.lead, "foil_pouch", :film)
  plant
}

const on_the_shelf: [Str] = ["All that glitters", "Soft and squishy", "Final exam"]
const changed = "This card has changed since you saw it. Check it again before you confirm."

fn tick_all(tab: BrowserTab) {
  for name in on_the_shelf { tab.click("The new card is in {name}") }
}

fn ticks_for(client: TestClient, numbers: [Int]) -> Map<Int, tubs.Card> {
  Map.of(numbers, number => (number, tub(client, number).card))
}

test "a tick is for the card as it was, and those that are refused don't stop the others" {
  play(() => {
    (lead, cover) = (flagged_plant().lead, invited("dee", :lead))
    tab = lead.open_tab("/cards")
    expect tab.count(css("[type=checkbox]")) == 3 and tab.is_disabled("Confirm the ticked cards")
    tick_all(tab)
    send_to(cover, "shopping_bag", :residue)
    wait(each(0s, 5s))
    tab.click("Confirm the ticked cards")
    expect tab.texts(css(".refusals li"))
      == ["Soft and squishy (tub 7): {changed}", "Final exam (tub 8): {changed}"]
    expect events(lead, only: :card_confirmed).map(it => (it.subject, it.detail))
      == [("All that glitters (tub 3)", "Line 2")]
    expect held_back(lead) == [1, 7, 8]
    expect [7, 8].all(number => tub(lead, number).card.corrections.size == 2)

    tab.click("Close")
    expect tab.is_visible("0 ticked")
    for name in on_the_shelf[1..] { tab.click("The new card is in {name}") }
    tab.click("Confirm the ticked cards")
    expect tab.is_visible("Confirmed 2 cards.") and tab.count(css("dialog")) == 0
    expect held_back(lead) == [1] and events(lead, only: :card_confirmed).size == 3
  })
}

test "a tub that's unticked isn't confirmed, and none is ticked after a reload or Back" {
  play(() => {
    lead = flagged_plant().lead
    tab = lead.open_tab("/cards")
    tick_all(tab)
    if each(true, false) {
      tab.reload()
    } else {
      tab.click("Rules")
      tab.back()
    }

    expect on_the_shelf.all(name => not tab.is_checked("The new card is in {name}"))
    tick_all(tab)
    tab.click("The new card is in Final exam")
    tab.click("Confirm the ticked cards")
    expect held_back(lead) == [1, 8]
  })
}

test "a ticked tub that has left the list is named, unless the lead fixed it there themselves" {
  play(() => {
    Plant { lead, bruno, .. } = flagged_plant()
    tab = lead.open_tab("/cards")
    tick_all(tab)
    tab.click("Fix the card of All that glitters")
    tab.click("Confirm it's in the tub")
    confirm(lead, 7)
    bruno.send(Server.loans.borrow(7))
    lead.send(Server.tubs.retire(8, Seen.of(tub(lead, 8).details)))
    wait(5s)
    tab.click("Confirm the ticked cards")
    expect tab.texts(css(".refusals li")) == [
      "Soft and squishy (tub 7): Soft and squishy is out on loan. Check it in first.",
      "Final exam (tub 8): There's no tub 8. It may have been retired.",
    ]
  })
}

test "a trainer can't confirm cards together" {
  play(() => {
    amara = flagged_plant().amara
    expect amara.open_tab("/cards").count(css("main input, main button")) == 0
    expect amara.send(Server.tubs.confirm_cards(ticks_for(amara, [3]))) fails e
      and e.message == "Only the quality lead can confirm a card."
  })
}

test "from a plan's very time, a tick for the old rule is refused" {
  play(() => {
    lead = flagged_plant().lead
    make_the_plan(lead)
    ticks = ticks_for(lead, [8, 3])
    jump_to(march(8))
    expect lead.send(Server.tubs.confirm_cards(ticks)).keys() == [8]
    expect events(lead, only: :card_confirmed).map(it => (it.subject, it.detail))
      == [("All that glitters (tub 3)", "Line 2")]
  })
}

test "a tub that two leads confirm at once is confirmed once" {
  play(() => {
    leads = [flagged_plant().lead, invited("dee", :lead)]
    ticks = [ticks_for(leads[0], [3, 7]), ticks_for(leads[1], [7, 8])]
    simulate(only: [], () => {
      refused = tasks.map_index(2, i => leads[i].send(Server.tubs.confirm_cards(ticks[i])).keys())
      expect refused[0] + refused[1] == [7]
      expect events(leads[0], only: :card_confirmed).size == 3 and held_back(leads[0]) == [1]
    })
  })
}
