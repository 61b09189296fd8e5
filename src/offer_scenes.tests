// Passing a tub on, through the page. Amara borrows tub 1, Lunch rush, at 09:00 on 1 March 2027.
import test_tabs { BrowserTab, css }
import server/scenarios { becomes_true, wait }
import ./main { play }
import ./people
import ./helpers/accounts { id_of, signed_in }
import ./helpers/browser { press_late, read }
import ./helpers/clock { march, wait_until }
import ./helpers/lending { gone, lent_plant, offered_to, offering, withdrawing }
import ./helpers/plant { tub }
import ./helpers/rulebook { send_to }

with scenarios, test_tabs

fn pass_on(tab: BrowserTab, colleague: Str) {
  tab.click("Pass on Lunch rush")
  tab.type("Colleague", colleague)
  tab.click("Offer it")
}

test "a tub is offered, taken over at the change of shift, and returned" {
  play(() => {
    (plant, chen) = (lent_plant(), signed_in("chen"))
    (amara, bruno) = (plant.amara.open_tab("/loans"), plant.bruno.open_tab("/loans"))
    bystander = chen.open_tab("/loans")
    expect amara.texts(css(".tub-panel button")) == ["Return", "Pass on"]
    amara.click("Pass on Lunch rush")
    expect amara.texts(css("option"))[1..] == ["Bruno Silva", "Chen Wei", "Quality lead"]
    amara.type("Colleague", "Bruno Silva")
    amara.click("Offer it")
    wait(2s)
    expect amara.texts(css(".offer")) == ["Offered to Bruno Silva."]
    expect bruno.texts(css(".tub-panel h2, .offer"))
      == ["Lunch rush", "Offered to you by Amara Okafor."]
    expect bystander.count(css(".tub-panel")) == 0
    bystander.visit("/")
    expect bystander.texts(css(".tile:first-child .badge")) == ["With Amara Okafor"]
    expect not bystander.is_visible("Borrow Lunch rush")
    bystander.close()

    wait_until(march(1, "14:00"))
    bruno.click("Take over Lunch rush")
    wait(2s)
    expect read(bruno, ".loan-date") == ["With you since Mar 1, 2027, 2:00 PM"]
    expect bruno.count(css(".offer")) == 0 and amara.is_visible("You aren't holding any tubs.")
    amara.visit("/history")
    expect read(amara, "tbody td").chunks(5).map(row => row.join(" | ")) == [
      "Lunch rush (tub 1) | Taken over | From Amara Okafor | Bruno Silva | Mar 1, 2027, 2:00 PM",
      "Lunch rush (tub 1) | Borrowed |  | Amara Okafor | Mar 1, 2027, 9:00 AM",
    ]
    bruno.click("Return Lunch rush")
    expect tub(chen, 1).is_ready
  })
}

test "a colleague whose screen is behind is told that the offer has gone" {
  address = each("/loans", "/tubs/1")
  play(() => {
    plant = lent_plant()
    amara = plant.amara.open_tab(address)
    pass_on(amara, "Bruno Silva")
    bruno = plant.bruno.open_tab("/loans")
    press_late(bruno, "Take over Lunch rush")
    pass_on(amara, "Chen Wei")
    expect amara.texts(css(".offer")) == ["Offered to Chen Wei."]
    expect becomes_true(10s, () => bruno.is_visible(gone) and bruno.count(css(".tub-panel")) == 0)

    chen = signed_in("chen").open_tab("/loans")
    press_late(chen, "Take over Lunch rush")
    amara.click("Withdraw offer of Lunch rush")
    expect amara.texts(css(".offer, .tub-panel button")) == ["Return", "Pass on"]
    expect becomes_true(10s, () => chen.is_visible(gone))
    wait(5s)
    expect tub(plant.amara, 1).loan?.is_mine == true
  })
}

test "a slow take-over works if the offer has been withdrawn and made again" {
  play(() => {
    plant = lent_plant()
    plant.amara.send(offering(plant, "bruno"))
    tab = plant.bruno.open_tab("/loans")
    press_late(tab, "Take over Lunch rush")
    plant.amara.send(withdrawing(plant))
    plant.amara.send(offering(plant, "bruno"))
    expect becomes_true(10s, () => tab.is_visible("Lunch rush is yours."))
    wait(5s)
    cells = read(plant.amara.open_tab("/history"), "tbody td")
    expect cells.chunks(5).map(row => row[1..4].join(" | "))
      == ["Taken over | From Amara Okafor | Bruno Silva", "Borrowed |  | Amara Okafor"]
  })
}

test "someone who is disabled leaves an open list, and an offer to them that's late is refused" {
  play(() => {
    plant = lent_plant()
    tab = plant.amara.open_tab("/loans")
    tab.click("Pass on Lunch rush")
    tab.type("Colleague", "Chen Wei")
    press_late(tab, "Offer it")
    _ = plant.lead.send(Server.people.set_disabled(id_of(plant.lead, "chen"), true))
    wait(10s)
    expect tab.texts(css("option"))[1..] == ["Bruno Silva", "Quality lead"]
    expect tab.has_text(css("dialog"), "That colleague can't sign in. Choose someone else.")

    // The choice doesn't move to someone whom she didn't pick.
    tab.click("Offer it")
    expect offered_to(plant) is none
  })
}

test "both people are told why a flagged tub can't be taken over" {
  play(() => {
    plant = lent_plant()
    plant.amara.send(offering(plant, "bruno"))
    (amara, bruno) = (plant.amara.open_tab("/loans"), plant.bruno.open_tab("/loans"))
    send_to(plant.lead, "black_tray", :residue)
    wait(2s)
    why = "It can't be taken over while its card is out of date."
    expect amara.texts(css(".offer")) == ["Offered to Bruno Silva. {why}"]
    expect bruno.texts(css(".offer, .tub-panel button"))
      == ["Offered to you by Amara Okafor. {why}"]
    amara.click("Pass on Lunch rush")
    expect amara.is_visible("They can't do that while its card is out of date.")
  })
}

test "a tub is taken over once, whatever the network does" {
  play(() => {
    plant = lent_plant()
    plant.amara.send(offering(plant, "bruno"))
    tab = plant.bruno.open_tab("/loans")
    tab.set_network(each(:lost_request(1), :lost_reply(1), :repeat(5s)))
    tab.click("Take over Lunch rush")
    wait(45s)
    expect tab.is_visible("Return Lunch rush") and not tab.is_visible(gone)
  })
}

test "a double click on Take over doesn't land on Return" {
  play(() => {
    plant = lent_plant()
    plant.amara.send(offering(plant, "bruno"))
    plant.bruno.open_tab("/loans").double_click("Take over Lunch rush")
    expect tub(plant.bruno, 1).loan?.is_mine == true
  })
}
