// Borrowing and returning, through the page.
import test_tabs { css }
import server/scenarios { becomes_true, wait }
import ./loans
import ./main { play }
import ./helpers/plant { sample_plant, tub }

with scenarios, test_tabs

test "a trainer borrows a tub, finds just that among their loans, and returns it" {
  play(() => {
    plant = sample_plant()
    plant.bruno.send(Server.loans.borrow(1))
    tab = plant.amara.open_tab("/")
    tab.click("Borrow Tricky trays")
    expect tab.is_visible("Tricky trays is yours. Look for tub 2.")
    expect tab.texts(css(".tile .badge"))[..3] == ["With Bruno Silva", "With you", "Ready"]

    wait(3h)
    tab.visit("/loans")
    expect tab.texts(css(".tub-panel h2")) == ["Tricky trays"]
    expect tab.texts(css(".loan-date")) == ["With you since Mar 1, 2027, 9:00 AM"]
    expect tab.is_visible("Its card is current.")
    tab.click("Return Tricky trays")
    expect tab.is_visible("You aren't holding any tubs.")
  })
}

test "of two people who both see a tub as ready, the second is told who has it" {
  play(() => {
    plant = sample_plant()
    (amara, bruno) = (plant.amara.open_tab("/"), plant.bruno.open_tab("/"))
    bruno.set_network(:late_request(2s))
    bruno.click("Borrow Lunch rush")
    amara.click("Borrow Lunch rush")
    expect becomes_true(
      10s,
      () => bruno.is_visible("Amara Okafor has already borrowed Lunch rush."),
    )
    expect amara.is_visible("With you") and not bruno.is_visible("With you")
  })
}

test "a loan is made once, whatever the network does" {
  play(() => {
    tab = sample_plant().amara.open_tab("/")
    tab.set_network(each(:lost_request(1), :lost_reply(1), :repeat(5s)))
    tab.click("Borrow Lunch rush")
    wait(45s)
    expect tab.is_visible("With you") and not tab.has_text(css("body"), "You already have")
  })
}

test "a double click on Borrow doesn't land on Return" {
  play(() => {
    amara = sample_plant().amara
    amara.open_tab("/tubs/1").double_click("Borrow Lunch rush")
    expect tub(amara, 1).loan?.is_mine == true
  })
}

test "only the lead is offered a way to check in someone else's tub" {
  play(() => {
    plant = sample_plant()
    plant.amara.send(Server.loans.borrow(1))
    expect plant.bruno.open_tab("/tubs/1").count(css(".tub-panel button")) == 0
    office = plant.lead.open_tab("/tubs/1")
    expect office.texts(css(".tub-panel button")) == ["Check in"]
    expect office.is_visible("Borrowed Mar 1, 2027, 9:00 AM")
    office.click("Check in Lunch rush")
    office.click("Check it in")
    expect office.is_visible("Ready")
  })
}
