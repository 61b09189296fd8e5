// Borrowing and returning, through the page.
import test_tabs { css }
import server/scenarios { becomes_true, wait }
import ./loans
import ./main { play }
import ./helpers/browser { press_late }
import ./helpers/events { events }
import ./helpers/lending { lent_plant, offering, return_call, taking_over }
import ./helpers/plant { sample_plant, tub }

with scenarios, test_tabs

test "a trainer borrows a tub, finds just that among their loans, and returns it" {
  play(() => {
    plant = sample_plant()
    plant.bruno.send(Server.loans.borrow(1))
    tab = plant.amara.open_tab("/")
    tab.click("Borrow Tricky trays")
    expect tab.is_visible("Tricky trays is yours. Look for tub 2.")
    expect tab.texts(css(".tile .badge"))[..3] == ["With Bruno Silva", "With you", "Ready"]

    wait(3h)
    tab.visit("/loans")
    expect tab.texts(css(".tub-panel h2")) == ["Tricky trays"]
    expect tab.texts(css(".loan-date")) == ["With you since Mar 1, 2027, 9:00 AM"]
    expect tab.is_visible("Its card is current.")
    tab.click("Return Tricky trays")
    expect tab.is_visible("You aren't holding any tubs.")
  })
}

test "of two people who both see a tub as ready, the second is told who has it" {
  play(() => {
    plant = sample_plant()
    (amara, bruno) = (plant.amara.open_tab("/"), plant.bruno.open_tab("/"))
    bruno.set_network(:late_request(2s))
    bruno.click("Borrow Lunch rush")
    amara.click("Borrow Lunch rush")
    expect becomes_true(
      10s,
      () => bruno.is_visible("Amara Okafor has already borrowed Lunch rush."),
    )
    expect amara.is_visible("With you") and not bruno.is_visible("With you")
  })
}

test "a loan is made once, whatever the network does" {
  play(() => {
    tab = sample_plant().amara.open_tab("/")
    tab.set_network(each(:lost_request(1), :lost_reply(1), :repeat(5s)))
    tab.click("Borrow Lunch rush")
    wait(45s)
    expect tab.is_visible("With you") and not tab.has_text(css("body"), "You already have")
  })
}

test "a double click on Borrow doesn't land on Return" {
  play(() => {
    amara = sample_plant().amara
    amara.open_tab("/tubs/1").double_click("Borrow Lunch rush")
    expect tub(amara, 1).loan?.is_mine == true
  })
}

test "only the lead is offered a way to check in someone else's tub" {
  play(() => {
    plant = sample_plant()
    plant.amara.send(Server.loans.borrow(1))
    expect plant.bruno.open_tab("/tubs/1").count(css(".tub-panel button")) == 0
    office = plant.lead.open_tab("/tubs/1")
    expect office.texts(css(".tub-panel button")) == ["Check in"]
    expect office.is_visible("Borrowed Mar 1, 2027, 9:00 AM")
    office.click("Check in Lunch rush")
    office.click("Check it in")
    expect office.is_visible("Ready")
  })
}

test "a slow check-in says who has borrowed the tub since it was returned, if anyone has" {
  is_borrowed = each(true, false)
  play(() => {
    plant = lent_plant()
    (office, floor) = (plant.lead.open_tab("/tubs/1"), plant.amara.open_tab("/loans"))
    office.click("Check in Lunch rush")
    press_late(office, "Check it in")
    floor.click("Return Lunch rush")
    expect floor.is_visible("Lunch rush is returned.")
    wait(1s)
    if is_borrowed { plant.bruno.send(Server.loans.borrow(1)) }
    expect becomes_true(10s, () => office.count(css(".toast")) == 1)
    expect office.is_visible("That loan has ended. Lunch rush is now with Bruno Silva.")
      == is_borrowed
    expect office.is_visible("Lunch rush is returned.") == not is_borrowed
    wait(5s)
    expect (tub(plant.bruno, 1).loan?.is_mine == true) == is_borrowed
    expect events(plant.lead, only: :returned).map(it => it.person) == ["Amara Okafor"]
  })
}

table Person | full_name: Str {
  lead       | "Quality lead"
  amara      | "Amara Okafor"
  bruno      | "Bruno Silva"
}

// The tub goes to someone, or else to the shelf. It's passed on if it can be and `is_by_offer`.
data Move { to: Person?, is_by_offer: Bool }
type Moves = List<Move> where 1 <= it.size <= 4

test "whatever overtakes a return, a tub is only said to be returned if nobody has it" (
  moves: Moves,
) {
  set_time_limit(5m)
  is_check_in = each(false, true)
  play(() => {
    plant = lent_plant()
    clients = [copy plant.lead, copy plant.amara, copy plant.bruno]
    tab = if is_check_in { plant.lead.open_tab("/tubs/1") } else { plant.amara.open_tab("/loans") }
    if is_check_in { tab.click("Check in Lunch rush") }
    press_late(tab, if is_check_in { "Check it in" } else { "Return Lunch rush" })

    var holder: Person? = :amara
    for Move { to, is_by_offer } in moves {
      if is_by_offer and holder is some(from) and to is some(next) and next != from {
        clients[Int(from)].send(offering(plant, next.name))
        clients[Int(next)].send(taking_over(plant))
      } else {
        _ = plant.lead.send(return_call(plant.lead, 1))
        if to is some(next) { clients[Int(next)].send(Server.loans.borrow(1)) }
      }

      holder = to
    }

    (loan, returns) = (tub(plant.lead, 1).loan, events(plant.lead, only: :returned))
    expect becomes_true(10s, () => tab.count(css(".toast")) == 1)
    expect tab.is_visible(match holder {
      some(person) => "That loan has ended. Lunch rush is now with {person.full_name}."
      none => "Lunch rush is returned."
    })

    wait(5s)
    expect tub(plant.lead, 1).loan == loan and events(plant.lead, only: :returned) == returns
  })
}
