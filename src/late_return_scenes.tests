// What someone is told if a loan ends before their Return or Check in arrives. In each scene, Amara
// has borrowed tub 1, Lunch rush.
import test_tabs { BrowserTab, css }
import server/scenarios { becomes_true, wait }
import ./history { Entry }
import ./loans
import ./main { play }
import ./tubs { Loan }
import ./helpers/browser { press_late }
import ./helpers/events { events }
import ./helpers/lending { lent_plant, offering, return_call, taking_over }
import ./helpers/plant { Plant, tub }

with scenarios, test_tabs

table Person | full_name: Str {
  lead       | "Quality lead"
  amara      | "Amara Okafor"
  bruno      | "Bruno Silva"
}

// Returns the lead's tab, which is asking whether the tub is back.
fn begin_check_in(plant: Plant) -> BrowserTab {
  office = plant.lead.open_tab("/tubs/1")
  office.click("Check in Lunch rush")
  office
}

// Amara presses Return, or the lead checks the tub in, and `meanwhile` happens before that arrives.
// Returns their tab, once it has an answer.
fn return_late(plant: Plant, is_check_in: Bool = false, meanwhile: fn()) -> BrowserTab {
  tab = if is_check_in { begin_check_in(plant) } else { plant.amara.open_tab("/loans") }
  press_late(tab, if is_check_in { "Check it in" } else { "Return Lunch rush" })
  meanwhile()
  expect becomes_true(10s, () => tab.count(css(".toast")) == 1)
  tab
}

// Expects the tab to say who has the tub, or else that it's returned, and that to stay true.
fn expect_holder(plant: Plant, tab: BrowserTab, holder: Person?) {
  for person in Person.all {
    expect tab.is_visible("That loan has ended. Lunch rush is now with {person.full_name}.")
      == (holder == person)
  }

  expect tab.is_visible("Lunch rush is returned.") == (holder is none)
  wait(5s)
  expect tub(plant.lead, 1).loan?.holder == holder?.full_name
}

fn pass_to_bruno(plant: Plant) {
  plant.amara.send(offering(plant, "bruno"))
  plant.bruno.send(taking_over(plant))
}

test "a slow check-in says who has borrowed the tub since it was returned, if anyone has" {
  is_borrowed = each(true, false)
  play(() => {
    plant = lent_plant()
    floor = plant.amara.open_tab("/loans")
    office = return_late(plant, is_check_in: true, () => {
      floor.click("Return Lunch rush")
      expect floor.is_visible("Lunch rush is returned.")
      wait(1s)
      if is_borrowed { plant.bruno.send(Server.loans.borrow(1)) }
    })

    expect_holder(plant, office, if is_borrowed { :bruno } else { none })
    expect events(plant.lead, only: :returned).map(it => it.person) == ["Amara Okafor"]
  })
}

test "a holder whose return comes just after the take-over is told who has the tub" {
  is_taken = each(true, false)
  play(() => {
    plant = lent_plant()
    plant.amara.send(offering(plant, "bruno"))
    tab = return_late(plant, () => {
      if is_taken { plant.bruno.send(taking_over(plant)) }
    })

    expect_holder(plant, tab, if is_taken { :bruno } else { none })
  })
}

test "a lead whose question was open during a take-over is told who has the tub" {
  play(() => {
    plant = lent_plant()
    office = begin_check_in(plant)
    pass_to_bruno(plant)
    wait(2s)
    office.click("Check it in")
    expect_holder(plant, office, :bruno)
    expect events(plant.lead, only: :returned).is_empty()
  })
}

test "a holder whose slow return is overtaken by an offer from her other device is told who has the tub" {
  play(() => {
    plant = lent_plant()
    expect_holder(plant, return_late(plant, () => pass_to_bruno(plant)), :bruno)
    expect events(plant.lead, only: :returned).is_empty()
  })
}

test "a holder who has borrowed the tub again is told so by her slow return, and keeps it" {
  play(() => {
    plant = lent_plant()
    tab = return_late(plant, () => {
      _ = plant.amara.send(return_call(plant.amara, 1))
      plant.amara.send(Server.loans.borrow(1))
    })

    expect_holder(plant, tab, :amara)
    expect events(plant.lead).map(it => it.action) == [:borrowed, :returned, :borrowed]
  })
}

// The tub goes to someone, or else to the shelf. It's passed on if it can be and `is_by_offer`.
data Move { to: Person?, is_by_offer: Bool }
type Moves = List<Move> where 1 <= it.size <= 4

fn make_moves(plant: Plant, moves: [Move]) {
  clients = [copy plant.lead, copy plant.amara, copy plant.bruno]
  var holder: Person? = :amara
  for Move { to, is_by_offer } in moves {
    if is_by_offer and holder is some(from) and to is some(next) and next != from {
      clients[Int(from)].send(offering(plant, next.name))
      clients[Int(next)].send(taking_over(plant))
    } else {
      _ = plant.lead.send(return_call(plant.lead, 1))
      if to is some(next) { clients[Int(next)].send(Server.loans.borrow(1)) }
    }

    holder = to
  }
}

test "whatever overtakes a return, a tub is only said to be returned if nobody has it" (
  moves: Moves,
) {
  set_time_limit(5m)
  is_check_in = each(false, true)
  play(() => {
    plant = lent_plant()
    var loan: Loan? = none, entries = List<Entry>()
    tab = return_late(plant, is_check_in: is_check_in, () => {
      make_moves(plant, moves)
      (loan, entries) = (tub(plant.lead, 1).loan, events(plant.lead))
    })

    expect_holder(plant, tab, moves.last()?.to)
    expect tub(plant.lead, 1).loan == loan and events(plant.lead) == entries
  })
}
