// Each scene starts with Amara borrowing tub 1, Lunch rush, at 09:00 on 1 March 2027.
import calls { Edit, ExportCall }
import server/scenarios { TestClient, anonymous }
import ./account { signed_in }
import ./history
import ./loans { return_call }
import ./main { play }
import ./people { id_of, invited }
import ./samples { Plant, sample_plant }
import ./tubs { tub }

with scenarios

pub fn lent_plant() -> Plant {
  plant = sample_plant()
  plant.amara.send(Server.loans.borrow(1))
  plant
}

fn loan_id(plant: Plant) -> Text { tub(plant.lead, 1).loan?.id else "" }

// These make the calls for tub 1's present loan. `name` begins the colleague's email address.
pub fn offering(plant: Plant, name: Str) -> ExportCall<()> {
  Server.offers.make(1, loan_id(plant), id_of(plant.lead, name))
}

pub fn withdrawing(plant: Plant) -> ExportCall<()> { Server.offers.withdraw(1, loan_id(plant)) }

pub fn offered_to(plant: Plant) -> Text? { tub(plant.lead, 1).loan?.offer?.colleague }

fn choices(client: TestClient) -> List<Text> {
  client.send(Server.offers.colleagues()).map(colleague => colleague.name)
}

test "the list has everyone else, in alphabetical order whatever their case, accents or spaces" {
  play(() => {
    Plant { amara, bruno, .. } = lent_plant()
    expect choices(amara) == ["Bruno Silva", "Chen Wei", "Quality lead"]
    _ = invited("dev")
    _ = bruno.send(Server.account.rename(Edit.of("Bruno Silva", " Zoe")))
    _ = signed_in("chen").send(Server.account.rename(Edit.of("Chen Wei", "Émile")))
    expect choices(amara) == ["dev", "Émile", "Quality lead", " Zoe"]
    expect choices(anonymous()) fails e and e.kind is :signed_out
  })
}

test "someone who is disabled, or hasn't accepted their invitation, can't be offered a tub" {
  play(() => {
    plant = lent_plant()
    plant.lead.send(Server.people.set_disabled(id_of(plant.lead, "chen"), true))
    plant.lead.send(Server.people.invite("Dana", "dana@example.com", :trainer))
    expect choices(plant.amara) == ["Bruno Silva", "Quality lead"]
    to_nobody = Server.offers.make(1, loan_id(plant), "nobody")
    for call in [offering(plant, "chen"), offering(plant, "dana"), to_nobody] {
      expect plant.amara.send(call) fails e
        and e.message == "That colleague can't sign in. Choose someone else."
    }

    expect offered_to(plant) is none
  })
}

test "the holder makes, replaces and withdraws an offer, which changes nothing else" {
  play(() => {
    plant = lent_plant()
    (before, events) = (tub(plant.amara, 1), plant.amara.send(Server.history.recent()))
    plant.amara.send(offering(plant, "bruno"))
    expect offered_to(plant) == "Bruno Silva"
    expect signed_in("chen").send(Server.loans.borrow(1)) fails e
      and e.message == "Amara Okafor has already borrowed Lunch rush."
    plant.amara.send(offering(plant, "chen"))
    expect offered_to(plant) == "Chen Wei"
    for _ in 0..2 { plant.amara.send(withdrawing(plant)) }
    expect tub(plant.amara, 1) == before and plant.amara.send(Server.history.recent()) == events
  })
}

test "only its holder offers a tub, and not to themselves" {
  play(() => {
    plant = lent_plant()
    expect plant.amara.send(offering(plant, "amara")) fails e
      and e.message == "You already have Lunch rush."
    expect offered_to(plant) is none
    plant.amara.send(offering(plant, "bruno"))
    before = tub(plant.amara, 1)
    for other in [signed_in("chen"), copy plant.lead, copy plant.bruno] {
      for call in [offering(plant, "chen"), offering(plant, "lead"), withdrawing(plant)] {
        expect other.send(call) fails e and e.message == "Only its holder can pass a tub on."
      }
    }

    expect tub(plant.amara, 1) == before
  })
}

test "an offer goes with its loan, and a screen that's behind can't reach the next" {
  play(() => {
    plant = lent_plant()
    (old_offer, old_withdrawal) = (offering(plant, "bruno"), withdrawing(plant))
    plant.amara.send(old_offer)
    returner = if each(true, false) { copy plant.amara } else { copy plant.lead }
    returner.send(return_call(returner, 1))
    plant.amara.send(Server.loans.borrow(1))
    expect plant.amara.send(old_offer) fails e and e.message == "That loan has already ended."
    expect offered_to(plant) is none

    plant.amara.send(offering(plant, "chen"))
    expect plant.amara.send(old_withdrawal) fails e and e.kind is :invalid
    expect offered_to(plant) == "Chen Wei"
  })
}
