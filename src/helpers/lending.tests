// Returning a tub and passing it on. A helper that takes a Plant is about tub 1, Lunch rush.
import calls { ExportCall }
import server/scenarios { TestClient }
import ../loans
import ../offers
import ./accounts { id_of }
import ./plant { Plant, sample_plant, tub }

// Makes the call that would end the tub's present loan.
pub fn return_call(client: TestClient, number: Int) -> ExportCall<Text?> {
  Server.loans.give_back(number, tub(client, number).loan?.id else "")
}

// Loads the samples, and has Amara borrow the tub.
pub fn lent_plant() -> Plant {
  plant = sample_plant()
  plant.amara.send(Server.loans.borrow(1))
  plant
}

pub fn loan_id(plant: Plant) -> Text { tub(plant.lead, 1).loan?.id else "" }

// These make the calls for tub 1's present loan. `name` begins the colleague's email address.
pub fn offering(plant: Plant, name: Str) -> ExportCall<()> {
  Server.offers.make(1, loan_id(plant), id_of(plant.lead, name))
}

pub fn withdrawing(plant: Plant) -> ExportCall<()> { Server.offers.withdraw(1, loan_id(plant)) }

pub fn taking_over(plant: Plant) -> ExportCall<()> { Server.offers.take_over(1, loan_id(plant)) }

pub const gone = "That offer has gone, so you can't take the tub over."

pub fn offered_to(plant: Plant) -> Text? { tub(plant.lead, 1).loan?.offer?.colleague }
