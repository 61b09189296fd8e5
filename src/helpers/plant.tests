// The sample library, and its tubs.
import calls { Seen }
import server/scenarios { TestClient }
import ../samples
import ../tubs { Tub }
import ./accounts { signed_in }

pub data Plant { lead: TestClient, amara: TestClient, bruno: TestClient }

// Loads the samples, and signs in the lead and two of the trainers.
pub fn sample_plant() -> Plant {
  lead = signed_in("lead")
  lead.send(Server.samples.load("a-password"))
  Plant { lead, amara: signed_in("amara"), bruno: signed_in("bruno") }
}

pub fn tub(client: TestClient, number: Int) -> Tub { client.send(Server.tubs.one(number)) }

pub fn confirm(client: TestClient, number: Int) {
  client.send(Server.tubs.confirm_card(number, Seen.of(tub(client, number).card)))
}

// Gives the numbers of the tubs that can't be borrowed, whether they're flagged or out.
pub fn held_back(client: TestClient) -> List<Int> {
  client.send(Server.tubs.list()).filter(tub => not tub.is_ready).map(tub => tub.number)
}
