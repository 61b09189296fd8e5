// The scenes start at 09:00 on 1 March 2027. "The plan" sends Black tray from Rigid plastics to
// Residue at 06:00 on 8 March.
import calls { ExportCall }
import time
import server/scenarios { TestClient }
import ./main { play }
import ./materials { listed, rule_change, send_to }
import ./people { invited }
import ./samples { Plant, sample_plant }
import ./tubs

with scenarios

pub fn march(day: Int, clock: Str = "06:00") -> Moment {
  time.parse("2027-03-{day.zero_pad(2)}T{clock}:00Z") else panic("that's no time")
}

// Makes the call that would set a material's plan, as the client sees it now.
pub fn planning(
  client: TestClient,
  id: Str,
  chute: Chute,
  at: Moment,
  reason: Note = "",
) -> ExportCall<()> {
  Server.plans.set(Seen.of(listed(client, id)), chute, at, reason)
}

pub fn make_the_plan(client: TestClient) {
  client.send(planning(client, "black_tray", :residue, march(8), "New buyer"))
}

fn cancellation(client: TestClient) -> ExportCall<()> {
  Server.plans.cancel(Seen.of(listed(client, "black_tray")))
}

fn tray_plan(client: TestClient) -> (Chute, Moment)? {
  listed(client, "black_tray").plan.map(plan => (plan.chute, plan.at))
}

pub fn held_back(client: TestClient) -> List<Int> {
  client.send(Server.tubs.list()).filter(tub => not tub.is_ready).map(tub => tub.number)
}

// Gives the oldest first.
fn actions(client: TestClient) -> List<Text> {
  client.send(Server.history.recent()).reversed().map(entry => entry.action)
}

test "a plan isn't made by a trainer, for today's chute, or for a time that has passed" {
  play(() => {
    Plant { lead, amara, .. } = sample_plant()
    expect make_the_plan(amara) fails e
      and e.message == "Only the quality lead can plan a rule change."
    expect lead.send(planning(lead, "black_tray", :plastics, march(8))) fails e
      and e.message == "Black tray already goes to Rigid plastics."
    expect lead.send(planning(lead, "black_tray", :residue, march(1, "08:59"))) fails e
      and e.message == "Choose a time in the future."
    expect lead.send(cancellation(lead)) fails e and e.message == "Black tray has no plan."
    expect tray_plan(lead) is none and actions(lead).is_empty()
  })
}

test "a plan flags nothing, and any lead can cancel it, but not a trainer" {
  play(() => {
    (plant, cover) = (sample_plant(), invited("dee", :lead))
    make_the_plan(plant.lead)
    expect plant.amara.send(cancellation(plant.amara)) fails e
      and e.message == "Only the quality lead can cancel a plan."
    expect tray_plan(plant.amara) == (:residue, march(8)) and held_back(plant.amara).is_empty()
    cover.send(cancellation(cover))
    expect tray_plan(cover) is none and actions(cover) == ["Plan made", "Plan cancelled"]
  })
}

test "a screen that shows an earlier plan can't cancel, replace or end the new one" {
  play(() => {
    lead = sample_plant().lead
    make_the_plan(lead)
    late = each(0..3)
    calls = [
      cancellation(lead),
      planning(lead, "black_tray", :glass, march(9)),
      rule_change(lead, "black_tray", :film),
    ]

    // Even one that reads the same is another plan.
    (chute, at) = each((Chute.film, march(10)), (Chute.residue, march(8)))
    lead.send(planning(lead, "black_tray", chute, at, "New buyer"))
    expect lead.send(calls[late]) fails e and e.code == "changed_elsewhere"
    expect tray_plan(lead) == (chute, at) and actions(lead) == ["Plan made", "Plan replaced"]
  })
}

test "changing the rule now keeps the plan, unless it's to the plan's own chute" {
  play(() => {
    lead = sample_plant().lead
    make_the_plan(lead)
    send_to(lead, "black_tray", :film)
    expect tray_plan(lead) == (:residue, march(8))
    send_to(lead, "black_tray", :residue)
    expect tray_plan(lead) is none
    expect actions(lead) == ["Plan made", "Rule changed", "Rule changed", "Plan ended early"]
  })
}
