// The scenes start at 09:00 on 1 March 2027. "The plan" sends Black tray from Rigid plastics to
// Residue at 06:00 on 8 March.
import calls
import tasks
import server/scenarios { TestClient, kill, set_disk_fault, start, wait }
import ./loans
import ./main { play }
import ./people
import ./tubs
import ./helpers/accounts { id_of, invited, signed_in }
import ./helpers/clock { jump_to, march, wait_until }
import ./helpers/events { events }
import ./helpers/plant { Plant, confirm, held_back, sample_plant, tub }
import ./helpers/rulebook { cancellation, listed, make_the_plan, planning, rule_change, send_to }

with scenarios

fn tray_plan(client: TestClient) -> (Chute, Moment)? {
  listed(client, "black_tray").plan.map(plan => (plan.chute, plan.at))
}

test "a plan isn't made by a trainer, for today's chute, or for a time that has passed" {
  play(() => {
    Plant { lead, amara, .. } = sample_plant()
    expect make_the_plan(amara) fails e
      and e.message == "Only the quality lead can plan a rule change."
    expect lead.send(planning(lead, "black_tray", :plastics, march(8))) fails e
      and e.message == "Black tray already goes to Rigid plastics."
    expect lead.send(planning(lead, "black_tray", :residue, march(1, "08:59"))) fails e
      and e.message == "Choose a time in the future."
    expect lead.send(cancellation(lead)) fails e and e.message == "Black tray has no plan."
    expect tray_plan(lead) is none and events(lead).is_empty()
  })
}

test "a plan flags nothing, and any lead can cancel it, but not a trainer" {
  play(() => {
    (plant, cover) = (sample_plant(), invited("dee", :lead))
    make_the_plan(plant.lead)
    expect plant.amara.send(cancellation(plant.amara)) fails e
      and e.message == "Only the quality lead can cancel a plan."
    expect tray_plan(plant.amara) == (:residue, march(8)) and held_back(plant.amara).is_empty()
    cover.send(cancellation(cover))
    expect tray_plan(cover) is none
      and events(cover).map(it => it.action) == [:plan_made, :plan_cancelled]
  })
}

test "a screen that shows an earlier plan can't cancel, replace or end the new one" {
  play(() => {
    lead = sample_plant().lead
    make_the_plan(lead)
    late = each(0..3)
    calls = [
      cancellation(lead),
      planning(lead, "black_tray", :glass, march(9)),
      rule_change(lead, "black_tray", :film),
    ]

    // Even one that reads the same is another plan.
    (chute, at) = each((Chute.film, march(10)), (Chute.residue, march(8)))
    lead.send(planning(lead, "black_tray", chute, at, "New buyer"))
    expect lead.send(calls[late]) fails e and e.code == "changed_elsewhere"
    expect tray_plan(lead) == (chute, at)
      and events(lead).map(it => it.action) == [:plan_made, :plan_replaced]
  })
}

test "changing the rule now keeps the plan, unless it's to the plan's own chute" {
  play(() => {
    lead = sample_plant().lead
    make_the_plan(lead)
    send_to(lead, "black_tray", :film)
    expect tray_plan(lead) == (:residue, march(8))
    send_to(lead, "black_tray", :residue)
    expect tray_plan(lead) is none
    expect events(lead).map(it => it.action)
      == [:plan_made, :rule_changed, :rule_changed, :plan_ended]
  })
}

test "a plan takes effect once after an outage, though its planner is demoted or disabled" {
  play(() => {
    Plant { lead, amara, .. } = sample_plant()
    chen = id_of(lead, "chen")
    _ = lead.send(Server.people.set_role(chen, :lead))
    make_the_plan(signed_in("chen"))
    _ = lead.send(Server.people.set_role(chen, :trainer))
    _ = lead.send(Server.people.set_disabled(chen, each(false, true)))
    wait_until(march(7))
    kill()
    wait_until(march(9))
    start([])
    expect amara.send(Server.loans.borrow(8)) fails e and e.message.contains("held back")
    expect held_back(amara) == [1, 2, 8] and tray_plan(amara) is none
    start([])
    wait(1m)
    expect events(amara, only: :rule_changed).map(it => (it.person, it.at, it.detail))
      == [("Chen Wei", march(8), "Rigid plastics → Residue, as planned. New buyer")]
  })
}

test "plans that came due in an outage are recorded in order, before the first request" {
  play(() => {
    Plant { lead, amara, .. } = sample_plant()
    make_the_plan(lead)
    lead.send(planning(lead, "foil_pouch", :film, march(7)))
    kill()
    wait_until(march(9))
    start([])
    amara.send(Server.loans.borrow(5))
    expect events(amara)[2..].map(it => it.subject)
      == ["Foil pouch", "Black tray", "Bottle bank (tub 5)"]
  })
}

test "a plan can be cancelled a minute before its time" {
  play(() => {
    lead = sample_plant().lead
    make_the_plan(lead)
    wait_until(march(8, "05:59"))
    lead.send(cancellation(lead))
    wait_until(march(8, "06:01"))
    expect held_back(lead).is_empty() and events(lead, only: :rule_changed).is_empty()
  })
}

test "at its very time, a plan can't be undone, and the old rule lends and confirms nothing" {
  play(() => {
    lead = sample_plant().lead
    make_the_plan(lead)
    send_to(lead, "punnet", :film)
    late = [
      cancellation(lead),
      planning(lead, "black_tray", :film, march(10)),
      rule_change(lead, "black_tray", :film),
      rule_change(lead, "black_tray", :residue),
      Server.loans.borrow(1),
      Server.tubs.confirm_card(2, Seen.of(tub(lead, 2).card)),
    ]

    is_saved_first = each(false, true)
    if is_saved_first { wait_until(march(8, "06:01")) } else { jump_to(march(8)) }
    expect events(lead, only: :rule_changed).size == if is_saved_first { 2 } else { 1 }

    // Any mutation has the server look for plans that are due, so each gets a run of its own.
    expect lead.send(late[each(0..6)]) fails e and e.kind is :invalid
    wait(10s)
    expect listed(lead, "black_tray").chute == :residue and held_back(lead) == [1, 2, 8]
    expect events(lead).map(it => it.action) == [:plan_made, :rule_changed, :rule_changed]
  })
}

test "a server that starts on a full disk shows a plan's rule, and saves it once there's room" {
  play(() => {
    Plant { lead, amara, .. } = sample_plant()
    make_the_plan(lead)
    kill()
    wait_until(march(9))
    set_disk_fault(:full)
    start([])
    expect held_back(amara) == [1, 2, 8] and listed(amara, "black_tray").chute == :residue
    set_disk_fault(:ok)
    wait(1m)
    expect events(amara, only: :rule_changed).map(it => it.at) == [march(8)]
  })
}

test "a plan's rule can't be changed until it has been saved, and the lead is told why" {
  play(() => {
    lead = sample_plant().lead
    make_the_plan(lead)
    jump_to(march(8))
    expect send_to(lead, "black_tray", :film) fails e
      and e.message == "The new rule for Black tray hasn't been saved yet. Try again later."
    wait(10s)
    send_to(lead, "black_tray", :film)
    expect events(lead).map(it => it.action) == [:plan_made, :rule_changed, :rule_changed]
  })
}

test "a tub whose card a plan makes right again can be borrowed from its very time" {
  play(() => {
    Plant { lead, amara, .. } = sample_plant()
    send_to(lead, "black_tray", :film)
    lead.send(planning(lead, "black_tray", :plastics, march(8)))
    jump_to(march(8))
    expect amara.send(Server.loans.borrow(1)) succeeds
  })
}

test "a plan that was replaced never takes effect, and its replacement does" {
  play(() => {
    (lead, cover) = (sample_plant().lead, invited("dee", :lead))
    make_the_plan(lead)
    cover.send(planning(cover, "black_tray", :film, march(10)))
    wait_until(march(9))
    expect held_back(lead).is_empty()
    wait_until(march(10) + 1s)
    expect listed(lead, "black_tray").chute == :film
    expect events(lead, only: :rule_changed).map(it => (it.person, it.at, it.detail))
      == [("dee", march(10), "Rigid plastics → Film, as planned.")]
  })
}

test "a card that's confirmed meanwhile lasts until the plan's time, or on if the plan was ended" {
  (chute, is_ended) = each((Chute.film, false), (Chute.residue, true))
  play(() => {
    lead = sample_plant().lead
    make_the_plan(lead)
    send_to(lead, "black_tray", chute)
    confirm(lead, 2)
    expect tub(lead, 2).card.printed[2].chute == chute
    wait_until(march(8, "05:59"))
    expect tub(lead, 2).is_ready
    wait_until(march(8) + 1s)
    expect tub(lead, 2).is_ready == is_ended
    wait_until(march(9))
    expect tub(lead, 2).is_ready == is_ended
    expect events(lead, only: :rule_changed).size == if is_ended { 1 } else { 2 }
  })
}

test "of two leads who set or cancel a plan at once, just one does" {
  play(() => {
    leads = [sample_plant().lead, invited("dee", :lead)]
    make_the_plan(leads[0])
    both = [cancellation(leads[0]), planning(leads[1], "black_tray", :film, march(10))]
    simulate(only: [], () => {
      is_done = tasks.map_index(2, i => leads[i].post_call(both[i]).status() == 200)
      expect is_done[0] != is_done[1] and (tray_plan(leads[0]) is none) == is_done[0]
    })
  })
}

test "a plan takes effect exactly once, even if the server crashes or its disk fails just then" {
  set_time_limit(5m)
  play(() => {
    Plant { lead, amara, .. } = sample_plant()
    make_the_plan(lead)
    jump_to(march(8))

    // If the clock goes back before the server has read it, the plan's time simply hasn't come.
    simulate(except: [:clock_jump], () => {
      _ = amara.post_call(Server.loans.borrow(1))
      wait(3s)
    })

    wait(2m)
    expect held_back(amara) == [1, 2, 8]
      and events(amara).map(it => it.action) == [:plan_made, :rule_changed]
  })
}
