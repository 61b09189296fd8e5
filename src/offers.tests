// Each scene starts with Amara borrowing tub 1, Lunch rush, at 09:00 on 1 March 2027.
import calls { Edit }
import server/scenarios { TestClient, anonymous, kill, start }
import ./account
import ./history { Entry }
import ./loans
import ./main { play }
import ./people
import ./helpers/accounts { id_of, invited, signed_in }
import ./helpers/clock { jump_to, march, wait_until }
import ./helpers/events { events }
import ./helpers/lending {
  gone, lent_plant, loan_id, offered_to, offering, return_call, taking_over, withdrawing,
}
import ./helpers/plant { Plant, tub }
import ./helpers/rulebook { make_the_plan, send_to }

with scenarios

// This begins with the entry's hour and minute.
fn summary(entry: Entry) -> Text {
  from = entry.old_holder.map(name => " from {name}") else ""
  "{"{entry.at}"[11..16]} {entry.person}: {entry.action.label}{from}"
}

fn choices(client: TestClient) -> List<Text> {
  client.send(Server.offers.colleagues()).map(colleague => colleague.name)
}

test "the list has everyone else, in alphabetical order whatever their case, accents or spaces" {
  play(() => {
    Plant { amara, bruno, .. } = lent_plant()
    expect choices(amara) == ["Bruno Silva", "Chen Wei", "Quality lead"]
    _ = invited("dev")
    _ = bruno.send(Server.account.rename(Edit.of("Bruno Silva", " Zoe")))
    _ = signed_in("chen").send(Server.account.rename(Edit.of("Chen Wei", "Émile")))
    expect choices(amara) == ["dev", "Émile", "Quality lead", " Zoe"]
    expect choices(anonymous()) fails e and e.kind is :signed_out
  })
}

test "someone who is disabled, or hasn't accepted their invitation, can't be offered a tub" {
  play(() => {
    plant = lent_plant()
    _ = plant.lead.send(Server.people.set_disabled(id_of(plant.lead, "chen"), true))
    plant.lead.send(Server.people.invite("Dana", "dana@example.com", :trainer))
    expect choices(plant.amara) == ["Bruno Silva", "Quality lead"]
    to_nobody = Server.offers.make(1, loan_id(plant), "nobody")
    for call in [offering(plant, "chen"), offering(plant, "dana"), to_nobody] {
      expect plant.amara.send(call) fails e
        and e.message == "That colleague can't sign in. Choose someone else."
    }

    expect offered_to(plant) is none
  })
}

test "the holder makes, replaces and withdraws an offer, which changes nothing else" {
  play(() => {
    plant = lent_plant()
    (before, chen) = (tub(plant.amara, 1), signed_in("chen"))
    plant.amara.send(offering(plant, "bruno"))
    expect offered_to(plant) == "Bruno Silva"
    expect chen.send(Server.loans.borrow(1)) fails e
      and e.message == "Amara Okafor has already borrowed Lunch rush."
    plant.amara.send(offering(plant, "chen"))
    expect offered_to(plant) == "Chen Wei"
    expect plant.bruno.send(taking_over(plant)) fails e and e.message == gone
    for _ in 0..2 { plant.amara.send(withdrawing(plant)) }
    expect chen.send(taking_over(plant)) fails e and e.message == gone
    expect tub(plant.amara, 1) == before
      and events(plant.lead).map(summary) == ["09:00 Amara Okafor: Borrowed"]
  })
}

test "only its holder offers a tub, not to themselves, and only their colleague can take it over" {
  play(() => {
    plant = lent_plant()
    expect plant.amara.send(offering(plant, "amara")) fails e
      and e.message == "You already have Lunch rush."
    expect offered_to(plant) is none
    plant.amara.send(offering(plant, "bruno"))
    before = tub(plant.amara, 1)
    for other in [signed_in("chen"), copy plant.lead, copy plant.bruno] {
      for call in [offering(plant, "chen"), offering(plant, "lead"), withdrawing(plant)] {
        expect other.send(call) fails e and e.message == "Only its holder can pass a tub on."
      }
    }

    for other in [signed_in("chen"), copy plant.lead, copy plant.amara] {
      expect other.send(taking_over(plant)) fails e and e.message == gone
    }

    expect tub(plant.amara, 1) == before
      and events(plant.lead).map(summary) == ["09:00 Amara Okafor: Borrowed"]
  })
}

test "an offer goes with its loan, and a screen that's behind can't reach the next" {
  play(() => {
    plant = lent_plant()
    (old_offer, old_withdrawal) = (offering(plant, "bruno"), withdrawing(plant))
    old_take_over = taking_over(plant)
    plant.amara.send(old_offer)
    returner = if each(true, false) { copy plant.amara } else { copy plant.lead }
    _ = returner.send(return_call(returner, 1))
    expect plant.bruno.send(old_take_over) fails e and e.message == gone
    plant.amara.send(Server.loans.borrow(1))
    for call in [copy old_take_over, taking_over(plant)] {
      expect plant.bruno.send(call) fails e and e.message == gone
    }

    expect plant.amara.send(old_offer) fails e and e.message == "That loan has already ended."
    expect offered_to(plant) is none

    plant.amara.send(offering(plant, "chen"))
    expect plant.amara.send(old_withdrawal) fails e and e.kind is :invalid
    expect offered_to(plant) == "Chen Wei"
  })
}

test "an offer outlasts a restart, and a tub can be passed back" {
  play(() => {
    plant = lent_plant()
    plant.amara.send(offering(plant, "bruno"))
    kill()
    start([])
    plant.bruno.send(taking_over(plant))
    expect tub(plant.bruno, 1).loan?.is_mine == true and offered_to(plant) is none
    plant.bruno.send(offering(plant, "amara"))
    call = taking_over(plant)
    jump_to(march(1, "22:00"))
    plant.amara.send(call)
    loan = tub(plant.amara, 1).loan else panic("it's out")
    expect loan.is_mine and march(1, "22:00") <= loan.since < march(1, "22:01")
    expect events(plant.lead).map(summary) == [
      "09:00 Amara Okafor: Borrowed",
      "09:00 Bruno Silva: Taken over from Amara Okafor",
      "22:00 Amara Okafor: Taken over from Bruno Silva",
    ]
  })
}

test "a late return or check-in of the old loan doesn't end the colleague's" {
  play(() => {
    plant = lent_plant()
    late_return = return_call(plant.amara, 1)
    plant.amara.send(offering(plant, "bruno"))
    plant.bruno.send(taking_over(plant))
    for returner in [copy plant.amara, copy plant.lead] {
      expect returner.send(late_return) == "Bruno Silva"
    }

    expect plant.amara.send(return_call(plant.amara, 1)) fails e and e.kind is :forbidden
    expect tub(plant.bruno, 1).loan?.is_mine == true
  })
}

const held_back = "Lunch rush is held back until the quality lead has fixed its card."

test "a flagged tub can be offered, but isn't taken over unless its card is current again" {
  play(() => {
    plant = lent_plant()
    send_to(plant.lead, "black_tray", :residue)
    plant.amara.send(offering(plant, "bruno"))
    expect plant.bruno.send(taking_over(plant)) fails e and e.message == held_back
    send_to(plant.lead, "black_tray", :plastics)
    plant.bruno.send(taking_over(plant))
  })
}

test "from a plan's time on, a tub isn't taken over by the old rule" {
  play(() => {
    plant = lent_plant()
    make_the_plan(plant.lead)
    plant.amara.send(offering(plant, "bruno"))
    wait_until(march(8, "05:59"))
    plant.bruno.send(taking_over(plant))
    plant.bruno.send(offering(plant, "amara"))
    call = taking_over(plant)
    jump_to(march(8))
    expect plant.amara.send(call) fails e and e.message == held_back
  })
}

test "an offer stays when either person is disabled, and the history has their present names" {
  play(() => {
    plant = lent_plant()
    plant.amara.send(offering(plant, "bruno"))
    _ = plant.lead.send(Server.people.set_disabled(id_of(plant.lead, "amara"), true))
    plant.bruno.send(taking_over(plant))
    plant.bruno.send(offering(plant, "chen"))
    (chen, chen_id) = (signed_in("chen"), id_of(plant.lead, "chen"))
    _ = plant.lead.send(Server.people.set_disabled(chen_id, true))
    expect chen.send(taking_over(plant)) fails e and e.kind is :signed_out
    _ = plant.lead.send(Server.people.set_disabled(chen_id, false))
    signed_in("chen").send(taking_over(plant))
    _ = plant.bruno.send(Server.account.rename(Edit.of("Bruno Silva", "Bruno Costa")))
    expect events(plant.lead)[1..].map(summary) == [
      "09:00 Bruno Costa: Taken over from Amara Okafor",
      "09:00 Chen Wei: Taken over from Bruno Costa",
    ]
  })
}

test "a tub is taken over once and for good, even if the server crashes or its disk fails" {
  set_time_limit(5m)
  play(() => {
    plant = lent_plant()
    plant.amara.send(offering(plant, "bruno"))
    (same_call, call) = (plant.bruno.with_header("idempotency-key", "take"), taking_over(plant))
    _ = simulate(() => same_call.post_call(call))
    same_call.send(call)
    kill()
    start([])
    expect tub(plant.bruno, 1).loan?.is_mine == true
    expect events(plant.lead).map(it => it.action) == [:borrowed, :taken_over]
  })
}
