import calls { Edit, Seen }
import tasks
import server/scenarios { TestClient, anonymous, kill, start }
import ./account
import ./main { play }
import ./people
import ./tubs
import ./helpers/accounts { id_of }
import ./helpers/lending { return_call }
import ./helpers/plant { confirm, sample_plant, tub }

with scenarios

fn holder(client: TestClient, number: Int) -> Text? { tub(client, number).loan?.holder }

test "of three people who ask at once, exactly one gets the tub" {
  play(() => {
    plant = sample_plant()
    askers = [copy plant.amara, copy plant.bruno, copy plant.lead]
    simulate(only: [], () => {
      replies = tasks.map_index(askers.size, i => askers[i].post_call(Server.loans.borrow(1)))
      expect replies.count(reply => reply.status() == 200) == 1
      for i, asker in askers {
        expect tub(asker, 1).loan?.is_mine == (replies[i].status() == 200)
      }
    })
  })
}

test "each refusal to lend says why" {
  play(() => {
    plant = sample_plant()
    plant.amara.send(Server.loans.borrow(1))
    expect plant.amara.send(Server.loans.borrow(1)) fails e
      and e.message == "You already have Lunch rush."
    expect plant.bruno.send(Server.loans.borrow(1)) fails e
      and e.message == "Amara Okafor has already borrowed Lunch rush."
    cardless = plant.lead.send(Server.tubs.add(tub(plant.lead, 2).details))
    expect plant.lead.send(Server.loans.borrow(cardless)) fails e
      and e.message == "Tricky trays is held back until the quality lead has fixed its card."
    expect plant.bruno.send(Server.loans.borrow(99)) fails e and e.kind is :not_found
    expect anonymous().send(Server.loans.borrow(2)) fails e and e.kind is :signed_out
  })
}

test "a second return works, and doesn't end a later loan" {
  play(() => {
    plant = sample_plant()
    plant.amara.send(Server.loans.borrow(1))
    returning = return_call(plant.amara, 1)
    expect plant.amara.send(returning) is none
    next = if each(true, false) { copy plant.bruno } else { copy plant.amara }
    next.send(Server.loans.borrow(1))
    expect plant.amara.send(returning) == next.send(Server.account.my_name())
    expect tub(next, 1).loan?.is_mine == true
  })
}

test "the lead can check in the tub of someone who has left, but another trainer can't" {
  play(() => {
    plant = sample_plant()
    plant.amara.send(Server.loans.borrow(1))
    _ = plant.lead.send(Server.people.set_disabled(id_of(plant.lead, "amara"), true))
    expect plant.bruno.send(return_call(plant.bruno, 1)) fails e and e.kind is :forbidden
    _ = plant.lead.send(return_call(plant.lead, 1))
    expect holder(plant.lead, 1) is none
  })
}

test "a tub that's out can't be edited or retired, or have its card confirmed" {
  play(() => {
    plant = sample_plant()
    plant.amara.send(Server.loans.borrow(1))
    details = tub(plant.lead, 1).details
    refusal = "Lunch rush is out on loan. Check it in first."
    expect confirm(plant.lead, 1) fails e and e.message == refusal
    expect plant.lead.send(Server.tubs.update(1, Edit.of(details, details))) fails e
      and e.message == refusal
    expect plant.lead.send(Server.tubs.retire(1, Seen.of(details))) fails e and e.message == refusal
  })
}

test "a loan is made once and lasts, even if the server crashes or its disk fails" {
  set_time_limit(5m)
  play(() => {
    plant = sample_plant()
    same_call = plant.amara.with_header("idempotency-key", "first-loan")
    _ = simulate(() => same_call.post_call(Server.loans.borrow(1)))
    same_call.send(Server.loans.borrow(1))
    kill()
    start([])
    expect holder(plant.bruno, 1) == "Amara Okafor"
  })
}
