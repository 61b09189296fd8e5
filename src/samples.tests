import server/scenarios
import ./main { play }
import ./people
import ./tubs
import ./helpers/accounts { invited, signed_in }
import ./helpers/plant { sample_plant }

with scenarios

test "the sample trainers can sign in, and every sample card is current" {
  play(() => {
    all_tubs = sample_plant().amara.send(Server.tubs.list())
    expect all_tubs.size == 8 and all_tubs.all(tub => tub.card.corrections.is_empty())
  })
}

test "the samples aren't loaded twice" {
  play(() => {
    expect sample_plant().lead.send(Server.samples.load("a-password")) fails e
      and e.message == "The samples can only be loaded into an empty library."
  })
}

test "a trainer can't load the samples, and nor can the lead with a weak password" {
  play(() => {
    (lead, ann) = (signed_in("lead"), invited("ann"))
    expect ann.send(Server.samples.load("a-password")) fails e and e.kind is :forbidden
    expect lead.send(Server.samples.load("abc")) fails e and e.field == "password"
    expect lead.send(Server.tubs.list()).is_empty()
  })
}

test "the samples aren't loaded if a real trainer has one of their names" {
  play(() => {
    lead = signed_in("lead")
    lead.send(Server.people.invite("Chen Wei", "wei@example.com", :trainer))
    expect lead.send(Server.samples.load("a-password")) fails e and e.kind is :invalid
  })
}
