// What becomes of a lead's invitations when they stop being one.
import tasks
import test_tabs { css }
import server/scenarios { TestClient, kill, start, wait }
import ./account
import ./main { play }
import ./people
import ./roles { Role }
import ./helpers/accounts { accepts, id_of, invite, signed_in }
import ./helpers/clock { march, wait_until }
import ./helpers/events { events }
import ./helpers/plant { Plant, sample_plant }
import ./helpers/rulebook { planning }

with scenarios, test_tabs

fn invitees(lead: TestClient) -> List<Text> {
  lead.send(Server.people.list()).filter(it => it.is_invited).map(it => it.name).sorted()
}

fn plant_with_two_leads() -> Plant {
  plant = sample_plant()
  _ = plant.lead.send(Server.people.set_role(id_of(plant.lead, "bruno"), :lead))
  plant
}

test "disabling a lead withdraws the invitations of theirs that haven't been accepted" {
  play(() => {
    Plant { lead, bruno, .. } = plant_with_two_leads()
    links = [invite(bruno, "Eli Ross"), invite(bruno, "Dee Park", :lead)]
    expect accepts(invite(bruno, "Fay Cole"))
    gus_link = invite(lead, "Gus Hall")
    office = lead.open_tab("/people")
    office.click("Manage Bruno Silva")
    office.click("Disable")
    expect not links.any(link => accepts(link))
    expect office.is_visible("The invitations of Dee Park and Eli Ross were withdrawn.")
    expect office.texts(css("tbody td")).chunks(4).map(row => row[0])
      == ["Amara Okafor", "Bruno Silva", "Chen Wei", "Fay Cole", "Gus Hall", "Quality lead"]

    kill()
    start([])
    expect not links.any(link => accepts(link))
    _ = lead.send(Server.people.set_disabled(id_of(lead, "bruno"), false))
    expect not links.any(link => accepts(link)) and invitees(lead) == ["Gus Hall"]
    expect signed_in("fay").send(Server.account.my_name()) == "Fay Cole"
    expect accepts(gus_link) and accepts(invite(lead, "Eli Ross"))
  })
}

test "a lead who is made a trainer loses the invitations that they last sent, but not their plan" {
  play(() => {
    Plant { lead, bruno, .. } = plant_with_two_leads()
    (dee_link, _) = (invite(bruno, "Dee Park"), invite(bruno, "Eli Ross"))
    bruno.send(planning(bruno, "black_tray", :residue, march(1, "10:00")))
    eli_link = invite(lead, "Eli Ross")
    office = lead.open_tab("/people")
    office.click("Manage Chen Wei")
    office.click("Disable")
    expect office.count(css(".toast")) == 0
    office.click("Manage Bruno Silva")
    office.click("Make trainer")
    expect not accepts(dee_link) and accepts(eli_link)
    expect office.is_visible("The invitation of Dee Park was withdrawn.")

    office.close()
    wait_until(march(1, "10:01"))
    expect events(lead, only: :rule_changed).map(it => (it.person, it.at, it.detail))
      == [("Bruno Silva", march(1, "10:00"), "Rigid plastics → Residue, as planned.")]
  })
}

test "an invitation stays its sender's when its role changes, and the report of it stays in view" {
  play(() => {
    Plant { lead, bruno, .. } = plant_with_two_leads()
    for name in ["Dee Park", "Eli Ross"] { _ = invite(bruno, name) }
    office = lead.open_tab("/people")
    office.click("Manage Dee Park")
    office.click("Make quality lead")
    office.click("Manage Eli Ross")
    office.click("Withdraw invitation")
    office.click("Manage Bruno Silva")
    office.click("Make trainer")
    for pause in [0s, 2m] {
      wait(pause)
      expect office.is_visible("The invitation of Dee Park was withdrawn.")
    }

    expect office.texts(css("tbody td")).chunks(4).map(row => row[0])
      == ["Amara Okafor", "Bruno Silva", "Chen Wei", "Quality lead"]
  })
}

test "no invitation is left over if it's sent or accepted just as its sender is stopped" {
  set_time_limit(5m)
  is_disabled = each(true, false)
  play(() => {
    Plant { lead, bruno, .. } = plant_with_two_leads()
    (dee_link, id) = (invite(bruno, "Dee Park", :lead), id_of(lead, "bruno"))
    stopping = if is_disabled {
      Server.people.set_disabled(id, true)
    } else {
      Server.people.set_role(id, :trainer)
    }

    simulate(only: [], () => {
      is_done = tasks.map_index(3, i => match i {
        0 => accepts(dee_link)
        1 => lead.send(stopping).has("Dee Park")
        else => bruno.post_call(Server.people.invite("Eli Ross", "eli@example.com", :lead)).status()
          == 200
      })

      // Dee has joined, or else the lead is told that she can't.
      expect is_done[0] != is_done[1] and invitees(lead).is_empty()
      expect lead.send(Server.people.list()).any(it => it.name == "Dee Park") == is_done[0]
    })
  })
}

// Any of these can be invited, become a lead, and invite the others.
type Person = ann | bo | cy | di

type Deed =
  | invite(Person, Role)
  | join(Person)
  | withdraw(Person)
  | set_role(Person, Role)
  | set_disabled(Person, Bool)
  | restart

// The first lead does it unless `by` is a lead who can sign in.
data Step { by: Person, deed: Deed }
type Steps = List<Step> where 8 <= it.size <= 20

// `link` is the one that should work, and `sender` is none for the first lead.
data Account {
  role: Role,
  is_invited: Bool = true,
  is_disabled: Bool = false,
  link: Text? = none,
  sender: Person? = none,
}

fn Account.can_lead(self) -> Bool { @role is :lead and not @is_invited and not @is_disabled }

// A plain model of who has an account, beside the real server. `links` has every one ever mailed.
type Office { lead: TestClient, accounts: Map<Person, Account> = Map(), links: List<Text> = [] }

fn Office.take_step(edit self, step: Step) {
  actor: Person? = if @accounts.get(step.by)?.can_lead() == true { step.by } else { none }
  client = if actor is some(person) { signed_in(person.name) } else { copy @lead }
  var reported = List<Text>()
  match step.deed {
    :invite(person, role) => {
      if @accounts.get(person) is some(it) and (it.is_disabled or not it.is_invited) { return }
      link = invite(client, person.name, role)
      @links.push(link)
      @accounts[person] = Account { role, link, sender: actor }
    }
    :join(person) => {
      expect accepts(@accounts.get(person)?.link else return)
      @accounts[person] = Account { role: @accounts[person].role, is_invited: false }
    }
    :withdraw(person) => {
      if @accounts.get(person)?.is_invited != true { return }
      client.send(Server.people.withdraw(id_of(client, person.name)))
      _ = @accounts.swap_remove(person)
    }
    :set_role(person, role) => {
      if actor == person or not @accounts.has(person) { return }
      reported = client.send(Server.people.set_role(id_of(client, person.name), role))
      @accounts[person].role = role
    }
    :set_disabled(person, is_disabled) => {
      if actor == person or not @accounts.has(person) { return }
      reported = client.send(Server.people.set_disabled(id_of(client, person.name), is_disabled))
      @accounts[person].is_disabled = is_disabled
      if is_disabled { @accounts[person].link = none }
    }
    :restart => {
      kill()
      start([])
    }
  }

  leads = @accounts.keys().filter(person => @accounts[person].can_lead())
  lapsed =
    Person.all.filter(it => @accounts.get(it)?.sender is some(sender) and not leads.has(sender))
  @accounts.retain((person, _) => not lapsed.has(person))
  expect reported == lapsed.map(it => Text(it.name))
  expect invitees(@lead)
    == Person.all.filter(it => @accounts.get(it)?.is_invited == true).map(it => Text(it.name))
}

test "an invitation lasts just as long as whoever last sent it is a lead who can sign in" (
  steps: Steps,
) {
  set_time_limit(5m)
  last_deed = each(Deed.set_disabled(:ann, true), :set_role(:ann, :trainer))
  play(() => {
    var office = Office { lead: signed_in("lead") }

    // Chance would seldom get as far as two more leads, each with an invitation out.
    for (lead, guest) in [(Person.ann, Person.cy), (Person.bo, Person.di)] {
      for deed in [Deed.invite(lead, :lead), :join(lead), :invite(guest, :lead)] {
        office.take_step(Step { by: lead, deed })
      }
    }

    for step in steps { office.take_step(step) }
    office.take_step(Step { by: :bo, deed: last_deed })
    for link in office.links {
      if not office.accounts.any((_, it) => it.link == link) { expect not accepts(link) }
    }

    for person in Person.all { office.take_step(Step { by: person, deed: :join(person) }) }
  })
}
