// What becomes of a lead's invitations when they stop being one.
import test_tabs { css }
import server/scenarios { TestClient, anonymous, checkpoint, kill, start }
import ./account { mailed_code, signed_in }
import ./main { play }
import ./people { id_of }
import ./plans { march, planning, rule_changes, wait_until }
import ./roles { Role }
import ./samples { Plant, sample_plant }
import ./reset

with scenarios, test_tabs

// Returns the code in their link. Their address begins with their first name.
fn invite(lead: TestClient, name: Str, role: Role = :trainer) -> Text {
  (mailbox, since) = (name.cut(' ').0.lower_ascii(), checkpoint())
  lead.send(Server.people.invite(name, "{mailbox}@example.com", role))
  mailed_code(mailbox, since)
}

// Follows the link, and returns whether it worked.
fn accepts(code: Str) -> Bool {
  anonymous().send(Server.reset.set_password(code, "a-password")) catch e {
    expect e.code == "bad-link"
    return false
  }

  true
}

fn invitees(lead: TestClient) -> List<Text> {
  lead.send(Server.people.list()).filter(it => it.is_invited).map(it => it.name).sorted()
}

fn plant_with_two_leads() -> Plant {
  plant = sample_plant()
  plant.lead.send(Server.people.set_role(id_of(plant.lead, "bruno"), :lead))
  plant
}

test "disabling a lead withdraws the invitations of theirs that haven't been accepted" {
  play(() => {
    Plant { lead, bruno, .. } = plant_with_two_leads()
    links = [invite(bruno, "Eli Ross"), invite(bruno, "Dee Park", :lead)]
    expect accepts(invite(bruno, "Fay Cole"))
    gus_link = invite(lead, "Gus Hall")
    office = lead.open_tab("/people")
    office.click("Manage Bruno Silva")
    office.click("Disable")
    expect not links.any(link => accepts(link))
    expect office.is_visible("The invitations of Dee Park and Eli Ross were withdrawn.")
    expect office.texts(css("tbody td")).chunks(4).map(row => row[0])
      == ["Amara Okafor", "Bruno Silva", "Chen Wei", "Fay Cole", "Gus Hall", "Quality lead"]

    kill()
    start([])
    expect not links.any(link => accepts(link))
    lead.send(Server.people.set_disabled(id_of(lead, "bruno"), false))
    expect not links.any(link => accepts(link)) and invitees(lead) == ["Gus Hall"]
    expect signed_in("fay").send(Server.account.my_name()) == "Fay Cole"
    expect accepts(gus_link) and accepts(invite(lead, "Eli Ross"))
  })
}

test "a lead who is made a trainer loses the invitations that they last sent, but not their plan" {
  play(() => {
    Plant { lead, bruno, .. } = plant_with_two_leads()
    (dee_link, _) = (invite(bruno, "Dee Park"), invite(bruno, "Eli Ross"))
    bruno.send(planning(bruno, "black_tray", :residue, march(1, "10:00")))
    eli_link = invite(lead, "Eli Ross")
    office = lead.open_tab("/people")
    office.click("Manage Chen Wei")
    office.click("Disable")
    expect office.count(css(".toast")) == 0
    office.click("Manage Bruno Silva")
    office.click("Make trainer")
    expect not accepts(dee_link) and accepts(eli_link)
    expect office.is_visible("The invitation of Dee Park was withdrawn.")

    office.close()
    wait_until(march(1, "10:01"))
    expect rule_changes(lead) == [("Bruno Silva", march(1, "10:00"), "Rigid plastics → Residue.")]
  })
}
