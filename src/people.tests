import calls { Edit }
import tasks
import test_tabs { css }
import server/scenarios { checkpoint, start }
import ./account
import ./main { play }
import ./helpers/accounts { accepts, id_of, invite, invited, mailed_code, signed_in }

test "the lead invites another, demotes them, and disables them" with scenarios, test_tabs {
  play(() => {
    (office, since) = (signed_in("lead").open_tab("/"), checkpoint())
    office.click("Account menu")
    office.click("People")
    office.click("Invite someone")
    office.type("Their name", "ann")
    office.type("Their email", "ann@example.com")
    office.type("Their role", "Quality lead")
    office.click("Invite")
    expect accepts(mailed_code("ann", since))

    ann = signed_in("ann")
    expect ann.send(Server.people.list()).size == 2
    office.click("Manage ann")
    office.click("Make trainer")
    expect ann.send(Server.people.list()) fails e and e.kind is :forbidden
    office.click("Manage ann")
    office.click("Disable")
    expect office.texts(css("tbody td"))[..3] == ["ann", "ann@example.com", "Trainer Disabled"]
    expect ann.send(Server.people.list()) fails e and e.kind is :signed_out
  })
}

test "a badge leaves room for the role before it" with scenarios, test_tabs {
  play(() => {
    lead = signed_in("lead")
    _ = (invited("ann"), invite(lead, "bo", :lead))
    _ = lead.send(Server.people.set_disabled(id_of(lead, "ann"), true))
    tab = lead.open_tab("/people")
    for width in [1280, 390] {
      tab.resize(width, 800)
      (labels, badges) = (tab.bounding_boxes(css("td .role")), tab.bounding_boxes(css("td .badge")))
      expect badges.size == 2
      for i, badge in badges { expect badge.x >= labels[i].x + labels[i].width + 3 }
    }
  })
}

test "a trainer can't invite, promote or disable anyone" with scenarios {
  play(() => {
    (lead, ann, _) = (signed_in("lead"), invited("ann"), invited("bo"))
    inviting = Server.people.invite("cy", "cy@example.com", :trainer)
    expect ann.send(inviting) fails e and e.kind is :forbidden
    for person in lead.send(Server.people.list()) {
      expect ann.send(Server.people.set_role(person.id, :lead)) fails e and e.kind is :forbidden
      expect ann.send(Server.people.set_disabled(person.id, true)) fails e and e.kind is :forbidden
    }
  })
}

test "a lead can disable another, even the first, but not themselves" with scenarios {
  play(() => {
    (ann, first) = (invited("ann", :lead), signed_in("lead"))
    _ = ann.send(Server.people.set_disabled(id_of(ann, "lead"), true))
    expect first.send(Server.people.list()) fails e and e.kind is :signed_out
    expect ann.send(Server.people.set_disabled(id_of(ann, "ann"), true)) fails e
      and e.kind is :forbidden
  })
}

test "the lead can't invite someone under a name that's taken, but can invite them again"
    with scenarios {
  play(() => {
    lead = signed_in("lead")
    for _ in 0..2 {
      lead.send(Server.people.invite("Ann Lee", "ann@example.com", :trainer))
    }

    expect lead.send(Server.people.invite("ann lee", "lee@example.com", :trainer)) fails e
      and e.message == "Someone is already called Ann Lee. Add something to tell the two apart."
    expect lead.send(Server.people.list()).size == 2
  })
}

test "of two people who ask for one name at once, exactly one gets it" with scenarios {
  play(() => {
    askers = [invited("ann"), invited("bo")]
    renamings = ["ann", "bo"].map(name => Server.account.rename(Edit.of(name, "Cy")))
    simulate(only: [], () => {
      statuses = tasks.map_index(2, i => askers[i].post_call(renamings[i]).status())
      expect statuses.sorted() == [200, 400]
    })
  })
}

test "a new ADMIN_EMAIL adds a lead, under a name that's free" with scenarios {
  play(() => {
    _ = invited("ann").send(Server.account.rename(Edit.of("ann", "quality lead 2")))
    start(["ADMIN_EMAIL=rescue@example.com"])
    expect signed_in("rescue").send(Server.account.my_name()) == "Quality lead 3"
  })
}
