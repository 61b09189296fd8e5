// What the page shows of a plan. The samples have a black tray on line 2 of tub 1, line 3 of tub 2
// and line 1 of tub 8.
import calls { Seen }
import test_tabs { BrowserTab, css, open_blank_tab }
import server/scenarios { DiskFault, TestClient, move_clock, set_disk_fault, wait }
import ./loans
import ./main { play }
import ./materials
import ./state { Note }
import ./helpers/browser { read, sign_in_by_form }
import ./helpers/clock { march, wait_until }
import ./helpers/events { events }
import ./helpers/plant { Plant, held_back, sample_plant, tub }
import ./helpers/rulebook {
  cancellation, listed, make_the_plan, planning, rename_and_repack, send_to,
}

with scenarios, test_tabs

fn fill_in_plan(tab: BrowserTab, chute: Str, at: Str) {
  tab.click("Change the chute for Black tray")
  tab.type("New chute", chute)
  tab.click("Later")
  tab.type("Date and time", at)
}

test "the lead makes, replaces and cancels a plan, and a trainer sees it under Rules" {
  play(() => {
    plant = sample_plant()
    (office, floor) = (plant.lead.open_tab("/rules"), plant.amara.open_tab("/rules"))
    fill_in_plan(office, "Residue", "2027-03-01T08:59")
    office.type("Why (optional)", "New buyer")
    office.click("Plan the change")
    expect office.has_text(css("dialog"), "Choose a time in the future.")
    office.type("Date and time", "2027-03-08T06:00")
    office.click("Plan the change")
    wait(2s)
    expect read(floor, ".chute-plastics .plan")
      == ["Planned: Residue from Mar 8, 2027, 6:00 AM. New buyer"]
    expect floor.count(css("main button")) == 0 and held_back(plant.amara).is_empty()

    fill_in_plan(office, "Film", "2027-03-10T06:00")
    office.click("Replace the plan")
    wait(2s)
    expect read(floor, ".plan") == ["Planned: Film from Mar 10, 2027, 6:00 AM."]

    office.click("Cancel the plan for Black tray")
    office.click("Cancel the plan")
    wait(2s)
    expect read(floor, ".plan").is_empty()
  })
}

fn leads_tab_in_new_york() -> BrowserTab {
  tab = open_blank_tab()
  tab.set_time_zone("America/New_York")
  tab.visit("/rules")
  sign_in_by_form(tab, "lead", "a-password")
  tab
}

test "a plan's time is typed and shown in each device's zone" {
  play(() => {
    (plant, tab) = (sample_plant(), leads_tab_in_new_york())

    // New York's clocks go forward on 14 March.
    fill_in_plan(tab, "Residue", "2027-03-15T06:00")
    tab.click("Plan the change")
    expect listed(plant.amara, "black_tray").plan?.at == march(15, "10:00")
    expect read(tab, ".plan") == ["Planned: Residue from Mar 15, 2027, 6:00 AM."]
    tab.visit("/history")
    expect read(tab, "tbody td")[2] == "Residue from Mar 15, 2027, 6:00 AM."
  })
}

test "a time that the clocks skip moves forward, and one that they repeat is the first" {
  (typed, in_new_york, in_utc) = each(
    ("2027-03-14T02:30", "Mar 14, 2027, 3:30 AM", "Mar 14, 2027, 7:30 AM"),
    ("2027-11-07T01:30", "Nov 7, 2027, 1:30 AM", "Nov 7, 2027, 5:30 AM"),
  )
  play(() => {
    (plant, tab) = (sample_plant(), leads_tab_in_new_york())
    fill_in_plan(tab, "Residue", typed)
    tab.click("Plan the change")
    expect read(tab, ".plan") == ["Planned: Residue from {in_new_york}."]
    expect read(plant.amara.open_tab("/rules"), ".plan") == ["Planned: Residue from {in_utc}."]
  })
}

test "the lead can't cancel a plan that's replaced, or takes effect, while they're being asked" {
  is_replaced = each(true, false)
  play(() => {
    lead = sample_plant().lead
    make_the_plan(lead)
    wait_until(march(8, "05:59"))
    tab = lead.open_tab("/rules")
    tab.click("Cancel the plan for Black tray")
    if is_replaced { lead.send(planning(lead, "black_tray", :film, march(10))) }
    wait(1m + 10s)
    if is_replaced {
      tab.click("Cancel the plan")
      expect tab.screen().contains("changed")
    }

    // The question goes with its plan.
    expect tab.count(css("dialog")) == 0
    tray = listed(lead, "black_tray")
    expect (tray.chute, tray.plan?.chute)
      == if is_replaced { (:plastics, :film) } else { (:residue, none) }
  })
}

test "the history gives each plan's chute and time" {
  play(() => {
    lead = sample_plant().lead
    make_the_plan(lead)
    lead.send(planning(lead, "black_tray", :film, march(10)))
    send_to(lead, "black_tray", :film)
    lead.send(planning(lead, "black_tray", :glass, march(9)))
    lead.send(cancellation(lead))
    make_the_plan(lead)
    wait_until(march(9))
    cells = read(lead.open_tab("/history"), "tbody td")
    expect cells.chunks(5).map(row => row[1..3].join(" | ")).reversed() == [
      "Plan made | Residue from Mar 8, 2027, 6:00 AM. New buyer",
      "Plan replaced | Film from Mar 10, 2027, 6:00 AM, instead of Residue from Mar 8, 2027, 6:00 AM.",
      "Rule changed | Rigid plastics → Film.",
      "Plan ended early | The plan was Film from Mar 10, 2027, 6:00 AM.",
      "Plan made | Glass from Mar 9, 2027, 6:00 AM.",
      "Plan cancelled | The plan was Glass from Mar 9, 2027, 6:00 AM.",
      "Plan made | Residue from Mar 8, 2027, 6:00 AM. New buyer",
      "Rule changed | Film → Residue, as planned. New buyer",
    ]
    expect cells[3..5] == ["Quality lead", "Mar 8, 2027, 6:00 AM"]
  })
}

test "a plan that took effect begins with its change, and says that it was as planned" {
  reason: Note = each("New buyer", "", "Ask J. Doe.")
  play(() => {
    lead = sample_plant().lead
    lead.send(planning(lead, "black_tray", :residue, march(8), reason))
    wait_until(march(9))
    expect read(lead.open_tab("/history"), "tbody td")[..5] == [
      "Black tray",
      "Rule changed",
      "Rigid plastics → Residue, as planned. {reason}".trim(),
      "Quality lead",
      "Mar 8, 2027, 6:00 AM",
    ]
  })
}

test "a reason is shown as it was typed, even if it has periods or says that it's as planned" {
  play(() => {
    lead = sample_plant().lead
    lead.send(planning(lead, "black_tray", :residue, march(1, "10:00"), "See no. 4. Ask Jo"))
    tray = Seen.of(listed(lead, "black_tray"))
    lead.send(Server.materials.change_rule(tray, :film, "1.5 mm, as planned."))
    wait_until(march(1, "10:02"))
    expect read(lead.open_tab("/history"), "tbody td").chunks(5).map(row => row[2]) == [
      "Film → Residue, as planned. See no. 4. Ask Jo",
      "Rigid plastics → Film. 1.5 mm, as planned.",
      "Residue from Mar 1, 2027, 10:00 AM. See no. 4. Ask Jo",
    ]
  })
}

// Gives each tub's notices, from its own screen.
fn notices(client: TestClient) -> List<(Int, Text)> {
  tab = client.open_tab("/")
  var found = List<(Int, Text)>()
  for number in 1..=8 {
    tab.visit("/")
    has_badge = tab.has_text(css(".tile:nth-child({number})"), "Change coming")
    tab.visit("/tubs/{number}")
    texts = read(tab, ".notices li")
    expect has_badge == not texts.is_empty()
    for text in texts { found.push((number, text)) }
  }

  tab.close()
  found
}

fn tray_notice(line: Int, name: Str = "Black tray") -> Text {
  "From Mar 8, 2027, 6:00 AM, line {line}: {name} will go to Residue. New buyer"
}

test "a holder's notice turns into a correction at the plan's time, with no lead there" {
  play(() => {
    Plant { lead, amara, bruno } = sample_plant()
    make_the_plan(lead)
    expect notices(amara) == [(1, tray_notice(2)), (2, tray_notice(3)), (8, tray_notice(1))]
    expect held_back(amara).is_empty()
    expect lead.post("/_calls/sign_out", "").status() == 204

    wait_until(march(8, "05:59"))
    amara.send(Server.loans.borrow(1))
    tab = amara.open_tab("/loans")
    expect read(tab, ".notices li") == [tray_notice(2)] and read(tab, ".correction").is_empty()

    wait_until(march(8) + 10s)
    expect tab.count(css(".notices")) == 0
    expect read(tab, ".correction")
      == ["Line 2: Black tray now goes to Residue instead of Rigid plastics."]
    expect tab.is_visible("New buyer")
    expect bruno.send(Server.loans.borrow(2)) fails e and e.message.contains("held back")
    tab.click("Return Lunch rush")
    expect tub(amara, 1).loan is none and held_back(amara) == [1, 2, 8]
  })
}

test "everyone is shown a plan's rule from its time on, though the disk can't save that" {
  set_time_limit(5m)
  fault: DiskFault = each(:full, :error)
  play(() => {
    Plant { lead, amara, bruno } = sample_plant()
    amara.send(Server.loans.borrow(1))
    holder = amara.open_tab("/loans")
    lead.send(planning(lead, "black_tray", :residue, march(1, "10:00"), "New buyer"))
    move_clock(-1h)  // This is the server's, so her device's is now an hour fast.
    wait_until(march(1, "09:50"))
    set_disk_fault(fault)
    wait_until(march(1, "09:59"))
    expect holder.is_visible("Its card is current.") and held_back(bruno) == [1]

    wait_until(march(1, "10:00") + 10s)
    expect read(holder, ".correction")
      == ["Line 2: Black tray now goes to Residue instead of Rigid plastics."]
    expect holder.is_visible("New buyer") and holder.count(css(".notices")) == 0

    wait_until(march(1, "10:30"))
    floor = bruno.open_tab("/")
    (flag, ready) = ("1 line to fix", "Ready")
    expect read(floor, ".tile .badge")
      == ["With Amara Okafor", flag, flag, ready, ready, ready, ready, ready, flag]
    floor.visit("/rules")
    expect read(floor, ".chute-residue h3") == ["Black tray", "Foil pouch", "Toothpaste tube"]
    expect read(floor, ".plan, .last-change")
      == ["Moved from Rigid plastics on Mar 1, 2027, 10:00 AM. New buyer"]
    expect events(bruno, only: :rule_changed).is_empty()

    wait_until(march(1, "11:00"))
    set_disk_fault(:ok)
    wait(1m)
    expect events(bruno, only: :rule_changed).map(it => (it.person, it.at, it.detail))
      == [("Quality lead", march(1, "10:00"), "Rigid plastics → Residue, as planned. New buyer")]
  })
}

test "a tub can have both a correction and a notice" {
  play(() => {
    lead = sample_plant().lead
    make_the_plan(lead)
    send_to(lead, "black_tray", :film)
    for (number, line) in [(1, 2), (2, 3), (8, 1)] {
      tab = lead.open_tab("/tubs/{number}")
      expect read(tab, ".notices li") == [tray_notice(line)]
      expect read(tab, ".correction")
        == ["Line {line}: Black tray now goes to Film instead of Rigid plastics."]
    }
  })
}

test "notices go soonest first, and then by line" {
  play(() => {
    lead = sample_plant().lead
    lead.send(planning(lead, "coated_cup", :paper, march(9)))
    lead.send(planning(lead, "drink_can", :glass, march(8)))
    make_the_plan(lead)
    expect read(lead.open_tab("/tubs/1"), ".notices li") == [
      tray_notice(2),
      "From Mar 8, 2027, 6:00 AM, line 4: Drink can will go to Glass.",
      "From Mar 9, 2027, 6:00 AM, line 1: Coated cup will go to Paper.",
    ]
  })
}

test "a notice follows renaming and repacking" {
  play(() => {
    lead = sample_plant().lead
    make_the_plan(lead)
    rename_and_repack(lead)
    expect notices(lead) == [(1, 2), (2, 3), (5, 1), (8, 1)].map(
      ((number, line)) => (number, tray_notice(line, "Dark tray"))
    )
  })
}

fn bottom(tab: BrowserTab, target: Str) -> F64 {
  box = tab.bounding_box(target)
  box.y + box.height
}

test "in a window 700 pixels high, the rule dialog's buttons stay in view as its tubs scroll" {
  (name, tub_count) = each(("Foil pouch", 4), ("Black tray", 3))
  play(() => {
    tab = sample_plant().lead.open_tab("/rules")
    tab.resize(1366, 700)
    tab.click("Change the chute for {name}")
    tab.click("Later")
    for button in ["Cancel", "Plan the change"] {
      expect bottom(tab, button) < bottom(tab, css("dialog")) <= 700
    }

    tab.scroll_by(css(".scrolling"), 0, 700)
    wait(1s)
    shown = tab.bounding_box(css(".scrolling"))
    rows = tab.bounding_boxes(css("dialog li"))
    expect rows.size == tub_count
    expect rows.all(row => shown.y <= row.y and row.y + row.height < shown.y + shown.height + 1)
    expect bottom(tab, css(".scrolling")) <= tab.bounding_box("Plan the change").y
  })
}
