// What the page shows of a plan. The samples have a black tray on line 2 of tub 1, line 3 of tub 2
// and line 1 of tub 8.
import test_tabs { BrowserTab, css, open_blank_tab }
import server/scenarios { wait }
import ./account { sign_in_by_form }
import ./main { play }
import ./materials { listed, send_to }
import ./plans { cancellation, held_back, make_the_plan, march, planning, wait_until }
import ./samples { Plant, sample_plant }

with scenarios, test_tabs

// A browser may put a narrow space before "AM".
pub fn read(tab: BrowserTab, selector: Str) -> List<Text> {
  tab.texts(css(selector)).map(text => text.replace("\u{202f}", " "))
}

fn fill_in_plan(tab: BrowserTab, chute: Str, at: Str) {
  tab.click("Change the chute for Black tray")
  tab.type("New chute", chute)
  tab.click("Later")
  tab.type("Date and time", at)
}

test "the lead makes, replaces and cancels a plan, and a trainer sees it under Rules" {
  play(() => {
    plant = sample_plant()
    (office, floor) = (plant.lead.open_tab("/rules"), plant.amara.open_tab("/rules"))
    fill_in_plan(office, "Residue", "2027-03-01T08:59")
    office.type("Why (optional)", "New buyer")
    office.click("Plan the change")
    expect office.has_text(css("dialog"), "Choose a time in the future.")
    office.type("Date and time", "2027-03-08T06:00")
    office.click("Plan the change")
    wait(2s)
    expect read(floor, ".chute-plastics .plan")
      == ["Planned: Residue from Mar 8, 2027, 6:00 AM. New buyer"]
    expect floor.count(css("main button")) == 0 and held_back(plant.amara).is_empty()

    fill_in_plan(office, "Film", "2027-03-10T06:00")
    office.click("Replace the plan")
    wait(2s)
    expect read(floor, ".plan") == ["Planned: Film from Mar 10, 2027, 6:00 AM."]

    office.click("Cancel the plan for Black tray")
    office.click("Cancel the plan")
    wait(2s)
    expect read(floor, ".plan").is_empty()
  })
}

test "a plan's time is typed and shown in each device's zone" {
  play(() => {
    (plant, tab) = (sample_plant(), open_blank_tab())
    tab.set_time_zone("America/New_York")
    tab.visit("/rules")
    sign_in_by_form(tab, "lead", "a-password")

    // New York's clocks go forward on 14 March.
    fill_in_plan(tab, "Residue", "2027-03-15T06:00")
    tab.click("Plan the change")
    expect listed(plant.amara, "black_tray").plan?.at == march(15, "10:00")
    expect read(tab, ".plan") == ["Planned: Residue from Mar 15, 2027, 6:00 AM."]
    tab.visit("/history")
    expect read(tab, "tbody td")[2] == "Residue from Mar 15, 2027, 6:00 AM."
  })
}

test "the lead can't cancel a plan that's replaced, or takes effect, while they're being asked" {
  is_replaced = each(true, false)
  play(() => {
    lead = sample_plant().lead
    make_the_plan(lead)
    wait_until(march(8, "05:59"))
    tab = lead.open_tab("/rules")
    tab.click("Cancel the plan for Black tray")
    if is_replaced { lead.send(planning(lead, "black_tray", :film, march(10))) }
    wait(1m + 10s)
    if is_replaced {
      tab.click("Cancel the plan")
      expect tab.screen().contains("changed")
    }

    // The question goes with its plan.
    expect tab.count(css("dialog")) == 0
    tray = listed(lead, "black_tray")
    expect (tray.chute, tray.plan?.chute)
      == if is_replaced { (:plastics, :film) } else { (:residue, none) }
  })
}

test "the history gives each plan's chute and time" {
  play(() => {
    lead = sample_plant().lead
    make_the_plan(lead)
    lead.send(planning(lead, "black_tray", :film, march(10)))
    send_to(lead, "black_tray", :film)
    lead.send(planning(lead, "black_tray", :glass, march(9)))
    lead.send(cancellation(lead))
    make_the_plan(lead)
    wait_until(march(9))
    cells = read(lead.open_tab("/history"), "tbody td")
    expect cells.chunks(5).map(row => row[1..3].join(" | ")).reversed() == [
      "Plan made | Residue from Mar 8, 2027, 6:00 AM. New buyer",
      "Plan replaced | Film from Mar 10, 2027, 6:00 AM, instead of Residue from Mar 8, 2027, 6:00 AM.",
      "Rule changed | Rigid plastics → Film.",
      "Plan ended early | The plan was Film from Mar 10, 2027, 6:00 AM.",
      "Plan made | Glass from Mar 9, 2027, 6:00 AM.",
      "Plan cancelled | The plan was Glass from Mar 9, 2027, 6:00 AM.",
      "Plan made | Residue from Mar 8, 2027, 6:00 AM. New buyer",
      "Rule changed | The plan was Residue from Mar 8, 2027, 6:00 AM. Film → Residue. New buyer",
    ]
    expect cells[3..5] == ["Quality lead", "Mar 8, 2027, 6:00 AM"]
  })
}
