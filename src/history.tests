import calls { Edit, Seen }
import test_tabs { BrowserTab, css }
import server/scenarios { kill, start, wait }
import ./account
import ./loans
import ./main { play }
import ./materials
import ./offers
import ./people
import ./state { Note }
import ./tubs
import ./helpers/accounts { id_of, signed_in }
import ./helpers/lending { return_call }
import ./helpers/plant { Plant, confirm, sample_plant, tub }
import ./helpers/rulebook { listed, rename, send_to }

with scenarios

// Gives the rows that are listed, without their times.
fn rows(tab: BrowserTab) -> List<Text> {
  tab.texts(css("tbody td")).chunks(5).filter(row => row.size == 5).map(row => row[..4].join(" | "))
}

fn search(tab: BrowserTab, words: Str) -> List<Text> {
  tab.type("Search", words)
  wait(1s)
  rows(tab)
}

test "the history says who did what, newest first, and has a repeated return once" with test_tabs {
  play(() => {
    plant = sample_plant()
    expect plant.bruno.open_tab("/history").is_visible("Nothing has happened yet.")
    plant.amara.send(Server.loans.borrow(1))
    send_to(plant.lead, "black_tray", :residue)
    checking_in = return_call(plant.lead, 1)
    for _ in 0..2 { _ = plant.lead.send(checking_in) }
    confirm(plant.lead, 1)

    cells = plant.bruno.open_tab("/history").texts(css("tbody td"))
    expect cells.chunks(5).map(row => row[..4].join(" | ")) == [
      "Lunch rush (tub 1) | Card confirmed | Line 2 | Quality lead",
      "Lunch rush (tub 1) | Returned | For Amara Okafor | Quality lead",
      "Black tray | Rule changed | Rigid plastics → Residue. | Quality lead",
      "Lunch rush (tub 1) | Borrowed |  | Amara Okafor",
    ]
    expect cells[4].starts_with("Mar 1, 2027, 9:00")
  })
}

test "a check-in names its holder as they're now called" with test_tabs {
  play(() => {
    (plant, chen) = (sample_plant(), signed_in("chen"))
    chen.send(Server.loans.borrow(2))
    _ = plant.lead.send(return_call(plant.lead, 2))
    _ = chen.send(Server.account.rename(Edit.of("Chen Wei", "Chen Li")))
    _ = plant.bruno.send(Server.account.rename(Edit.of("Bruno Silva", "Chen Wei")))
    if each(false, true) {
      kill()
      start([])
      _ = plant.lead.send(Server.people.set_disabled(id_of(plant.lead, "chen"), true))
    }

    tab = plant.amara.open_tab("/history")
    expect rows(tab) == [
      "Tricky trays (tub 2) | Returned | For Chen Li | Quality lead",
      "Tricky trays (tub 2) | Borrowed |  | Chen Li",
    ]
    expect search(tab, "Wei").is_empty() and search(tab, "Li").size == 2
  })
}

test "searching for a tub by its number finds just its entries, which other words narrow down"
    with test_tabs {
  play(() => {
    (plant, chen) = (sample_plant(), signed_in("chen"))
    for name in ["Ninth", "Tenth"] {
      _ = plant.lead.send(Server.tubs.add(tubs.Details { name, about: "", contents: ["jam_jar"] }))
    }

    plant.amara.send(Server.loans.borrow(1))
    plant.bruno.send(Server.loans.borrow(2))
    chen.send(Server.loans.borrow(3))
    loan_id = tub(chen, 2).loan?.id else ""
    plant.bruno.send(Server.offers.make(2, loan_id, id_of(plant.lead, "amara")))
    plant.amara.send(Server.offers.take_over(2, loan_id))

    tab = chen.open_tab("/history")
    taken = "Tricky trays (tub 2) | Taken over | From Bruno Silva | Amara Okafor"
    for words in ["tub 2", "(tub 2)", "Tricky"] {
      expect search(tab, words) == [taken, "Tricky trays (tub 2) | Borrowed |  | Bruno Silva"]
    }

    expect search(tab, "tub 2 Amara") == [taken]
    expect search(tab, "Tub 1") == ["Lunch rush (tub 1) | Borrowed |  | Amara Okafor"]
    for words in ["tub 10", "tub added tub 10"] {
      expect search(tab, words) == ["Tenth (tub 10) | Tub added |  | Quality lead"]
    }

    expect search(tab, "tub 2 tub 1").is_empty() and search(tab, "tub {"9".repeat(30)}").is_empty()
    expect search(tab, "tub 7").is_empty() and not tab.is_visible("Nothing has happened yet.")
    expect search(tab, "tub added").size == 2 and search(tab, "2").size == 6
  })
}

test "a search for a tub follows it through a rename that looks like another's number"
    with test_tabs {
  play(() => {
    Plant { lead, amara, .. } = sample_plant()
    lead.send(Server.loans.borrow(1))
    _ = lead.send(return_call(lead, 1))
    was = tub(lead, 1).details
    renamed = tubs.Details { ..was, name: "Noon (tub 2)" }
    _ = lead.send(Server.tubs.update(1, Edit.of(was, renamed)))
    amara.send(Server.loans.borrow(1))
    _ = lead.send(return_call(lead, 1))
    lead.send(Server.tubs.retire(1, Seen.of(renamed)))

    tab = amara.open_tab("/history")
    for words in ["tub 1", "tub #1"] {
      expect search(tab, words) == [
        "Noon (tub 2) (tub 1) | Tub retired |  | Quality lead",
        "Noon (tub 2) (tub 1) | Returned | For Amara Okafor | Quality lead",
        "Noon (tub 2) (tub 1) | Borrowed |  | Amara Okafor",
        "Noon (tub 2) (tub 1) | Tub edited |  | Quality lead",
        "Lunch rush (tub 1) | Returned |  | Quality lead",
        "Lunch rush (tub 1) | Borrowed |  | Quality lead",
      ]
    }

    expect search(tab, "tub 2").is_empty()
  })
}

// These are around the numbers of the tubs that the test packs, which begin at 9.
type Number = Int where 0 <= it <= 13

// A search for a tub, as someone might type it or copy it from a row.
table Spelling | before: Str    | after: Str {
  plain        | "tub "         | ""
  shouted      | "  TUB   "     | " "
  bracketed    | "(Tub "        | ")"
  padded       | "tub 0"        | ""
  word_first   | "quality tub " | "."
  word_last    | "tub "         | ", Lead"
}

// Each of `mentioned` is in the name of a new tub, the name of a material and a rule's reason.
type Mentioned = List<Number> where 2 <= it.size <= 4

test "a search for a tub finds all of its entries and no others, whatever else has its number" (
  mentioned: Mentioned,
) with test_tabs {
  set_time_limit(5m)
  play(() => {
    lead = sample_plant().lead
    var own_rows = Map<Int, List<Text>>()
    for i, other in mentioned {
      (id, name) = (["black_tray", "punnet", "milk_jug", "jam_jar"][i], "No. {i} (tub {other})")
      rename(lead, id, name)
      lead.send(Server.materials.change_rule(Seen.of(listed(lead, id)), :film, "See tub {other}"))
      number = lead.send(Server.tubs.add(tubs.Details { name, about: "", contents: [id] }))
      confirm(lead, number)
      own_rows[number] = [
        "{name} (tub {number}) | Card confirmed | Line 1 | Quality lead",
        "{name} (tub {number}) | Tub added |  | Quality lead",
      ]
    }

    tab = lead.open_tab("/history")
    for i, spelling in Spelling.all {
      for number in [mentioned[i % mentioned.size], 9 + i % 2] {
        expect search(tab, "{spelling.before}{number}{spelling.after}")
          == (own_rows.get(number) else [])
      }
    }
  })
}

test "a planned change is marked as one just after its chutes, whatever its reason says" (
  reason: Note,
) {
  for from in Chute.all {
    for to in Chute.all {
      expect mark_as_planned(describe_change(from, to, reason))
        == "{from.label} → {to.label}, as planned. {reason}".trim()
    }
  }
}

// Events are saved in these words, so `mark_as_planned` has to go on reading them.
expect describe_change(:plastics, :film, "See no. 4") == "Rigid plastics → Film. See no. 4"

test "the history shows who gave a name to a material that goes down another chute" {
  play(() => {
    lead = sample_plant().lead
    rename(lead, "black_tray", "Old tray")
    rename(lead, "foil_tray", "Black tray")
    entries = lead.send(Server.history.recent())
    expect entries.map(it => "{it.person} | {it.action.label} | {it.subject} | {it.detail}") == [
      "Quality lead | Material renamed | Black tray | Was Foil tray",
      "Quality lead | Material renamed | Old tray | Was Black tray",
    ]
  })
}

test "a retired tub stays in the history" {
  play(() => {
    lead = sample_plant().lead
    first = tub(lead, 1).details
    renamed = tubs.Details { ..first, name: "Spare" }
    number = lead.send(Server.tubs.add(first))
    _ = lead.send(Server.tubs.update(number, Edit.of(first, renamed)))
    lead.send(Server.tubs.retire(number, Seen.of(renamed)))
    expect lead.send(Server.history.recent()).map(entry => "{entry.action.label}: {entry.subject}")
      == [
        "Tub retired: Spare (tub 9)",
        "Tub edited: Spare (tub 9)",
        "Tub added: Lunch rush (tub 9)",
      ]
  })
}

test "of over 1,000 events, it's the oldest that aren't listed" {
  set_time_limit(5m)
  play(() => {
    plant = sample_plant()
    plant.amara.send(Server.loans.borrow(2))
    confirming = Server.tubs.confirm_card(1, Seen.of(tub(plant.lead, 1).card))
    for _ in 0..999 { plant.lead.send(confirming) }
    plant.bruno.send(Server.loans.borrow(3))
    entries = plant.amara.send(Server.history.recent())
    expect entries.size == 1_000 and entries[0].person == "Bruno Silva"
    expect entries[1..].all(entry => entry.action is :card_confirmed)
  })
}
