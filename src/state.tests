// These tests break each rule on purpose. The mutations never do, so nothing else would notice if
// one were weakened.
import ./retyping { Retyping }

const tray = Material { name: "Tray", tip: "", shape: :tray, color: :black, chute: :plastics }

// The rules are run at the epoch, so this is still ahead.
const plan = Plan {
  id: "plan",
  chute: :residue,
  at: Moment.epoch() + 1h,
  reason: "",
  planner_id: "lead",
}

const cup = Material { ..tray, name: "Cup", plan }

// This one's time has come, but it hasn't been saved as the rule.
const due_plan = Plan { ..plan, at: Moment.epoch() - 1s, planner_id: "cy" }
const can = Material { ..tray, name: "Can", plan: due_plan }

fn stamp_of(user_id: Str) -> Stamp { Stamp { user_id, at: Moment.epoch() } }

fn tray_tub(printed_chute: Chute) -> Tub {
  card: List<Line> = [Line { material: "Tray", chute: printed_chute }]
  Tub {
    name: "Trays",
    about: "",
    color: :red,
    contents: ["tray"],
    card,
    confirmed: stamp_of("lead"),
  }
}

const event = Event {
  user_id: "ann",
  at: Moment.epoch(),
  action: :borrowed,
  subject: "Trays",
  detail: "",
}

const ready = 1
const flagged = 2
const out_and_flagged = 3
const out = 4
const overtaken = 5
const on_offer = 7
const flagged_on_offer = 8
const offered_to_lead = 9

fn can_tub(printed_chute: Chute) -> Tub {
  Tub {
    ..tray_tub(:paper),
    contents: ["can"],
    card: [Line { material: "Can", chute: printed_chute }],
  }
}

fn lent(tub: Tub, holder_id: Str, offered_to: Text? = none) -> Tub {
  Tub { ..tub, loan: Loan { id: "loan", holder_id, since: Moment.epoch(), offered_to } }
}

fn sample_state() -> State {
  var sample = State {}
  sample.names.insert("cy", "Cy Young")
  sample.invitation_senders.insert("di", "cy")
  sample.materials.insert("tray", tray)
  sample.materials.insert("cup", cup)
  sample.materials.insert("can", can)
  sample.tubs.insert(overtaken, can_tub(:plastics))
  sample.tubs.insert(overtaken + 1, can_tub(:paper))
  sample.tubs.insert(ready, tray_tub(:plastics))
  sample.tubs.insert(flagged, tray_tub(:paper))
  sample.tubs.insert(out_and_flagged, lent(tray_tub(:paper), "ann"))
  sample.tubs.insert(out, lent(tray_tub(:plastics), "ann"))
  sample.tubs.insert(on_offer, lent(tray_tub(:plastics), "ann", offered_to: "bo"))
  sample.tubs.insert(flagged_on_offer, lent(tray_tub(:paper), "ann", offered_to: "bo"))
  sample.tubs.insert(offered_to_lead, lent(tray_tub(:plastics), "ann", offered_to: "lead"))
  sample.last_tub_number = 10  // That one has been retired.
  sample.history.insert("first", event)
  sample
}

// Returns whether the rules let this user make the edit. Everyone but "lead" is a trainer.
fn is_allowed_alone(user_id: Str, make_edit: fn(edit State)) -> Bool {
  (before, role) = (sample_state(), if user_id == "lead" { Role.lead } else { Role.trainer })
  var after = copy before, tx = saved_state.fake_tx(user_id, Moment.epoch(), role.rank)
  make_edit(edit after)
  saved_state.run_rules(before, after, edit tx)
  tx.broken_rule is none
}

// This also adds every event that the edit could need. Otherwise the history's rules would refuse
// it, and hide that the rule being tested hadn't.
fn is_allowed(user_id: Str, make_edit: fn(edit State)) -> Bool {
  is_allowed_alone(user_id, db => {
    make_edit(edit db)
    for action in Action.all {
      for name in ["Tray", "Cup", "Can"] { add_event(edit db, user_id, action, name) }
      for number in 1..=11 {
        for name in ["Trays", "Renamed"] {
          add_event(edit db, user_id, action, "{name} (tub {number})")
        }
      }
    }
  })
}

fn add_event(edit db: State, user_id: Str, action: Action, subject: Str) {
  old_holder_id: Text? = if action is :taken_over | :returned { "ann" } else { none }
  added = Event { ..event, user_id, action, subject, old_holder_id }
  db.history.insert("{action.name} {subject}", added)

  // An event about a material's plan has to say what that was and is.
  for (id, material) in db.materials.all().to_list() {
    if material.name != subject { continue }
    (old_plan, new_plan) = (sample_state().materials.get(id)?.plan?.move(), material.plan?.move())
    db.history.put("{action.name} {subject}", Event { ..added, old_plan, new_plan })
  }
}

// The user signs a new card, so that it isn't refused just for that.
fn may_save(user_id: Str, number: Int, tub: Tub) -> Bool {
  is_allowed(user_id, db => {
    is_new_card = db.tubs.get(number)?.card != tub.card
    db.tubs.put(number, if is_new_card { Tub { ..tub, confirmed: stamp_of(user_id) } } else { tub })
    db.last_tub_number = max(db.last_tub_number, number)
  })
}

test "only the quality lead can set someone else's name" {
  expect is_allowed(each("ann", "lead"), db => db.names.put("ann", "Ann"))
  expect not is_allowed("bo", db => db.names.put("ann", "Ann"))
}

test "nobody is given a name that someone else has" (retyping: Retyping) {
  name = retyping.apply(each("Cy Young", "cy YOUNG"))
  expect is_allowed("cy", db => db.names.put("cy", name))
  expect not is_allowed(each("ann", "lead"), db => db.names.put("ann", name))
}

// There are no accounts here, so Di's sender can't sign in. Eli's isn't known.
test "an invitation is only accepted while its sender is a quality lead who can sign in" {
  expect not is_allowed("di", db => db.invitation_senders.remove("di"))
  expect is_allowed("eli", db => db.invitation_senders.remove("eli"))
  expect is_allowed("lead", db => db.invitation_senders.remove("di"))
}

test "only the quality lead can add a material or change a rule" {
  (id, material) = (each("tray", "new"), Material { ..tray, chute: :residue })
  expect is_allowed("lead", db => db.materials.put(id, material))
  expect not is_allowed("ann", db => db.materials.put(id, material))
}

test "only the quality lead can make, replace or cancel a plan" {
  (user_id, step) = (each("lead", "ann"), each(0..3))
  own = Plan { ..plan, id: "new", planner_id: user_id }
  (id, material) = [
    ("tray", Material { ..tray, plan: own }),
    ("cup", Material { ..cup, plan: own }),
    ("cup", Material { ..cup, plan: none }),
  ][step]
  expect is_allowed(user_id, db => db.materials.put(id, material)) == (user_id == "lead")
}

test "a new plan is for a later time, and names whoever set it" {
  wrong = each(Plan { ..plan, at: Moment.epoch() }, Plan { ..plan, planner_id: "ann" })
  expect not is_allowed("lead", db => db.materials.put("tray", Material { ..tray, plan: wrong }))
  expect not is_allowed("lead", db => db.materials.put("cup", Material { ..cup, plan: wrong }))
}

// Returns the material as its plan leaves it, and the event that records that.
fn carried_out(was: Material) -> (Material, Event) {
  done = was.plan else panic("it has a plan")
  last_change = RuleChange { old_chute: was.chute, reason: done.reason, at: done.at }
  (
    Material { ..was, chute: done.chute, last_change, plan: none },
    Event {
      user_id: done.planner_id,
      at: done.at,
      action: :rule_changed,
      subject: was.name,
      detail: "",
      old_plan: done.move(),
    },
  )
}

fn may_carry_out(id: Str, material: Material, recorded: Event) -> Bool {
  is_allowed("", db => {
    db.materials.put(id, material)
    db.history.insert("carried out", recorded)
  })
}

test "a plan takes effect with nobody signed in, but not early, and just as it was set" {
  ((material, recorded), (early, early_event)) = (carried_out(can), carried_out(cup))
  expect may_carry_out("can", material, recorded)
  expect not may_carry_out("cup", early, early_event)
  wrong = each(Material { ..material, chute: :film }, Material { ..material, tip: "New" })
  expect not may_carry_out("can", wrong, recorded)
}

test "a plan that takes effect is recorded in its planner's name and at its time, and only then" {
  (material, recorded) = carried_out(can)
  wrong = each(Event { ..recorded, user_id: "" }, Event { ..recorded, at: Moment.epoch() })
  expect not may_carry_out("can", material, wrong)
  expect not is_allowed("lead", db => db.materials.put("can", material))
  expect not may_carry_out("can", can, recorded)
}

test "once a plan's time has come, not even the lead can undo it or get in ahead of it" {
  expect is_allowed("lead", db => db.materials.put("can", Material { ..can, tip: "New" }))
  material =
    each(Material { ..can, plan: none }, Material { ..can, plan }, Material { ..can, chute: :film })
  expect not is_allowed("lead", db => db.materials.put("can", material))
}

test "once a plan's time has come, no tub is lent and no card is confirmed by the old rule" {
  expect not may_save("bo", overtaken, lent(can_tub(:plastics), "bo"))
  expect not may_save("lead", overtaken + 1, can_tub(:plastics))
  expect may_save("lead", overtaken + 1, can_tub(:residue))
}

test "only the quality lead can confirm a card, or add, edit or retire a tub" {
  (number, tub) = (each(ready, flagged, 11), Tub { ..tray_tub(:plastics), name: "Renamed" })
  expect may_save("lead", number, tub) and not may_save("ann", number, tub)
  expect not may_save("ann", flagged, tray_tub(:plastics))
  expect is_allowed("lead", db => db.tubs.remove(ready))
  expect not is_allowed("ann", db => db.tubs.remove(ready))
}

test "a tub's number is never used again" {
  expect not may_save("lead", 10, tray_tub(:plastics))
  expect not is_allowed("lead", db => db.tubs.put(11, tray_tub(:plastics)))
  expect not is_allowed("lead", db => { db.last_tub_number = 9 })
}

test "a card is only ever replaced by a current one" {
  expect not may_save("lead", each(ready, flagged), tray_tub(:glass))
}

test "a new card or confirmation has the user and the time of its change" {
  late = Stamp { user_id: "lead", at: Moment.epoch() + 1h }
  (number, confirmed) = (each(ready, flagged, 11), each(some(stamp_of("ann")), some(late), none))
  expect not is_allowed("lead", db => {
    db.tubs.put(number, Tub { ..tray_tub(:plastics), confirmed })
    db.last_tub_number = 11
  })
}

test "a tub is only lent to whoever asked, with a current card, from the shelf or by an offer to them" {
  expect may_save("bo", ready, lent(tray_tub(:plastics), "bo"))
  expect not may_save("lead", out, lent(tray_tub(:plastics), "lead"))
  expect not may_save("bo", flagged, lent(tray_tub(:paper), "bo"))
  expect not may_save("lead", ready, lent(tray_tub(:plastics), "bo"))

  expect may_save("bo", on_offer, lent(tray_tub(:plastics), "bo"))
  expect not may_save("bo", flagged_on_offer, lent(tray_tub(:paper), "bo"))
  expect not may_save("bo", on_offer, lent(tray_tub(:plastics), "cy"))
  for other in ["ann", "cy", "lead"] {
    expect not may_save(other, on_offer, lent(tray_tub(:plastics), "bo"))
  }

  for other in ["cy", "lead"] {
    expect not may_save(other, on_offer, lent(tray_tub(:plastics), other))
  }
}

test "a loan begins with no offer, and only its holder can make, replace or withdraw one" {
  expect not may_save("bo", ready, lent(tray_tub(:plastics), "bo", offered_to: "cy"))
  expect not may_save("bo", on_offer, lent(tray_tub(:plastics), "bo", offered_to: "cy"))
  steps: [(Int, Text?)] = [(out, "bo"), (on_offer, "cy"), (on_offer, none)]
  for (number, offered_to) in steps {
    tub = lent(tray_tub(:plastics), "ann", offered_to: offered_to)
    expect is_allowed_alone("ann", db => db.tubs.put(number, tub))
    for other in ["bo", "cy", "lead"] { expect not may_save(other, number, tub) }
  }
}

test "a tub that's out can only be passed on, or returned by its holder or the quality lead" {
  expect not may_save("bo", on_offer, tray_tub(:plastics))
  expect may_save(each("ann", "lead"), out_and_flagged, tray_tub(:paper))
  expect not may_save("bo", out_and_flagged, tray_tub(:paper))
  expect not may_save("lead", out_and_flagged, tray_tub(:plastics))
  expect not may_save("lead", out_and_flagged, lent(tray_tub(:plastics), "ann"))
  expect not is_allowed("lead", db => db.tubs.remove(out))
}

test "the history is only ever added to" {
  expect is_allowed("ann", db => db.history.put("second", event))
  expect not is_allowed("lead", db => db.history.put("first", Event { ..event, user_id: "bo" }))
  expect not is_allowed("lead", db => db.history.remove("first"))
}

test "a new event has the user and the time of its change" {
  expect not is_allowed("lead", db => db.history.put("second", event))
  expect not is_allowed("ann", db => db.history.put("second", Event { ..event, at: event.at + 1h }))
}

// Makes the edit that `action` stands for.
fn carry_out(edit db: State, action: Action) {
  current = tray_tub(:plastics)
  match action {
    :borrowed => db.tubs.put(ready, lent(current, "lead"))
    :returned => db.tubs.put(out, current)
    :taken_over => db.tubs.put(offered_to_lead, lent(current, "lead"))
    :rule_changed => db.materials.put("tray", Material { ..tray, chute: :film })
    :card_confirmed => db.tubs.put(flagged, current)
    :tub_added => _ = db.add_tub(Tub { ..current, card: [], confirmed: none })
    :tub_edited => db.tubs.put(ready, Tub { ..current, name: "Renamed" })
    :tub_retired => db.tubs.remove(ready)
    :material_renamed => db.materials.put("tray", Material { ..tray, name: "Dish" })
    :plan_made => db.materials.put("tray", Material { ..tray, plan })
    :plan_replaced =>
      db.materials.put("cup", Material { ..cup, plan: Plan { ..plan, chute: :film } })
    :plan_cancelled => db.materials.put("cup", Material { ..cup, plan: none })
    :plan_ended => {
      db.materials.put("cup", Material { ..cup, chute: :residue, plan: none })
      db.history.insert("moved", Event {
        ..event,
        user_id: "lead",
        action: :rule_changed,
        subject: "Cup",
      })
    }
  }
}

table subject_of(action: Action) -> Str {
  :borrowed or :tub_retired                        => "Trays (tub 1)"
  :returned                                        => "Trays (tub 4)"
  :taken_over                                      => "Trays (tub 9)"
  :rule_changed or :plan_made                      => "Tray"
  :plan_replaced or :plan_cancelled or :plan_ended => "Cup"
  :card_confirmed                                  => "Trays (tub 2)"
  :tub_added                                       => "Trays (tub 11)"
  :tub_edited                                      => "Renamed (tub 1)"
  :material_renamed                                => "Dish"
}

fn may_record(done: Action, recorded: Action, subject: Str) -> Bool {
  is_allowed_alone("lead", db => {
    carry_out(edit db, done)
    add_event(edit db, "lead", recorded, subject)
  })
}

test "the history records what's done to each tub, and to each material's line on a card" {
  for done in Action.all {
    expect not is_allowed_alone("lead", db => carry_out(edit db, done))
    expect not may_record(done, done, "Trays (tub 3)")
    for recorded in Action.all {
      expect may_record(done, recorded, subject_of(done)) == (recorded == done)
    }
  }
}

test "a take-over's or a check-in's event says whose loan it ended, by their account alone" {
  (action, detail) = (each(Action.taken_over, Action.returned), each("", "For Ann"))
  froms: [Text?] = ["ann", "bo", "lead", none]
  for old_holder_id in froms {
    is_saved = is_allowed_alone("lead", db => {
      carry_out(edit db, action)
      db.history.insert("second", Event {
        ..event,
        user_id: "lead",
        action,
        subject: subject_of(action),
        detail,
        old_holder_id,
      })
    })

    expect is_saved == (old_holder_id == "ann" and detail == "")
  }
}

test "a plan's event has its chute and its time" {
  right = Event {
    ..event,
    user_id: "lead",
    action: :plan_made,
    subject: "Tray",
    new_plan: plan.move(),
  }

  recorded = each(
    right,
    Event { ..right, new_plan: Move { chute: :film, at: plan.at } },
    Event { ..right, new_plan: Move { chute: :residue, at: event.at } },
    Event { ..right, old_plan: plan.move() },
  )
  is_saved = is_allowed_alone("lead", db => {
    carry_out(edit db, :plan_made)
    db.history.insert("second", recorded)
  })

  expect is_saved == (recorded == right)
}

test "a change that does several things to a tub has to record each" {
  done: List<Action> = [:tub_edited, :card_confirmed, :borrowed]
  for left_out in Action.all {
    is_saved = is_allowed_alone("lead", db => {
      db.tubs.put(flagged, lent(Tub { ..tray_tub(:plastics), color: :blue }, "lead"))
      for action in done {
        if action != left_out { add_event(edit db, "lead", action, "Trays (tub 2)") }
      }
    })

    expect is_saved == not done.has(left_out)
  }
}

test "a tub that's added with a card has to record a confirmation too" {
  expect not is_allowed_alone("lead", db => {
    _ = db.add_tub(tray_tub(:plastics))
    add_event(edit db, "lead", :tub_added, "Trays (tub 11)")
  })
}

test "one event doesn't cover the end of two loans" {
  expect not is_allowed_alone("lead", db => {
    db.tubs.put(out, tray_tub(:plastics))
    db.tubs.put(out_and_flagged, tray_tub(:paper))
    add_event(edit db, "lead", :returned, "Trays (tub 4)")
  })
}

test "a tub's materials exist" {
  expect not may_save("lead", ready, Tub { ..tray_tub(:plastics), contents: ["nothing"] })
  expect not is_allowed("lead", db => db.materials.remove("tray"))
}

test "a tub holds from 1 to 12 different materials" {
  expect Contents.of(List.filled_by(each(1, 12), i => "{i}")) is not none
  expect Contents.of(List.filled_by(each(0, 13), i => "{i}")) is none
  expect Contents.of(["tray", "cup", "tray"]) is none
}
