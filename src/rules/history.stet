// The store's rules for what the history records. That it's only ever added to is in rules.stet.
part of state

fn check_history(before: State, after: State, edit tx: saved_state.Tx) {
  State { materials, tubs, history, .. } = after

  events_are_signed = tx.keeps_rule(
    "a new event has the user and the time of its change, or of a plan that takes effect in it",
    history.all_changes(before.history, (_, old_event, new_event) => {
      if old_event is not none { return true }
      event = new_event else return false
      (event.user_id == tx.user_id and event.at == tx.now)
        or any_change(materials, before.materials, (old_material, new_material) => {
          only_saves_due_plan(old_material, new_material, tx.now)
            and records_plan_as_rule(event, old_material)
        })
    }),
  )
  proved require events_are_signed

  // Only the samples put tubs in a library that had no materials, and they aren't recorded.
  tubs_are_recorded = tx.keeps_rule(
    "the history records what's done to each tub",
    before.materials.size() == 0 or tubs.all_changes(before.tubs, (number, old_tub, new_tub) => {
      name = new_tub?.name else old_tub?.name else ""
      after.has_tub_events(before, old_tub, new_tub, "{name} (tub {number})")
    }),
  )
  proved require tubs_are_recorded

  // A line has a name and a chute, so no tub is held back by a change that isn't on record.
  rules_are_recorded = tx.keeps_rule(
    "the history records each change to a material's line on a card",
    materials.all_changes(before.materials, (_, old_material, new_material) => {
      (some(was), some(material)) = (old_material, new_material) else return true
      Material { name, chute, .. } = material
      (chute == was.chute or after.has_new_event(before, :rule_changed, name))
        and (name == was.name or after.has_new_event(before, :material_renamed, name))
    }),
  )
  proved require rules_are_recorded

  plans_are_recorded = tx.keeps_rule(
    "the history records each plan that's made, replaced, cancelled, ended early or carried out",
    materials.all_changes(before.materials, (_, old_material, new_material) => {
      material = new_material else return true
      if only_saves_due_plan(old_material, new_material, tx.now) {
        return after.any_new_event(before, event => records_plan_as_rule(event, old_material))
      }

      old_material?.plan == material.plan
        or after.has_plan_event(before, old_material?.plan, material)
    }),
  )
  proved require plans_are_recorded
}

// Whether there's a new event for each thing that has been done to the tub.
fn State.has_tub_events(self, before: State, old_tub: Tub?, new_tub: Tub?, subject: Str) -> Bool {
  tub = new_tub else return @has_new_event(before, :tub_retired, subject)
  start = old_tub else Tub { ..tub, card: [], confirmed: none, loan: none }
  has_same_card = start.card == tub.card and start.confirmed == tub.confirmed
  has_same_details =
    Tub { ..start, card: tub.card, confirmed: tub.confirmed, loan: tub.loan } == tub
  (old_tub is not none or @has_new_event(before, :tub_added, subject))
    and (has_same_details or @has_new_event(before, :tub_edited, subject))
    and (has_same_card or @has_new_event(before, :card_confirmed, subject))
    and (is_same_loan(start.loan, tub.loan)
      or @has_loan_event(before, start.loan, tub.loan, subject))
}

// Whether there's a new event for the step from one loan to another. If a loan ends, the event has
// its holder's account, and no words, since a name in those would go out of date.
fn State.has_loan_event(
  self,
  before: State,
  old_loan: Loan?,
  new_loan: Loan?,
  subject: Str,
) -> Bool {
  ended = old_loan else return @has_new_event(before, :borrowed, subject)
  action: Action = if new_loan is none { :returned } else { :taken_over }
  @any_new_event(before, event => {
    event.action == action
      and event.subject == subject
      and (event.old_holder_id else event.user_id) == ended.holder_id
      and event.detail == ""
  })
}

// Whether there's a new event for the step from `old_plan` to the material's plan, with the chute
// and the time of each.
fn State.has_plan_event(self, before: State, old_plan: Plan?, material: Material) -> Bool {
  action: Action = match (old_plan, material.plan) {
    (none, _) => :plan_made
    (some(_), some(_)) => :plan_replaced
    (some(plan), none) => if plan.chute == material.chute { :plan_ended } else { :plan_cancelled }
  }

  @any_new_event(before, event => {
    event.action == action
      and event.subject == material.name
      and event.old_plan == old_plan?.move()
      and event.new_plan == material.plan?.move()
  })
}

// Whether the event records the material's plan as a rule change, by its planner and at its time.
fn records_plan_as_rule(event: Event, material: Material?) -> Bool {
  plan = material?.plan else return false
  event.action == :rule_changed
    and event.subject == material?.name
    and event.user_id == plan.planner_id
    and event.at == plan.at
    and event.old_plan == plan.move()
}

fn State.has_new_event(self, before: State, action: Action, subject: Str) -> Bool {
  @any_new_event(before, event => event.action == action and event.subject == subject)
}

inline fn State.any_new_event(self, before: State, test: fn(Event) -> Bool) -> Bool {
  any_change(@history, before.history, (_, added) => added is some(event) and test(event))
}

// Whether `test` is true of the old and new values of some row that has changed. The store only has
// `all_changes`, so this asks whether it's untrue that they all fail. That reads just this change's
// rows, so a long history costs nothing.
inline fn any_change<V: Equal + Copy + Owned, By: store.Indexes<Text, V>>(
  table: store.Table<Text, V, store.InMemory, By>,
  before: store.Table<Text, V, store.InMemory, By>,
  test: fn(V?, V?) -> Bool,
) -> Bool {
  not table.all_changes(before, (_, old_row, new_row) => not test(old_row, new_row))
}
