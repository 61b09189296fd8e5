// The rules that run after every change, whichever mutation made it. If one is broken, nothing is
// saved. Each `proved require` also has the prover show that no mutation can break its rule.
part of state

pub State is saved_state.Stored {
  keeps_members = true
  keeps_jobs = true
  staff_role = Role.lead.rank

  fn rules(before: State, after: State, edit tx: saved_state.Tx) {
    State { names, materials, tubs, history, last_tub_number, invitation_senders: _ } = after
    is_lead = tx.role >= Role.lead.rank

    only_own_name = names.all_changes(before.names, (id, _, _) => id == tx.user_id)
    tx.guard_rule("only the quality lead can set someone else's name", only_own_name or is_lead)

    names_differ = names.all_changes(before.names, (id, old_name, new_name) => {
      name = new_name else return true
      old_name == new_name or names.all()
        .to_list()
        .all(((other_id, other)) => { other_id == id or not spelling.are_alike(other, name) })
    })

    tx.guard_rule("nobody is given a name that someone else has", names_differ)

    // Accepting is the only change that's ever made in an invitee's name.
    sender = before.invitation_senders.get(tx.user_id)
    tx.guard_rule(
      "an invitation is only accepted while its sender is a quality lead who can sign in",
      sender.map(id => people.is_active_lead(tx, id)) else true,
    )

    lead_sets_rules = tx.keeps_rule(
      "only the quality lead can add a material, or change a rule or a plan",
      materials.all_changes(before.materials, (_, old_material, new_material) => {
        is_lead or only_saves_due_plan(old_material, new_material, tx.now)
      }),
    )
    proved require lead_sets_rules

    due_plans_stand = tx.keeps_rule(
      "once a plan's time has come, it's all that can change its material's rule, and can't be undone",
      materials.all_changes(before.materials, (_, old_material, new_material) => {
        old_material?.due_plan(tx.now) is none
          or (new_material?.plan == old_material?.plan
            and new_material?.chute == old_material?.chute)
          or only_saves_due_plan(old_material, new_material, tx.now)
      }),
    )
    proved require due_plans_stand

    plans_are_ahead = tx.keeps_rule(
      "a new plan is for a later time, and names whoever set it",
      materials.all_changes(before.materials, (_, old_material, new_material) => {
        plan = new_material?.plan else return true
        old_material?.plan == plan or (plan.at > tx.now and plan.planner_id == tx.user_id)
      }),
    )
    proved require plans_are_ahead

    lead_keeps_tubs = tx.keeps_rule(
      "only the quality lead can confirm a card, or add, edit or retire a tub",
      tubs.all_changes(
        before.tubs,
        (_, old_tub, new_tub) => is_lead or differ_only_in_loan(old_tub, new_tub),
      ),
    )
    proved require lead_keeps_tubs

    numbers_are_new = tx.keeps_rule(
      "a tub's number is never used again",
      last_tub_number >= before.last_tub_number
        and tubs.all_changes(before.tubs, (number, old_tub, _) => {
          old_tub is not none or before.last_tub_number < number <= last_tub_number
        }),
    )
    proved require numbers_are_new

    new_cards_are_current = tx.keeps_rule(
      "a card is only ever replaced by a current one",
      tubs.all_changes(before.tubs, (_, old_tub, new_tub) => {
        tub = new_tub else return true
        old_tub is none or old_tub?.card == tub.card or after.has_current_card(tub, tx.now)
      }),
    )
    proved require new_cards_are_current

    cards_are_signed = tx.keeps_rule(
      "a new card or confirmation has the user and the time of its change",
      tubs.all_changes(before.tubs, (_, old_tub, new_tub) => {
        tub = new_tub else return true
        ((old_tub?.card else []) == tub.card and old_tub?.confirmed == tub.confirmed)
          or tub.confirmed == Stamp { user_id: tx.user_id, at: tx.now }
      }),
    )
    proved require cards_are_signed

    lends_ready_tubs = tx.keeps_rule(
      "a tub is only lent to whoever asked, with a current card, from the shelf or by an offer to them",
      tubs.all_changes(before.tubs, (_, old_tub, new_tub) => {
        tub = new_tub else return true
        loan = tub.loan else return true
        is_same_loan(old_tub?.loan, loan)
          or ((old_tub?.loan is none or old_tub?.loan?.offered_to == tx.user_id)
            and after.has_current_card(tub, tx.now)
            and loan.holder_id == tx.user_id)
      }),
    )
    proved require lends_ready_tubs

    holders_make_offers = tx.keeps_rule(
      "a loan begins with no offer, and only its holder can make, replace or withdraw one",
      tubs.all_changes(before.tubs, (_, old_tub, new_tub) => {
        loan = new_tub?.loan else return true
        if not is_same_loan(old_tub?.loan, loan) { return loan.offered_to is none }
        old_tub?.loan == loan or loan.holder_id == tx.user_id
      }),
    )
    proved require holders_make_offers

    // The two rules above say how a tub can be passed on.
    loans_only_end = tx.keeps_rule(
      "a tub that's out can only be passed on, or returned by its holder or the quality lead",
      tubs.all_changes(before.tubs, (_, old_tub, new_tub) => {
        loan = old_tub?.loan else return true
        differ_only_in_loan(old_tub, new_tub)
          and (new_tub?.loan is not none or is_lead or loan.holder_id == tx.user_id)
      }),
    )
    proved require loans_only_end

    history_is_kept = tx.keeps_rule(
      "the history is only ever added to",
      history.all_old_rows(before.history, _ => false),
    )
    proved require history_is_kept

    events_are_signed = tx.keeps_rule(
      "a new event has the user and the time of its change, or of a plan that takes effect in it",
      history.all_changes(before.history, (_, old_event, new_event) => {
        if old_event is not none { return true }
        event = new_event else return false
        (event.user_id == tx.user_id and event.at == tx.now)
          or any_change(materials, before.materials, (old_material, new_material) => {
            only_saves_due_plan(old_material, new_material, tx.now)
              and records_plan_as_rule(event, old_material)
          })
      }),
    )
    proved require events_are_signed

    // Only the samples put tubs in a library that had no materials, and they aren't recorded.
    tubs_are_recorded = tx.keeps_rule(
      "the history records what's done to each tub",
      before.materials.size() == 0 or tubs.all_changes(before.tubs, (number, old_tub, new_tub) => {
        name = new_tub?.name else old_tub?.name else ""
        after.has_tub_events(before, old_tub, new_tub, "{name} (tub {number})")
      }),
    )
    proved require tubs_are_recorded

    // A line has a name and a chute, so no tub is held back by a change that isn't on record.
    rules_are_recorded = tx.keeps_rule(
      "the history records each change to a material's line on a card",
      materials.all_changes(before.materials, (_, old_material, new_material) => {
        (some(was), some(material)) = (old_material, new_material) else return true
        Material { name, chute, .. } = material
        (chute == was.chute or after.has_new_event(before, :rule_changed, name))
          and (name == was.name or after.has_new_event(before, :material_renamed, name))
      }),
    )
    proved require rules_are_recorded

    plans_are_recorded = tx.keeps_rule(
      "the history records each plan that's made, replaced, cancelled, ended early or carried out",
      materials.all_changes(before.materials, (_, old_material, new_material) => {
        material = new_material else return true
        if only_saves_due_plan(old_material, new_material, tx.now) {
          return after.any_new_event(before, event => records_plan_as_rule(event, old_material))
        }

        old_material?.plan == material.plan
          or after.has_plan_event(before, old_material?.plan, material)
      }),
    )
    proved require plans_are_recorded
  }

  fn invariants(before: State, after: State, edit checks: saved_state.Checks) {
    State { materials, tubs, .. } = after
    materials_exist = checks.keeps_rule(
      "a tub's materials exist",
      tubs.all_changes(before.tubs, (_, old_tub, new_tub) => {
        tub = new_tub else return true
        old_tub?.contents == tub.contents or after.has_materials(tub.contents)
      }) and materials.all_changes(before.materials, (_, _, material) => material is not none),
    )
    proved require materials_exist
    proved require if before.is_valid() and checks.have_passed() { after.is_valid() }
  }
}

// Whether all that has happened to a material is that its due plan has been saved as its rule.
fn only_saves_due_plan(old_material: Material?, new_material: Material?, now: Moment) -> Bool {
  material = old_material else return false
  plan = material.plan else return false
  last_change = RuleChange { old_chute: material.chute, reason: plan.reason, at: plan.at }
  plan.at <= now
    and new_material == Material { ..material, chute: plan.chute, last_change, plan: none }
}

// Whether the event records the material's plan as a rule change, by its planner and at its time.
fn records_plan_as_rule(event: Event, material: Material?) -> Bool {
  plan = material?.plan else return false
  event.action == :rule_changed
    and event.subject == material?.name
    and event.user_id == plan.planner_id
    and event.at == plan.at
    and event.old_plan == plan.move()
}

// This is false for a tub that's being added or removed.
fn differ_only_in_loan(old_tub: Tub?, new_tub: Tub?) -> Bool {
  (some(was), some(tub)) = (old_tub, new_tub) else return false
  Tub { ..was, loan: tub.loan } == tub
}

// Whether they differ only in their offers, or there's no loan either time.
fn is_same_loan(old_loan: Loan?, new_loan: Loan?) -> Bool {
  (some(was), some(loan)) = (old_loan, new_loan) else return old_loan == new_loan
  was.id == loan.id and was.holder_id == loan.holder_id and was.since == loan.since
}

// Whether there's a new event for each thing that has been done to the tub.
fn State.has_tub_events(self, before: State, old_tub: Tub?, new_tub: Tub?, subject: Str) -> Bool {
  tub = new_tub else return @has_new_event(before, :tub_retired, subject)
  start = old_tub else Tub { ..tub, card: [], confirmed: none, loan: none }
  has_same_card = start.card == tub.card and start.confirmed == tub.confirmed
  has_same_details =
    Tub { ..start, card: tub.card, confirmed: tub.confirmed, loan: tub.loan } == tub
  (old_tub is not none or @has_new_event(before, :tub_added, subject))
    and (has_same_details or @has_new_event(before, :tub_edited, subject))
    and (has_same_card or @has_new_event(before, :card_confirmed, subject))
    and (is_same_loan(start.loan, tub.loan)
      or @has_loan_event(before, start.loan, tub.loan, subject))
}

// Whether there's a new event for the step from one loan to another. If a loan ends, the event has
// its holder's account, and no words, since a name in those would go out of date.
fn State.has_loan_event(
  self,
  before: State,
  old_loan: Loan?,
  new_loan: Loan?,
  subject: Str,
) -> Bool {
  ended = old_loan else return @has_new_event(before, :borrowed, subject)
  action: Action = if new_loan is none { :returned } else { :taken_over }
  @any_new_event(before, event => {
    event.action == action
      and event.subject == subject
      and (event.old_holder_id else event.user_id) == ended.holder_id
      and event.detail == ""
  })
}

// Whether there's a new event for the step from `old_plan` to the material's plan, with the chute
// and the time of each.
fn State.has_plan_event(self, before: State, old_plan: Plan?, material: Material) -> Bool {
  action: Action = match (old_plan, material.plan) {
    (none, _) => :plan_made
    (some(_), some(_)) => :plan_replaced
    (some(plan), none) => if plan.chute == material.chute { :plan_ended } else { :plan_cancelled }
  }

  @any_new_event(before, event => {
    event.action == action
      and event.subject == material.name
      and event.old_plan == old_plan?.move()
      and event.new_plan == material.plan?.move()
  })
}

fn State.has_new_event(self, before: State, action: Action, subject: Str) -> Bool {
  @any_new_event(before, event => event.action == action and event.subject == subject)
}

inline fn State.any_new_event(self, before: State, test: fn(Event) -> Bool) -> Bool {
  any_change(@history, before.history, (_, added) => added is some(event) and test(event))
}

// Whether `test` is true of the old and new values of some row that has changed. The store only has
// `all_changes`, so this asks whether it's untrue that they all fail. That reads just this change's
// rows, so a long history costs nothing.
inline fn any_change<V: Equal + Copy + Owned, By: store.Indexes<Text, V>>(
  table: store.Table<Text, V, store.InMemory, By>,
  before: store.Table<Text, V, store.InMemory, By>,
  test: fn(V?, V?) -> Bool,
) -> Bool {
  not table.all_changes(before, (_, old_row, new_row) => not test(old_row, new_row))
}
