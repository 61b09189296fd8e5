// The store's rules for materials, their chutes and their plans.
part of state

fn check_plans(before: State, after: State, edit tx: saved_state.Tx) {
  State { materials, .. } = after

  lead_sets_rules = tx.keeps_rule(
    "only the quality lead can add a material, or change a rule or a plan",
    materials.all_changes(before.materials, (_, old_material, new_material) => {
      is_by_a_lead(tx) or only_saves_due_plan(old_material, new_material, tx.now)
    }),
  )
  proved require lead_sets_rules

  due_plans_stand = tx.keeps_rule(
    "once a plan's time has come, it's all that can change its material's rule, and can't be undone",
    materials.all_changes(before.materials, (_, old_material, new_material) => {
      old_material?.due_plan(tx.now) is none
        or (new_material?.plan == old_material?.plan and new_material?.chute == old_material?.chute)
        or only_saves_due_plan(old_material, new_material, tx.now)
    }),
  )
  proved require due_plans_stand

  plans_are_ahead = tx.keeps_rule(
    "a new plan is for a later time, and names whoever set it",
    materials.all_changes(before.materials, (_, old_material, new_material) => {
      plan = new_material?.plan else return true
      old_material?.plan == plan or (plan.at > tx.now and plan.planner_id == tx.user_id)
    }),
  )
  proved require plans_are_ahead
}

// Whether all that has happened to a material is that its due plan has been saved as its rule.
fn only_saves_due_plan(old_material: Material?, new_material: Material?, now: Moment) -> Bool {
  material = old_material else return false
  plan = material.plan else return false
  last_change = RuleChange { old_chute: material.chute, reason: plan.reason, at: plan.at }
  plan.at <= now
    and new_material == Material { ..material, chute: plan.chute, last_change, plan: none }
}
