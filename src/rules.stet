// The rules that run after every change, whichever mutation made it. If one is broken, nothing is
// saved. Each `proved require` also has the prover show that no mutation can break its rule.
part of state

pub State is saved_state.Stored {
  keeps_members = true
  keeps_jobs = true
  staff_role = Role.lead.rank

  fn rules(before: State, after: State, edit tx: saved_state.Tx) {
    State { names, materials } = after
    is_lead = tx.role >= Role.lead.rank

    only_own_name = names.all_changes(before.names, (id, _, _) => id == tx.user_id)
    tx.guard_rule("only the quality lead can set someone else's name", only_own_name or is_lead)

    lead_sets_rules = tx.keeps_rule(
      "only the quality lead can add a material or change a rule",
      materials.all_changes(before.materials, (_, _, _) => is_lead),
    )
    proved require lead_sets_rules
  }
}
