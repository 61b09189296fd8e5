// The rules that run after every change, whichever mutation made it. If one is broken, nothing is
// saved. Each `proved require` also has the prover show that no mutation can break its rule.
//
// They're in rules/, by subject. They restate what the mutations do on purpose, so don't merge the
// two, or one slip would change both.
part of state

pub State is saved_state.Stored {
  keeps_members = true
  keeps_jobs = true
  staff_role = Role.lead.rank

  fn rules(before: State, after: State, edit tx: saved_state.Tx) {
    // A new table won't compile until it's listed here, as a reminder to give it rules.
    State { history, names: _, materials: _, tubs: _, last_tub_number: _, invitation_senders: _ } =
      after

    check_people(before, after, edit tx)
    check_plans(before, after, edit tx)
    check_tubs(before, after, edit tx)
    check_loans(before, after, edit tx)
    check_history(before, after, edit tx)

    // One proved rule has to stay here. A function only passes its helpers' `proved require` lines
    // on to its callers, who are the mutations, if it has such a line itself.
    history_is_kept = tx.keeps_rule(
      "the history is only ever added to",
      history.all_old_rows(before.history, _ => false),
    )
    proved require history_is_kept
  }

  fn invariants(before: State, after: State, edit checks: saved_state.Checks) {
    State { materials, tubs, .. } = after
    materials_exist = checks.keeps_rule(
      "a tub's materials exist",
      tubs.all_changes(before.tubs, (_, old_tub, new_tub) => {
        tub = new_tub else return true
        old_tub?.contents == tub.contents or after.has_materials(tub.contents)
      }) and materials.all_changes(before.materials, (_, _, material) => material is not none),
    )
    proved require materials_exist
    proved require if before.is_valid() and checks.have_passed() { after.is_valid() }
  }
}

fn is_by_a_lead(tx: saved_state.Tx) -> Bool { tx.role >= Role.lead.rank }
