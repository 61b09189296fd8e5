// The store's rules for names and invitations. These are checked on every change, but not proved.
part of state

fn check_people(before: State, after: State, edit tx: saved_state.Tx) {
  State { names, .. } = after

  only_own_name = names.all_changes(before.names, (id, _, _) => id == tx.user_id)
  tx.guard_rule(
    "only the quality lead can set someone else's name",
    only_own_name or is_by_a_lead(tx),
  )

  names_differ = names.all_changes(before.names, (id, old_name, new_name) => {
    name = new_name else return true
    old_name == new_name or names.all()
      .to_list()
      .all(((other_id, other)) => { other_id == id or not spelling.are_alike(other, name) })
  })

  tx.guard_rule("nobody is given a name that someone else has", names_differ)

  // Accepting is the only change that's ever made in an invitee's name.
  sender = before.invitation_senders.get(tx.user_id)
  tx.guard_rule(
    "an invitation is only accepted while its sender is a quality lead who can sign in",
    sender.map(id => people.is_active_lead(tx, id)) else true,
  )
}
