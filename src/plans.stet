// Rule changes that the lead has planned for a later time.
import calls { Seen }
import server/backend { Tx, User }
import ../share/chutes { Chute }
import ./access
import ./history
import ./materials { Material }
import ./roles
import ./state { Action, Note, Plan, State }

// Makes a plan, in place of any that the material has.
export mutation set(
  user: User,
  edit db: State,
  edit tx: Tx,
  seen: Seen<Material>,
  chute: Chute,
  at: Moment,
  reason: Note,
) {
  claim succeeds
    == (roles.is_lead(user.role)
      and materials.is_up_to_date(seen.value, old db, tx.now)
      and chute != seen.value.chute
      and at > tx.now)

  // The plan is all that's new, so it changes no rule and flags no tub.
  claim db.changes_only_material(old db, seen.value.id)
  claim if succeeds {
    (old db).materials.row(seen.value.id) is some(was)
      and any Tx.new_id() returned id {
        db.materials.row(seen.value.id)
          == state.Material { ..was, plan: Plan { id, chute, at, reason, planner_id: user.id } }
      }
  }

  claim if succeeds { db.has_one_more_event(old db) }

  access.check_lead(user, "plan a rule change")
  saved = materials.as_seen(db, seen, tx.now)
  materials.check_chute_is_new(saved, chute)
  if at <= tx.now {
    fail calls.invalid("Choose a time in the future.", field: "at")
  }

  plan = Plan { id: tx.new_id(), chute, at, reason, planner_id: tx.user_id }
  db.materials.put(seen.value.id, state.Material { ..saved, plan })
  action: Action = if saved.plan is none { :plan_made } else { :plan_replaced }
  history.record_plan(edit db, edit tx, action, saved, plan)
}

export mutation cancel(user: User, edit db: State, edit tx: Tx, seen: Seen<Material>) {
  claim succeeds
    == (roles.is_lead(user.role)
      and materials.is_up_to_date(seen.value, old db, tx.now)
      and seen.value.plan is not none)
  claim db.changes_only_material(old db, seen.value.id)
  claim if succeeds {
    (old db).materials.row(seen.value.id) is some(was)
      and db.materials.row(seen.value.id) == state.Material { ..was, plan: none }
      and db.has_one_more_event(old db)
  }

  access.check_lead(user, "cancel a plan")
  saved = materials.as_seen(db, seen, tx.now)
  if saved.plan is none { fail calls.invalid("{saved.name} has no plan.") }

  db.materials.put(seen.value.id, state.Material { ..saved, plan: none })
  history.record_plan(edit db, edit tx, :plan_cancelled, saved, none)
}
