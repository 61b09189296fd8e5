// Rule changes that the lead has planned for a later time. A plan is the rule from its time on, by
// `Material.as_of`, so all that's left to do then is to save that and record it.
import calls { Seen }
import logging
import server/backend { Tx, User }
import server/jobs
import server/rules
import ../share/chutes { Chute }
import ./access
import ./history
import ./materials { Material }
import ./roles
import ./state { Action, database, Note, Plan, RuleChange, State }

// Makes a plan, in place of any that the material has.
export mutation set(
  user: User,
  edit db: State,
  edit tx: Tx,
  seen: Seen<Material>,
  chute: Chute,
  at: Moment,
  reason: Note,
) {
  claim succeeds
    == (roles.is_lead(user.role)
      and materials.is_up_to_date(seen.value, old db, tx.now)
      and chute != seen.value.chute
      and at > tx.now)

  // The plan is all that's new, so it changes no rule and flags no tub.
  claim db.changes_only_material(old db, seen.value.id)
  claim if succeeds {
    (old db).materials.row(seen.value.id) is some(was)
      and db.materials.row(seen.value.id) is some(material)
      and state.Material { ..material, plan: none } == state.Material { ..was, plan: none }
  }

  claim if succeeds {
    any Tx.new_id() returned id {
      db.materials.row(seen.value.id)?.plan
        == Plan { id, chute, at, reason, planner_id: tx.user_id }
    }
  }

  claim if succeeds { db.has_one_more_event(old db) }

  access.check_lead(user, "plan a rule change")
  saved = materials.as_seen(db, seen, tx.now)
  materials.check_chute_is_new(saved, chute)
  if at <= tx.now {
    fail calls.invalid("Choose a time in the future.", field: "at")
  }

  plan = Plan { id: tx.new_id(), chute, at, reason, planner_id: tx.user_id }
  db.materials.put(seen.value.id, state.Material { ..saved, plan })
  action: Action = if saved.plan is none { :plan_made } else { :plan_replaced }
  history.record_plan(edit db, edit tx, action, saved, plan)
}

export mutation cancel(user: User, edit db: State, edit tx: Tx, seen: Seen<Material>) {
  claim succeeds
    == (roles.is_lead(user.role)
      and materials.is_up_to_date(seen.value, old db, tx.now)
      and seen.value.plan is not none)
  claim db.changes_only_material(old db, seen.value.id)
  claim if succeeds {
    (old db).materials.row(seen.value.id) is some(was)
      and db.materials.row(seen.value.id) == state.Material { ..was, plan: none }
      and db.has_one_more_event(old db)
  }

  access.check_lead(user, "cancel a plan")
  saved = materials.as_seen(db, seen, tx.now)
  if saved.plan is none { fail calls.invalid("{saved.name} has no plan.") }

  db.materials.put(seen.value.id, state.Material { ..saved, plan: none })
  history.record_plan(edit db, edit tx, :plan_cancelled, saved, none)
}

// Saves a material's plan as its rule, if its time has come, and records that in its planner's
// name. Their role doesn't matter any more.
pub fn save_if_due(edit db: State, edit tx: Tx, id: Str) {
  claim succeeds and db.changes_only_material(old db, id)

  // The plan goes as it's saved, so a second call does nothing, and nor does an early one.
  claim if (old db).materials.row(id) is some(was) and was.plan is some(due) and due.at <= tx.now {
    db.has_one_more_event(old db)
      and db.materials.row(id) == state.Material {
        ..was,
        chute: due.chute,
        last_change: RuleChange { old_chute: was.chute, reason: due.reason, at: due.at },
        plan: none,
      }
  } else {
    identical(db, old db)
  }

  saved = db.materials.get(id) else return
  plan = saved.due_plan(tx.now) else return

  // A full store refuses new plans, so this can only happen once more for each material.
  tx.allow_when_full()
  db.materials.put(id, saved.as_of(tx.now))
  history.record_due_plan(edit db, edit tx, saved, plan)
}

// Saves each plan as its time comes, until the server stops.
pub fn save_each_when_due() {
  jobs.when_due(database, db => db.materials.times(it => it.planned), save_if_due)
}

// Saves those that came due while the server was off. It runs before the first request, so that the
// history has them in order.
pub fn catch_up() {
  due = database.state().materials.all_by(it => it.planned.index).through(Clock.now()).keys()
  for id in due {
    database.change(rules.no_caller(), (db, tx) => save_if_due(edit db, edit tx, id)) catch e {
      logging.warn("a plan that's due couldn't be saved as the rule, and will be tried again: {e}")
      return
    }
  }
}
