// The materials that the plant sorts. Each has one rule, which is the chute that it goes down.
import calls { Edit, Seen }
import unicode
import server/backend { Now, Tx, User }
import ../share/chutes { Chute }
import ../share/looks { Color, Shape }
import ./access
import ./history
import ./roles
import ./spelling
import ./state { Name, Note, RuleChange, State }

// What the lead can edit without changing a rule.
pub data Details { name: Name, tip: Note, shape: Shape = :tray, color: Color = :green }

pub data Plan { id: Text, chute: Chute, at: Moment, reason: Text }

pub data Material {
  key id: Text,
  details: Details,
  chute: Chute,
  last_change: RuleChange?,
  plan: Plan?,
}

fn Details.new(saved: state.Material) -> Details {
  Details { name: saved.name, tip: saved.tip, shape: saved.shape, color: saved.color }
}

pub fn Material.new(id: Str, saved: state.Material, now: Moment) -> Material {
  today = saved.as_of(now)
  plan = today.plan.map(it => Plan { id: it.id, chute: it.chute, at: it.at, reason: it.reason })
  Material { id, details: Details(today), chute: today.chute, last_change: today.last_change, plan }
}

// Whether a screen that shows this isn't behind, and no plan is waiting to be saved as the rule.
pub spec fn is_up_to_date(shown: Material, db: State, now: Moment) -> Bool {
  db.materials.row(shown.id) is some(saved)
    and shown == Material(shown.id, saved, now)
    and if saved.plan is some(plan) { now < plan.at }
}

// Returns the material whose rule or plan is to change, and fails if the lead's screen is behind.
pub fn as_seen(db: State, seen: Seen<Material>, now: Moment) -> state.Material {
  saved = db.material(seen.value.id)
  if saved.due_plan(now) is some(plan) {
    if seen.value.plan is none {
      fail calls.invalid("The new rule for {saved.name} hasn't been saved yet. Try again later.")
    }

    fail calls.invalid("Its plan's time has come, so {saved.name} now goes to {plan.chute.label}.")
  }

  seen.check_unchanged(Material(seen.value.id, saved, now))
  saved
}

pub fn check_chute_is_new(saved: state.Material, chute: Chute) {
  if chute == saved.chute {
    fail calls.invalid("{saved.name} already goes to {chute.label}.")
  }
}

export query list(_user: User, db: State, now: Now) -> List<Material> {
  // Every material is listed with today's chute, just as `change_rule` expects to get it back.
  claim succeeds and every id: Text {
    if db.materials.row(id) is not none {
      any material in result { material.id == id }
    }
  }

  claim succeeds and every material in result {
    db.materials.row(material.id) is some(saved)
      and material == Material(material.id, saved, now)
      and material.details.name == saved.name
      and material.chute == saved.chute_at(now)
      and material.plan?.chute == saved.plan_after(now)?.chute
      and material.plan?.at == saved.plan_after(now)?.at
  }

  all = db.materials.all().map(row => Material(row.key(), row.value(), now))
  all.sorted_by(material => unicode.lower(material.details.name))
}

export mutation add(
  user: User,
  edit db: State,
  edit tx: Tx,
  details: Details,
  chute: Chute,
) -> Text {
  claim if succeeds {
    db.changes_only_material(old db, result)
      and (old db).materials.row(result) is none
      and db.materials.row(result) is some(added)
      and added.chute == chute
      and added.name == spelling.tidy(details.name)
      and Details(added) == Details { ..details, name: added.name }
  }

  access.check_lead(user, "add a material")
  Details { tip, shape, color, .. } = details
  name = tidy_name(details.name)
  id = tx.new_id()
  check_name_is_free(db, name, id)
  db.materials.insert(id, state.Material { name, tip, shape, color, chute })
  id
}

export mutation update(
  user: User,
  edit db: State,
  edit tx: Tx,
  id: Text,
  change: Edit<Details>,
) -> Details {
  // No rule or plan changes, and no card is brought up to date behind the lead's back.
  claim db.changes_only_material(old db, id)
  claim db.materials.row(id)?.chute == (old db).materials.row(id)?.chute
  claim db.materials.row(id)?.plan == (old db).materials.row(id)?.plan

  access.check_lead(user, "edit a material")
  saved = db.material(id)
  Details { name: typed, tip, shape, color } = change.over(Details(saved))

  // A name that looks the same stays as it's printed, even if that was never tidied.
  is_renamed = spelling.tidy(typed) != spelling.tidy(saved.name)
  name = if is_renamed { tidy_name(typed) } else { saved.name }
  check_name_is_free(db, name, id)
  edited = state.Material { ..saved, name, tip, shape, color }
  db.materials.put(id, edited)
  if name != saved.name { history.record_rename(edit db, edit tx, saved, name) }

  Details(edited)
}

export mutation change_rule(
  user: User,
  edit db: State,
  edit tx: Tx,
  seen: Seen<Material>,
  chute: Chute,
  reason: Note,
) {
  // The lead is refused only if their screen is behind, or the chute is the same.
  claim succeeds
    == (roles.is_lead(user.role)
      and is_up_to_date(seen.value, old db, tx.now)
      and chute != seen.value.chute)

  // No card that sends this material anywhere else counts as current afterward. That follows from
  // the next claims, but only if `card_is_right` goes by what they say is saved.
  claim if succeeds {
    every number: Int {
      if (old db).tubs.row(number) is some(tub) {
        db.tubs.row(number) == tub and every i in 0..tub.contents.size {
          if tub.contents[i] == seen.value.id and tub.card.get(i)?.chute != chute {
            not db.card_is_right(tub, tx.now)
          }
        }
      }
    }
  }

  // This material goes to the chute that was asked for, and keeps its name. No other moves. Its
  // plan stays, unless that was for the same chute.
  claim db.changes_only_material(old db, seen.value.id)
  claim if succeeds {
    (old db).materials.row(seen.value.id) is some(was)
      and db.materials.row(seen.value.id) == state.Material {
        ..was,
        chute,
        last_change: RuleChange { old_chute: was.chute, reason, at: tx.now },
        plan: if was.plan?.chute == chute { none } else { was.plan },
      }
  }

  claim if succeeds {
    db.history.size() - (old db).history.size()
      == if seen.value.plan?.chute == chute { 2 } else { 1 }
  }

  access.check_lead(user, "change a rule")
  saved = as_seen(db, seen, tx.now)
  check_chute_is_new(saved, chute)

  last_change = RuleChange { old_chute: saved.chute, reason, at: tx.now }
  ends_plan = saved.plan?.chute == chute
  plan = if ends_plan { none } else { saved.plan }
  db.materials.put(seen.value.id, state.Material { ..saved, chute, last_change, plan })
  history.record_rule_change(edit db, edit tx, saved, chute, reason)
  if ends_plan {
    history.record_plan(edit db, edit tx, :plan_ended, saved, none)
  }
}

// A card knows a material only by its name, so two can't share one.
fn check_name_is_free(db: State, name: Str, id: Str) {
  for row in db.materials.all() {
    other = row.value().name
    if row.key() != id and spelling.are_alike(other, name) {
      fail calls.invalid("There's already a material called {other}.")
    }
  }
}

fn tidy_name(typed: Str) -> Name {
  Name.of(spelling.tidy(typed)) else fail calls.invalid("Enter a name of up to 40 characters.")
}
