// A record of who did what, as for finding out who taught from a card before it was corrected.
import server/backend { Tx, User }
import ../share/chutes { Chute }
import ./account
import ./state { Action, Event, Material, Move, Plan, Stamp, State, Tub }

// Every event is put together here. It's by whoever is making the change, and at its time, unless
// `by` says otherwise.
fn record(
  edit db: State,
  edit tx: Tx,
  action: Action,
  take subject: Text,
  take detail: Text = "",
  take old_plan: Move? = none,
  take new_plan: Move? = none,
  take old_holder_id: Text? = none,
  by: Stamp? = none,
) {
  (user_id, at) = (by?.user_id else tx.user_id, by?.at else tx.now)
  event = Event { user_id, at, action, subject, detail, old_plan, new_plan, old_holder_id }
  db.history.insert(tx.new_id(), event)
}

pub fn record_tub(
  edit db: State,
  edit tx: Tx,
  action: Action,
  number: Int,
  tub: Tub,
  detail: Str = "",
) {
  record(edit db, edit tx, action, subject_of(number, tub), detail)
}

// `was` is the tub with the loan that's ending.
pub fn record_loan_end(edit db: State, edit tx: Tx, action: Action, number: Int, was: Tub) {
  holder_id = was.loan?.holder_id
  old_holder_id = if holder_id == tx.user_id { none } else { holder_id }
  record(edit db, edit tx, action, subject_of(number, was), old_holder_id: old_holder_id)
}

// In these, `was` is the material as it was before the change.
pub fn record_rename(edit db: State, edit tx: Tx, was: Material, name: Str) {
  record(edit db, edit tx, :material_renamed, name, "Was {was.name}")
}

pub fn record_rule_change(edit db: State, edit tx: Tx, was: Material, chute: Chute, reason: Str) {
  record(edit db, edit tx, :rule_changed, was.name, describe_change(was.chute, chute, reason))
}

// `plan` is the one that the material is left with.
pub fn record_plan(edit db: State, edit tx: Tx, action: Action, was: Material, plan: Plan?) {
  (old_plan, new_plan) = (was.plan?.move(), plan?.move())
  record(edit db, edit tx, action, was.name, plan?.reason else "", old_plan, new_plan)
}

// A plan whose time has come is recorded as if its planner had changed the rule just then.
pub fn record_due_plan(edit db: State, edit tx: Tx, was: Material, plan: Plan) {
  detail = describe_change(was.chute, plan.chute, plan.reason)
  planner = Stamp { user_id: plan.planner_id, at: plan.at }
  record(edit db, edit tx, :rule_changed, was.name, detail, old_plan: plan.move(), by: planner)
}

fn subject_of(number: Int, tub: Tub) -> Text { "{tub.name} (tub {number})" }

// Reads back the number that `subject_of` wrote. A name may look like one, so it only goes by the
// subject's end, and only if that's a tub's.
fn tub_number_in(action: Action, subject: Str) -> Int? {
  if not is_about_a_tub(action) { return none }
  last_word = try subject.cut_last(' ').1
  (try last_word.strip_suffix(")")).to_int()
}

pub proof fn tub_number_reads_back(action: Action, number: Int, tub: Tub) {
  claim if is_about_a_tub(action) { tub_number_in(action, subject_of(number, tub)) == number }
}

table is_about_a_tub(action: Action) -> Bool {
  :borrowed or :returned or :taken_over                          => true
  :card_confirmed or :tub_added or :tub_edited or :tub_retired   => true
  :rule_changed or :material_renamed                             => false
  :plan_made or :plan_replaced or :plan_cancelled or :plan_ended => false
}

fn describe_change(from: Chute, to: Chute, reason: Str) -> Text {
  detail = "{from.label} → {to.label}. {reason}"
  detail.trim()
}

// Puts "as planned" after the change that `describe_change` wrote, which ends at its first period.
// Saved events don't have those words, so they're added as each is read.
fn mark_as_planned(detail: Str) -> Text {
  (change, reason) = detail.cut('.')
  "{change}, as planned.{reason else ""}"
}

// An event as the page gets it. The page words the plans, since only it knows the reader's zone.
pub data Entry {
  key id: Text,
  at: Moment,
  person: Text,
  action: Action,
  subject: Text,
  tub_number: Int?,
  detail: Text,
  old_plan: Move?,
  new_plan: Move?,
  old_holder: Text?,
}

const max_entries = 1_000

// Gives the newest first.
export query recent(_user: User, db: State) -> List<Entry> {
  claim succeeds and result.size == min(db.history.size(), 1_000)
  claim succeeds and every i in 1..result.size { result[i - 1].id > result[i].id }

  claim succeeds and every entry in result {
    db.history.row(entry.id) is some(event)
      and entry.action == event.action
      and entry.subject == event.subject
      and entry.tub_number == tub_number_in(event.action, event.subject)
      and entry.detail
        == if event.action == :rule_changed and event.old_plan is not none {
          mark_as_planned(event.detail)
        } else {
          event.detail
        }
      and entry.old_plan == event.old_plan
      and entry.new_plan == event.new_plan
      and entry.at == event.at
      and entry.person == (db.names.row(event.user_id) else "")
      and entry.old_holder == event.old_holder_id.map(id => db.names.row(id) else "")
  }

  db.history.all().reversed().limit(max_entries).map(row => {
    Event { user_id, at, action, subject, detail, old_plan, new_plan, old_holder_id } = row.value()
    was_planned = action is :rule_changed and old_plan is not none
    Entry {
      id: row.key(),
      at,
      person: account.name_of(db, user_id),
      action,
      subject,
      tub_number: tub_number_in(action, subject),
      detail: if was_planned { mark_as_planned(detail) } else { detail },
      old_plan,
      new_plan,
      old_holder: old_holder_id.map(id => account.name_of(db, id)),
    }
  })
}
