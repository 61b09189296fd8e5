// A record of who did what, as for finding out who taught from a card before it was corrected.
import server/backend { Tx, User }
import ../share/chutes { Chute }
import ./account
import ./state { Action, Event, Material, Move, Plan, State, Tub }

pub fn record(edit db: State, edit tx: Tx, action: Action, subject: Str, detail: Str) {
  db.history.insert(tx.new_id(), Event { user_id: tx.user_id, at: tx.now, action, subject, detail })
}

pub fn record_tub(
  edit db: State,
  edit tx: Tx,
  action: Action,
  number: Int,
  tub: Tub,
  detail: Str = "",
) {
  record(edit db, edit tx, action, subject_of(number, tub), detail)
}

// `was` is the tub with the loan that's ending.
pub fn record_loan_end(edit db: State, edit tx: Tx, action: Action, number: Int, was: Tub) {
  holder_id = was.loan?.holder_id
  db.history.insert(tx.new_id(), Event {
    user_id: tx.user_id,
    at: tx.now,
    action,
    subject: subject_of(number, was),
    detail: "",
    old_holder_id: if holder_id == tx.user_id { none } else { holder_id },
  })
}

fn subject_of(number: Int, tub: Tub) -> Text { "{tub.name} (tub {number})" }

// Reads back the number that `subject_of` wrote. A name may look like one, so it only goes by the
// subject's end, and only if that's a tub's.
fn tub_number_in(action: Action, subject: Str) -> Int? {
  if not is_about_a_tub(action) { return none }
  last_word = try subject.cut_last(' ').1
  (try last_word.strip_suffix(")")).to_int()
}

pub proof fn tub_number_reads_back(action: Action, number: Int, tub: Tub) {
  claim if is_about_a_tub(action) { tub_number_in(action, subject_of(number, tub)) == number }
}

table is_about_a_tub(action: Action) -> Bool {
  :borrowed or :returned or :taken_over                          => true
  :card_confirmed or :tub_added or :tub_edited or :tub_retired   => true
  :rule_changed or :material_renamed                             => false
  :plan_made or :plan_replaced or :plan_cancelled or :plan_ended => false
}

// The page takes the first sentence for the change.
pub fn describe_change(from: Chute, to: Chute, reason: Str) -> Text {
  detail = "{from.label} → {to.label}. {reason}"
  detail.trim()
}

// `was` is the material with the plan that it had, and `plan` is the one that it has now.
pub fn record_plan(edit db: State, edit tx: Tx, action: Action, was: Material, plan: Plan?) {
  db.history.insert(tx.new_id(), Event {
    user_id: tx.user_id,
    at: tx.now,
    action,
    subject: was.name,
    detail: plan?.reason else "",
    old_plan: was.plan?.move(),
    new_plan: plan?.move(),
  })
}

pub data Entry {
  key id: Text,
  at: Moment,
  person: Text,
  action: Text,
  subject: Text,
  tub_number: Int?,
  detail: Text,
  old_plan: Move?,
  new_plan: Move?,
  is_as_planned: Bool,
  is_return: Bool,
  old_holder: Text?,
}

const max_entries = 1_000

// Gives the newest first.
export query recent(_user: User, db: State) -> List<Entry> {
  claim succeeds and result.size == min(db.history.size(), 1_000)
  claim succeeds and every i in 1..result.size { result[i - 1].id > result[i].id }

  claim succeeds and every entry in result {
    db.history.row(entry.id) is some(event)
      and entry.action == event.action.label
      and entry.subject == event.subject
      and entry.tub_number == tub_number_in(event.action, event.subject)
      and entry.detail == event.detail
      and entry.old_plan == event.old_plan
      and entry.new_plan == event.new_plan
      and entry.at == event.at
      and entry.person == (db.names.row(event.user_id) else "")
      and entry.old_holder == event.old_holder_id.map(id => db.names.row(id) else "")
  }

  db.history.all().reversed().limit(max_entries).map(row => {
    Event { user_id, at, action, subject, detail, old_plan, new_plan, old_holder_id } = row.value()
    Entry {
      id: row.key(),
      at,
      person: account.name_of(db, user_id),
      action: action.label,
      subject,
      tub_number: tub_number_in(action, subject),
      detail,
      old_plan,
      new_plan,
      is_as_planned: action is :rule_changed and old_plan is not none,
      is_return: action is :returned,
      old_holder: old_holder_id.map(id => account.name_of(db, id)),
    }
  })
}
