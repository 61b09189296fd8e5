// What the server saves. rules.stet has the rules that every change to it has to follow.
part rules, rules/people, rules/plans, rules/tubs, rules/loans, rules/history

import calls
import server/members
import server/saved_state
import server/store
import ../share/chutes { Chute }
import ../share/looks { Color, Shape }
import ./cards { Line }
import ./people
import ./roles { Role }
import ./spelling

// A form shows the message that follows each `where`.
pub type UserName = Text
  where not it.is_blank() and it.char_count() <= 100, "Enter a name of up to 100 characters."

pub type Name = Text
  where not it.is_blank() and it.char_count() <= 40, "Enter a name of up to 40 characters."

pub type Note = Text where it.char_count() <= 200, "Keep this to 200 characters."

pub data RuleChange { old_chute: Chute, reason: Note, at: Moment }

// A rule change for a later time. `id` tells it from an earlier plan that read the same.
pub data Plan { id: Text, chute: Chute, at: Moment, reason: Note, planner_id: Text }

// What the history keeps of a plan.
pub data Move { chute: Chute, at: Moment }

pub fn Plan.move(self) -> Move { Move { chute: @chute, at: @at } }

// `tip` says how to recognize it, and `chute` is the plant's rule for it.
pub data Material {
  name: Name,
  tip: Note,
  shape: Shape,
  color: Color,
  chute: Chute,
  last_change: RuleChange? = none,
  plan: Plan? = none,
} where plan?.chute != chute

// Returns the plan, if its time has come by `now`.
pub fn Material.due_plan(self, now: Moment) -> Plan? {
  plan = try @plan
  if plan.at <= now { plan } else { none }
}

// A plan is the rule from its time on, though it can't be saved as one while the disk is failing.
// So whatever shows a rule or judges a card goes by this.
pub fn Material.as_of(self, now: Moment) -> Material {
  plan = @due_plan(now) else return self
  last_change = RuleChange { old_chute: @chute, reason: plan.reason, at: plan.at }
  Material { ..self, chute: plan.chute, last_change, plan: none }
}

// This is how plans.stet finds the plans that are due to be saved.
pub data MaterialIndexes { planned: store.Due }

pub MaterialIndexes is store.Indexes<Text, Material> {
  fn add_keys(edit self, _id: Text, material: Material) { @planned.add(material.plan?.at) }
}

// The ids of a tub's materials, in the order of its card.
pub type Contents = List<Text>
  where 1 <= it.size <= 12 and Set.of(it).size == it.size,
    "Choose from 1 to 12 different materials."

// Who did something, and when.
pub data Stamp { user_id: Text, at: Moment }

// `offered_to` is the id of the colleague who may take the tub over.
pub data Loan { id: Text, holder_id: Text, since: Moment, offered_to: Text? = none }
  where offered_to != holder_id

// `card` is what's printed on the card in the tub. A flag is never saved, but is worked out by
// comparing that with the rules, so no change can forget to set one or clear one by mistake.
pub data Tub {
  name: Name,
  about: Note,
  color: Color,
  contents: Contents,
  card: List<Line> = [],
  confirmed: Stamp? = none,
  loan: Loan? = none,
}

pub table Action   | label: Str {
  borrowed         | "Borrowed"
  returned         | "Returned"
  rule_changed     | "Rule changed"
  card_confirmed   | "Card confirmed"
  tub_added        | "Tub added"
  tub_edited       | "Tub edited"
  tub_retired      | "Tub retired"
  material_renamed | "Material renamed"
  plan_made        | "Plan made"
  plan_replaced    | "Plan replaced"
  plan_cancelled   | "Plan cancelled"
  plan_ended       | "Plan ended early"
  taken_over       | "Taken over"
}

// `subject` names the tub or the material as it was then, so an event outlasts a rename.
// `old_plan` is a plan that it put an end to, and `new_plan` one that it made. Their times aren't
// in `detail`, since the page shows them in the reader's zone. `old_holder_id` is who a tub was
// taken over from or checked in for, so that they too are shown by their present name. An earlier
// release's check-in has their name in `detail` instead.
pub data Event {
  user_id: Text,
  at: Moment,
  action: Action,
  subject: Text,
  detail: Text,
  old_plan: Move? = none,
  new_plan: Move? = none,
  old_holder_id: Text? = none,
}

// Everyone who has signed in may see all of these rows, though no screen shows an invitation's
// sender.
pub type State {
  // By user id. Show these to others, and not email addresses.
  pub names: store.Table<Text, UserName> = store.Table(),
  // By id.
  pub materials: store.Table<Text, Material, store.InMemory, MaterialIndexes> = store.Table(),
  pub tubs: store.Table<Int, Tub> = store.Table(),  // by the number on its side
  pub last_tub_number: Int = 0,
  pub history: store.Table<Text, Event> = store.Table(),  // by id, which sorts by time
  // The id of whoever last sent each invitation that hasn't been accepted, by its invitee's id.
  // One that an earlier release sent has no row.
  pub invitation_senders: store.Table<Text, Text> = store.Table(),
}

pub State is store.Tables

pub const database = saved_state.Database<State>.new()

// Users sign in with an email address that they've shown is theirs. Their session is in a cookie.
pub const store_options: saved_state.Options = saved_state.Options {
  members: members.Options {
    token_transport: :cookie,
    names: :confirmed_emails,
    // This lets one quality lead demote or disable another who has left.
    top_role: Role.lead.rank,
  },
}

// Returns the name of anyone else whom `name` could be taken for.
pub fn State.namesake(self, user_id: Str, name: Str) -> UserName? {
  for row in @names.all() {
    if row.key() != user_id and spelling.are_alike(row.value(), name) { return row.value() }
  }

  none
}

// A name is all that says who has a tub, or who did something, so two people can't share one.
pub fn State.set_name(edit self, user_id: Str, name: UserName) {
  if @namesake(user_id, name) is some(taken) {
    fail calls.invalid("Someone is already called {taken}. Add something to tell the two apart.")
  }

  @names.put(user_id, name)
}

pub fn State.material(self, id: Str) -> Material {
  @materials.get(id) else fail calls.not_found("There's no such material.")
}

pub fn State.has_materials(self, ids: [Text]) -> Bool {
  claim result == every id in ids { @materials.row(id) is not none }

  ids.all(id => @materials.has(id))
}

pub fn State.tub(self, number: Int) -> Tub {
  @tubs.get(number) else fail calls.not_found("There's no tub {number}. It may have been retired.")
}

// Returns its number.
pub fn State.add_tub(edit self, take tub: Tub) -> Int {
  @last_tub_number += 1
  @tubs.insert(@last_tub_number, tub)
  @last_tub_number
}

// Returns what the tub's card should say under today's rules.
pub fn State.correct_card(self, tub: Tub, now: Moment) -> List<Line> {
  tub.contents.map(id => {
    material = (@materials.get(id) else panic("a tub's materials exist")).as_of(now)
    Line { material: material.name, chute: material.chute }
  })
}

pub fn State.has_current_card(self, tub: Tub, now: Moment) -> Bool {
  claim result == @card_is_right(tub, now)

  tub.card == @correct_card(tub, now)
}

// Where a material goes at `now`.
pub spec fn Material.chute_at(self, now: Moment) -> Chute {
  if @plan is some(plan) and now >= plan.at { plan.chute } else { @chute }
}

// The plan that's still to come at `now`.
pub spec fn Material.plan_after(self, now: Moment) -> Plan? {
  if @plan is some(plan) and now < plan.at { plan } else { none }
}

// Whether each plan whose time has come has been saved as the rule.
pub spec fn State.is_caught_up(self, now: Moment) -> Bool {
  every id: Text {
    if @materials.row(id)?.plan is some(plan) { now < plan.at }
  }
}

// What "current" means, for the claims. It shares no code with the functions that it checks.
pub spec fn State.card_is_right(self, tub: Tub, now: Moment) -> Bool {
  tub.card.size == tub.contents.size and every i in 0..tub.contents.size {
    @materials.row(tub.contents[i]) is some(material)
      and tub.card[i].material == material.name
      and tub.card[i].chute == material.chute_at(now)
  }
}

// When a tub can be borrowed. Both `borrow` and the page's "Ready" are proved to follow this.
pub spec fn State.can_lend(self, number: Int, now: Moment) -> Bool {
  @tubs.row(number) is some(tub) and tub.loan is none and @card_is_right(tub, now)
}

// Every tub's materials exist. `State.invariants` proves that this always holds.
pub spec fn State.is_valid(self) -> Bool {
  every number: Int {
    if @tubs.row(number) is some(tub) {
      every id in tub.contents { @materials.row(id) is not none }
    }
  }
}

pub proof fn new_state_is_valid() { claim State {}.is_valid() }

// What a card's line should say, counting from 0. It's none past the tub's last material.
pub spec fn State.right_line(self, tub: Tub, index: Int, now: Moment) -> Line? {
  material = try @materials.row(try tub.contents.get(index))
  Line { material: material.name, chute: material.chute_at(now) }
}

// `State.rules` makes sure of the right event, so this rules out any other.
pub spec fn State.has_one_more_event(self, was: State) -> Bool {
  @history.size() == was.history.size() + 1
}

// Whether the history has only been added to, by events with the user and the time of `tx`.
pub spec fn State.only_adds_events(self, was: State, tx: saved_state.Tx) -> Bool {
  @history.has_same_origin(was.history) and every id: Text {
    @history.row(id) == was.history.row(id)
      or (was.history.row(id) is none
        and @history.row(id) is some(event)
        and event.user_id == tx.user_id
        and event.at == tx.now)
  }
}

// Whether all that differs from `was` is the history and this tub. That takes in any table that's
// added later.
pub spec fn State.changes_only_tub(self, was: State, number: Int) -> Bool {
  identical(self, State { ..was, tubs: @tubs, history: @history })
    and every other: Int { other == number or @tubs.row(other) == was.tubs.row(other) }
}

// Whether all that differs from `was` is the history and this material.
pub spec fn State.changes_only_material(self, was: State, id: Str) -> Bool {
  identical(self, State { ..was, materials: @materials, history: @history }) and every other: Text {
    other == id or @materials.row(other) == was.materials.row(other)
  }
}
