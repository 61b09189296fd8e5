// The library's accounts: how the first lead gets one, who can sign in, and what a quality lead
// does to other people's. No lead can demote or disable themselves, so one is always left.
//
// No lead can set someone's password or change their address, since they could then act in that
// person's name. People choose their own passwords, by a link that's mailed to them.
import fields
import extra/text_order
import server/backend { After, Staff, Tx }
import server/members
import server/password_reset
import ./account
import ./account { UserName }
import ./account_mail
import ./roles
import ./roles { Role }
import ./spelling
import ./state { database, State }

// If the role went to whoever joined first, a stranger could take over a new server. If no lead
// can sign in, a new ADMIN_EMAIL adds another, who can then disable the old ones.
pub fn add_first_admin() {
  members.add_admin_from_env_with(
    "ADMIN_EMAIL",
    "ADMIN_PASSWORD",
    database,
    Role.lead.rank,
    (draft, lead) => {
      draft.state.names.insert(lead.id, free_lead_name(draft.state, lead.id))
    },
  )
}

fn free_lead_name(db: State, id: Str) -> UserName {
  var name: UserName = "Quality lead", count = 1
  while db.namesake(id, name) is not none {
    count += 1
    name = UserName.of("Quality lead {count}") else panic("the name is short")
  }

  name
}

// These three say who can sign in, for offers and for the store's rules, which mustn't look at the
// accounts themselves (package.stet). They give out no email address.
pub fn can_sign_in(tx: Tx, id: Str) -> Bool {
  tx.members.get(id) is some(member) and is_active(member)
}

pub fn all_who_can_sign_in() -> List<Text> {
  database.members().list().items.filter(is_active).map(member => member.id)
}

pub fn is_active_lead(tx: Tx, id: Str) -> Bool {
  tx.members.get(id) is some(member) and is_active(member) and roles.is_lead(member.role)
}

fn is_active(member: members.Member) -> Bool { not member.disabled and not member.invited }

pub data Person {
  key id: Text,
  name: Text,
  email: Text,
  role: Role,
  is_invited: Bool,
  is_disabled: Bool,
  may_change: Bool,
}

pub Person is fields.Fields

export query list(staff: Staff) -> List<Person> {
  database.members().list().items.map(member => Person {
    id: member.id,
    name: account.name_of(database.state(), member.id),
    email: member.name,
    role: roles.with_rank(member.role),
    is_invited: member.invited,
    is_disabled: member.disabled,
    may_change: member.id != staff.id,
  })
}

// Adds a member, and mails them a link. Until they've used it, inviting them again sends a new one.
// Checking the mail settings needs a port, which a transaction can't use. So this returns `After`,
// and Invitation's `save` is the transaction.
export mutation invite(_: Staff, name: UserName, email: Text, role: Role) -> After<Invitation, ()> {
  account_mail.check_can_send()
  After(Invitation { name, email, role })
}

data Invitation { name: UserName, email: Text, role: Role }

Invitation is backend.Change {
  fn save(self, staff: Staff, edit db: State, edit tx: Tx) {
    member = password_reset.invite(edit tx, @email, members.as_staff(staff), database)
    members.set_role(edit tx, member.id, @role.rank, members.as_staff(staff), database)
    db.set_name(member.id, @name)
    db.invitation_senders.put(member.id, staff.id)
  }
}

// Removes someone who hasn't accepted, which ends their link and frees their address.
export mutation withdraw(staff: Staff, edit db: State, edit tx: Tx, id: Text) {
  members.withdraw_invitation(edit tx, id, members.as_staff(staff), database)
  db.names.remove(id)
  db.invitation_senders.remove(id)
}

// This and `set_disabled` return the names of those whose invitations they withdrew.
export mutation set_role(
  staff: Staff,
  edit db: State,
  edit tx: Tx,
  id: Text,
  role: Role,
) -> List<Text> {
  members.set_role(edit tx, id, role.rank, members.as_staff(staff), database)
  withdraw_unless_lead(staff, edit db, edit tx, id)
}

// For someone who has left. They're signed out and can't sign in, and their loans stay.
export mutation set_disabled(
  staff: Staff,
  edit db: State,
  edit tx: Tx,
  id: Text,
  is_disabled: Bool,
) -> List<Text> {
  if is_disabled {
    members.disable(edit tx, id, members.as_staff(staff), database)
  } else {
    members.enable(edit tx, id, members.as_staff(staff), database)
  }

  withdraw_unless_lead(staff, edit db, edit tx, id)
}

// Withdraws someone's invitations, unless they're still a lead who can sign in. Otherwise they
// could come back by one that they had sent to themselves. Returns the names in alphabetical order.
fn withdraw_unless_lead(staff: Staff, edit db: State, edit tx: Tx, sender_id: Str) -> List<Text> {
  if is_active_lead(tx, sender_id) { return [] }
  var names = List<Text>()
  for (id, sent_by) in db.invitation_senders.all().to_list() {
    if sent_by != sender_id { continue }
    names.push(account.name_of(db, id))
    withdraw(staff, edit db, edit tx, id)
  }

  text_order.sort_by(edit names, name => spelling.tidy(name))
  names
}
