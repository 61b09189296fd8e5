// The quality lead's list of accounts. For anyone else the query is refused.
import icons { Icon }
import locale
import extra/data_table
import widgets/dialog
import widgets/menus { Menu, MenuItem }
import widgets/toasts
import ../../src/people { Person }
import ../../src/roles { Role }
import ./layout { Field }
import ./shell { Shell }

view PeopleScreen() at "/people" in Shell {
  live everyone = await Server.people.list()
  live columns = [
    data_table.column("name", "Name"),
    data_table.column("email", "Email"),
    data_table.column("role", "Role"),
    data_table.actions_column("Actions"),
  ]
  live table = data_table.table(@everyone, person => person.id, @columns, default_sort: "name")
  var is_inviting = false

  <title>"People"</title>
  <header>
    <hgroup><h1>"People"</h1><p>"Everyone who has an account at the library."</p></hgroup>
    <button class="primary" on.click={@is_inviting = true}>"Invite someone"</button>
  </header>
  <data_table.DataTable table={@table} label="People">
    view cell(person, field) {
      match field {
        "role" => <Standing person={person}/>
        "actions" => if person.may_change { <PersonMenu person={person}/> }
        else => "{@table.cell_text(person, field)}"
      }
    }
  </data_table.DataTable>
  if @is_inviting { <InviteDialog on.close={@is_inviting = false}/> }
}

view Standing(person: Person) {
  // Without the span, a badge would be its cell's first element, which the table pulls to the left.
  <span class="role">{person.role.label}</span>
  if person.is_invited { " " <span class="badge">"Invited"</span> }
  if person.is_disabled { " " <span class="badge danger">"Disabled"</span> }
}

view PersonMenu(person: Person) {
  <Menu class="ghost icon" aria-label="Manage {person.name}">
    view label() { <Icon name={icons.ellipsis}/> }
    for role in Role.all if role != person.role {
      <MenuItem on.click={report_withdrawn(await Server.people.set_role(person.id, role))}>
        "Make {role.label.lower_ascii()}"
      </MenuItem>
    }
    <MenuItem
      on.click={report_withdrawn(
        await Server.people.set_disabled(person.id, not person.is_disabled)
      )}
    >
      if person.is_disabled { "Enable" } else { "Disable" }
    </MenuItem>
    if person.is_invited {
      <MenuItem on.click={await Server.people.withdraw(person.id)}>"Withdraw invitation"</MenuItem>
    }
  </Menu>
}

// It stays until it's dismissed, since those people have left the list and may need inviting again.
fn report_withdrawn(names: [Text]) {
  message = match names {
    [] => return
    [name] => "The invitation of {name} was withdrawn."
    else => "The invitations of {locale.list(names)} were withdrawn."
  }

  toasts.show(message, kind: :warning, duration: 0s)
}

view InviteDialog(on.close) {
  <dialog.Dialog aria-label="Invitation" on.close={on.close()}>
    <h2>"Invite someone"</h2>
    <form
      on.submit={
        await Server.people.invite(form)
        toasts.show("We've emailed them a link to choose a password.", kind: :success)
        on.close()
      }
    >
      <Field label="Their name" name="name" required autocomplete="off"/>
      <Field label="Their email" name="email" type="email" required autocomplete="off"/>
      <label>
        "Their role"
        <select name="role">
          for role in Role.all key role { <option value={role}>{role.label}</option> }
        </select>
      </label>
      <p class="muted">"A quality lead can demote or disable any other, including you."</p>
      <footer>
        <button type="button" on.click={on.close()}>"Cancel"</button>
        <button class="primary">"Invite"</button>
      </footer>
    </form>
  </dialog.Dialog>
}
