// The staff's table of accounts.
import fields
import icons { Icon }
import extra/data_table
import widgets/dialog
import widgets/menus
import widgets/toasts
import ../../src/account
import ../../src/people { Person }
import ../../src/roles { Role }
import ./layout { Field, StaffArea }

data PersonRow { name: Text, email: Text, role: Text, status: Text, id: Text }

PersonRow is fields.Fields

fn PersonRow.new(person: Person) -> PersonRow {
  status = if person.is_disabled {
    "Disabled"
  } else if person.is_invited {
    "Invited"
  } else {
    "Active"
  }

  PersonRow {
    name: person.name,
    email: person.email,
    role: person.role.name,
    status,
    id: person.id,
  }
}

// The invitations that went when this tab removed an admin. The server doesn't keep them, so
// they're kept here until they're dismissed, even if the admin's row or the whole screen has gone.
var withdrawn = List<Person>()

action set_role(id: Text, role: Role) {
  overlap if running

  tell_withdrawn(await Server.people.set_role(id, role))
}

action set_disabled(id: Text, is_disabled: Bool) {
  overlap if running

  tell_withdrawn(await Server.people.set_disabled(id, is_disabled))
}

fn tell_withdrawn(people: [Person]) {
  if people.is_empty() { return }
  @withdrawn.extend(people)
  toasts.show(
    "Some invitations were withdrawn. They're listed at the top of People.",
    kind: :warning,
  )
}

view PeopleScreen() at "/people" in StaffArea {
  live everyone = await Server.people.list()
  live is_admin = await Server.account.is_admin()
  live columns = [
    data_table.column("name", "Name"),
    data_table.column("email", "Email"),
    data_table.column("role", "Role"),
    data_table.column("status", "Status"),
    data_table.actions_column("Actions"),
  ]
  live table = data_table.table(
    @everyone.map(it => PersonRow(it)),
    row => row.id,
    @columns,
    default_sort: "name",
  )
  var is_inviting = false

  <title>"People"</title>
  <header>
    <hgroup><h1>"People"</h1><p>"Customers can also join by themselves."</p></hgroup>
    <button class="primary" on.click={@is_inviting = true}>
      <Icon name={icons.plus}/>"Invite someone"
    </button>
  </header>
  if not @withdrawn.is_empty() { <WithdrawnNotice/> }
  <data_table.Search table={@table}/>
  <data_table.Table table={@table} label="People">
    view cell(row, field) {
      if field != "actions" {
        "{@table.cell_text(row, field)}"
      } else if @everyone.first_where(it => it.id == row.id) is some(person) and person.may_change {
        <PersonMenu person={person} is_admin={@is_admin}/>
      }
    }
  </data_table.Table>
  <data_table.Footer table={@table}/>
  if @is_inviting {
    <Invite is_admin={@is_admin} on.close={@is_inviting = false}/>
  }
}

view WithdrawnNotice() {
  <div class="alert warning withdrawn">
    <div class="stack">
      <p>"An admin was disabled or given a lower role, so these invitations were withdrawn:"</p>
      <ul>
        for person in @withdrawn {
          <li>"{person.name} ({person.email}), as {person.role.name}"</li>
        }
      </ul>
      <p>"If you know whose address one is, you can send it again with “Invite someone”."</p>
      <p><button class="small" on.click={@withdrawn.clear()}>"Dismiss"</button></p>
    </div>
  </div>
}

view PersonMenu(person: Person, is_admin: Bool) {
  action disable() {
    skip if running

    detail =
      "They'll be signed out. Their bottles come off the shelf, and their asks are taken back."
    if await dialog.confirm(
      "Disable {person.name}?",
      detail: detail,
      accept: "Disable them",
      is_destructive: true,
    ) {
      set_disabled(person.id, true)
    }
  }

  <menus.Menu class="ghost icon small" aria-label="Change {person.email}">
    view label() { <Icon name={icons.ellipsis}/> }
    for role in Role.all.filter(it => is_admin and it != person.role) key role {
      <menus.MenuItem on.click={set_role(person.id, role)}>"Make {role.name}"</menus.MenuItem>
    }
    if person.is_disabled {
      <menus.MenuItem on.click={set_disabled(person.id, false)}>"Enable"</menus.MenuItem>
    } else {
      <menus.MenuItem on.click={disable()}>"Disable"</menus.MenuItem>
    }
    if person.is_invited {
      <menus.MenuItem on.click={Server.people.withdraw(person.id)}>
        "Withdraw the invitation"
      </menus.MenuItem>
    }
  </menus.Menu>
}

view Invite(is_admin: Bool, on.close) {
  <dialog.Dialog aria-label="Invitation" on.close={on.close()}>
    <form
      on.submit={
        await Server.people.invite(form)
        toasts.show("The invitation is on its way.", kind: :success)
        on.close()
      }
    >
      <h2>"Invite someone"</h2>
      <Field label="Their name" name="name" required autocomplete="off"/>
      <Field label="Their email" name="email" type="email" required autocomplete="off"/>
      <label>
        "Their role"
        <select name="role">
          for role in Role.all.filter(it => is_admin or it is :customer) key role {
            <option value={role}>{role.name}</option>
          }
        </select>
      </label>
      if is_admin {
        <p class="muted">"An admin can demote or disable any other admin, including you."</p>
      }
      <footer>
        <button type="button" on.click={on.close()}>"Cancel"</button>
        <button class="primary">"Invite"</button>
      </footer>
    </form>
  </dialog.Dialog>
}
