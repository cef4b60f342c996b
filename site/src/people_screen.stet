// The coordinators' list of accounts. For anyone else the query is refused, and they get the error
// page.
import fields
import icons { Icon }
import extra/data_table
import widgets/dialog
import widgets/menus
import widgets/toasts
import ../../src/account
import ../../src/people { Person }
import ../../src/roles { Role }
import ./layout { Field }
import ./parts { Buttons, FormDialog }
import ./shell { Shell }

data Row { name: Text, email: Text, role: Text, status: Text }

Row is fields.Fields

fn Row.new(person: Person) -> Row {
  status = if person.is_disabled {
    "disabled"
  } else if person.is_invited {
    "invited"
  } else {
    "active"
  }

  Row { name: person.name, email: person.email, role: person.role.name, status }
}

table with_article(role: Role) -> Str {
  :member      => "a member"
  :storekeeper => "a storekeeper"
  :coordinator => "a coordinator"
  :admin       => "an admin"
}

view PeopleScreen() at "/people" in Shell {
  live everyone = await Server.people.list()
  live me = await Server.account.me()
  live is_admin = @me.role is :admin
  live columns = [
    data_table.column("name", "Name"),
    data_table.column("email", "Email"),
    data_table.column("role", "Role", filter: true),
    data_table.column("status", "Status"),
    data_table.actions_column("Actions"),
  ]
  live table =
    data_table.table(@everyone.map(it => Row(it)), row => row.email, @columns, default_sort: "name")
  var is_inviting = false

  <title>"People"</title>
  <header>
    <hgroup>
      <h1>"People"</h1>
      <p>
        "Storekeepers record what arrives, and coordinators also plan meals. Both see who has pledged."
      </p>
    </hgroup>
    <button class="primary" on.click={@is_inviting = true}>"Invite someone"</button>
  </header>
  <data_table.DataTable table={@table} label="People">
    view cell(row, field) {
      if field != "actions" {
        "{@table.cell_text(row, field)}"
      } else if @everyone.first_where(it => it.email == row.email) is some(person)
          and person.may_change {
        <PersonMenu person={person} is_admin={@is_admin}/>
      }
    }
  </data_table.DataTable>
  if @is_inviting {
    <Invite is_admin={@is_admin} on.close={@is_inviting = false}/>
  }
}

view PersonMenu(person: Person, is_admin: Bool) {
  action disable() {
    skip if running

    detail = "They'll be signed out, and every pledge that's still awaited from them will be canceled, overdue or not. What has arrived stays in the store. Enabling them again brings no pledge back."
    if await dialog.confirm(
      "Disable {person.name} ({person.email})?",
      detail: detail,
      accept: "Disable them",
      is_destructive: true,
    ) {
      await Server.people.set_disabled(person.id, true)
    }
  }

  <menus.Menu class="ghost icon" aria-label="Change {person.email}">
    view label() { <Icon name={icons.ellipsis}/> }
    for role in Role.all.filter(it => is_admin and it != person.role) key role {
      <menus.MenuItem on.click={await Server.people.set_role(person.id, role)}>
        "Make them {with_article(role)}"
      </menus.MenuItem>
    }
    if person.is_disabled {
      <menus.MenuItem on.click={await Server.people.set_disabled(person.id, false)}>
        "Enable"
      </menus.MenuItem>
    } else {
      <menus.MenuItem on.click={disable()}>"Disable"</menus.MenuItem>
    }
    if person.is_invited {
      <menus.MenuItem on.click={await Server.people.withdraw(person.id)}>
        "Withdraw the invitation"
      </menus.MenuItem>
    }
  </menus.Menu>
}

view Invite(is_admin: Bool, on.close) {
  <FormDialog title="A new invitation" on.close={on.close()}>
    <form
      on.submit={
        await Server.people.invite(form)
        toasts.show("The invitation is on its way.", kind: :success)
        on.close()
      }
    >
      <Field label="Their name" name="name" required autocomplete="off"/>
      <Field label="Their email" name="email" type="email" required autocomplete="off"/>
      <label>
        "Their role"
        <select name="role">
          for role in Role.all.filter(it => is_admin or it is :member) key role {
            <option value={role}>{role.name}</option>
          }
        </select>
      </label>
      if is_admin {
        <p class="muted">"An admin can demote or disable any other admin, including you."</p>
      }
      <Buttons label="Invite" on.cancel={on.close()}/>
    </form>
  </FormDialog>
}
