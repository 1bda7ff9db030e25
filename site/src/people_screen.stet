// The staff's list of accounts. For anyone else the query is refused, and they get the error page.
import fields
import icons { Icon }
import extra/data_table { DataTable }
import widgets/dialog
import widgets/menus { Menu, MenuItem }
import ../../src/account
import ../../src/people { Person }
import ../../src/roles { Role }
import ./invite { InviteButton }
import ./shell { Shell }

data Row { id: Text, name: Text, email: Text, role: Role, status: Text }

Row is fields.Fields

fn Row.new(person: Person) -> Row {
  status = if person.is_disabled {
    "Disabled"
  } else if person.is_invited {
    "Invited"
  } else {
    "Active"
  }

  Row { id: person.id, name: person.name, email: person.email, role: person.role, status }
}

view PeopleScreen() at "/people" in Shell {
  live everyone = await Server.people.list()
  live me = await Server.account.me()
  live is_admin = @me.duties.has(:run_practice)
  live columns = [
    data_table.column("name", "Name", also_shows: ["email"]),
    data_table.column("role", "Role", filter: true),
    data_table.column("status", "Status", filter: true),
    data_table.actions_column("Changes"),
  ]
  live table =
    data_table.table(@everyone.map(it => Row(it)), row => row.id, @columns, default_sort: "-role")

  <title>"People"</title>
  <header>
    <hgroup><h1>"People"</h1><p>"Everyone who can sign in."</p></hgroup>
    <InviteButton label="Invite someone" may_give_roles={@is_admin}/>
  </header>
  <DataTable table={@table} label="People">
    view cell(row, field) {
      match field {
        "name" => {
          {row.name}
          <small class="email">{row.email}</small>
        }
        "actions" => {
          if @everyone.first_where(it => it.id == row.id and it.may_change) is some(person) {
            <PersonMenu person={person} is_admin={@is_admin}/>
          }
        }
        else => "{@table.cell_text(row, field)}"
      }
    }
  </DataTable>
}

view PersonMenu(person: Person, is_admin: Bool) {
  <Menu class="ghost icon" aria-label="Change {person.email}">
    view label() { <Icon name={icons.ellipsis}/> }
    for role in Role.all if is_admin and role != person.role {
      <MenuItem on.click={await give_role(person, role)}>"Make {role.name}"</MenuItem>
    }
    <MenuItem on.click={await Server.people.set_disabled(person.id, not person.is_disabled)}>
      if person.is_disabled { "Enable" } else { "Disable" }
    </MenuItem>
    if person.is_invited {
      <MenuItem on.click={await Server.people.withdraw(person.id)}>"Withdraw invitation"</MenuItem>
    }
  </Menu>
}

fn give_role(take person: Person, role: Role) {
  if await dialog.confirm(
    "Change {person.name}'s role to {role.name}?",
    detail: powers(role),
    accept: "Change role",
  ) {
    await Server.people.set_role(person.id, role)
  }
}

table powers(role: Role) -> Str {
  :client       => "They'll see only their own appointment and papers."
  :receptionist => "They'll see every client's file, and can tick papers off."
  :accountant   => "They'll see every client's file, and can post times and write checklists."
  :admin        => "They can do everything, and can demote or disable any other admin, including you."
}
