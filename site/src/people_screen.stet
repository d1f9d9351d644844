// The directors' list of accounts. For anyone else the query is refused, and they get the error
// page.
import avatar { Avatar }
import fields
import icons { Icon }
import extra/data_table
import widgets/dialog { Dialog }
import widgets/menus { Menu, MenuItem }
import widgets/toasts
import ../../src/people { Account }
import ../../src/roles { Role }
import ./badges { RouteChip }
import ./layout { Field, Shell }

view PeopleScreen() at "/people" in Shell {
  live everyone = await Server.people.list()
  live columns = [
    data_table.column("name", "Name"),
    data_table.column("email", "Email"),
    data_table.column("role", "Role"),
    data_table.column("routes", "Routes", sortable: false, has_data: false),
    data_table.actions_column("Actions"),
  ]
  live table =
    data_table.table(@everyone.map(row_for), row => row.id, @columns, default_sort: "name")
  var is_inviting = false

  <title>"People"</title>
  <header>
    <hgroup>
      <h1>"People"</h1>
      <p>"Planners look after routes. Directors release groups, and manage routes and people."</p>
    </hgroup>
    <button class="primary" on.click={@is_inviting = true}>
      <Icon name={icons.plus}/>"Invite someone"
    </button>
  </header>
  <data_table.Table table={@table} label="People">
    view cell(row, field) {
      account = @everyone.first_where(it => it.id == row.id) else return
      match field {
        "name" => <AccountName account={account}/>
        "routes" => {
          <span class="chips">
            for route in account.routes { <RouteChip route={route}/> }
          </span>
        }
        "actions" => if account.may_change { <AccountMenu account={account}/> }
        else => "{@table.cell_text(row, field)}"
      }
    }
  </data_table.Table>
  <data_table.Footer table={@table}/>
  if @is_inviting { <InviteDialog on.close={@is_inviting = false}/> }
}

// What the table sorts by.
data Row { id: Text, name: Text, email: Text, role: Text }

Row is fields.Fields

fn row_for(account: Account) -> Row {
  Row { id: account.id, name: account.name, email: account.email, role: role_name(account.role) }
}

table role_name(role: Role) -> Str {
  :planner  => "Planner"
  :director => "Director"
}

view AccountName(account: Account) {
  <span class="person">
    <Avatar name={account.name}/>
    <strong>{account.name}</strong>
    if account.is_invited { <span class="badge">"Invited"</span> }
    if account.is_disabled { <span class="badge danger">"Disabled"</span> }
  </span>
}

view AccountMenu(account: Account) {
  <Menu class="ghost icon small" aria-label="Manage {account.email}">
    view label() { <Icon name={icons.ellipsis}/> }
    for role in Role.all if role != account.role {
      <MenuItem on.click={await Server.people.set_role(account.id, role)}>
        "Make a {role.name}"
      </MenuItem>
    }
    <MenuItem on.click={await Server.people.set_disabled(account.id, not account.is_disabled)}>
      if account.is_disabled { "Enable" } else { "Disable" }
    </MenuItem>
    if account.is_invited {
      <MenuItem on.click={await Server.people.withdraw(account.id)}>"Withdraw invitation"</MenuItem>
    }
  </Menu>
}

view InviteDialog(on.close) {
  <Dialog aria-label="Invitation" on.close={on.close()}>
    <form
      on.submit={
        await Server.people.invite(form)
        toasts.show("The invitation is on its way.", kind: :success)
        on.close()
      }
    >
      <hgroup>
        <h2>"Invite someone"</h2>
        <p>"They'll be mailed a link to choose a password."</p>
      </hgroup>
      <Field label="Their name" name="name" required autocomplete="off"/>
      <Field label="Their email" name="email" type="email" required autocomplete="off"/>
      <label>
        "Their role"
        <select name="role">
          for role in Role.all { <option value={role}>{role_name(role)}</option> }
        </select>
      </label>
      <p class="muted">"A director can demote or disable any other director, including you."</p>
      <footer>
        <button type="button" on.click={on.close()}>"Cancel"</button>
        <button class="primary">"Invite"</button>
      </footer>
    </form>
  </Dialog>
}
