// The contractor's list of accounts. For anyone else the query is refused.
import avatar { Avatar }
import fields
import icons { Icon }
import extra/data_table
import widgets/menus
import widgets/toasts
import ../../src/houses { House }
import ../../src/people { Person }
import ./layout { Shell }
import ./people_forms { AssignDialog, DisableBuyerDialog, InviteDialog }

// A person in the words that the table shows, searches and sorts by.
data Row { id: Text, name: Text, email: Text, role: Text, house: Text, status: Text }

Row is fields.Fields

fn Row.new(person: Person, all_houses: [House]) -> Row {
  Row {
    id: person.id,
    name: person.name,
    email: person.email,
    role: person.assignment.role.label,
    house: all_houses.first_where(it => it.id == person.assignment.house_id)?.name else "",
    status: status_of(person.is_stopped, person.is_disabled, person.is_invited),
  }
}

table status_of(is_stopped: Bool, is_disabled: Bool, is_invited: Bool) -> Str {
  true  | _     | _     => "Stopped"
  false | true  | _     => "Disabled"
  false | false | true  => "Invited"
  false | false | false => "Active"
}

view PeopleScreen() at "/people" in Shell {
  live everyone = await Server.people.list()
  live all_houses = await Server.houses.list()
  live columns = [
    data_table.column("name", "Name", also_shows: ["email"]),
    data_table.column("role", "Role", filter: true),
    data_table.column("house", "House"),
    data_table.column("status", "Status", filter: true),
    data_table.actions_column("Actions"),
  ]
  live rows = @everyone.map(person => Row(person, @all_houses))
  live table = data_table.table(@rows, row => row.id, @columns, default_sort: "name")
  var is_inviting = false
  var assigned_id: Text? = none
  var disabling: (Person, House)? = none

  fn disable(person: Person) {
    if @all_houses.first_where(it => it.id == person.assignment.house_id) is some(house) {
      @disabling = (person, house)
    } else {
      Server.people.set_disabled(person.id, true)
    }
  }

  <title>"People"</title>
  <header>
    <hgroup>
      <h1>"People"</h1>
      <p>"Everyone joins by your invitation, and chooses their own password."</p>
    </hgroup>
    <button class="primary" on.click={@is_inviting = true}>
      <Icon name={icons.user_plus}/>
      "Invite someone"
    </button>
  </header>
  if @everyone.any(it => it.is_stopped) {
    <p class="muted">
      "An invitation stops when its contractor is disabled or given another role. If you know the person, choose “Invite again” to send a new link."
    </p>
  }
  <data_table.DataTable table={@table} label="People">
    view cell(row, field) {
      match field {
        "name" => <div class="person">
          <Avatar name={row.name}/><div>{row.name}<small class="muted">{row.email}</small></div>
        </div>
        "actions" => if @everyone.first_where(it => it.id == row.id and it.may_change)
            is some(person) {
          <PersonMenu
            person={person}
            on.assign={@assigned_id = row.id}
            on.disable={disable(person)}
          />
        }
        else => "{@table.cell_text(row, field)}"
      }
    }
  </data_table.DataTable>
  if @is_inviting {
    <InviteDialog all_houses={@all_houses} on.close={@is_inviting = false}/>
  }
  if @everyone.first_where(it => it.id == @assigned_id) is some(person) {
    <AssignDialog
      person={person}
      key={person.id}
      all_houses={@all_houses}
      on.close={@assigned_id = none}
    />
  }
  if @disabling is some((person, house)) {
    <DisableBuyerDialog person={person} house={house} on.close={@disabling = none}/>
  }
}

view PersonMenu(person: Person, on.assign, on.disable) {
  action invite_again() {
    skip if running

    await Server.people.invite_again(person.id)
    toasts.show("A new invitation is on its way to {person.email}.", kind: :success)
  }

  <menus.Menu class="ghost icon" aria-label="Change {person.name}">
    view label() { <Icon name={icons.ellipsis}/> }
    <menus.MenuItem on.click={on.assign()}>"Change role or house"</menus.MenuItem>
    if person.is_invited {
      <menus.MenuItem on.click={invite_again()}>"Invite again"</menus.MenuItem>
      <menus.MenuItem on.click={Server.people.withdraw(person.id)}>
        "Withdraw invitation"
      </menus.MenuItem>
    } else if person.is_disabled {
      <menus.MenuItem on.click={Server.people.set_disabled(person.id, false)}>
        "Enable"
      </menus.MenuItem>
    } else {
      <menus.MenuItem on.click={on.disable()}>"Disable"</menus.MenuItem>
    }
  </menus.Menu>
}
