// The leaders' list of accounts. For anyone else the query is refused, and they get the error page.
import editing { Draft }
import icons { Icon }
import extra/data_table { DataTable }
import widgets/dialog
import widgets/menus
import widgets/toasts
import ../../src/people { Person }
import ../../src/roles { Role }
import ./layout { Field, Shell }

view PeopleScreen() at "/people" in Shell {
  live everyone = await Server.people.list()
  live columns = [
    data_table.column("name", "Name"),
    data_table.column("email", "Email"),
    data_table.column("role", "Role"),
    data_table.actions_column("Actions"),
  ]
  live table = data_table.table(@everyone, person => person.id, @columns, default_sort: "name")
  var is_inviting = false
  var renaming_id: Text? = none

  <title>"People"</title>
  <header>
    <hgroup>
      <h1>"People"</h1>
      <p>"Only workshop leaders see these accounts and addresses."</p>
    </hgroup>
    <button class="primary" on.click={@is_inviting = true}>"Invite someone"</button>
  </header>
  <DataTable table={@table} label="People">
    view cell(person, field) {
      match field {
        "role" => <Standing person={person}/>
        "actions" => <AccountMenu person={person} on.rename={@renaming_id = person.id}/>
        else => "{@table.cell_text(person, field)}"
      }
    }
  </DataTable>
  if @is_inviting { <InviteDialog on.close={@is_inviting = false}/> }
  if @everyone.first_where(it => it.id == @renaming_id) is some(person) {
    <RenameDialog person={person} on.close={@renaming_id = none}/>
  }
}

view Standing(person: Person) {
  <span class="row">
    {person.role.label}
    if person.is_invited { <span class="badge">"Invited"</span> }
    if person.is_disabled { <span class="badge danger">"Disabled"</span> }
  </span>
}

view AccountMenu(person: Person, on.rename) {
  <menus.Menu class="ghost icon" aria-label="Change {person.email}">
    view label() { <Icon name={icons.ellipsis}/> }
    <menus.MenuItem on.click={on.rename()}>"Correct name"</menus.MenuItem>
    if person.may_change { <AccessItems person={person}/> }
  </menus.Menu>
}

view AccessItems(person: Person) {
  for role in Role.all if role != person.role {
    <menus.MenuItem on.click={await Server.people.set_role(person.id, role)}>
      "Make {role.label.lower_ascii()}"
    </menus.MenuItem>
  }
  if person.is_disabled {
    <menus.MenuItem on.click={await Server.people.set_disabled(person.id, false)}>
      "Enable account"
    </menus.MenuItem>
  } else {
    <menus.MenuItem on.click={disable(person)}>"Disable account"</menus.MenuItem>
  }
  if person.is_invited {
    <menus.MenuItem on.click={await Server.people.withdraw(person.id)}>
      "Withdraw invitation"
    </menus.MenuItem>
  }
}

action disable(person: Person) {
  skip if running

  is_sure = await dialog.confirm(
    "Disable {person.name}'s account?",
    detail: "They won't be able to sign in, and their qualifications end, so their signatures stop counting. What they wrote stays on the board.",
    accept: "Disable",
    is_destructive: true,
  )
  if is_sure { await Server.people.set_disabled(person.id, true) }
}

view InviteDialog(on.close) {
  <dialog.Dialog aria-label="Invite someone" on.close={on.close()}>
    <form
      on.submit={
        await Server.people.invite(form)
        toasts.show("The invitation is on its way.", kind: :success)
        await on.close()
      }
    >
      <h2>"Invite someone"</h2>
      <Field label="Their name" name="name" required autocomplete="off"/>
      <Field label="Their email" name="email" type="email" required autocomplete="off"/>
      <label>
        "Their role"
        <select name="role">
          for role in Role.all { <option value={role}>{role.label}</option> }
        </select>
      </label>
      <p class="muted">"A leader can demote or disable any other leader, including you."</p>
      <footer>
        <button type="button" on.click={on.close()}>"Cancel"</button>
        <button class="primary">"Invite"</button>
      </footer>
    </form>
  </dialog.Dialog>
}

view RenameDialog(person: Person, on.close) {
  var draft = Draft.of(person.name)

  <dialog.Dialog aria-label="Correct a name" on.close={on.close()}>
    <form
      edits={edit @draft}
      key={person.id}
      on.submit={
        await Server.people.rename(person.id, form)
        on.close()
      }
    >
      <hgroup>
        <h2>"Correct a name"</h2>
        <p>"It also changes on all that {person.email} has written and signed."</p>
      </hgroup>
      <Field label="Name" value={edit @draft} required autocomplete="off"/>
      <footer>
        <button type="button" on.click={on.close()}>"Cancel"</button>
        <button class="primary">"Save"</button>
      </footer>
    </form>
  </dialog.Dialog>
}
