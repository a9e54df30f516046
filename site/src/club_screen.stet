// The secretary's screen, with the club's name and its roll. For anyone else the query is refused.
import editing { Draft }
import icons { Icon }
import extra/data_table { DataTable }
import widgets/dialog
import widgets/menus
import widgets/toasts
import ../../src/club { ClubName }
import ../../src/people { Person }
import ../../src/roles { Role }
import ./layout { Field, Shell }

const roles_to_give: List<Role> = [:member, :greenkeeper, :secretary]

table title_of(role: Role) -> Str {
  :applicant   => "Applicant"
  :member      => "Member"
  :greenkeeper => "Greenkeeper"
  :secretary   => "Secretary"
}

view ClubScreen() at "/club" in Shell {
  live everyone = await Server.people.list()
  live columns = [
    data_table.column("name", "Name"),
    data_table.column("email", "Email"),
    data_table.column("role", "Role", filter: true),
    data_table.actions_column("Changes", width: 140),
  ]
  live table = data_table.table(@everyone, person => person.id, @columns, default_sort: "role,name")
  live about = await Server.club.about()
  var is_inviting = false
  var is_renaming = false

  <title>"The club"</title>
  <header>
    <hgroup>
      <h1>{@about.name}</h1>
      <p>"Each member gets an allowance, so admit each person only once."</p>
    </hgroup>
    <button on.click={@is_renaming = true}>"Rename the club"</button>
    <button class="primary" on.click={@is_inviting = true}>"Invite someone"</button>
  </header>
  <DataTable table={@table} label="People">
    view cell(person, field) {
      match field {
        "role" => <Standing person={person}/>
        "actions" => if person.may_change { <Changes person={person}/> }
        else => "{@table.cell_text(person, field)}"
      }
    }
  </DataTable>
  if @is_renaming {
    <Renaming name={@about.name} on.close={@is_renaming = false}/>
  }
  if @is_inviting { <Invitation on.close={@is_inviting = false}/> }
}

view Standing(person: Person) {
  "{title_of(person.role)} "
  if person.is_invited { <span class="badge">"Invited"</span> }
  if person.is_disabled { <span class="badge danger">"Disabled"</span> }
}

view Changes(person: Person) {
  <div class="row-buttons">
    if person.role is :applicant and not person.is_disabled {
      <button
        class="small"
        aria-label="Admit {person.email}"
        on.click={await Server.people.set_role(person.id, :member)}
      >
        "Admit"
      </button>
    }
    <menus.Menu class="ghost icon small" aria-label="Change {person.email}">
      view label() { <Icon name={icons.ellipsis}/> }
      for role in roles_to_give if role != person.role {
        <menus.MenuItem on.click={await Server.people.set_role(person.id, role)}>
          "Make {role.name}"
        </menus.MenuItem>
      }
      <menus.MenuItem
        on.click={await Server.people.set_disabled(person.id, not person.is_disabled)}
      >
        if person.is_disabled { "Enable" } else { "Disable" }
      </menus.MenuItem>
      if person.is_invited {
        <menus.MenuItem on.click={await Server.people.withdraw(person.id)}>
          "Withdraw invitation"
        </menus.MenuItem>
      }
    </menus.Menu>
  </div>
}

view Invitation(on.close) {
  <dialog.Dialog aria-label="Invitation" on.close={on.close()}>
    <form
      on.submit={
        await Server.people.invite(form)
        toasts.show("The invitation is on its way.", kind: :success)
        on.close()
      }
    >
      <h2>"Invite someone"</h2>
      <Field label="Their name" name="name" required autocomplete="off"/>
      <Field label="Their email" name="email" type="email" required autocomplete="off"/>
      <label>
        "Their role"
        <select name="role">
          for role in roles_to_give { <option value={role}>{title_of(role)}</option> }
        </select>
      </label>
      <p class="muted">"A secretary can demote or disable any other, including you."</p>
      <footer>
        <button type="button" on.click={on.close()}>"Cancel"</button>
        <button class="primary">"Send invitation"</button>
      </footer>
    </form>
  </dialog.Dialog>
}

view Renaming(name: ClubName, on.close) {
  var draft = Draft.of(name)

  <dialog.Dialog aria-label="Renaming" on.close={on.close()}>
    <form
      edits={edit @draft}
      key={1}
      on.submit={
        await Server.club.rename(form)
        on.close()
      }
    >
      <Field label="The club's name, as it heads each notice" value={edit @draft} required/>
      <footer>
        <button type="button" on.click={on.close()}>"Cancel"</button>
        <button class="primary">"Rename"</button>
      </footer>
    </form>
  </dialog.Dialog>
}
