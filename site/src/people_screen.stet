// The directors' list of accounts. For anyone else the query is refused, and they get the error
// page.
import editing { Draft }
import extra/data_table
import widgets/dialog
import widgets/toasts
import ../../share/names { plain }
import ../../src/account { UserName }
import ../../src/people { Person }
import ../../src/roles { Role }
import ./layout { Field, Shell }

table role_label(role: Role) -> Str {
  :lead     => "Project lead"
  :director => "Finance director"
}

view PeopleScreen() at "/people" in Shell {
  var renamed_id: Text? = none
  live everyone = await Server.people.list()
  live columns = [
    data_table.column("name", "Name"),
    data_table.column("email", "Email"),
    data_table.column("role", "Role", width: 210),
    data_table.actions_column("Changes", width: 400),
  ]
  live table = data_table.table(
    @everyone,
    person => person.id,
    @columns,
    default_sort: "name",
    is_paged: false,
  )

  <title>"People"</title>
  <main class="flow">
    <hgroup><h1>"People"</h1><p>"Only those whom you invite can sign in."</p></hgroup>
    <InvitationForm/>
    <data_table.Table table={@table} label="People">
      view cell(person, field) {
        match field {
          "name" => "{plain(person.name)}"
          "role" => <RoleCell person={person}/>
          "actions" => {
            <button
              class="ghost small"
              aria-label="Rename {person.email}"
              on.click={@renamed_id = person.id}
            >
              "Rename"
            </button>
            if person.may_change { <PersonButtons person={person}/> }
          }
          else => "{@table.cell_text(person, field)}"
        }
      }
    </data_table.Table>
    if @everyone.first_where(person => person.id == @renamed_id) is some(person) {
      <RenameDialog person={person} on.close={@renamed_id = none}/>
    }
  </main>
}

view RenameDialog(person: Person, on.close) {
  var draft = Draft.of(UserName(person.name))

  <dialog.Dialog aria-label="Change a name" on.close={on.close()}>
    <form
      edits={edit @draft}
      key={person.id}
      on.submit={
        await Server.people.rename(person.id, form)
        await on.close()
      }
    >
      <h2>"Rename {person.email}"</h2>
      <p>"Their requests will show the new name, and so will all that they've written."</p>
      <Field label="Name" value={edit @draft} required autofocus autocomplete="off"/>
      <footer>
        <button class="primary">"Change name"</button>
        <button type="button" class="ghost" on.click={on.close()}>"Cancel"</button>
      </footer>
    </form>
  </dialog.Dialog>
}

view InvitationForm() {
  <form
    class="card"
    on.submit={
      await Server.people.invite(form)
      form.reset()
      toasts.show("A link to choose a password is on its way to them.", kind: :success)
    }
  >
    <div class="columns" style.--column-width="12rem">
      <Field label="Their name" name="name" required autocomplete="off"/>
      <Field label="Their email" name="email" type="email" required autocomplete="off"/>
      <label>
        "Their role"
        <select name="role">
          for role in Role.all key role { <option value={role}>{role_label(role)}</option> }
        </select>
      </label>
    </div>
    <div class="row">
      <small class="muted">
        "A director can demote or disable any other director, including you."
      </small>
      <button class="primary end">"Invite"</button>
    </div>
  </form>
}

view RoleCell(person: Person) {
  // The table pulls a cell's first element to the left if it's a badge, so the role goes in a span.
  <span class="role">{role_label(person.role)}</span> " "
  if person.is_disabled {
    <span class="badge danger">"Disabled"</span>
  } else if person.is_invited {
    <span class="badge">"Invited"</span>
  }
}

view PersonButtons(person: Person) {
  live other_role = if person.role is :lead { Role.director } else { Role.lead }
  live verb = if person.is_disabled { "Enable" } else { "Disable" }

  <button
    class="ghost small"
    aria-label="Make {person.email} {@other_role.name}"
    on.click={show_withdrawn(await Server.people.set_role(person.id, @other_role))}
  >
    "Make {@other_role.name}"
  </button>
  <button
    class="ghost small"
    aria-label="{@verb} {person.email}"
    on.click={show_withdrawn(await Server.people.set_disabled(person.id, not person.is_disabled))}
  >
    {@verb}
  </button>
  if person.is_invited {
    <button
      class="ghost small"
      aria-label="Uninvite {person.email}"
      on.click={await Server.people.withdraw(person.id)}
    >
      "Uninvite"
    </button>
  }
}

// People no longer lists these addresses, so the notice stays until it's dismissed.
fn show_withdrawn(emails: [Text]) {
  if emails.is_empty() { return }
  notice = "Unused invitations were withdrawn: {emails.join(", ")}."
  toasts.show(notice, kind: :warning, duration: 0s)
}
