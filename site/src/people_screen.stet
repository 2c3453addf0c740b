// The quilter's list of accounts. For a customer the query is refused, and they get the error page.
import extra/data_table { DataTable, Query }
import widgets/dialog
import widgets/toasts
import ../../src/people { Person }
import ../../src/roles { Role }
import ./layout { Field, Shell }

const quilters_power = "A quilter sees every quilt, and can demote or disable you."
const invitations_end = "Disabling a quilter, or making one a customer, ends every unused invitation to be a quilter. You can send those invitations again."

view PeopleScreen(
  edit search: Text = "",
  edit sort: Text = "",
  edit page: Int = 1,
  edit page_size: Int = 25,
) at "/people" in Shell {
  live query = Query { search: @search, sort: @sort, page: @page, page_size: @page_size }

  // An awaited call can only use the view's parameters, so it can't be given `@query`.
  live found = await Server.people.list(Query {
    search: @search,
    sort: @sort,
    page: @page,
    page_size: @page_size,
  })

  live columns = [
    data_table.column("name", "Name"),
    data_table.column("email", "Email"),
    data_table.column("role", "Role"),
    data_table.actions_column("Actions", width: 320),
  ]
  live table = data_table.table(
    @found.rows,
    person => person.id,
    @columns,
    @query,
    default_sort: "name",
    server_total: @found.total,
    is_loading: @found.query != @query,
    server_sorts: @columns.size,
    on.query: (@search, _, @sort, @page, @page_size) = value.parts(),
  )

  <title>"People"</title>
  <h1>"People"</h1>
  <DataTable table={@table} label="People">
    view cell(person, field) {
      match field {
        "role" => {
          {person.role.name}
          if person.is_invited { ", invited" }
          if person.is_disabled { ", disabled" }
        }
        "actions" => if person.may_change { <PersonButtons person={person}/> }
        else => "{@table.cell_text(person, field)}"
      }
    }
  </DataTable>
  <p class="muted">{invitations_end}</p>
  <InviteForm/>
}

view PersonButtons(person: Person) {
  other_role = if person.role is :customer { Role.quilter } else { Role.customer }
  verb = if person.is_disabled { "Enable" } else { "Disable" }
  is_quilter = person.role is :quilter

  <button
    class="ghost small"
    aria-label="Make {person.email} a {other_role.name}"
    on.click={
      question = "Make {person.name} a {other_role.name}?"
      detail = if is_quilter { invitations_end } else { quilters_power }
      if await dialog.confirm(question, detail, accept: "Change their role") {
        await Server.people.set_role(person.id, other_role)
      }
    }
  >
    "Make a {other_role.name}"
  </button>
  <button
    class="ghost small"
    aria-label="{verb} {person.email}"
    on.click={
      ends_invitations = is_quilter and not person.is_disabled
      await Server.people.set_disabled(person.id, not person.is_disabled)
      if ends_invitations {
        toasts.show("Any unused invitations to be a quilter have ended. You can send them again.")
      }
    }
  >
    {verb}
  </button>
  if person.is_invited {
    <button
      class="ghost small"
      aria-label="Delete {person.email}"
      on.click={await Server.people.withdraw(person.id)}
    >
      "Delete"
    </button>
  }
}

view InviteForm() {
  <form
    class="card short-form"
    on.submit={
      await Server.people.invite(form)
      form.reset()
      toasts.show("The invitation is on its way.", kind: :success)
    }
  >
    <h2>"Invite someone"</h2>
    <Field label="Their name" name="name" required autocomplete="off"/>
    <Field label="Their email" name="email" type="email" required autocomplete="off"/>
    <label>
      "Their role"
      <select name="role">
        for role in Role.all { <option value={role}>{role.name}</option> }
      </select>
    </label>
    <p class="muted">{quilters_power}</p>
    <footer><button class="primary">"Invite"</button></footer>
  </form>
}
