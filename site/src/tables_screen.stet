// The first screen, which lists the tables that this person may see.
import icons { Icon }
import router
import extra/data_table { FilterOption }
import widgets/relative_time { RelativeTime }
import ../../src/drafting
import ../../src/tables { Listed, Status }
import ./details_dialogs { NewTableDialog }
import ./layout { Shell }
import ./typed

view TablesScreen() at "/" in Shell {
  live listed = await Server.tables.list()
  var is_starting = false

  <title>"Tax tables"</title>
  <header>
    <hgroup>
      <h1>"Tax tables"</h1>
      <p>"A table is complete when every household has exactly one outcome."</p>
    </hgroup>
    <button
      class="ghost"
      on.click={
        id = await Server.drafting.start_example()
        router.push("/tables/{id}")
      }
    >
      "Practice on an example"
    </button>
    <button class="primary" on.click={@is_starting = true}>
      <Icon name={icons.plus}/>"New table"
    </button>
  </header>
  if @listed.is_empty() { <HowItWorks/> } else { <TableList listed={@listed}/> }
  if @is_starting { <NewTableDialog on.close={@is_starting = false}/> }
}

view HowItWorks() {
  <p class="empty">
    "There are no tables yet. Start one, or practice on the example, which has three slips to find."
  </p>
  <ol class="columns steps">
    <li class="card">
      <h2>"Draft"</h2>
      <p>"Say which households the table must cover, and give each range of them an outcome."</p>
    </li>
    <li class="card">
      <h2>"Settle"</h2>
      <p>
        "Meet each household that no rule covers, or that two rules treat differently, and amend the table."
      </p>
    </li>
    <li class="card">
      <h2>"Get it approved"</h2>
      <p>
        "A legal reviewer sets test households, and approves the table once nothing is left to settle."
      </p>
    </li>
  </ol>
}

view TableList(listed: List<Listed>) {
  live columns = [
    data_table.column("title", "Table", cell_class: "wrap"),
    data_table.column("author", "Author", filter: true, cell_class: "wrap"),
    data_table.column("status", "Status", options: Status.all.map(it => FilterOption {
      value: it.name,
      label: status_label(it),
    })),
    data_table.column("rules", "Rules"),
    data_table.column("problems", "Findings", sortable: false),
    data_table.column("changed_at", "Last change"),
  ]

  // The table draws the authors itself in its filter.
  live entries =
    listed.map(it => Listed { ..it, title: typed.shown(it.title), author: typed.shown(it.author) })
  live rows = data_table.table(@entries, entry => entry.id, @columns, default_sort: "-changed_at")

  <data_table.DataTable table={@rows} label="Tax tables">
    view cell(entry, field) {
      match field {
        "title" => <a class="row-link" href="/tables/{entry.id}">{entry.title}</a>
        "status" => <span class="badge {status_tone(entry.status)}">
          {status_label(entry.status)}
        </span>
        "changed_at" => <RelativeTime at={entry.changed_at} is_past={true}/>
        else => "{@rows.cell_text(entry, field)}"
      }
    }
  </data_table.DataTable>
}

table status_label(status: Status) -> Str {
  :draft    => "In draft"
  :ready    => "Ready for approval"
  :approved => "Approved"
}

table status_tone(status: Status) -> Literal {
  :draft    => "warning"
  :ready    => "primary"
  :approved => "success"
}
