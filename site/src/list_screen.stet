// Every request, whatever its status, to search and sort.
import fields
import icons { Icon }
import extra/data_table
import ../../share/money { Millions, dollars }
import ../../share/names { plain }
import ../../share/plan { Plan }
import ../../share/project { Project, Year }
import ../../src/account
import ../../src/budget
import ../../src/reasons { Why }
import ./layout { Shell }
import ./status { EstimateBadge, StatusBadge, status_label }

// `start` is the accepted start, or for a waiting request the earliest on offer.
data Row {
  id: Text,
  title: Text,
  lead: Text,
  status: Text,
  to_build: Millions,
  to_run: Millions,
  start: Year?,
  follows: Text,
  why: Text = "",
}

Row is fields.Fields

fn row_for(plan: Plan, id: Text, project: Project) -> Row {
  Row {
    id,
    title: plain(project.title),
    lead: plain(project.lead),
    status: status_label(project.status),
    to_build: project.costs.to_build(),
    to_run: project.costs.running,
    start: if project.status is :waiting {
      plan.earliest_start(id)
    } else {
      project.status.start()
    },
    follows: project.prerequisite.map(needed => plain(plan.title_of(needed))) else "",
  }
}

// The plan and the reasons come in separate replies, so one may be from before the last change.
fn with_why(row: Row, plan: Plan, found: Map<Text, Why>) -> Row {
  why = found.get(row.id) else return row
  if plan.projects.get(row.id)?.revision != why.revision { return row }
  Row { ..row, why: why.reason }
}

view ListScreen() at "/requests" in Shell {
  live me = await Server.account.me()
  live plan = await Server.budget.current()
  live found = await Server.reasons.readable()
  live newest_first = @plan.projects.map((id, project) => row_for(@plan, id, project)).reversed()
  live rows = @newest_first.map(row => with_why(row, @plan, @found))
  live columns = [
    data_table.column("title", "Project", cell_class: "wrap"),
    data_table.column("status", "Status", filter: true, cell_class: "card-top"),
    data_table.column("lead", "Lead", filter: true),
    data_table.column("follows", "Has to follow", cell_class: "wrap"),
    data_table.column("to_build", "To build"),
    data_table.column("to_run", "To run a year"),
    data_table.column("start", "Start"),
    data_table.column("why", "Why", cell_class: "wrap"),
  ]
  live table = data_table.table(@rows, row => row.id, @columns)

  <title>"Requests"</title>
  <main class="flow">
    <header>
      <h1>"Requests"</h1>
      if not @me.is_director {
        <a class="button primary" href="/new"><Icon name={icons.plus}/>"New request"</a>
      }
    </header>
    <data_table.DataTable
      table={@table}
      label="Requests"
      empty="No request has been handed in yet."
    >
      view cell(row, field) {
        status = @plan.projects.get(row.id)?.status else return
        match field {
          "title" => <a class="row-link" href="/requests/{row.id}">{row.title}</a>
          "status" => {
            <StatusBadge status={status}/>
            if @plan.projects.get(row.id)?.estimate is not none { " " <EstimateBadge/> }
          }
          "to_build" => "{dollars(row.to_build)}"
          "to_run" => "{dollars(row.to_run)}"
          "start" => "{start_text(row.start, is_waiting: status is :waiting)}"
          "why" => if not row.why.is_empty() { <span class="why">{row.why}</span> }
          else => "{@table.cell_text(row, field)}"
        }
      }
    </data_table.DataTable>
  </main>
}

table start_text(start: Year?, is_waiting: Bool) -> Text {
  some(year) | true  => "Earliest {year}"
  some(year) | false => "{year}"
  none       | true  => "None on offer"
  none       | false => ""
}
