// An estimate's figures beside its project's present ones, and what accepting it would do.
import fields
import extra/data_table
import ../../share/money { dollars }
import ../../share/plan { Plan }
import ../../share/project { Costs, Project, Year }
import ../../share/shifts { shifts }
import ../../share/wording
import ./outlook { ShiftList }

data Row { year: Text, present: Text, new: Text }

Row is fields.Fields

// The rows run from the project's start until neither set of figures changes any more.
fn rows_for(present: Project, new: Project, this_year: Year) -> List<Row> {
  start = present.status.start() else return []
  building_years = max(present.costs.building.size, new.costs.building.size)
  last = max(start + building_years, max(this_year, present.past_running.before))
  List.filled_by(last - start + 1, index => start + index).map(year => Row {
    year: if year == last { "{year} on" } else { "{year}" },
    present: cost_text(present, year),
    new: cost_text(new, year),
  })
}

fn cost_text(project: Project, year: Year) -> Text {
  "{dollars(project.cost_in(year))} to {if project.is_running_in(year) { "run" } else { "build" }}"
}

pub view Comparison(project: Project, costs: Costs, this_year: Year) {
  live rows = rows_for(project, project.with_costs(costs, this_year), this_year)
  live columns = [("year", "Year"), ("present", "Present"), ("new", "New")].map(
    ((field, label)) => data_table.column(field, label, sortable: false)
  )
  live one_page = data_table.Query { page_size: @rows.size }
  live table = data_table.table(@rows, row => row.year, @columns, @one_page)

  <div class="comparison">
    <data_table.Table table={@table} label="Present and new figures" cards={false}>
      view cell(row, field) {
        if field == "new" and row.new != row.present {
          <strong>{row.new}</strong>
        } else {
          "{@table.cell_text(row, field)}"
        }
      }
    </data_table.Table>
  </div>
}

// `tried` is `plan` with the project's estimate in it.
pub view Verdict(plan: Plan, tried: Plan, id: Text) {
  live start = tried.projects.get(id)?.status.start()
  live held_up = if @start is some(start) { tried.order_obstacle(id, start) } else { none }
  live overspend = tried.first_overspend()

  <div class="stack estimate-verdict" aria-live="polite">
    if @held_up is some(obstacle) {
      <p class="danger">
        <strong>"It holds up another project."</strong> " {wording.explain(tried, obstacle)}"
      </p>
    }
    if @overspend is some(overspend) {
      <p class="danger">
        <strong>"It doesn't fit the ceilings."</strong>
        " {wording.explain_overspend(tried, overspend)}"
      </p>
    } else {
      <p><strong class="success">"It fits the ceilings."</strong></p>
      if @held_up is none { <ShiftList shifts={shifts(plan, tried)}/> }
    }
  </div>
}
