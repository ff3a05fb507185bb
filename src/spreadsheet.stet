// The plan as a spreadsheet, to take to the ministry.
import csv
import server/backend { User }
import server/http { Request }
import server/sheets
import server/verbs { Verbs }
import ../share/money { Millions }
import ../share/names { plain }
import ../share/plan { Plan }
import ../share/project { Year }
import ./budget
import ./reasons
import ./state { database }

pub fn add_routes(edit router: backend.Router) {
  router.read("GET /plan.csv", (user: User, request: Request) => {
    now = Clock.now()
    database.read(request, db => {
      sheet = sheet_of(budget.plan_at(db, now), id => reasons.why(db, user, id)?.reason else "")
      sheets.download("plan.csv", sheet)
    })
  })
}

fn sheet_of(plan: Plan, why: fn(Text) -> Text) -> csv.Writer {
  amounts = plan.years().map(_ => csv.ColumnFormat.general)
  var sheet = csv.Writer.for_people(',', [:words, :words] + amounts + [:words])
  sheet.write_row(["Millions of dollars", "Lead"] + plan.years().map(year => "{year}") + ["Why"])
  for id in plan.funded_ids() {
    project = plan.projects.get(id) else never
    sheet.write_row(
      row(plan, project.title, project.lead, year => project.cost_in(year)) + [why(id)]
    )
  }

  sheet.write_row(row(plan, "Committed", "", year => plan.committed(year)) + [""])
  sheet.write_row(row(plan, "Ceiling", "", year => plan.ceilings.in_year(year)) + [""])
  sheet.write_row(row(plan, "Room left", "", year => plan.room(year)) + [""])
  sheet
}

fn row(plan: Plan, title: Text, lead: Text, amount_in: fn(Year) -> Millions) -> List<Text> {
  [plain(title), plain(lead)] + plan.years().map(year => "{amount_in(year)}")
}
