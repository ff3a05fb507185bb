// The plan as it stands, and its ceilings.
import calls
import server/backend { Now, Staff, Tx, User }
import ../share/ceilings { TypedCeilings, plan_years }
import ../share/money { dollars }
import ../share/plan { Plan }
import ../share/project { Project, Year }
import ../share/soundness
import ../share/soundness { ceiling }
import ../share/wording
import ./account
import ./solvency
import ./state { Request, State }

// Everyone who is signed in sees the whole plan.
export query current(_user: User, db: State, now: Now) -> Plan { plan_at(db, now) }

pub fn plan_at(db: State, now: Moment) -> Plan {
  claim result.this_year() == db.this_year(now) and solvency.is_shown_by(db, result)
  claim if solvency.is_in_order(db) { soundness.is_in_order(result) }
  claim if solvency.is_affordable(db) { soundness.is_affordable(result) }

  var plan = Plan { ceilings: db.ceilings.listed_from(db.this_year(now)) }
  rows = db.requests.all().to_list()
  for done, (id, request) in rows {
    invariant plan.ceilings == db.ceilings.listed_from(db.this_year(now))
    invariant every i in 0..done { solvency.is_same(rows[i].1, plan.projects.get(rows[i].0)) }
    invariant every key, _ in plan.projects {
      any i in 0..done { rows[i].0 == key }
    }

    invariant every year: Year {
      soundness.spending(plan, year) == rows[..done].sum(((_, it)) => solvency.owed(it, year))
    }

    plan.projects[id] = as_project(db, request)
  }

  plan
}

pub fn as_project(db: State, request: Request) -> Project {
  Project {
    title: request.proposal.title,
    lead: account.name_of(db, request.lead_id),
    costs: request.proposal.costs,
    prerequisite: request.proposal.prerequisite,
    status: request.status,
    revision: request.revision,
    estimate: request.estimate,
    past_running: request.past_running,
  }
}

// Saves the years that the director changed, or none of them. An `Edit` would be refused for a
// change to any other year too.
export mutation set_ceilings(_: Staff, edit db: State, edit tx: Tx, typed: TypedCeilings) {
  spec this_year = (old db).this_year(old tx.now)

  // Each year that was changed gets its figure, and the rest keep theirs.
  claim every index, year in typed.years {
    was = ceiling((old db).ceilings, this_year + index)
    if succeeds {
      ceiling(db.ceilings, typed.first_year + index)
        == if year.typed_over is none { was } else { year.amount.units }
    }
  }

  // No figure is replaced unless it's the one that the form showed for that year.
  claim every index, year in typed.years {
    was = ceiling((old db).ceilings, this_year + index)
    if succeeds and ceiling(db.ceilings, this_year + index) != was {
      typed.first_year == this_year and year.typed_over?.units == was
    }
  }

  var plan = plan_at(db, tx.now)
  if typed.first_year != plan.this_year() {
    fail calls.invalid("The ceilings have to begin with this year, {plan.this_year()}.")
  }

  saved = copy plan.ceilings.amounts
  clashes = List
    .filled_by(plan_years, index => index)
    .filter(index => typed.years[index].clashes_with(saved[index]))
    .map(index => wording.saved_meanwhile(typed.first_year + index, saved[index]))
  if not clashes.is_empty() { fail calls.invalid("Nothing was saved. {clashes.join(" ")}") }

  plan.ceilings.amounts = List.filled_by(plan_years, index => {
    if typed.years[index].typed_over is none { saved[index] } else { typed.years[index].amount }
  })

  if plan.first_overspend()?.year is some(year) {
    fail calls.invalid(
      "{dollars(plan.committed(year))} is already committed in {year}, so this can't be less.",
      field: "years[{min(year, plan.last_year()) - plan.this_year()}].amount",
    )
  }

  db.ceilings = plan.ceilings
}
