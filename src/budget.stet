// The plan as it stands, and its ceilings.
import calls { Edit }
import server/backend { Now, Staff, Tx, User }
import ../share/ceilings { Ceilings }
import ../share/money { dollars }
import ../share/plan { Plan }
import ../share/project { Project }
import ./account
import ./state { Request, State }

// Everyone who is signed in sees the whole plan.
export query current(_user: User, db: State, now: Now) -> Plan { plan_at(db, now) }

pub fn plan_at(db: State, now: Moment) -> Plan {
  var plan = Plan { ceilings: db.ceilings.listed_from(db.this_year(now)) }
  for row in db.requests.all() { plan.projects[row.key()] = as_project(db, row.value()) }
  plan
}

fn as_project(db: State, request: Request) -> Project {
  Project {
    title: request.proposal.title,
    lead: account.name_of(db, request.lead_id),
    costs: request.proposal.costs,
    prerequisite: request.proposal.prerequisite,
    status: request.status,
    revision: request.revision,
  }
}

// allow(mass-assignment): a director sets every ceiling, and the first year is checked below.
export mutation set_ceilings(
  _: Staff,
  edit db: State,
  edit tx: Tx,
  change: Edit<Ceilings>,
) -> Ceilings {
  var plan = plan_at(db, tx.now)
  ceilings = change.over(plan.ceilings)
  if ceilings.first_year != plan.this_year() {
    fail calls.invalid("The ceilings have to begin with this year, {plan.this_year()}.")
  }

  plan.ceilings = ceilings
  if plan.overspent_years().first() is some(year) {
    fail calls.invalid(
      "{dollars(plan.committed(year))} is already committed in {year}, so this can't be less.",
      field: "amounts[{min(year, plan.last_year()) - plan.this_year()}]",
    )
  }

  db.ceilings = ceilings
  ceilings
}
