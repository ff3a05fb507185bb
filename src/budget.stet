// The plan as it stands, and its ceilings.
import calls { Edit }
import server/backend { Now, Staff, Tx, User }
import ../share/ceilings { Ceilings }
import ../share/money { dollars }
import ../share/plan { Plan }
import ../share/project { Project, Year }
import ../share/soundness
import ./account
import ./solvency
import ./state { Request, State }

// Everyone who is signed in sees the whole plan.
export query current(_user: User, db: State, now: Now) -> Plan { plan_at(db, now) }

pub fn plan_at(db: State, now: Moment) -> Plan {
  claim result.this_year() == db.this_year(now) and solvency.is_shown_by(db, result)
  claim if solvency.is_in_order(db) { soundness.is_in_order(result) }
  claim if solvency.is_affordable(db) { soundness.is_affordable(result) }

  var plan = Plan { ceilings: db.ceilings.listed_from(db.this_year(now)) }
  rows = db.requests.all().to_list()
  for done, (id, request) in rows {
    invariant plan.ceilings == db.ceilings.listed_from(db.this_year(now))
    invariant every i in 0..done { solvency.is_same(rows[i].1, plan.projects.get(rows[i].0)) }
    invariant every key, _ in plan.projects {
      any i in 0..done { rows[i].0 == key }
    }

    invariant every year: Year {
      soundness.spending(plan, year) == rows[..done].sum(((_, it)) => solvency.owed(it, year))
    }

    plan.projects[id] = as_project(db, request)
  }

  plan
}

pub fn as_project(db: State, request: Request) -> Project {
  Project {
    title: request.proposal.title,
    lead: account.name_of(db, request.lead_id),
    costs: request.proposal.costs,
    prerequisite: request.proposal.prerequisite,
    status: request.status,
    revision: request.revision,
    estimate: request.estimate,
    past_running: request.past_running,
  }
}

// allow(mass-assignment): a director sets every ceiling, and the first year is checked below.
export mutation set_ceilings(
  _: Staff,
  edit db: State,
  edit tx: Tx,
  change: Edit<Ceilings>,
) -> Ceilings {
  var plan = plan_at(db, tx.now)
  ceilings = change.over(plan.ceilings)
  if ceilings.first_year != plan.this_year() {
    fail calls.invalid("The ceilings have to begin with this year, {plan.this_year()}.")
  }

  plan.ceilings = ceilings
  if plan.overspent_years().first() is some(year) {
    fail calls.invalid(
      "{dollars(plan.committed(year))} is already committed in {year}, so this can't be less.",
      field: "amounts[{min(year, plan.last_year()) - plan.this_year()}]",
    )
  }

  db.ceilings = ceilings
  ceilings
}
