// What's true of all the requests together, for `State.invariants`. This works from the saved rows,
// and doesn't call share/plan.stet, so that one slip can't be in both a decision and its check.
import ../share/ceilings { plan_years }
import ../share/money { Millions }
import ../share/project { Year }
import ./state { Request, State }

pub fn is_within_ceilings(state: State) -> Bool {
  requests = state.requests.all().values()
  (first_year, amounts) = (state.ceilings.first_year, state.ceilings.amounts)

  // Once the last project is running and the ceilings have run out, no later year is worse.
  last_year = max(first_year + plan_years, requests.filter_map(ready_year).max() else first_year)
  for year in first_year..=last_year {
    ceiling = amounts[min(year - first_year, plan_years - 1)]
    if requests.sum(request => spending(request, year)) > ceiling { return false }
  }

  true
}

pub fn is_in_order(state: State) -> Bool {
  state.requests.all().values().all(request => {
    (some(start), some(needed_id)) =
      (request.status.start(), request.proposal.prerequisite) else return true
    state.requests.get(needed_id) is some(needed)
      and ready_year(needed) is some(ready)
      and ready <= start
  })
}

fn spending(request: Request, year: Year) -> Millions {
  start = request.status.start() else return 0
  costs = request.proposal.costs
  if year < start or is_over_by(request, year) { return 0 }
  if year - start < costs.building.size { costs.building[year - start] } else { costs.running }
}

fn ready_year(request: Request) -> Year? {
  ready = (try request.status.start()) + request.proposal.costs.building.size
  if is_over_by(request, ready - 1) { none } else { ready }
}

fn is_over_by(request: Request, year: Year) -> Bool {
  request.status is :ended(_, last_year) and last_year < year
}
