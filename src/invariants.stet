// What's true of all the requests together, for `State.invariants`. This works from the saved rows,
// and doesn't call the search in share/plan.stet, so that one slip can't be in both a decision and
// its check.
import ../share/ceilings { Ceilings, plan_years }
import ../share/money { Millions }
import ../share/project { Year }
import ../share/soundness { ceiling }
import ./solvency
import ./solvency { owed }
import ./state { Request, State }

pub fn is_within_ceilings(state: State) -> Bool {
  claim result == solvency.is_affordable(state)

  fit_under(state.requests.all().values(), state.ceilings)
}

fn fit_under(requests: [Request], ceilings: Ceilings) -> Bool {
  claim result == every year: Year {
    if year >= ceilings.first_year { total(requests, year) <= ceiling(ceilings, year) }
  }

  // Once every project is running at its latest cost and the ceilings have run out, no later year
  // is worse.
  last_year = max(ceilings.first_year + plan_years, year_all_are_settled(requests))
  for year in ceilings.first_year..=last_year {
    limit = ceilings.amounts[min(year - ceilings.first_year, plan_years - 1)]
    if total_spending(requests, year) > limit { return false }
  }

  prove every year: Year {
    if year > last_year { total(requests, year) <= total(requests, last_year) }
  }

  true
}

fn total_spending(requests: [Request], year: Year) -> Millions {
  claim result.units == total(requests, year)

  var sum: Millions = 0
  for request in requests { sum += spending(request, year) }
  sum
}

fn year_all_are_settled(requests: [Request]) -> Year {
  claim every request in requests { request.past_running.before <= result }
  claim every request in requests {
    if request.status.start() is some(start) {
      start + request.proposal.costs.building.size <= result
    }
  }

  var latest = 0
  for request in requests {
    latest = max(latest, request.past_running.before)
    start = request.status.start() else continue
    latest = max(latest, start + request.proposal.costs.building.size)
  }

  latest
}

spec fn total(requests: [Request], year: Year) -> Int {
  requests.sum(request => owed(request, year))
}

pub fn is_in_order(state: State) -> Bool {
  claim result == solvency.is_in_order(state)

  state.requests.all().values().all(request => {
    (some(start), some(needed_id)) =
      (request.status.start(), request.proposal.prerequisite) else return true
    state.requests.get(needed_id) is some(needed)
      and ready_year(needed) is some(ready)
      and ready <= start
  })
}

pub fn spending(request: Request, year: Year) -> Millions {
  start = request.status.start() else return 0
  costs = request.proposal.costs
  if year < start or is_over_by(request, year) { return 0 }
  if year - start < costs.building.size { return costs.building[year - start] }
  past = request.past_running
  past.amounts.get(past.before - 1 - year) else costs.running
}

fn ready_year(request: Request) -> Year? {
  ready = (try request.status.start()) + request.proposal.costs.building.size
  if is_over_by(request, ready - 1) { none } else { ready }
}

fn is_over_by(request: Request, year: Year) -> Bool {
  request.status is :ended(_, last_year) and last_year < year
}
