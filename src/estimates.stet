// What a lead does when an accepted project's costs change. decisions.stet has the director's part.
import calls { Seen }
import server/backend { Tx, User }
import ../share/events { Event, Remark }
import ../share/project { Costs, Version, Year }
import ../share/soundness { builds_the_same }
import ../share/wording
import ./budget
import ./history
import ./requests { is_as_seen }
import ./roles { Role }
import ./solvency { has_only_estimate_changed }
import ./state { Request, State }

// The figures go with the request, where everyone sees them, and the reason only in its history.
pub data Estimate { costs: Costs, reason: Remark }

// This replaces any estimate that's waiting. It needn't fit the ceilings.
export mutation hand_in(
  user: User,
  edit db: State,
  edit tx: Tx,
  seen: Seen<Version>,
  estimate: Estimate,
) {
  // It's refused only if it isn't this lead's accepted project as they saw it, or the figures are
  // the present ones or change a year that has passed. The ceilings don't come into it.
  claim succeeds
    == may_hand_in(user, old db, seen.value, estimate.costs, (old db).this_year(old tx.now))
  claim if succeeds {
    has_only_estimate_changed(old db, db, seen.value.id, estimate.costs)
  }

  (id, costs) = (seen.value.id, estimate.costs)
  saved = requests.as_seen(db, user, tx.now, seen, :estimate)
  project = budget.as_project(db, saved)
  if wording.estimate_problem(project, costs, db.this_year(tx.now)) is some(problem) {
    fail calls.invalid(problem)
  }

  event: Event = if saved.estimate is none {
    :estimated(costs, estimate.reason)
  } else {
    :estimate_replaced(costs, estimate.reason)
  }

  db.requests.put(id, saved.with_estimate(costs))
  history.record(edit db, edit tx, id, event)
}

export mutation withdraw(user: User, edit db: State, edit tx: Tx, seen: Seen<Version>) {
  claim if succeeds {
    is_as_seen(old db, seen.value) and has_only_estimate_changed(old db, db, seen.value.id, none)
  }

  saved = requests.as_seen(db, user, tx.now, seen, :withdraw_estimate)
  db.requests.put(seen.value.id, saved.with_estimate(none))
  history.record(edit db, edit tx, seen.value.id, :estimate_withdrawn(saved.waiting_estimate()))
}

spec fn may_hand_in(
  user: User,
  db: State,
  version: Version,
  costs: Costs,
  this_year: Year,
) -> Bool {
  user.role < Role.director.rank()
    and is_as_seen(db, version)
    and db.requests.row(version.id) is some(request)
    and request.lead_id == user.id
    and request.status is :accepted(start)
    and costs != request.proposal.costs
    and builds_the_same(request.proposal.costs, costs, this_year - start)
}
