// What a lead does when an accepted project's costs change. decisions.stet has the director's part.
import calls { Seen }
import server/backend { Tx, User }
import ../share/events { Event, Remark }
import ../share/project { Costs, Version }
import ../share/wording
import ./budget
import ./history
import ./requests
import ./state { Request, State }

// The figures go with the request, where everyone sees them, and the reason only in its history.
pub data Estimate { costs: Costs, reason: Remark }

// This replaces any estimate that's waiting. It needn't fit the ceilings.
export mutation hand_in(
  user: User,
  edit db: State,
  edit tx: Tx,
  seen: Seen<Version>,
  estimate: Estimate,
) {
  (id, costs) = (seen.value.id, estimate.costs)
  saved = requests.as_seen(db, user, tx.now, seen, :estimate)
  project = budget.as_project(db, saved)
  if wording.estimate_problem(project, costs, db.this_year(tx.now)) is some(problem) {
    fail calls.invalid(problem)
  }

  event: Event = if saved.estimate is none {
    :estimated(costs, estimate.reason)
  } else {
    :estimate_replaced(costs, estimate.reason)
  }

  db.requests.put(id, saved.with_estimate(costs))
  history.record(edit db, edit tx, id, event)
}

export mutation withdraw(user: User, edit db: State, edit tx: Tx, seen: Seen<Version>) {
  saved = requests.as_seen(db, user, tx.now, seen, :withdraw_estimate)
  costs = saved.estimate else panic("only a waiting estimate can be withdrawn")
  db.requests.put(seen.value.id, saved.with_estimate(none))
  history.record(edit db, edit tx, seen.value.id, :estimate_withdrawn(costs))
}
