// What a finance director decides. Changes are saved one at a time, so each decision is tested
// against all the earlier ones, whatever the director's screen showed.
import calls { Seen }
import server/backend { Tx, User }
import ../share/events { Event, Remark }
import ../share/project { Version, Year }
import ../share/wording
import ./budget
import ./history
import ./requests
import ./state { State }

// For a request that's already accepted, this moves it to another year.
export mutation accept(user: User, edit db: State, edit tx: Tx, seen: Seen<Version>, start: Year) {
  id = seen.value.id
  saved = requests.as_seen(db, user, tx.now, seen, :accept)
  plan = budget.plan_at(db, tx.now)
  if plan.obstacle(id, start) is some(obstacle) {
    fail calls.invalid(
      "{saved.proposal.title} can't start in {start}. {wording.explain(plan, obstacle)}"
    )
  }

  if saved.status.start() == start { return }
  event: Event = if saved.status.start() is some(from) {
    :moved(from, start)
  } else {
    :accepted(start)
  }

  db.requests.put(id, saved.with_status(:accepted(start)))
  history.record(edit db, edit tx, id, event)
}

// Returns a request to its lead. If it stood accepted, its room in the budget is free again.
export mutation send_back(
  user: User,
  edit db: State,
  edit tx: Tx,
  seen: Seen<Version>,
  reason: Remark,
) {
  id = seen.value.id
  saved = requests.as_seen(db, user, tx.now, seen, :send_back)
  check_not_needed(db, id)
  db.requests.put(id, saved.with_status(:returned))
  history.record(edit db, edit tx, id, :returned(reason))
}

// Stops paying for a project that's under way, once this year is over.
export mutation end(user: User, edit db: State, edit tx: Tx, seen: Seen<Version>, reason: Remark) {
  id = seen.value.id
  saved = requests.as_seen(db, user, tx.now, seen, :end)
  start = saved.status.start() else panic("only a project that's under way can be ended")
  this_year = db.this_year(tx.now)
  is_left_unfinished = start + saved.proposal.costs.building.size > this_year + 1
  if is_left_unfinished { check_not_needed(db, id) }
  db.requests.put(id, saved.with_status(:ended(start, this_year)))
  history.record(edit db, edit tx, id, :ended(this_year, reason))
}

fn check_not_needed(db: State, id: Str) {
  for other in db.requests.all().values() {
    if other.proposal.prerequisite == id and other.status.start() is not none {
      fail calls.invalid(
        "{other.proposal.title} stands accepted and needs this project. Return that first."
      )
    }
  }
}
