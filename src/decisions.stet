// What a finance director decides. Changes are saved one at a time, so each decision is tested
// against all the earlier ones, whatever the director's screen showed.
import calls { Seen }
import server/backend { Tx, User }
import ../share/project { Version, Year }
import ../share/wording
import ./budget
import ./requests
import ./state { State }

// For a request that's already accepted, this moves it to another year.
export mutation accept(user: User, edit db: State, edit tx: Tx, seen: Seen<Version>, start: Year) {
  id = seen.value.id
  saved = requests.as_seen(db, user, tx.now, seen, :accept)
  plan = budget.plan_at(db, tx.now)
  if plan.obstacle(id, start) is some(obstacle) {
    fail calls.invalid(
      "{saved.proposal.title} can't start in {start}. {wording.explain(plan, obstacle)}"
    )
  }

  if saved.status.start() != start { db.requests.put(id, saved.with_status(:accepted(start))) }
}

// Returns a request to its lead. If it stood accepted, its room in the budget is free again.
export mutation send_back(user: User, edit db: State, edit tx: Tx, seen: Seen<Version>) {
  id = seen.value.id
  saved = requests.as_seen(db, user, tx.now, seen, :send_back)
  check_not_needed(db, id)
  db.requests.put(id, saved.with_status(:returned))
}

fn check_not_needed(db: State, id: Str) {
  for other in db.requests.all().values() {
    if other.proposal.prerequisite == id and other.status.start() is not none {
      fail calls.invalid(
        "{other.proposal.title} stands accepted and needs this project. Return that first."
      )
    }
  }
}
