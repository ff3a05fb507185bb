// What a finance director decides. Changes are saved one at a time, so each decision is tested
// against all the earlier ones, whatever the director's screen showed.
import calls { Seen }
import server/backend { Tx, User }
import ../share/ceilings { plan_years }
import ../share/events { Event, Remark }
import ../share/plan { Plan }
import ../share/project { Choice, Version, Year }
import ../share/wording
import ./budget
import ./history
import ./requests
import ./solvency
import ./state { Request, State }

// For a request that's already accepted, this moves it to another year.
export mutation accept(user: User, edit db: State, edit tx: Tx, seen: Seen<Version>, start: Year) {
  saved = requests.as_seen(db, user, tx.now, seen, :accept)
  check_offered(budget.plan_at(db, tx.now), [Choice { version: seen.value, start }])
  save_start(edit db, edit tx, seen.value.id, saved, start)
}

// Saves all of these starts or none of them. They're judged together, so that two projects can
// trade places, or a prerequisite can move along with the project that needs it.
export mutation accept_together(user: User, edit db: State, edit tx: Tx, choices: List<Choice>) {
  claim if succeeds and solvency.is_sound(old db) { solvency.is_sound(db) }

  for done, choice in choices {
    invariant history.records_changes(old db, db)
    invariant solvency.has_starts(old db, db, choices[..done], (old db).this_year(tx.now))

    saved = requests.as_seen(db, user, tx.now, Seen.of(choice.version), :accept)
    check_in_plan(db.this_year(tx.now), choice.start)
    save_start(edit db, edit tx, choice.version.id, saved, choice.start)
  }

  plan = budget.plan_at(db, tx.now)
  check_offered(plan, choices)
  proof solvency.offered_starts_are_sound(old db, db, plan, choices)
}

fn check_in_plan(this_year: Year, start: Year) {
  if not (this_year <= start < this_year + plan_years) {
    fail calls.invalid("A start has to be from {this_year} to {this_year + plan_years - 1}.")
  }
}

fn check_offered(plan: Plan, choices: [Choice]) {
  if wording.first_problem(plan, choices) is some(problem) { fail calls.invalid(problem) }
}

fn save_start(edit db: State, edit tx: Tx, id: Str, saved: Request, start: Year) {
  if saved.status.start() == start { return }
  event: Event = if saved.status.start() is some(from) {
    :moved(from, start)
  } else {
    :accepted(start)
  }

  db.requests.put(id, saved.with_status(:accepted(start)))
  history.record(edit db, edit tx, id, event)
}

// Returns a request to its lead. If it stood accepted, its room in the budget is free again.
export mutation send_back(
  user: User,
  edit db: State,
  edit tx: Tx,
  seen: Seen<Version>,
  reason: Remark,
) {
  id = seen.value.id
  saved = requests.as_seen(db, user, tx.now, seen, :send_back)
  check_not_needed(db, id)
  db.requests.put(id, saved.with_status(:returned))
  history.record(edit db, edit tx, id, :returned(reason))
}

// Stops paying for a project that's under way, once this year is over.
export mutation end(user: User, edit db: State, edit tx: Tx, seen: Seen<Version>, reason: Remark) {
  id = seen.value.id
  saved = requests.as_seen(db, user, tx.now, seen, :end)
  start = saved.status.start() else panic("only a project that's under way can be ended")
  this_year = db.this_year(tx.now)
  is_left_unfinished = start + saved.proposal.costs.building.size > this_year + 1
  if is_left_unfinished { check_not_needed(db, id) }
  db.requests.put(id, saved.with_status(:ended(start, this_year)))
  history.record(edit db, edit tx, id, :ended(this_year, reason))
}

fn check_not_needed(db: State, id: Str) {
  claim succeeds == every other_id: Text {
    if db.requests.row(other_id) is some(other) and other.proposal.prerequisite == id {
      other.status.start() is none
    }
  }

  for other in db.requests.all().values() {
    if other.proposal.prerequisite == id and other.status.start() is not none {
      fail calls.invalid(
        "{other.proposal.title} stands accepted and needs this project. Return that first."
      )
    }
  }
}
