// Accepting one request for a year, or moving it to another.
part of decisions

// For a request that's already accepted, this moves it to another year.
export mutation accept(user: User, edit db: State, edit tx: Tx, seen: Seen<Version>, start: Year) {
  // It's refused only if the director may not decide it, or the start isn't on offer.
  claim if budget.plan_at(old db, old tx.now) returns plan {
    succeeds
      == (may_decide(user, old db, seen.value, plan.this_year())
        and may_start(plan, seen.value.id, start))
  }

  claim if succeeds { status_of(db, seen.value.id) == :accepted(start) }
  claim if succeeds { is_same_but_for(old db, db, seen.value.id) }
  claim if succeeds and solvency.is_sound(old db) { solvency.is_sound(db) }

  saved = requests.as_seen(db, user, tx.now, seen, :accept)
  check_offered(budget.plan_at(db, tx.now), [Choice { version: seen.value, start }])
  save_start(edit db, edit tx, seen.value.id, saved, start)
}

fn save_start(edit db: State, edit tx: Tx, id: Str, saved: Request, start: Year) {
  if saved.status.start() == start { return }
  event: Event = if saved.status.start() is some(from) {
    :moved(from, start)
  } else {
    :accepted(start)
  }

  db.requests.put(id, saved.with_status(:accepted(start)))
  history.record(edit db, edit tx, id, event)
}
