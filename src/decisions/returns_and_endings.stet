// The two ways to take a request out of the plan. Neither may strand a project that needs it, and
// each drops any estimate that's waiting.
part of decisions

// Returns a request to its lead. If it stood accepted, its room in the budget is free again.
export mutation send_back(
  user: User,
  edit db: State,
  edit tx: Tx,
  seen: Seen<Version>,
  reason: Remark,
) {
  claim succeeds
    == (may_decide(user, old db, seen.value, (old db).this_year(old tx.now))
      and is_unneeded(old db, seen.value.id))
  claim if succeeds {
    status_of(db, seen.value.id) is some(:returned) and is_same_but_for(old db, db, seen.value.id)
  }

  id = seen.value.id
  saved = requests.as_seen(db, user, tx.now, seen, :send_back)
  check_not_needed(db, id)
  db.requests.put(id, Request {
    ..saved.with_status(:returned),
    estimate: none,
    past_running: PastRunning {},
  })

  history.record(edit db, edit tx, id, :returned(reason))
  record_drop(edit db, edit tx, id, saved)
}

// Stops paying for a project that's under way, once this year is over.
export mutation end(user: User, edit db: State, edit tx: Tx, seen: Seen<Version>, reason: Remark) {
  claim if succeeds {
    is_as_seen(old db, seen.value) and is_same_but_for(old db, db, seen.value.id)
  }

  // It can't be undone, so it's only for a project that's under way, and this year is paid for.
  claim if succeeds {
    status_of(old db, seen.value.id) is some(:accepted(began))
      and began < (old db).this_year(old tx.now)
      and status_of(db, seen.value.id) == :ended(began, (old db).this_year(old tx.now))
  }

  id = seen.value.id
  saved = requests.as_seen(db, user, tx.now, seen, :end)
  start = saved.status.start() else panic("only a project that's under way can be ended")
  this_year = db.this_year(tx.now)
  is_left_unfinished = start + saved.proposal.costs.building.size > this_year + 1
  if is_left_unfinished { check_not_needed(db, id) }
  db.requests.put(id, Request { ..saved.with_status(:ended(start, this_year)), estimate: none })
  history.record(edit db, edit tx, id, :ended(this_year, reason))
  record_drop(edit db, edit tx, id, saved)
}

fn check_not_needed(db: State, id: Str) {
  claim succeeds == is_unneeded(db, id)

  for other in db.requests.all().values() {
    if other.proposal.prerequisite == id and other.status.start() is not none {
      fail calls.invalid(
        "{isolated(other.proposal.title)} stands accepted and needs this project. Return that first."
      )
    }
  }
}

fn record_drop(edit db: State, edit tx: Tx, id: Str, saved: Request) {
  if saved.estimate is some(costs) {
    history.record(edit db, edit tx, id, :estimate_dropped(costs))
  }
}
