// Accepting or declining one estimate. src/estimates.stet has the lead's part.
part of decisions

// Gives a project the figures of its waiting estimate. It keeps its start.
export mutation accept_estimate(user: User, edit db: State, edit tx: Tx, seen: Seen<Version>) {
  spec this_year = (old db).this_year(old tx.now)
  claim if solvency.is_in_order(old db) {
    succeeds
      == (may_decide_estimate(user, old db, seen.value)
        and solvency.estimate_fits(old db, seen.value.id, this_year))
  }

  claim if succeeds {
    (old db).requests.row(seen.value.id) is some(was)
      and db.requests.row(seen.value.id) is some(now)
      and solvency.has_taken_estimate(was, now, this_year)
      and now.status == was.status
      and is_same_but_for(old db, db, seen.value.id)
  }

  id = seen.value.id
  saved = requests.as_seen(db, user, tx.now, seen, :decide_estimate)
  start = saved.status.start() else panic("only an accepted project has an estimate")
  save_estimate(edit db, edit tx, id, saved)
  plan = budget.plan_at(db, tx.now)
  proof solvency.estimate_fits_as_shown(old db, db, plan, id)
  check_offered(plan, [Choice { version: seen.value, start, takes_estimate: true }])
}

fn save_estimate(edit db: State, edit tx: Tx, id: Str, saved: Request) {
  costs = saved.waiting_estimate()
  (project, this_year) = (budget.as_project(db, saved), db.this_year(tx.now))
  if wording.why_out_of_date(project, costs, this_year) is some(why) { fail calls.invalid(why) }

  db.requests.put(id, Request {
    ..saved.with_estimate(none),
    proposal: Proposal { ..saved.proposal, costs },
    past_running: project.with_costs(costs, this_year).past_running,
  })

  history.record(edit db, edit tx, id, :estimate_accepted(costs))
}

export mutation decline_estimate(
  user: User,
  edit db: State,
  edit tx: Tx,
  seen: Seen<Version>,
  reason: Remark,
) {
  claim succeeds == may_decide_estimate(user, old db, seen.value)
  claim if succeeds {
    solvency.has_only_estimate_changed(old db, db, seen.value.id, none)
  }

  saved = requests.as_seen(db, user, tx.now, seen, :decide_estimate)
  costs = saved.waiting_estimate()
  db.requests.put(seen.value.id, saved.with_estimate(none))
  history.record(edit db, edit tx, seen.value.id, :estimate_declined(costs, reason))
}
