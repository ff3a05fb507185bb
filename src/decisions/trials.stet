// Accepting a trial, which may have several starts and estimates.
part of decisions

// Saves all of these starts and estimates or none of them. They're judged together, so that two
// projects can trade places, or one can move to wait for a prerequisite that has slipped.
export mutation accept_together(user: User, edit db: State, edit tx: Tx, choices: List<Choice>) {
  claim if succeeds and solvency.is_sound(old db) { solvency.is_sound(db) }
  claim if succeeds and names_each_once(choices) { are_saved_as_seen(old db, db, choices) }

  // It changes no request that wasn't named, and no ceiling.
  claim if succeeds {
    solvency.has_only_choices(old db, db, choices, (old db).this_year(old tx.now))
  }

  // These are all that the proofs of `State.rules` know of the loop.
  claim if succeeds {
    has_only_acceptances(user, old db, db, (old db).this_year(old tx.now))
      and history.records_changes(old db, db)
      and history.is_only_added_to(old db, db, user)
  }

  for done, choice in choices {
    invariant if names_each_once(choices) { are_saved_as_seen(old db, db, choices[..done]) }
    invariant history.records_changes(old db, db)
    invariant history.is_only_added_to(old db, db, user)
    invariant has_only_acceptances(user, old db, db, (old db).this_year(tx.now))
    invariant solvency.has_only_choices(old db, db, choices[..done], (old db).this_year(tx.now))

    save_choice(user, edit db, edit tx, choice)
  }

  plan = budget.plan_at(db, tx.now)
  check_offered(plan, choices)
  proof solvency.offered_starts_are_sound(old db, db, plan, choices)
}

// This doesn't ask whether the choice fits, since that depends on the rest of its trial.
fn save_choice(user: User, edit db: State, edit tx: Tx, choice: Choice) {
  spec this_year = (old db).this_year(old tx.now)
  claim if succeeds { are_saved_as_seen(old db, db, [choice]) }
  claim if succeeds {
    is_same_but_for(old db, db, choice.version.id) and db.ceilings == (old db).ceilings
  }

  claim if succeeds { has_only_acceptances(user, old db, db, this_year) }
  claim if succeeds {
    history.records_changes(old db, db) and history.is_only_added_to(old db, db, user)
  }

  claim every year: Year {
    if succeeds and year < this_year {
      solvency.committed(db, year) == solvency.committed(old db, year)
    }
  }

  id = choice.version.id
  action: Action = if choice.takes_estimate { :decide_estimate } else { :accept }
  var saved = requests.as_seen(db, user, tx.now, Seen.of(choice.version), action)
  if choice.takes_estimate {
    save_estimate(edit db, edit tx, id, saved)
    if saved.status.start() == choice.start { return }

    // The move has to keep the figures that were just saved. It's also a decision of its own, since
    // a project that has begun may take its estimate, but can't move.
    saved = access.request(db, user, tx.now, id, :accept)
  }

  check_in_plan(db.this_year(tx.now), choice.start)
  save_start(edit db, edit tx, id, saved, choice.start)
}

fn check_in_plan(this_year: Year, start: Year) {
  if not (this_year <= start < this_year + plan_years) {
    fail calls.invalid(wording.explain_outside_plan(this_year))
  }
}
