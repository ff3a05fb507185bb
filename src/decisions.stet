// What a finance director decides. Changes are saved one at a time, so each decision is tested
// against all the earlier ones, whatever the director's screen showed.
import calls { Seen }
import server/backend { Tx, User }
import server/members { Member }
import ../share/ceilings { plan_years }
import ../share/events { Event, Remark }
import ../share/names { isolated }
import ../share/plan { Plan }
import ../share/project { Choice, PastRunning, Proposal, Status, Version, Year }
import ../share/soundness { may_start }
import ../share/together { names_each_once }
import ../share/wording
import ./access { Action }
import ./budget
import ./history
import ./requests
import ./requests { is_as_seen }
import ./roles { Role }
import ./solvency
import ./state { Request, State }

// For a request that's already accepted, this moves it to another year.
export mutation accept(user: User, edit db: State, edit tx: Tx, seen: Seen<Version>, start: Year) {
  // It's refused only if the director may not decide it, or the start isn't on offer.
  claim if budget.plan_at(old db, old tx.now) returns plan {
    succeeds
      == (may_decide(user, old db, seen.value, plan.this_year())
        and may_start(plan, seen.value.id, start))
  }

  claim if succeeds { status_of(db, seen.value.id) == :accepted(start) }
  claim if succeeds { is_same_but_for(old db, db, seen.value.id) }

  saved = requests.as_seen(db, user, tx.now, seen, :accept)
  check_offered(budget.plan_at(db, tx.now), [Choice { version: seen.value, start }])
  save_start(edit db, edit tx, seen.value.id, saved, start)
}

// Saves all of these starts and estimates or none of them. They're judged together, so that two
// projects can trade places, or one can move to wait for a prerequisite that has slipped.
export mutation accept_together(user: User, edit db: State, edit tx: Tx, choices: List<Choice>) {
  claim if succeeds and solvency.is_sound(old db) { solvency.is_sound(db) }
  claim if succeeds and names_each_once(choices) { are_saved_as_seen(old db, db, choices) }

  // It changes no request that wasn't named, and no ceiling.
  claim if succeeds {
    solvency.has_starts(old db, db, choices, (old db).this_year(old tx.now))
  }

  // These are all that the proofs of `State.rules` know of the loop.
  claim if succeeds {
    has_only_acceptances(user, old db, db, (old db).this_year(old tx.now))
      and history.records_changes(old db, db)
      and history.is_only_added_to(old db, db, user)
  }

  for done, choice in choices {
    invariant if names_each_once(choices) { are_saved_as_seen(old db, db, choices[..done]) }
    invariant history.records_changes(old db, db)
    invariant history.is_only_added_to(old db, db, user)
    invariant has_only_acceptances(user, old db, db, (old db).this_year(tx.now))
    invariant solvency.has_starts(old db, db, choices[..done], (old db).this_year(tx.now))

    save_choice(user, edit db, edit tx, choice)
  }

  plan = budget.plan_at(db, tx.now)
  check_offered(plan, choices)
  proof solvency.offered_starts_are_sound(old db, db, plan, choices)
}

fn save_choice(user: User, edit db: State, edit tx: Tx, choice: Choice) {
  spec this_year = (old db).this_year(old tx.now)
  claim if succeeds { are_saved_as_seen(old db, db, [choice]) }
  claim if succeeds {
    is_same_but_for(old db, db, choice.version.id) and db.ceilings == (old db).ceilings
  }

  claim if succeeds { has_only_acceptances(user, old db, db, this_year) }
  claim if succeeds {
    history.records_changes(old db, db) and history.is_only_added_to(old db, db, user)
  }

  claim every year: Year {
    if succeeds and year < this_year {
      solvency.committed(db, year) == solvency.committed(old db, year)
    }
  }

  id = choice.version.id
  action: Action = if choice.takes_estimate { :decide_estimate } else { :accept }
  seen = requests.as_seen(db, user, tx.now, Seen.of(choice.version), action)
  if choice.takes_estimate {
    save_estimate(edit db, edit tx, id, seen)
    if seen.status.start() == choice.start { return }
  }

  saved = access.request(db, user, tx.now, id, :accept)
  check_in_plan(db.this_year(tx.now), choice.start)
  save_start(edit db, edit tx, id, saved, choice.start)
}

fn check_in_plan(this_year: Year, start: Year) {
  if not (this_year <= start < this_year + plan_years) {
    fail calls.invalid(wording.explain_outside_plan(this_year))
  }
}

fn check_offered(plan: Plan, choices: [Choice]) {
  if wording.first_problem(plan, choices) is some(problem) { fail calls.invalid(problem) }
}

fn save_start(edit db: State, edit tx: Tx, id: Str, saved: Request, start: Year) {
  if saved.status.start() == start { return }
  event: Event = if saved.status.start() is some(from) {
    :moved(from, start)
  } else {
    :accepted(start)
  }

  db.requests.put(id, saved.with_status(:accepted(start)))
  history.record(edit db, edit tx, id, event)
}

// Returns a request to its lead. If it stood accepted, its room in the budget is free again.
export mutation send_back(
  user: User,
  edit db: State,
  edit tx: Tx,
  seen: Seen<Version>,
  reason: Remark,
) {
  claim succeeds
    == (may_decide(user, old db, seen.value, (old db).this_year(old tx.now))
      and is_unneeded(old db, seen.value.id))
  claim if succeeds {
    status_of(db, seen.value.id) is some(:returned) and is_same_but_for(old db, db, seen.value.id)
  }

  id = seen.value.id
  saved = requests.as_seen(db, user, tx.now, seen, :send_back)
  check_not_needed(db, id)
  db.requests.put(id, Request {
    ..saved.with_status(:returned),
    estimate: none,
    past_running: PastRunning {},
  })

  history.record(edit db, edit tx, id, :returned(reason))
  record_drop(edit db, edit tx, id, saved)
}

// Stops paying for a project that's under way, once this year is over.
export mutation end(user: User, edit db: State, edit tx: Tx, seen: Seen<Version>, reason: Remark) {
  claim if succeeds {
    is_as_seen(old db, seen.value) and is_same_but_for(old db, db, seen.value.id)
  }

  // It can't be undone, so it's only for a project that's under way, and this year is paid for.
  claim if succeeds {
    status_of(old db, seen.value.id) is some(:accepted(began))
      and began < (old db).this_year(old tx.now)
      and status_of(db, seen.value.id) == :ended(began, (old db).this_year(old tx.now))
  }

  id = seen.value.id
  saved = requests.as_seen(db, user, tx.now, seen, :end)
  start = saved.status.start() else panic("only a project that's under way can be ended")
  this_year = db.this_year(tx.now)
  is_left_unfinished = start + saved.proposal.costs.building.size > this_year + 1
  if is_left_unfinished { check_not_needed(db, id) }
  db.requests.put(id, Request { ..saved.with_status(:ended(start, this_year)), estimate: none })
  history.record(edit db, edit tx, id, :ended(this_year, reason))
  record_drop(edit db, edit tx, id, saved)
}

fn record_drop(edit db: State, edit tx: Tx, id: Str, saved: Request) {
  if saved.estimate is some(costs) {
    history.record(edit db, edit tx, id, :estimate_dropped(costs))
  }
}

// Gives a project the figures of its waiting estimate. It keeps its start.
export mutation accept_estimate(user: User, edit db: State, edit tx: Tx, seen: Seen<Version>) {
  spec this_year = (old db).this_year(old tx.now)
  claim if solvency.is_in_order(old db) {
    succeeds
      == (may_decide_estimate(user, old db, seen.value)
        and solvency.estimate_fits(old db, seen.value.id, this_year))
  }

  claim if succeeds {
    (old db).requests.row(seen.value.id) is some(was)
      and db.requests.row(seen.value.id) is some(now)
      and solvency.has_taken_estimate(was, now, this_year)
      and now.status == was.status
      and is_same_but_for(old db, db, seen.value.id)
  }

  id = seen.value.id
  saved = requests.as_seen(db, user, tx.now, seen, :decide_estimate)
  start = saved.status.start() else panic("only an accepted project has an estimate")
  save_estimate(edit db, edit tx, id, saved)
  plan = budget.plan_at(db, tx.now)
  proof solvency.estimate_fits_as_shown(old db, db, plan, id)
  check_offered(plan, [Choice { version: seen.value, start, takes_estimate: true }])
}

fn save_estimate(edit db: State, edit tx: Tx, id: Str, saved: Request) {
  costs = saved.waiting_estimate()
  (project, this_year) = (budget.as_project(db, saved), db.this_year(tx.now))
  if wording.why_out_of_date(project, costs, this_year) is some(why) { fail calls.invalid(why) }

  db.requests.put(id, Request {
    ..saved.with_estimate(none),
    proposal: Proposal { ..saved.proposal, costs },
    past_running: project.with_costs(costs, this_year).past_running,
  })

  history.record(edit db, edit tx, id, :estimate_accepted(costs))
}

export mutation decline_estimate(
  user: User,
  edit db: State,
  edit tx: Tx,
  seen: Seen<Version>,
  reason: Remark,
) {
  claim succeeds == may_decide_estimate(user, old db, seen.value)
  claim if succeeds {
    solvency.has_only_estimate_changed(old db, db, seen.value.id, none)
  }

  saved = requests.as_seen(db, user, tx.now, seen, :decide_estimate)
  costs = saved.waiting_estimate()
  db.requests.put(seen.value.id, saved.with_estimate(none))
  history.record(edit db, edit tx, seen.value.id, :estimate_declined(costs, reason))
}

// Gives a request to another lead, whatever its status.
export mutation hand_over(
  user: User,
  edit db: State,
  edit tx: Tx,
  seen: Seen<Version>,
  lead_id: Text,
) {
  claim succeeds == may_hand_over(user, old db, seen.value, (old tx.members).get(lead_id))
  claim if succeeds {
    (old db).requests.row(seen.value.id) is some(was)
      and db.requests.row(seen.value.id) == Request { ..was, lead_id, revision: was.revision + 1 }
      and is_same_but_for(old db, db, seen.value.id)
  }

  // It changes nothing in the budget.
  claim db.ceilings == (old db).ceilings
  claim every year: Year {
    solvency.committed(db, year) == solvency.committed(old db, year)
  }

  id = seen.value.id
  saved = requests.as_seen(db, user, tx.now, seen, :hand_over)
  if not (tx.members.get(lead_id) is some(member) and access.may_take_over(member, saved)) {
    fail calls.invalid(
      "Choose another project lead, who has joined and isn't disabled.",
      field: "lead_id",
    )
  }

  db.requests.put(id, Request { ..saved, lead_id, revision: saved.revision + 1 })
  history.record(edit db, edit tx, id, :handed_over(saved.lead_id, lead_id))
}

fn check_not_needed(db: State, id: Str) {
  claim succeeds == is_unneeded(db, id)

  for other in db.requests.all().values() {
    if other.proposal.prerequisite == id and other.status.start() is not none {
      fail calls.invalid(
        "{isolated(other.proposal.title)} stands accepted and needs this project. Return that first."
      )
    }
  }
}

spec fn status_of(db: State, id: Text) -> Status? { db.requests.row(id)?.status }

spec fn is_unneeded(db: State, id: Str) -> Bool {
  every other_id: Text {
    if db.requests.row(other_id) is some(other) and other.proposal.prerequisite == id {
      other.status.start() is none
    }
  }
}

spec fn are_saved_as_seen(before: State, after: State, choices: [Choice]) -> Bool {
  every choice in choices {
    is_as_seen(before, choice.version)
      and before.requests.row(choice.version.id) is some(was)
      and after.requests.row(choice.version.id) is some(now)
      and now.status == :accepted(choice.start)
      and if choice.takes_estimate {
        was.estimate == now.proposal.costs
      } else {
        solvency.has_same_figures(was, now)
      }
  }
}

spec fn has_only_acceptances(user: User, before: State, after: State, this_year: Year) -> Bool {
  every id: Text {
    is_kept_or_accepted(user, before.requests.row(id), after.requests.row(id), this_year)
  }
}

// All that any number of a director's choices can do to one request.
spec fn is_kept_or_accepted(
  user: User,
  before: Request?,
  after: Request?,
  this_year: Year,
) -> Bool {
  identical(after, before)
    or (before is some(was)
      and after is some(now)
      and user.role >= Role.director.rank()
      and was.lead_id != user.id
      and now.lead_id == was.lead_id
      and now.revision > was.revision
      and solvency.has_same_past(was, now, this_year)
      and now.status is :accepted(start)
      and (now.status == was.status
        or (is_open(was, this_year) and this_year <= start < this_year + 10))
      and (solvency.has_same_figures(was, now) or solvency.has_taken_estimate(was, now, this_year)))
}

spec fn is_open(request: Request, this_year: Year) -> Bool {
  request.status is :waiting or (request.status is :accepted(start) and start >= this_year)
}

spec fn is_same_but_for(before: State, after: State, id: Text) -> Bool {
  every other: Text {
    other == id or identical(after.requests.row(other), before.requests.row(other))
  }
}

// A director may give a start to someone else's request or return it, as they saw it, if it's
// waiting or hasn't begun in an earlier year.
spec fn may_decide(user: User, db: State, version: Version, this_year: Year) -> Bool {
  user.role >= Role.director.rank()
    and is_as_seen(db, version)
    and db.requests.row(version.id) is some(request)
    and request.lead_id != user.id
    and is_open(request, this_year)
}

// A director may decide on the estimate that's waiting for someone else's project, as they saw it.
spec fn may_decide_estimate(user: User, db: State, version: Version) -> Bool {
  user.role >= Role.director.rank()
    and is_as_seen(db, version)
    and db.requests.row(version.id) is some(request)
    and request.lead_id != user.id
    and request.estimate is not none
}

// A director may hand someone else's request, as they saw it, to another project lead who has
// joined and isn't disabled.
spec fn may_hand_over(user: User, db: State, version: Version, to: Member?) -> Bool {
  user.role >= Role.director.rank()
    and is_as_seen(db, version)
    and db.requests.row(version.id) is some(request)
    and request.lead_id != user.id
    and to is some(member)
    and member.id != request.lead_id
    and member.role < Role.director.rank()
    and not (member.invited or member.disabled)
}
