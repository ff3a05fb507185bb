// The brief's two main rules, said of the saved rows. None of this is built into the program. Sums
// are in hundredths of a million, and can't overflow.
import ../share/plan { Plan }
import ../share/project { Choice, Costs, Project, Proposal, Year }
import ../share/soundness { builds_the_same, ceiling, cost, estimated, spending }
import ../share/together
import ./state { Request, State }

pub spec fn owed(request: Request, year: Year) -> Int {
  Request { proposal, status, past_running, .. } = request
  cost(Project { title: "", costs: proposal.costs, status, past_running }, year)
}

pub spec fn committed(db: State, year: Year) -> Int {
  db.requests.entries().sum(((_, request)) => owed(request, year))
}

// No year, however far off, is over its ceiling. A saved rule keeps the first from being after
// this year.
pub spec fn is_affordable(db: State) -> Bool {
  every year: Year {
    if year >= db.ceilings.first_year { committed(db, year) <= ceiling(db.ceilings, year) }
  }
}

pub spec fn is_built_before(db: State, id: Text, year: Year) -> Bool {
  db.requests.row(id) is some(request)
    and request.status is :accepted(start) | :ended(start, _)
    and start + request.proposal.costs.building.size <= year
    and (request.status is not :ended(_, last_year)
      or start + request.proposal.costs.building.size - 1 <= last_year)
}

// No accepted project starts until its prerequisite has been accepted and built.
pub spec fn is_in_order(db: State) -> Bool {
  every id: Text {
    if db.requests.row(id) is some(request)
        and request.status is :accepted(start) | :ended(start, _)
        and request.proposal.prerequisite is some(needed) {
      is_built_before(db, needed, start)
    }
  }
}

pub spec fn is_sound(db: State) -> Bool { is_affordable(db) and is_in_order(db) }

// The plan has the saved requests and no others, with the same costs, and the same ceilings from
// its first year on.
pub spec fn is_shown_by(db: State, plan: Plan) -> Bool {
  plan.ceilings.first_year >= db.ceilings.first_year
    and (every id: Text { is_same(db.requests.row(id), plan.projects.get(id)) })
    and (every year: Year { spending(plan, year) == committed(db, year) })
    and every year: Year {
      if year >= plan.ceilings.first_year {
        ceiling(plan.ceilings, year) == ceiling(db.ceilings, year)
      }
    }
}

pub spec fn is_same(saved: Request?, shown: Project?) -> Bool {
  (some(request), some(project)) = (saved, shown) else return saved is none and shown is none
  project.title == request.proposal.title
    and project.costs == request.proposal.costs
    and project.prerequisite == request.proposal.prerequisite
    and project.status == request.status
    and project.revision == request.revision
    and project.estimate == request.estimate
    and project.past_running == request.past_running
}

pub proof fn new_state_is_sound() { claim is_sound(State {}) }

// That request now has that estimate waiting, and nothing else has changed, in the budget or not.
pub spec fn has_only_estimate_changed(
  before: State,
  after: State,
  id: Text,
  estimate: Costs?,
) -> Bool {
  before.requests.row(id) is some(was)
    and after.requests.row(id) == Request { ..was, estimate, revision: was.revision + 1 }
    and (every other: Text {
      other == id or identical(after.requests.row(other), before.requests.row(other))
    })
    and after.ceilings == before.ceilings
    and every year: Year { committed(after, year) == committed(before, year) }
}

// The project's waiting estimate leaves the past alone, keeps every year to come within its
// ceiling, and holds up no other project.
pub spec fn estimate_fits(db: State, id: Text, this_year: Year) -> Bool {
  db.requests.row(id) is some(request)
    and request.status is :accepted(start)
    and request.estimate is some(costs)
    and builds_the_same(request.proposal.costs, costs, this_year - start)
    and (every year: Year {
      if year >= this_year {
        committed(db, year) - owed(request, year) + estimated(costs, start, year)
          <= ceiling(db.ceilings, year)
      }
    })
    and every other_id: Text {
      if db.requests.row(other_id) is some(other)
          and other.proposal.prerequisite == id
          and other.status is :accepted(other_start) | :ended(other_start, _) {
        start + costs.building.size <= other_start
      }
    }
}

// `now` has the figures that were waiting in `was`, from this year on, and the past is as it was.
pub spec fn has_taken_estimate(was: Request, now: Request, this_year: Year) -> Bool {
  was.estimate is some(costs)
    and now.proposal == Proposal { ..was.proposal, costs }
    and now.estimate is none
    and now.past_running.before == this_year
    and (was.status is not :accepted(start)
      or builds_the_same(was.proposal.costs, costs, this_year - start))
    and every year: Year {
      if year < this_year { owed(now, year) == owed(was, year) }
    }
}

// Each year from its start that has passed costs the same, and is still one of building or not.
pub spec fn has_same_past(was: Request, now: Request, this_year: Year) -> Bool {
  was.status.start() is not some(start) or every year in start..this_year {
    owed(now, year) == owed(was, year)
      and (year < start + now.proposal.costs.building.size)
        == (year < start + was.proposal.costs.building.size)
  }
}

pub spec fn has_same_figures(was: Request, now: Request) -> Bool {
  now.proposal == was.proposal
    and now.estimate == was.estimate
    and now.past_running == was.past_running
}

spec fn is_chosen(db: State, choices: [Choice], id: Text) -> Bool {
  any choice in choices {
    choice.version.id == id
      and db.requests.row(id) is some(request)
      and request.status == :accepted(choice.start)
  }
}

// `after` is `before` with some of those choices, none of which changes a year that has passed.
pub spec fn has_only_choices(
  before: State,
  after: State,
  choices: [Choice],
  this_year: Year,
) -> Bool {
  after.ceilings == before.ceilings
    and (every id: Text {
      identical(after.requests.row(id), before.requests.row(id)) or is_chosen(after, choices, id)
    })
    and every year: Year {
      if year < this_year { committed(after, year) == committed(before, year) }
    }
}

// `plan` is what the search is shown, once the choices have been written to `after`.
pub proof fn offered_starts_are_sound(before: State, after: State, plan: Plan, choices: [Choice]) {
  require has_only_choices(before, after, choices, plan.ceilings.first_year)
    and is_shown_by(after, plan)
  require together.may_all_start(plan, choices)
  claim if is_sound(before) { is_sound(after) }

  if not is_sound(before) { return }
  prove every id: Text {
    if is_chosen(after, choices, id) { together.is_chosen(plan, choices, id) }
  }

  prove together.is_in_order_apart_from(plan, choices)
  together.passing_starts_are_sound(plan, choices)
  prove is_in_order(after)
  if every id: Text { identical(after.requests.row(id), before.requests.row(id)) } {
    prove identical(after.requests.entries(), before.requests.entries())
  }
}

// `plan` is what the search is shown, once that project's estimate has been written to `after`.
pub proof fn estimate_fits_as_shown(before: State, after: State, plan: Plan, id: Text) {
  spec this_year = plan.ceilings.first_year

  require is_shown_by(after, plan) and after.ceilings == before.ceilings
  require every other: Text {
    other == id or identical(after.requests.row(other), before.requests.row(other))
  }

  require before.requests.row(id) is some(was)
    and after.requests.row(id) is some(now)
    and was.status is :accepted(_)
    and now.status == was.status
    and has_taken_estimate(was, now, this_year)
    and every year: Year {
      committed(after, year) == committed(before, year) - owed(was, year) + owed(now, year)
    }

  claim if is_in_order(before) and before.requests.row(id)?.status is some(:accepted(start)) {
    estimate_fits(before, id, this_year)
      == (soundness.is_in_turn(plan, id, start) and soundness.is_affordable(plan))
  }
}
