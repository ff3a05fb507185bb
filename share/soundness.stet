// What the brief asks of a plan, said without the search, for plan.stet's claims. None of this is
// built into the program. Sums are in hundredths of a million, and can't overflow.
import ./ceilings { Ceilings }
import ./plan { Overspend, Plan }
import ./project { Costs, Project, Year }

pub spec fn cost_from(project: Project, start: Year, year: Year) -> Int {
  (costs, past) = (project.costs, project.past_running)
  if year < start { return 0 }
  if year < start + costs.building.size {
    costs.building[year - start].units
  } else if past.before - past.amounts.size <= year < past.before {
    past.amounts[past.before - 1 - year].units
  } else {
    costs.running.units
  }
}

pub spec fn cost(project: Project, year: Year) -> Int {
  if project.status is :ended(_, last_year) and year > last_year { return 0 }
  if project.status is :accepted(start) | :ended(start, _) {
    cost_from(project, start, year)
  } else {
    0
  }
}

// Each year that has passed would cost the same to build, or else be a year of building in neither.
pub spec fn builds_the_same(present: Costs, new: Costs, years_passed: Int) -> Bool {
  min(new.building.size, years_passed) == min(present.building.size, years_passed)
    and every index, amount in present.building {
      if index < years_passed { new.building[index] == amount }
    }
}

// What those figures come to in that year, for a project that has never had others.
pub spec fn estimated(costs: Costs, start: Year, year: Year) -> Int {
  if year < start { return 0 }
  (costs.building.get(year - start) else costs.running).units
}

pub spec fn spending(plan: Plan, year: Year) -> Int {
  plan.projects.values().sum(project => cost(project, year))
}

pub spec fn ceiling(ceilings: Ceilings, year: Year) -> Int {
  ceilings.amounts[max(0, min(year - ceilings.first_year, 9))].units
}

// No year from now on, however far off, is over its ceiling.
pub spec fn is_affordable(plan: Plan) -> Bool {
  every year: Year {
    if year >= plan.ceilings.first_year { spending(plan, year) <= ceiling(plan.ceilings, year) }
  }
}

// `found` is the first year that's over its ceiling, with the right amount, or none if no year is.
pub spec fn is_first_overspend(plan: Plan, found: Overspend?) -> Bool {
  over = found else return is_affordable(plan)
  over.year >= plan.ceilings.first_year
    and over.excess > 0
    and over.excess.units == spending(plan, over.year) - ceiling(plan.ceilings, over.year)
    and every year in plan.ceilings.first_year..over.year {
      spending(plan, year) <= ceiling(plan.ceilings, year)
    }
}

pub spec fn is_built_before(plan: Plan, id: Text, year: Year) -> Bool {
  plan.projects.get(id) is some(project)
    and project.status is :accepted(start) | :ended(start, _)
    and start + project.costs.building.size <= year
    and (project.status is not :ended(_, last_year)
      or start + project.costs.building.size - 1 <= last_year)
}

// No accepted project starts until its prerequisite has been accepted and built.
pub spec fn is_in_order(plan: Plan) -> Bool {
  every _, project in plan.projects {
    if project.status is :accepted(start) | :ended(start, _) and project.prerequisite is some(id) {
      is_built_before(plan, id, start)
    }
  }
}

// By that year, every accepted project is built, and each has its latest running cost.
pub spec fn is_settled_by(plan: Plan, year: Year) -> Bool {
  every _, project in plan.projects {
    project.past_running.before <= year
      and (project.status is not :accepted(start) | :ended(start, _)
        or start + project.costs.building.size <= year)
  }
}

// Every year to come has room for the project to start then, in place of any start that it has.
pub spec fn fits(plan: Plan, project: Project, start: Year) -> Bool {
  every year: Year {
    if year >= plan.ceilings.first_year {
      spending(plan, year) - cost(project, year) + cost_from(project, start, year)
        <= ceiling(plan.ceilings, year)
    }
  }
}

// No accepted project that needs `id` starts before that year.
pub spec fn is_unneeded_before(plan: Plan, id: Str, year: Int) -> Bool {
  every _, other in plan.projects {
    if other.prerequisite == id and other.status is :accepted(start) | :ended(start, _) {
      year <= start
    }
  }
}

pub spec fn is_in_ten_years(plan: Plan, year: Year) -> Bool {
  plan.ceilings.first_year <= year < plan.ceilings.first_year + 10
}

// What the search asks of one start. It means something of any plan, even one that's out of order.
pub spec fn may_start(plan: Plan, id: Str, start: Year) -> Bool {
  plan.projects.get(id) is some(project)
    and is_in_ten_years(plan, start)
    and (project.prerequisite is not some(needed) or is_built_before(plan, needed, start))
    and is_unneeded_before(plan, id, start + project.costs.building.size)
    and fits(plan, project, start)
}

// How far over its ceiling that year would be, if the project had that start.
pub spec fn excess_in(plan: Plan, project: Project, start: Year, year: Year) -> Int {
  spending(plan, year)
    - cost(project, year)
    + cost_from(project, start, year)
    - ceiling(plan.ceilings, year)
}

// The start follows the project's prerequisite, and holds up no other project.
pub spec fn is_in_turn(plan: Plan, id: Str, start: Year) -> Bool {
  plan.projects.get(id) is some(project)
    and (project.prerequisite is not some(needed) or is_built_before(plan, needed, start))
    and is_unneeded_before(plan, id, start + project.costs.building.size)
}

// The ceilings rule the start out, and nothing else does.
pub spec fn is_only_unaffordable(plan: Plan, id: Str, start: Year) -> Bool {
  plan.projects.get(id) is some(project)
    and is_in_ten_years(plan, start)
    and is_in_turn(plan, id, start)
    and not fits(plan, project, start)
}

// `found` is the first year in which the project may start, or none if there's no such year.
pub spec fn is_earliest_start(plan: Plan, id: Str, found: Year?) -> Bool {
  (found is not some(start) or may_start(plan, id, start)) and every year: Year {
    if may_start(plan, id, year) { found is some(first) and first <= year }
  }
}

// A start is offered exactly when it's in the ten years, and accepting it would leave the plan
// affordable and in order.
pub proof fn offers_just_the_sound_starts(plan: Plan, id: Text, start: Year) {
  require plan.projects.has(id) and is_in_order(plan)

  spec after = plan.with_start(id, start)
  claim if plan.obstacle(id, start) returns obstacle {
    (obstacle is none)
      == (is_in_ten_years(plan, start) and is_affordable(after) and is_in_order(after))
  }

  if not is_in_ten_years(plan, start) { return }
  project = plan.projects.get(id) else never
  prove every year: Year {
    spending(after, year)
      == spending(plan, year) - cost(project, year) + cost_from(project, start, year)
  }

  prove is_affordable(after) == fits(plan, project, start)
  prove if may_start(plan, id, start) { is_in_order(after) }
  prove if is_in_order(after) {
    is_unneeded_before(plan, id, start + project.costs.building.size)
  }

  prove if is_in_order(after) and project.prerequisite is some(needed) {
    is_built_before(plan, needed, start)
  }
}

// Once every project is running, what the others cost never rises.
pub proof fn others_cost_no_more_later(plan: Plan, id: Str, horizon: Year) {
  require is_settled_by(plan, horizon)

  claim every year: Year {
    if year >= horizon and plan.projects.get(id) is some(project) {
      spending(plan, year) - cost(project, year) <= spending(plan, horizon) - cost(project, horizon)
    }
  }
}

// Once every project is running and the ceiling is level, no later year is worse.
pub proof fn no_later_year_is_worse(plan: Plan, horizon: Year) {
  require is_settled_by(plan, horizon) and horizon >= plan.ceilings.first_year + 9

  claim is_affordable(plan) == every year in plan.ceilings.first_year..=horizon {
    spending(plan, year) <= ceiling(plan.ceilings, year)
  }
}
