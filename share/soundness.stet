// What the brief asks of a plan, said without the search, for plan.stet's claims. None of this is
// built into the program. Sums are in hundredths of a million, and can't overflow.
import ./ceilings { Ceilings }
import ./plan { Plan }
import ./project { Costs, Project, Year }

pub spec fn cost_from(costs: Costs, start: Year, year: Year) -> Int {
  if year < start { return 0 }
  if year < start + costs.building.size {
    costs.building[year - start].units
  } else {
    costs.running.units
  }
}

pub spec fn cost(project: Project, year: Year) -> Int {
  if project.status is :ended(_, last_year) and year > last_year { return 0 }
  if project.status is :accepted(start) | :ended(start, _) {
    cost_from(project.costs, start, year)
  } else {
    0
  }
}

pub spec fn spending(plan: Plan, year: Year) -> Int {
  plan.projects.values().sum(project => cost(project, year))
}

pub spec fn ceiling(ceilings: Ceilings, year: Year) -> Int {
  ceilings.amounts[max(0, min(year - ceilings.first_year, 9))].units
}

// No year from now on, however far off, is over its ceiling.
pub spec fn is_affordable(plan: Plan) -> Bool {
  every year: Year {
    if year >= plan.ceilings.first_year { spending(plan, year) <= ceiling(plan.ceilings, year) }
  }
}

pub spec fn is_built_before(plan: Plan, id: Text, year: Year) -> Bool {
  plan.projects.get(id) is some(project)
    and project.status is :accepted(start) | :ended(start, _)
    and start + project.costs.building.size <= year
    and (project.status is not :ended(_, last_year)
      or start + project.costs.building.size - 1 <= last_year)
}

// No accepted project starts until its prerequisite has been accepted and built.
pub spec fn is_in_order(plan: Plan) -> Bool {
  every _, project in plan.projects {
    if project.status is :accepted(start) | :ended(start, _) and project.prerequisite is some(id) {
      is_built_before(plan, id, start)
    }
  }
}

pub spec fn starts_by_tenth_year(plan: Plan) -> Bool {
  every _, project in plan.projects {
    if project.status is :accepted(start) | :ended(start, _) {
      start < plan.ceilings.first_year + 10
    }
  }
}

// A start is offered exactly when it's in the ten years, and accepting it would leave the plan
// affordable and in order. What's required of the plan is then true again, so this holds for each
// acceptance in turn.
pub proof fn offers_just_the_sound_starts(plan: Plan, id: Text, start: Year) {
  require plan.projects.has(id) and is_in_order(plan) and starts_by_tenth_year(plan)

  spec after = plan.with_start(id, start)
  spec is_in_ten_years = plan.ceilings.first_year <= start < plan.ceilings.first_year + 10
  claim if plan.obstacle(id, start) returns obstacle {
    (obstacle is none) == (is_in_ten_years and is_affordable(after) and is_in_order(after))
  }

  claim if is_in_ten_years { starts_by_tenth_year(after) }

  if not is_in_ten_years { return }
  project = plan.projects.get(id) else never
  prove every year: Year {
    spending(after, year)
      == spending(plan, year) - cost(project, year) + cost_from(project.costs, start, year)
  }

  twenty_years_are_enough(after)
}

// By the twentieth year every project is running and the ceiling is level, so no later one is
// worse.
proof fn twenty_years_are_enough(plan: Plan) {
  require starts_by_tenth_year(plan)

  spec first = plan.ceilings.first_year
  claim is_affordable(plan)
    == every year in first..first + 20 { spending(plan, year) <= ceiling(plan.ceilings, year) }
}
