// How near a request with no start on offer comes to having one.
import ./money { Millions }
import ./plan { Plan }
import ./project { Project, Year }
import ./soundness { excess_in, is_only_unaffordable }

// `year` is the worst of that start's years, and is over its ceiling by `excess`.
pub data Miss { start: Year, year: Year, excess: Millions }

// Of the starts that only the ceilings rule out, returns the one whose worst year is over by the
// least, or none if there's no such start.
pub fn nearest_miss(plan: Plan, id: Str) -> Miss? {
  require plan.projects.has(id)

  spec asked = plan.projects.get(id) else never
  claim if result is some(miss) {
    is_only_unaffordable(plan, id, miss.start) and miss.excess > 0 and is_worst(plan, asked, miss)
  }

  // Every other such start has a year that's worse, or is later and has one that's as bad.
  claim every start: Year {
    if is_only_unaffordable(plan, id, start) {
      result is some(miss) and any year: Year {
        year >= plan.this_year()
          and (excess_in(plan, asked, start, year), start) >= (miss.excess.units, miss.start)
      }
    }
  }

  project = plan.projects.get(id) else never
  rooms = plan.years_to_horizon().map(year => plan.room(year) + project.cost_in(year))
  starts = plan.years().filter(start => plan.obstacle(id, start) is some(:over_ceiling(_, _)))
  starts.map(start => worst_year(plan, project, rooms, start)).min_by(miss => miss.excess)
}

// `rooms` has what the other projects leave in each year, from this one to the horizon.
fn worst_year(plan: Plan, project: Project, rooms: [Millions], start: Year) -> Miss {
  misses = List.filled_by(rooms.size, index => {
    year = plan.this_year() + index
    Miss { start, year, excess: project.costs.in_year(start, year) - rooms[index] }
  })

  misses.min_by(miss => -miss.excess) else never
}

// The amount is right, no year to come is worse, however far off, and no earlier one is as bad.
spec fn is_worst(plan: Plan, project: Project, miss: Miss) -> Bool {
  miss.year >= plan.this_year()
    and excess_in(plan, project, miss.start, miss.year) == miss.excess.units
    and every year: Year {
      if year >= plan.this_year() {
        excess = excess_in(plan, project, miss.start, year)
        excess < miss.excess.units or (excess == miss.excess.units and year >= miss.year)
      }
    }
}
