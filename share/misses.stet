// How far a request with no start on offer is from fitting the ceilings.
import ./money { Millions }
import ./plan { Overspend, Plan }
import ./project { Project, Year }
import ./soundness
import ./soundness { ceiling, excess_in, is_only_unaffordable, spending }

// A plan, with its first overspend and the room in each year from this one to its horizon. Those
// take a pass over the projects for each year, so a board works them out once for all its lanes.
pub type Headroom {
  pub readonly plan: Plan,
  pub readonly first_overspend: Overspend?,
  rooms: List<Millions>,
}
  claim soundness.is_first_overspend(@plan, @first_overspend)
  claim @rooms.size >= 20 and soundness.is_settled_by(@plan, @plan.this_year() + @rooms.size - 1)
  claim every index, room in @rooms { room.units == room_in(@plan, @plan.this_year() + index) }

pub fn Headroom.new(take plan: Plan) -> Headroom {
  claim identical(result.plan, old plan)

  rooms = plan.years_to_horizon().map(year => plan.room(year))
  first_overspend = plan.first_overspend()
  Headroom { plan, first_overspend, rooms }
}

// `year` is the worst of that start's years, and is over its ceiling by `excess`.
pub data Miss { start: Year, year: Year, excess: Millions }

// Of the starts that only the ceilings rule out, returns the one whose worst year is over by the
// least, or none if there's no such start.
pub fn Headroom.nearest_miss(self, id: Str) -> Miss? {
  require @plan.projects.has(id)
  claim if result is some(miss) { is_miss(@plan, id, miss) }
  claim every start: Year {
    if is_only_unaffordable(@plan, id, start) {
      result is some(miss) and is_no_nearer(@plan, id, start, miss)
    }
  }

  var nearest: Miss? = none
  for start in @plan.this_year()..=@plan.last_year() {
    invariant if nearest is some(best) { is_miss(@plan, id, best) and best.start < start }
    invariant every earlier in @plan.this_year()..start {
      if is_only_unaffordable(@plan, id, earlier) {
        nearest is some(best) and is_no_nearer(@plan, id, earlier, best)
      }
    }

    if @plan.order_obstacle(id, start) is not none { continue }
    miss = @worst_year(id, start)
    if miss.excess > 0 and (nearest is not some(best) or miss.excess < best.excess) {
      nearest = miss
    }
  }

  nearest
}

fn Headroom.worst_year(self, id: Str, start: Year) -> Miss {
  proved require @plan.projects.has(id) and start <= @plan.last_year()
  claim result.start == start and is_worst(@plan, @plan.projects.get(id) else never, result)

  project = @plan.projects.get(id) else never
  proof soundness.others_cost_no_more_later(@plan, id, @plan.this_year() + @rooms.size - 1)
  misses = List.filled_by(@rooms.size, index => {
    year = @plan.this_year() + index
    added = project.cost_from(start, year) - project.cost_in(year)
    Miss { start, year, excess: added - @rooms[index] }
  })

  misses.min_by(miss => -miss.excess) else never
}

spec fn room_in(plan: Plan, year: Year) -> Int {
  ceiling(plan.ceilings, year) - spending(plan, year)
}

// The amount is right, no year to come is worse, however far off, and no earlier one is as bad.
spec fn is_worst(plan: Plan, project: Project, miss: Miss) -> Bool {
  miss.year >= plan.this_year()
    and excess_in(plan, project, miss.start, miss.year) == miss.excess.units
    and every year: Year {
      if year >= plan.this_year() {
        excess = excess_in(plan, project, miss.start, year)
        excess < miss.excess.units or (excess == miss.excess.units and year >= miss.year)
      }
    }
}

spec fn is_miss(plan: Plan, id: Str, miss: Miss) -> Bool {
  plan.projects.get(id) is some(project)
    and is_only_unaffordable(plan, id, miss.start)
    and miss.excess > 0
    and is_worst(plan, project, miss)
}

// That start has a year that's worse than the miss, or it's no earlier and has one that's as bad.
spec fn is_no_nearer(plan: Plan, id: Str, start: Year, miss: Miss) -> Bool {
  plan.projects.get(id) is some(project) and any year: Year {
    excess = excess_in(plan, project, start, year)
    year >= plan.this_year()
      and (excess > miss.excess.units or (excess == miss.excess.units and start >= miss.start))
  }
}
