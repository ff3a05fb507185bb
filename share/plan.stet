// The ten-year plan, and the search for the starts that the agency can afford. The page previews a
// decision with this code, and the server makes it with the same.
import ./ceilings { Ceilings, plan_years }
import ./money { Millions }
import ./project { Choice, Project, Year, max_building_years }
import ./soundness
import ./soundness { is_settled_by, spending }
import ./together

// `projects` has every request, by id, in the order that they were first handed in.
pub data Plan { ceilings: Ceilings, projects: Map<Text, Project> = Map() }

pub fn Plan.this_year(self) -> Year { @ceilings.first_year }
pub fn Plan.last_year(self) -> Year { @this_year() + plan_years - 1 }
fn Plan.has_year(self, year: Year) -> Bool { @this_year() <= year <= @last_year() }
pub fn Plan.years(self) -> List<Year> { List.filled_by(plan_years, index => @this_year() + index) }

// No cost rises after this year, so it stands for all that follow. It's the twentieth, by when a
// project that starts in the tenth is running, unless the clock has been set back since a start
// was given or an estimate accepted.
pub fn Plan.horizon(self) -> Year {
  claim result >= @this_year() + 19 and is_settled_by(self, result)

  var horizon = @last_year() + max_building_years
  for _, project in @projects {
    horizon = max(horizon, project.past_running.before)
    start = project.status.start() else continue
    horizon = max(horizon, start + project.costs.building.size)
  }

  horizon
}

pub fn Plan.years_to_horizon(self) -> List<Year> {
  claim result.size == @horizon() - @this_year() + 1
  claim every index, year in result { year == @this_year() + index }

  List.filled_by(@horizon() - @this_year() + 1, index => @this_year() + index)
}

pub fn Plan.title_of(self, id: Str) -> Text {
  @projects.get(id)?.title else panic("requests are never deleted")
}

pub fn Plan.waiting_ids(self) -> List<Text> {
  @projects.keys().filter(id => @projects.get(id)?.status is some(:waiting))
}

// The projects that cost anything in the ten years, in the order that they start.
pub fn Plan.funded_ids(self) -> List<Text> {
  funded = @projects.filter((_, project) => @years().any(year => project.is_funded_in(year)))
  funded.keys().sorted_by(id => funded.get(id)?.status.start() else 0)
}

// What the accepted projects cost together.
pub fn Plan.committed(self, year: Year) -> Millions {
  claim result.units == spending(self, year)

  var total: Millions = 0
  for _, project in @projects { total += project.cost_in(year) }
  total
}

// The part of what's committed that goes on running what has been built.
pub fn Plan.running_costs(self, year: Year) -> Millions {
  running = @projects.values().filter(project => project.is_running_in(year))
  running.sum(project => project.cost_in(year))
}

// This is negative if the year is over its ceiling.
pub fn Plan.room(self, year: Year) -> Millions {
  claim result.units == soundness.ceiling(@ceilings, year) - spending(self, year)

  @ceilings.in_year(year) - @committed(year)
}

// Of the years after the tenth, this is the first that costs the most.
pub fn Plan.costliest_later_year(self) -> Year {
  later_years = @years_to_horizon().filter(year => year > @last_year())
  later_years.min_by(year => @room(year)) else never
}

// A year that's over its ceiling, and by how much.
pub data Overspend { year: Year, excess: Millions }

// Returns the first year that's over its ceiling, however far off, if there is one.
pub fn Plan.first_overspend(self) -> Overspend? {
  claim soundness.is_first_overspend(self, result)

  horizon = @horizon()
  proof soundness.no_later_year_is_worse(self, horizon)
  for year in @this_year()..=horizon {
    excess = -@room(year)
    if excess > 0 { return Overspend { year, excess } }
  }

  none
}

// The same, if that project had that start in place of any that it has.
fn Plan.first_overspend_from(self, id: Str, start: Year) -> Overspend? {
  proved require @projects.has(id) and start <= @last_year()
  claim (result is none) == soundness.fits(self, @projects.get(id) else never, start)

  (project, horizon) = (@projects.get(id) else never, @horizon())
  proof soundness.others_cost_no_more_later(self, id, horizon)
  for year in @this_year()..=horizon {
    excess = project.cost_from(start, year) - project.cost_in(year) - @room(year)
    if excess > 0 { return Overspend { year, excess } }
  }

  none
}

// The same, for the first of these choices that meets one. An estimate has to be in the plan
// already, but a start needn't be.
pub fn Plan.first_overspend_with(self, choices: [Choice]) -> Overspend? {
  proved require every choice in choices { together.is_timely(self, choice) }
  claim (result is none) == together.may_all_start(self, choices)

  for choice in choices {
    found = if choice.takes_estimate {
      @first_overspend()
    } else {
      @first_overspend_from(choice.version.id, choice.start)
    }

    if found is not none { return found }
  }

  none
}

// Why a project can't start in some year. Other projects are named by their ids.
pub type Obstacle =
  | outside_plan
  | prerequisite_not_planned(id: Text)
  | prerequisite_not_ready(id: Text, ready_year: Year)
  | holds_up(id: Text, start: Year)
  | over_ceiling(Overspend)

// Returns none if the start can be offered. If the project is already accepted, this asks about
// moving it, and so doesn't count the room that it takes now.
pub fn Plan.obstacle(self, id: Str, start: Year) -> Obstacle? {
  require @projects.has(id)
  claim (result is none) == soundness.may_start(self, id, start)

  if not @has_year(start) { return some(:outside_plan) }
  if @order_obstacle(id, start) is some(obstacle) { return obstacle }
  some(:over_ceiling(try @first_overspend_from(id, start)))
}

// Returns none if that start follows the project's prerequisite, and holds up no other project.
pub fn Plan.order_obstacle(self, id: Str, start: Year) -> Obstacle? {
  require @projects.has(id)
  claim (result is none) == soundness.is_in_turn(self, id, start)

  project = @projects.get(id) else never
  if @prerequisite_obstacle(project, start) is some(obstacle) { return obstacle }
  @dependent_obstacle(id, start + project.costs.building.size)
}

// All that can stand in a choice's way, other than the ceilings. A project that takes its estimate
// may have begun before the ten years.
pub fn Plan.timing_obstacle(self, choice: Choice) -> Obstacle? {
  require @projects.has(choice.version.id)
  claim (result is none) == together.is_timely(self, choice)

  if not (choice.takes_estimate or @has_year(choice.start)) { return some(:outside_plan) }
  @order_obstacle(choice.version.id, choice.start)
}

// If the order of the projects rules out all ten starts, returns what it has against the last.
pub fn Plan.order_obstacle_to_all(self, id: Str) -> Obstacle? {
  require @projects.has(id)
  claim (result is none) == any start: Year {
    soundness.is_in_ten_years(self, start) and soundness.is_in_turn(self, id, start)
  }

  for start in @this_year()..@last_year() {
    if @order_obstacle(id, start) is none { return none }
  }

  @order_obstacle(id, @last_year())
}

fn Plan.prerequisite_obstacle(self, project: Project, start: Year) -> Obstacle? {
  id = try project.prerequisite
  ready_year = @ready_year_of(id) else return some(:prerequisite_not_planned(id))
  if start < ready_year { some(:prerequisite_not_ready(id, ready_year)) } else { none }
}

pub fn Plan.ready_year_of(self, id: Str) -> Year? { (try @projects.get(id)).ready_year() }

fn Plan.dependent_obstacle(self, id: Str, ready_year: Year) -> Obstacle? {
  for other_id, other in @projects {
    if other.prerequisite == id and other.status.start() is some(start) and start < ready_year {
      return some(:holds_up(other_id, start))
    }
  }

  none
}

// Returns none if there's no year in which the project can start.
pub fn Plan.earliest_start(self, id: Str) -> Year? {
  require @projects.has(id)
  claim if result is some(start) { @obstacle(id, start) is none }
  claim every year: Year {
    if @obstacle(id, year) is none { result is some(start) and start <= year }
  }

  claim soundness.is_earliest_start(self, id, result)

  for year in @this_year()..=@last_year() {
    if @obstacle(id, year) is none { return year }
  }

  none
}

// The plan as it would be with that project accepted for that year, affordable or not.
pub fn Plan.with_start(self, id: Str, start: Year) -> Plan {
  require @projects.has(id)
  claim result.ceilings == @ceilings and result.projects.size == @projects.size
  claim every other_id, project in @projects {
    result.projects.get(other_id)
      == if other_id == id { Project { ..project, status: :accepted(start) } } else { project }
  }

  @with_project(id, Project { ..(@projects.get(id) else never), status: :accepted(start) })
}

// The same, with that project's waiting estimate accepted.
fn Plan.with_estimate(self, id: Str) -> Plan {
  project = @projects.get(id) else panic("requests are never deleted")
  costs = project.estimate else panic("only a waiting estimate can be tried")
  @with_project(id, project.with_costs(costs, @this_year()))
}

pub fn Plan.with_choices(self, choices: [Choice]) -> Plan {
  claim together.has_choices(self, result, choices)

  var plan = copy self
  for done, choice in choices {
    invariant together.has_choices(self, plan, choices[..done])

    if choice.takes_estimate { plan = plan.with_estimate(choice.version.id) }
    plan = plan.with_start(choice.version.id, choice.start)
  }

  plan
}

pub fn Plan.with_project(self, id: Str, project: Project) -> Plan {
  var plan = copy self
  plan.projects[id] = project
  plan
}
