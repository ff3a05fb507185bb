// What a project asks for, and where its request stands.
import ./money { Amount, Millions }
import ./soundness { builds_the_same, cost, estimated }

pub const max_building_years = 10

pub type Year = Int

pub type Title = Text
  where not it.is_blank() and it.char_count() <= 80, "Name the project, in up to 80 characters."

pub type Purpose = Text where it.char_count() <= 2_000, "Keep this to 2,000 characters."

// One amount for each year of building, in order.
pub type BuildingCosts = List<Amount>
  where 1 <= it.size <= max_building_years, "Building has to take from 1 to 10 years."

// `running` is paid in every year after the last year of building.
pub data Costs { building: BuildingCosts, running: Amount }

// What the project costs in `year`, if building begins in `start`.
pub fn Costs.in_year(self, start: Year, year: Year) -> Amount {
  claim if year < start { result == 0 }
  claim every index, amount in @building {
    if year == start + index { result == amount }
  }

  claim if year >= start + @building.size { result == @running }

  if year < start { return 0 }
  @building.get(year - start) else @running
}

pub fn Costs.to_build(self) -> Millions { @building.sum(amount => Millions(amount)) }

// What a project cost to run in the years before its last estimate was accepted, which keep those
// costs. The first amount is for the year just before, and the rest go back from there.
pub data PastRunning { before: Year = 0, amounts: List<Amount> = [] }

// All that a lead writes in a request. `prerequisite` is the id of a request whose project has to
// be finished first.
pub data Proposal { title: Title, purpose: Purpose = "", costs: Costs, prerequisite: Text? = none }

pub type Status =
  | waiting
  | returned
  | withdrawn
  | accepted(start: Year)
  // It was accepted, and the director has since stopped paying for it after `last_year`.
  | ended(start: Year, last_year: Year)

// The year that building begins, if the request has been accepted.
pub fn Status.start(self) -> Year? {
  if self is :accepted(start) | :ended(start, _) { start } else { none }
}

// Names a request as someone saw it. Its revision goes up with every change.
pub data Version { id: Text, revision: Int }

// A start for a request, as it was seen. If the choice takes its waiting estimate, that may be the
// start that it already has, even in a year that has passed.
pub data Choice { version: Version, start: Year, takes_estimate: Bool = false }

// A request, as the plan needs it. `lead` is its lead's name, and `estimate` has any new figures
// that are waiting for a decision.
pub data Project {
  title: Text,
  lead: Text = "",
  costs: Costs,
  prerequisite: Text? = none,
  status: Status = :waiting,
  revision: Int = 1,
  estimate: Costs? = none,
  past_running: PastRunning = PastRunning {},
}

// What it costs in `year`, if building begins in `start`.
pub fn Project.cost_from(self, start: Year, year: Year) -> Amount {
  if year < @past_running.before
      and year >= start + @costs.building.size
      and @past_running.amounts.get(@past_running.before - 1 - year) is some(amount) {
    return amount
  }

  @costs.in_year(start, year)
}

// Only an accepted project costs anything.
pub fn Project.cost_in(self, year: Year) -> Millions {
  match @status {
    :accepted(start) => @cost_from(start, year)
    :ended(start, last_year) if year <= last_year => @cost_from(start, year)
    else => 0
  }
}

pub fn Project.is_funded_in(self, year: Year) -> Bool {
  match @status {
    :accepted(start) => start <= year
    :ended(start, last_year) => start <= year <= last_year
    else => false
  }
}

// Whether it can still be given a start, or another one.
pub fn Project.is_open_in(self, this_year: Year) -> Bool {
  @status is :waiting or (@status is :accepted(start) and start >= this_year)
}

// The first year after building, in which it runs and a project that needs it may start. It's none
// if the project isn't accepted, or was ended unfinished.
pub fn Project.ready_year(self) -> Year? {
  ready_year = (try @status.start()) + @costs.building.size
  if @status is :ended(_, last_year) and last_year + 1 < ready_year { none } else { ready_year }
}

pub fn Project.is_running_in(self, year: Year) -> Bool {
  @ready_year() is some(ready_year) and year >= ready_year
}

// Returns the first year that has passed whose building those figures would change, add or remove.
pub fn Project.past_year_changed_by(self, estimate: Costs, this_year: Year) -> Year? {
  claim if @status.start() is some(start) {
    (result is none) == builds_the_same(@costs, estimate, this_year - start)
  }

  start = try @status.start()
  for index in 0..min(this_year - start, max_building_years) {
    invariant builds_the_same(@costs, estimate, index)

    if estimate.building.get(index) != @costs.building.get(index) { return start + index }
  }

  none
}

// The project as it would be if an estimate with those figures were accepted this year.
pub fn Project.with_costs(self, costs: Costs, this_year: Year) -> Project {
  claim result == Project { ..self, costs, estimate: none, past_running: result.past_running }
  claim result.past_running.before == this_year
  claim if @status is :accepted(start) {
    every year: Year {
      if year >= this_year {
        cost(result, year) == estimated(costs, start, year)
      } else if builds_the_same(@costs, costs, this_year - start) {
        cost(result, year) == cost(self, year)
      }
    }
  }

  years_run = max(0, this_year - (@ready_year() else this_year))
  amounts = List.filled_by(years_run, ago => Amount(@cost_in(this_year - 1 - ago)))
  Project {
    ..self,
    costs,
    estimate: none,
    past_running: PastRunning { before: this_year, amounts },
  }
}
