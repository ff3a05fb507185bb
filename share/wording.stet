// The plan's answers as sentences, which the page's previews and the server's refusals share.
import ./ceilings { plan_years }
import ./misses { Headroom }
import ./money { Millions, dollars }
import ./names { isolated }
import ./plan { Obstacle, Overspend, Plan }
import ./project { Choice, Costs, Project, Year }
import ./together

pub const directors_dont_hand_in =
  "A finance director decides on requests, and so can't hand one in."

pub fn saved_meanwhile(year: Year, saved: Millions) -> Text {
  "{year} was saved as {dollars(saved)} while you were editing."
}

// Says why these choices can't be accepted, or returns none if they can. They're judged by the
// order of the projects first, and then by the ceilings.
//
// `plan` has to have them all already, though a start that's asked about alone needn't be in it.
pub fn first_problem(plan: Plan, choices: [Choice]) -> Text? {
  claim (result is none) == together.may_all_start(plan, choices)

  for choice in choices {
    if plan.timing_obstacle(choice) is some(obstacle) { return refusal(plan, choice, obstacle) }
  }

  overspend = try plan.first_overspend_with(choices)
  if choices is [only] { return refusal(plan, only, :over_ceiling(overspend)) }

  // A year's total is no one request's fault.
  "The trial can't be accepted. {explain_overspend(plan, overspend)}"
}

fn refusal(plan: Plan, choice: Choice, obstacle: Obstacle) -> Text {
  (title, why) = (isolated(plan.title_of(choice.version.id)), explain(plan, obstacle))
  if choice.takes_estimate {
    return "The new estimate for {title} can't be accepted. {why}"
  }

  "{title} can't start in {choice.start}. {why}"
}

// Says why a waiting estimate can no longer be tried or accepted, or returns none if it can.
pub fn why_out_of_date(project: Project, estimate: Costs, this_year: Year) -> Text? {
  year = try project.past_year_changed_by(estimate, this_year)
  "The new estimate for {isolated(project.title)} is out of date, and can't be tried or accepted. {why_fixed(project, year)}"
}

// Says why those figures can't be an accepted project's estimate, or returns none if they can.
pub fn estimate_problem(project: Project, estimate: Costs, this_year: Year) -> Text? {
  if estimate == project.costs { return "This changes none of the present figures." }
  why_fixed(project, try project.past_year_changed_by(estimate, this_year))
}

fn why_fixed(project: Project, year: Year) -> Text {
  if project.is_running_in(year) { return "{year} has passed, so it stays a year of running." }
  "{year} has passed, so it stays a year of building, at {dollars(project.cost_in(year))}."
}

// For a request that has no earliest start.
pub fn why_no_start(headroom: Headroom, id: Str) -> Text {
  obstacle = headroom.plan.order_obstacle_to_all(id) else return why_none_fits(headroom, id)
  explain(headroom.plan, obstacle)
}

// The saved plan is never over a ceiling, so only a trial can be.
fn why_none_fits(headroom: Headroom, id: Str) -> Text {
  if headroom.first_overspend is some(Overspend { year, excess }) {
    return "No start is offered while the trial puts {year} over its ceiling by {dollars(excess)}."
  }

  miss = headroom.nearest_miss(id) else panic("only the ceilings rule out some start")
  "No start fits the ceilings. The nearest miss is a start in {miss.start}, with {miss.year} over by {dollars(miss.excess)}."
}

pub fn explain(plan: Plan, obstacle: Obstacle) -> Text {
  match obstacle {
    :outside_plan => explain_outside_plan(plan.this_year())
    :prerequisite_not_planned(id) =>
      "It needs {isolated(plan.title_of(id))}, which {why_not_planned(plan, id)}."
    :prerequisite_not_ready(id, ready_year) => "It needs {isolated(plan.title_of(id))}, which isn't finished until the end of {ready_year - 1}."
    :holds_up(id, start) =>
      "It wouldn't be finished before {isolated(plan.title_of(id))} starts in {start}."
    :over_ceiling(overspend) => explain_overspend(plan, overspend)
  }
}

pub fn explain_outside_plan(this_year: Year) -> Text {
  "A start has to be from {this_year} to {this_year + plan_years - 1}."
}

pub fn explain_overspend(plan: Plan, overspend: Overspend) -> Text {
  (year, excess) = (overspend.year, dollars(overspend.excess))
  if year <= plan.last_year() { return "{year} would be {excess} over its ceiling." }
  "{year} would be {excess} over the ceiling that carries on from {plan.last_year()}."
}

fn why_not_planned(plan: Plan, id: Str) -> Str {
  match plan.projects.get(id)?.status {
    some(:withdrawn) => "has been withdrawn"
    some(:ended(_, _)) => "was ended unfinished"
    else => "hasn't been accepted"
  }
}
