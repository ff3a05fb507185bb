// Starts and estimates that someone is trying out on the plan. They're kept in the address, so that
// they last through a reload and can be sent to a colleague.
import ../../share/plan { Plan }
import ../../share/project { Choice, Project, Version, Year }

const estimate_mark = ".estimate"

pub fn write_trials(trials: [Choice]) -> Text { trials.map(write_trial).join("_") }

fn write_trial(trial: Choice) -> Text {
  mark = if trial.takes_estimate { estimate_mark } else { "" }
  "{trial.version.id}.{trial.version.revision}.{trial.start}{mark}"
}

// An address may have been edited or kept for years, so this leaves out whatever doesn't fit the
// plan, and any request that has changed since it was tried.
pub fn read_trials(plan: Plan, text: Str) -> List<Choice> {
  var trials = List<Choice>()
  for part in text.split('_') {
    trial = read_trial(part) else continue
    is_repeat = trials.any(other => other.version.id == trial.version.id)
    if applies_to(plan, trial) and not is_repeat { trials.push(trial) }
  }

  trials
}

fn read_trial(text: Str) -> Choice? {
  [id, revision, start] =
    (text.strip_suffix(estimate_mark) else text).split('.').list() else return none
  Choice {
    version: Version { id, revision: try revision.to_int() },
    start: try start.to_int(),
    takes_estimate: text.ends_with(estimate_mark),
  }
}

fn applies_to(plan: Plan, trial: Choice) -> Bool {
  project = plan.projects.get(trial.version.id) else return false
  if project.revision != trial.version.revision { return false }
  if trial.takes_estimate and not may_try_estimate(project, plan.this_year()) { return false }
  if project.status.start() == trial.start { return trial.takes_estimate }
  project.is_open_in(plan.this_year()) and plan.years().has(trial.start)
}

pub fn may_try_estimate(project: Project, this_year: Year) -> Bool {
  project.estimate is some(costs) and project.past_year_changed_by(costs, this_year) is none
}

// Picking the year that's already being tried, or the saved one, ends the trial of that project's
// start, but not of its estimate.
pub fn after_pick(plan: Plan, trials: [Choice], id: Str, start: Year) -> List<Choice> {
  tried = trials.first_where(trial => trial.version.id == id)
  picked = if tried?.start == start { plan.projects.get(id)?.status.start() } else { start }
  with_trial(plan, trials, id, picked, tried?.takes_estimate else false)
}

// Begins or ends the trial of that project's estimate, and keeps any start that's being tried.
pub fn after_estimate_pick(plan: Plan, trials: [Choice], id: Str) -> List<Choice> {
  tried = trials.first_where(trial => trial.version.id == id)
  start = if tried is some(trial) { trial.start } else { plan.projects.get(id)?.status.start() }
  with_trial(plan, trials, id, start, not (tried?.takes_estimate else false))
}

fn with_trial(
  plan: Plan,
  trials: [Choice],
  id: Str,
  year: Year?,
  takes_estimate: Bool,
) -> List<Choice> {
  others = trials.filter(trial => trial.version.id != id)
  project = plan.projects.get(id) else return others
  start = year else return others
  trial = Choice { version: Version { id, revision: project.revision }, start, takes_estimate }
  if applies_to(plan, trial) { others + [trial] } else { others }
}
