// Starts that someone is trying out on the plan. They're kept in the address, so that they last
// through a reload and can be sent to a colleague.
import ../../share/plan { Plan }
import ../../share/project { Choice, Version, Year }

pub fn write_trials(trials: [Choice]) -> Text {
  trials.map(it => "{it.version.id}.{it.version.revision}.{it.start}").join("_")
}

// An address may have been edited or kept for years, so this leaves out whatever doesn't fit the
// plan, and any request that has changed since it was tried.
pub fn read_trials(plan: Plan, text: Str) -> List<Choice> {
  var trials = List<Choice>()
  for part in text.split('_') {
    trial = read_trial(part) else continue
    is_repeat = trials.any(other => other.version.id == trial.version.id)
    if applies_to(plan, trial) and not is_repeat { trials.push(trial) }
  }

  trials
}

fn read_trial(text: Str) -> Choice? {
  [id, revision, start] = text.split('.').list() else return none
  Choice { version: Version { id, revision: try revision.to_int() }, start: try start.to_int() }
}

fn applies_to(plan: Plan, trial: Choice) -> Bool {
  project = plan.projects.get(trial.version.id) else return false
  project.revision == trial.version.revision
    and project.is_open_in(plan.this_year())
    and plan.years().has(trial.start)
    and project.status.start() != trial.start
}

// Picking the year that's already being tried, or the saved one, ends that project's trial.
pub fn after_pick(plan: Plan, trials: [Choice], id: Str, start: Year) -> List<Choice> {
  others = trials.filter(trial => trial.version.id != id)
  project = plan.projects.get(id) else return others
  picked = Choice { version: Version { id, revision: project.revision }, start }
  if trials.has(picked) or not applies_to(plan, picked) { others } else { others + [picked] }
}
