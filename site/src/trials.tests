import ../../share/plan { add, flat_plan }
import ../../share/project { Costs }

fn sample_plan() -> Plan {
  var plan = flat_plan(10)
  add(edit plan, "dish", [1], 1)
  add(edit plan, "lab", [1], 1, status: :accepted(2028))
  add(edit plan, "office", [1], 1, status: :accepted(2026))
  add(edit plan, "rover", [1], 1, status: :returned)
  add(edit plan, "mast", [1], 1, status: :accepted(2025))
  for id in ["lab", "office", "mast"] {
    if edit plan.projects.get(id) is some(project) {
      project.estimate = Costs { building: [1, 2], running: 1 }
    }
  }

  plan
}

test "trials are read back from the address" {
  text = each("dish.1.2030_lab.1.2027", "office.1.2026.estimate_lab.1.2030.estimate")
  expect write_trials(read_trials(sample_plan(), text)) == text
}

test "a trial that can't be made is left out" {
  bad = each(
    "",
    "dish",
    "dish.1.x",
    "gone.1.2030",
    "dish.2.2030",
    "dish.1.2026",
    "dish.1.2037",
    "office.1.2030",
    "rover.1.2030",
    "lab.1.2031",
    "lab.1.2028.estimate",
    "dish.1.2030.estimate",
    "office.1.2026",
    "office.1.2026.x",
    "office.2.2026.estimate",
    "office.1.2030.estimate",
    "mast.1.2025.estimate",
  )
  expect write_trials(read_trials(sample_plan(), "lab.1.2029_{bad}")) == "lab.1.2029"
}

test "a second pick replaces a project's trial, or ends it" {
  trials = read_trials(sample_plan(), "lab.1.2030")
  expect write_trials(after_pick(sample_plan(), trials, "lab", 2031)) == "lab.1.2031"
  expect after_pick(sample_plan(), trials, "lab", each(2028, 2030)).is_empty()
}

test "a project's estimate and its start are tried and untried apart" {
  plan = sample_plan()
  expect write_trials(after_estimate_pick(plan, [], "lab")) == "lab.1.2028.estimate"
  expect after_estimate_pick(plan, [], each("mast", "dish")).is_empty()
  expect after_estimate_pick(plan, read_trials(plan, "lab.1.2028.estimate"), "lab").is_empty()

  both = after_estimate_pick(plan, read_trials(plan, "lab.1.2030"), "lab")
  expect write_trials(both) == "lab.1.2030.estimate"
  expect write_trials(after_estimate_pick(plan, both, "lab")) == "lab.1.2030"
  expect write_trials(after_pick(plan, both, "lab", 2031)) == "lab.1.2031.estimate"
  expect write_trials(after_pick(plan, both, "lab", each(2028, 2030))) == "lab.1.2028.estimate"
}
