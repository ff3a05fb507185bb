import ../../share/plan { add, flat_plan }

fn sample_plan() -> Plan {
  var plan = flat_plan(10)
  add(edit plan, "dish", [1], 1)
  add(edit plan, "lab", [1], 1, status: :accepted(2028))
  add(edit plan, "office", [1], 1, status: :accepted(2026))
  add(edit plan, "rover", [1], 1, status: :returned)
  plan
}

test "trials are read back from the address" {
  text = "dish.1.2030_lab.1.2027"
  expect write_trials(read_trials(sample_plan(), text)) == text
}

test "a trial that can't be made is left out" {
  bad = each(
    "",
    "dish",
    "dish.1.x",
    "gone.1.2030",
    "dish.2.2030",
    "dish.1.2026",
    "dish.1.2037",
    "office.1.2030",
    "rover.1.2030",
    "lab.1.2031",
  )
  expect write_trials(read_trials(sample_plan(), "lab.1.2029_{bad}")) == "lab.1.2029"
}

test "a second pick replaces a project's trial, or ends it" {
  trials = read_trials(sample_plan(), "lab.1.2030")
  expect write_trials(after_pick(sample_plan(), trials, "lab", 2031)) == "lab.1.2031"
  expect after_pick(sample_plan(), trials, "lab", each(2028, 2030)).is_empty()
}
