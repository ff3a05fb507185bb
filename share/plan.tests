import ./money { Amount }
import ./project { BuildingCosts, Costs, Status }

pub fn flat_plan(ceiling: Amount) -> Plan {
  Plan { ceilings: Ceilings { first_year: 2027, amounts: List.filled(10, ceiling) } }
}

// Adds a project whose title is also its id.
pub fn add(
  edit plan: Plan,
  title: Str,
  building: BuildingCosts,
  running: Amount,
  needs: Text? = none,
  status: Status = :waiting,
) {
  plan.projects[title] = Project {
    title,
    costs: Costs { building, running },
    prerequisite: needs,
    status,
  }
}

fn over_in(year: Year, excess: Millions) -> Obstacle { :over_ceiling(Overspend { year, excess }) }

test "an accepted project is built year by year, and then runs for good" {
  var plan = flat_plan(10)
  add(edit plan, "dish", [4, 2], 1, status: :accepted(2028))
  add(edit plan, "lab", [3], 0.5, status: :accepted(2029))
  add(edit plan, "rocket", [9], 9, status: each(:waiting, :returned, :withdrawn))
  expect plan.years().map(year => plan.committed(year))
    == [0, 4, 5, 1.5, 1.5, 1.5, 1.5, 1.5, 1.5, 1.5]
  expect plan.room(2029) == 5 and plan.committed(2100) == 1.5
}

test "a year may be filled exactly, but not by a hundredth more" {
  var plan = flat_plan(10)
  add(edit plan, "dish", [6], 0, status: :accepted(2027))
  add(edit plan, "fits", [4], 0)
  add(edit plan, "spills", [4.01], 0)
  expect plan.earliest_start("fits") == 2027 and plan.earliest_start("spills") == 2028
  expect plan.obstacle("spills", 2027) == over_in(2027, 0.01)
}

test "a project that's cheap to build waits if its running costs would crowd a later year" {
  var plan = flat_plan(10)
  add(edit plan, "satellite", [9], 1, status: :accepted(2031))
  add(edit plan, "dish", [1], 2)
  expect plan.obstacle("dish", 2027) == over_in(2031, 1)
  expect plan.earliest_start("dish") == 2031
}

test "a start can be offered though the next isn't" {
  var plan = flat_plan(10)
  add(edit plan, "satellite", [8], 0, status: :accepted(2028))
  add(edit plan, "dish", [5], 1)
  expect plan.years().filter(year => plan.obstacle("dish", year) is none).size == 9
  expect plan.obstacle("dish", 2028) == over_in(2028, 3)
}

test "a late start can't hide its costs beyond the tenth year" {
  var plan = flat_plan(10)
  add(edit plan, "launch pad", [1, 50], 1)
  add(edit plan, "fleet", [1, 1, 1, 1, 1, 1, 1, 1, 1, 1], 11)
  expect plan.obstacle("launch pad", 2036) == over_in(2037, 40)
  expect plan.obstacle("fleet", 2036) == over_in(2046, 1)
  expect plan.earliest_start(each("launch pad", "fleet")) is none
}

test "a plan's first overspend is the first and not the worst, and may come after the tenth year" {
  var plan = flat_plan(10)
  add(edit plan, "dish", [10], 1, status: :accepted(2027))
  expect plan.first_overspend() is none
  add(edit plan, "pad", [1, 9.5, 50], 1, status: :accepted(2036))
  expect plan.first_overspend() == Overspend { year: 2037, excess: 0.5 }
  add(edit plan, "lab", [0.01], 0, status: :accepted(2027))
  expect plan.first_overspend() == Overspend { year: 2027, excess: 0.01 }
}

test "a project starts no sooner than the year after its prerequisite's last year of building" {
  var plan = flat_plan(100)
  add(edit plan, "dish", [4, 2], 1)
  add(edit plan, "satellite", [9], 1, needs: "dish")
  expect plan.obstacle("satellite", 2036) == some(:prerequisite_not_planned("dish"))

  with_dish = plan.with_start("dish", 2028)
  expect with_dish.obstacle("satellite", 2029) == some(:prerequisite_not_ready("dish", 2030))
  expect with_dish.earliest_start("satellite") == 2030
  expect plan.with_start("dish", 2035).earliest_start("satellite") is none
}

test "a project that moves frees its old room, but can't hold up one that needs it" {
  var plan = flat_plan(10)
  add(edit plan, "dish", [10, 10], 1, status: :accepted(2027))
  add(edit plan, "satellite", [9], 1, needs: "dish", status: :accepted(2030))
  expect plan.obstacle("dish", 2028) is none
  expect plan.obstacle("dish", 2029) == some(:holds_up("satellite", 2030))
}

test "no start is offered outside the ten years" {
  var plan = flat_plan(10)
  add(edit plan, "dish", [1], 1)
  expect plan.obstacle("dish", each(2026, 2037, Int.max_value(), -1)) == some(:outside_plan)
  expect plan.obstacle("dish", each(2027, 2036)) is none
}

test "an ended project costs nothing after its last year, and only counts as built if it was" {
  var plan = flat_plan(10)
  add(edit plan, "dish", [4, 2], 1, status: :ended(2026, 2027))
  add(edit plan, "pad", [3, 3, 3], 1, status: :ended(2026, 2027))
  add(edit plan, "satellite", [1], 1, needs: "dish")
  add(edit plan, "rocket", [1], 1, needs: "pad")
  expect plan.committed(2027) == 5 and plan.committed(2028) == 0
  expect plan.earliest_start("satellite") == 2028 and plan.earliest_start("rocket") is none
}

test "a new running cost counts from its own year, or after building, and earlier years keep theirs" {
  dish = Project {
    title: "dish",
    costs: Costs { building: [4, 2], running: 1 },
    status: :accepted(2027),
  }

  (at_2, at_3) = (Costs { building: [4, 2], running: 2 }, Costs { building: [4, 2], running: 3 })
  expect yearly(dish.with_costs(at_2, each(2026, 2027, 2028, 2029))) == [4, 2, 2, 2, 2, 2, 2]

  dearer = dish.with_costs(at_2, 2030)
  expect yearly(dearer) == [4, 2, 1, 2, 2, 2, 2]
  expect yearly(dearer.with_costs(at_3, 2030)) == [4, 2, 1, 3, 3, 3, 3]
  expect yearly(dearer.with_costs(at_3, 2032)) == [4, 2, 1, 2, 2, 3, 3]

  // The clock has been set back.
  expect yearly(dearer.with_costs(at_3, 2029)) == [4, 2, 3, 3, 3, 3, 3]
}

fn yearly(project: Project) -> List<Millions> { List.filled_by(7, i => project.cost_in(2027 + i)) }

test "if the clock is set back decades, a running cost that rises after them still counts" {
  var plan = flat_plan(10)
  add(edit plan, "dish", [1], 1, status: :accepted(2027))
  add(edit plan, "lab", [1], 2)
  dish = plan.projects.get("dish") else never
  later = plan.with_project("dish", dish.with_costs(Costs { building: [1], running: 9 }, 2070))
  expect later.obstacle("lab", 2027) == over_in(2070, 1)
}
