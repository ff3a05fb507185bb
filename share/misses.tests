import ./plan { add, flat_plan }

test "a nearer miss doesn't count if it comes before the prerequisite is finished" {
  var plan = flat_plan(10)
  add(edit plan, "dish", [1, 1], 5, status: :accepted(2027))
  add(edit plan, "free", [10], 0)
  add(edit plan, "bound", [10], 0, needs: "dish")
  expect Headroom(plan).nearest_miss("free") == Miss { start: 2027, year: 2027, excess: 1 }
  expect Headroom(plan).nearest_miss("bound") == Miss { start: 2029, year: 2029, excess: 5 }
}

test "a start is judged by its worst year and not its first, even after the tenth" {
  var plan = flat_plan(10)
  add(edit plan, "pad", [9, 9, 9, 9, 9, 9, 9, 9, 9], 0, status: :accepted(2027))
  add(edit plan, "fleet", [10.5, 9, 9, 9, 9, 9, 9, 9, 9, 9], 12)
  expect Headroom(plan).nearest_miss("fleet") == Miss { start: 2036, year: 2046, excess: 2 }
}

test "there's no miss if every start is on offer, or if the prerequisite rules them all out" {
  var plan = flat_plan(10)
  add(edit plan, "dish", [1], 1)
  add(edit plan, "maps", [99], 1, needs: "dish")
  expect Headroom(plan).nearest_miss(each("dish", "maps")) is none
}
