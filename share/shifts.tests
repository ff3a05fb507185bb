import ./plan { add, flat_plan }

test "an acceptance delays one request, shuts out another, unlocks a third and leaves a fourth" {
  var plan = flat_plan(10)
  add(edit plan, "dish", [8, 8], 3)
  add(edit plan, "lab", [5], 1)
  add(edit plan, "rocket", [9], 1)
  add(edit plan, "maps", [1], 1, needs: "dish")
  add(edit plan, "school", [1], 1)
  found = shifts(plan, plan.with_start("dish", 2027))
  expect found.map(shift => (shift.title, shift.was, shift.now, shift.is_setback())) == [
    ("lab", some(2027), some(2029), true),
    ("rocket", some(2027), none, true),
    ("maps", none, some(2029), false),
  ]
}
