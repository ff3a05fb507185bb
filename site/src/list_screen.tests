import ../../share/ceilings { Ceilings }
import ../../share/project { Costs }

test "a reason from before or after the plan's revision of its request isn't shown" {
  costs = Costs { building: [4], running: 1 }
  lab = Project { title: "Lab", costs, status: :returned, revision: 4 }
  var plan = Plan { ceilings: Ceilings {} }, found = Map<Text, Why>()
  revision = each(2, 4, 6)
  plan.projects["lab"] = lab
  found["lab"] = Why { revision, reason: "Too dear." }
  expect with_why(row_for(plan, "lab", lab), plan, found).why
    == if revision == 4 { "Too dear." } else { "" }
}
