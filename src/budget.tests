import server/scenarios { anonymous, kill, start, wait }
import ./account { joined, signed_in }
import ./agency { director_with, hand_in, plan_for, set_ceilings }
import ./main { play }

with scenarios

test "nothing can start until the director sets ceilings, which last through a restart" {
  play(() => {
    ann = joined("ann")
    dish = hand_in(ann, "Dish", [4, 2], 1)
    expect plan_for(ann).this_year() == 2027 and plan_for(ann).earliest_start(dish) is none

    set_ceilings(signed_in("admin"), [3, 3, 4, 4, 4, 4, 4, 4, 4, 4])
    kill()
    start([])
    expect plan_for(ann).earliest_start(dish) == 2029
  })
}

test "a visitor can't see the plan, and a lead can't set its ceilings" {
  play(() => {
    expect anonymous().send(Server.budget.current()) fails e and e.kind is :signed_out
    expect set_ceilings(joined("ann"), List.filled(10, 99)) fails e and e.kind is :forbidden
  })
}

test "ceilings aren't saved over ones that were set meanwhile, or for other years" {
  play(() => {
    director = director_with(10)
    first = plan_for(director).ceilings
    elsewhen = Edit.of(first, Ceilings { ..first, first_year: each(2026, 2028) })
    expect director.send(Server.budget.set_ceilings(elsewhen)) fails e
      and e.message == "The ceilings have to begin with this year, 2027."

    set_ceilings(director, List.filled(10, 20))
    late = Edit.of(first, Ceilings { ..first, amounts: List.filled(10, 5) })
    expect director.send(Server.budget.set_ceilings(late)) fails e and e.code == "changed_elsewhere"
  })
}

test "in the new year the plan moves on, and its tenth year keeps the last ceiling" {
  play(() => {
    set_ceilings(signed_in("admin"), [1, 2, 3, 4, 5, 6, 7, 8, 9, 10])
    wait(24h * 310)
    ceilings = plan_for(signed_in("admin")).ceilings
    expect ceilings == Ceilings { first_year: 2028, amounts: [2, 3, 4, 5, 6, 7, 8, 9, 10, 10] }
  })
}
