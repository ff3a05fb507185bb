import server/scenarios { anonymous, kill, start, wait }
import ../share/ceilings { Ceilings, TenAmounts }
import ../share/money { Amount }
import ./main { play }
import ./setup/accounts { invited, joined, signed_in }
import ./setup/actions { ceilings_form, director_with, hand_in, plan_for, race, set_ceilings }

with scenarios

test "nothing can start until the director sets ceilings, which last through a restart" {
  play(() => {
    ann = joined("ann")
    dish = hand_in(ann, "Dish", [4, 2], 1)
    expect plan_for(ann).this_year() == 2027 and plan_for(ann).earliest_start(dish) is none

    set_ceilings(signed_in("admin"), [3, 3, 4, 4, 4, 4, 4, 4, 4, 4])
    kill()
    start([])
    expect plan_for(ann).earliest_start(dish) == 2029
  })
}

test "a visitor can't see the plan, and a lead can't set its ceilings" {
  play(() => {
    expect anonymous().send(Server.budget.current()) fails e and e.kind is :signed_out
    expect set_ceilings(joined("ann"), List.filled(10, 99)) fails e and e.kind is :forbidden
  })
}

test "ceilings aren't saved over ones that were set meanwhile, or for other years" {
  play(() => {
    director = director_with(10)
    first = plan_for(director).ceilings
    elsewhen = Ceilings { ..first, first_year: each(2026, 2028) }.untouched()
    expect director.send(Server.budget.set_ceilings(elsewhen)) fails e
      and e.message == "The ceilings have to begin with this year, 2027."

    set_ceilings(director, List.filled(10, 20))
    late = ceilings_form(first, [10, 5, 20, 10, 10, 10, 10, 10, 10, 30])
    expect director.send(Server.budget.set_ceilings(late)) fails e
      and e.message
        == "Nothing was saved. 2028 was saved as $20m while you were editing. 2036 was saved as $20m while you were editing."
    expect plan_for(director).ceilings.amounts == List.filled(10, 20)
  })
}

test "when two directors' ceilings race, both are saved unless they differ on a year" {
  play(() => {
    (director, (ngozi, _)) = (director_with(10), invited("Ngozi", :director))
    (shown, in_2033) = (plan_for(director).ceilings, each(Amount(10), Amount(3), Amount(12)))
    mine: TenAmounts = [10, 20, 10, 10, 10, 10, in_2033, 10, 10, 10]
    hers: TenAmounts = [10, 10, 10, 10, 10, 10, 3, 10, 10, 10]
    statuses = race(
      director.new_call(Server.budget.set_ceilings(ceilings_form(shown, mine))),
      ngozi.new_call(Server.budget.set_ceilings(ceilings_form(shown, hers))),
    )

    saved = plan_for(director).ceilings.amounts
    if in_2033 == 12 {
      expect statuses.sorted() == [200, 400]
        and saved == if statuses[0] == 200 { mine } else { hers }
    } else {
      expect statuses == [200, 200] and saved == [10, 20, 10, 10, 10, 10, 3, 10, 10, 10]
    }
  })
}

test "in the new year the plan moves on, and its tenth year keeps the last ceiling" {
  play(() => {
    set_ceilings(signed_in("admin"), [1, 2, 3, 4, 5, 6, 7, 8, 9, 10])
    wait(24h * 310)
    ceilings = plan_for(signed_in("admin")).ceilings
    expect ceilings == Ceilings { first_year: 2028, amounts: [2, 3, 4, 5, 6, 7, 8, 9, 10, 10] }
  })
}
