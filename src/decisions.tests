import tasks
import server/scenarios { anonymous, move_clock, wait }
import ./main { play }
import ./people
import ./setup/accounts { invited, joined, signed_in }
import ./setup/actions {
  accept, accept_together, ceilings_form, details_for, director_with, end, hand_in, plan_for,
  proposal, race, revise, seen_by, send_back, set_ceilings, withdraw,
}
import ./setup/agencies { three_request_agency }

with scenarios

test "an acceptance takes room from the others, and a return gives it back" {
  play(() => {
    (director, ann) = (director_with(10), joined("ann"))
    (dish, lab) = (hand_in(ann, "Dish", [8, 8], 1), hand_in(ann, "Lab", [5], 1))
    accept(director, dish, 2027)
    expect plan_for(ann).earliest_start(lab) == 2029
    expect accept(director, lab, 2028) fails e
      and e.message == "Lab can't start in 2028. 2028 would be $3m over its ceiling."

    send_back(director, dish)
    accept(director, lab, 2028)
    expect accept(director, dish, 2030) fails e
      and e.message.starts_with("This request is with its lead")
  })
}

test "two directors race to accept five requests, and only the two that fit are saved" {
  play(() => {
    (directors, ann) = ([director_with(10), invited("deputy", :director).0], joined("ann"))
    seen = ["A", "B", "C", "D", "E"].map(title => seen_by(ann, hand_in(ann, title, [1], 4)))
    replies = simulate(only: [], () => {
      tasks.map_index(5, i => directors[i % 2].post_call(Server.decisions.accept(seen[i], 2027)))
    })

    expect replies.map(reply => reply.status()).sorted() == [200, 200, 400, 400, 400]
    expect plan_for(ann).committed(2028) == 8
  })
}

test "when a revision races an acceptance, what's accepted is what the director saw" {
  play(() => {
    (director, ann) = (director_with(10), joined("ann"))
    dish = hand_in(ann, "Dish", [4], 1)
    dearer = calls.Edit.of(proposal("Dish", [4], 1), proposal("Dish", [9], 1))
    statuses = race(
      director.new_call(Server.decisions.accept(seen_by(director, dish), 2027)),
      ann.new_call(Server.requests.revise(seen_by(ann, dish), dearer)),
    )
    expect statuses.count(status => status == 200) == 1
    expect plan_for(ann).committed(2027) == if statuses[0] == 200 { 4 } else { 0 }
  })
}

test "an acceptance races a cut in the ceilings or its prerequisite's return, and one is refused" {
  play(() => {
    (director, deputy, ann) = (director_with(10), invited("deputy", :director).0, joined("ann"))
    dish = hand_in(ann, "Dish", [4], 1)
    maps = hand_in(ann, "Maps", [8], 0, needs: dish)
    accept(director, dish, 2027)
    ceilings = plan_for(deputy).ceilings
    rival = if each(true, false) {
      deputy.new_call(Server.budget.set_ceilings(ceilings_form(ceilings, List.filled(10, 5))))
    } else {
      deputy.new_call(Server.decisions.send_back(seen_by(deputy, dish), "Not yet."))
    }

    statuses =
      race(director.new_call(Server.decisions.accept(seen_by(director, maps), 2028)), rival)
    expect statuses.sorted() == [200, 400]
    expect details_for(ann, maps).status
      == if statuses[0] == 200 { :accepted(2028) } else { :waiting }
  })
}

test "a lead can't alter an accepted request until it's returned" {
  play(() => {
    (director, ann) = (director_with(10), joined("ann"))
    dish = hand_in(ann, "Dish", [4], 1)
    accept(director, dish, 2028)
    expect revise(ann, dish, proposal("Dish", [9], 1)) fails e
      and e.message.contains("stands accepted")
    expect withdraw(ann, dish) fails e and e.message.contains("stands accepted")

    send_back(director, dish)
    revise(ann, dish, proposal("Dish", [9], 1))
    expect details_for(ann, dish).status is :waiting
  })
}

test "a prerequisite is accepted first, and can't then be delayed or returned from under another" {
  play(() => {
    (director, ann) = (director_with(100), joined("ann"))
    dish = hand_in(ann, "Dish", [4, 2], 1)
    satellite = hand_in(ann, "Satellite", [9], 1, needs: dish)
    expect accept(director, satellite, 2033) fails e
      and e.message.ends_with("It needs Dish, which hasn't been accepted.")
    accept(director, dish, 2027)
    expect accept(director, satellite, 2028) fails e
      and e.message.ends_with("It needs Dish, which isn't finished until the end of 2028.")

    accept(director, satellite, 2030)
    accept(director, dish, 2028)
    expect accept(director, dish, 2029) fails e
      and e.message.ends_with("It wouldn't be finished before Satellite starts in 2030.")
    expect send_back(director, dish) fails e and e.message.starts_with("Satellite stands accepted")
  })
}

test "a ceiling can't go below what's committed, even after the tenth year" {
  play(() => {
    (director, ann) = (director_with(10), joined("ann"))
    accept(director, hand_in(ann, "Dish", [4], 1), 2027)
    accept(director, hand_in(ann, "Pad", [1, 8], 1), 2036)
    expect set_ceilings(director, [3.99, 1, 1, 1, 1, 1, 1, 1, 1, 9]) fails e
      and e.message == "$4m is already committed in 2027, so this can't be less."
    expect set_ceilings(director, [4, 1, 1, 1, 1, 1, 1, 1, 1, 8]) fails e
      and e.message.starts_with("$9m is already committed in 2037")
    set_ceilings(director, [4, 1, 1, 1, 1, 1, 1, 1, 1, 9])
  })
}

test "only a director decides, and never on a request of their own" {
  play(() => {
    (director, (ann, ann_id)) = (director_with(10), invited("ann"))
    dish = hand_in(ann, "Dish", [4], 1)
    expect anonymous().send(Server.decisions.accept(seen_by(ann, dish), 2027)) fails e
      and e.kind is :signed_out
    for lead in [copy ann, joined("bo")] {
      expect accept(lead, dish, 2027) fails e
        and e.message == "Only a finance director can decide that."
      expect send_back(lead, dish) fails e and e.kind is :forbidden
    }

    _ = director.send(Server.people.set_role(ann_id, :director))
    expect accept(signed_in("ann"), dish, 2027) fails e and e.message.contains("your own request")
  })
}

test "once a year has passed, nothing starts in it, and what began in it stays" {
  play(() => {
    (before, ann) = (director_with(10), joined("ann"))
    (dish, lab) = (hand_in(ann, "Dish", [4, 4], 1), hand_in(ann, "Lab", [5], 1))
    accept(before, dish, 2027)
    wait(24h * 310)

    director = signed_in("admin")
    expect accept(director, lab, each(2027, 2038)) fails e
      and e.message.ends_with("A start has to be from 2028 to 2037.")
    expect accept(director, dish, 2030) fails e and e.message.contains("began in an earlier year")
    expect send_back(director, dish) fails e and e.message.contains("began in an earlier year")
    accept(director, lab, 2037)
  })
}

test "an acceptance is saved once, even if the server crashes or its disk fails" {
  play(() => {
    (director, ann) = (director_with(10), joined("ann"))
    dish = hand_in(ann, "Dish", [4], 1)
    (same_call, accepting) = (
      director.with_header("idempotency-key", "yes"),
      Server.decisions.accept(seen_by(ann, dish), 2027),
    )
    _ = simulate(() => same_call.post_call(accepting))
    same_call.send(accepting)
    expect plan_for(ann).committed(2027) == 4 and details_for(ann, dish).version.revision == 2
  })
}

test "a project that's under way can be ended, unless that leaves another without it" {
  play(() => {
    (before, ann) = (director_with(100), joined("ann"))
    (dish, pad) = (hand_in(ann, "Dish", [4, 4], 1), hand_in(ann, "Pad", [3, 3, 3], 2))
    (maps, rocket) =
      (hand_in(ann, "Maps", [10], 0, needs: dish), hand_in(ann, "Rocket", [20], 0, needs: pad))
    for (id, start) in [(dish, 2027), (pad, 2027), (maps, 2030), (rocket, 2030)] {
      accept(before, id, start)
    }

    expect end(before, dish) fails e and e.message.ends_with("Return this one instead.")
    wait(24h * 310)

    director = signed_in("admin")
    expect end(signed_in("ann"), dish) fails e and e.kind is :forbidden
    end(director, dish)
    expect end(director, pad) fails e and e.message.starts_with("Rocket stands accepted")
    send_back(director, rocket)
    end(director, pad)

    plan = plan_for(director)
    expect plan.years()[..4].map(year => plan.committed(year)) == [7, 0, 10, 0]
    expect accept(director, dish, 2031) fails e and e.message == "This project has been ended."
    expect revise(signed_in("ann"), dish, proposal("Dish", [1], 0)) fails e and e.kind is :forbidden
  })
}

test "two projects can trade places together, though neither could move alone" {
  play(() => {
    (director, ann) = (director_with(10), joined("ann"))
    (dish, lab) = (hand_in(ann, "Dish", [9], 0), hand_in(ann, "Lab", [8], 0))
    accept_together(director, [(dish, 2027), (lab, 2028)])
    expect accept(director, dish, 2028) fails _ and accept(director, lab, 2027) fails _
    accept_together(director, [(dish, 2028), (lab, 2027)])
    expect plan_for(ann).committed(2027) == 8 and plan_for(ann).committed(2028) == 9
  })
}

test "if starts don't all fit together, or a lead sends them, none is saved" {
  play(() => {
    (director, ann) = (director_with(10), joined("ann"))
    (dish, lab) = (hand_in(ann, "Dish", [9], 0), hand_in(ann, "Lab", [8], 0))
    maps = hand_in(ann, "Maps", [1], 0, needs: dish)
    second = each((lab, 2027), (maps, 2027), (lab, 2026), (lab, Int.max_value()))
    expect accept_together(director, [(dish, 2027), second]) fails e and e.kind is :invalid
    expect accept_together(director, [(dish, 2027), (dish, 2028)]) fails e
      and e.code == "changed_elsewhere"
    expect accept_together(ann, [(dish, 2027)]) fails e and e.kind is :forbidden
    expect plan_for(ann).waiting_ids().size == 3
  })
}

test "a start after the tenth year is refused, by its request's name unless it's in a trial" {
  play(() => {
    it = three_request_agency()
    before = plan_for(it.kofi)
    too_late = (it.lab(), 2037)
    expect accept(it.director, it.lab(), 2037) fails e
      and e.message == "Test lab can't start in 2037. A start has to be from 2027 to 2036."
    for trial in [[too_late].list(), [(it.satellite(), 2029), too_late].list()] {
      expect accept_together(it.director, trial) fails e
        and e.message == "A start has to be from 2027 to 2036."
    }

    expect plan_for(it.kofi) == before
  })
}

test "a call that gives one request two starts is refused unless both would fit" {
  play(() => {
    (director, ann) = (director_with(10), joined("ann"))
    (dish, lab) = (hand_in(ann, "Dish", [9], 0), hand_in(ann, "Lab", [8], 0))
    accept(director, dish, 2027)
    expect accept_together(director, [(dish, 2027), (dish, 2028), (lab, 2027)]) fails e
      and e.message == "The trial can't be accepted. 2027 would be $7m over its ceiling."
    accept_together(director, [(dish, 2027), (dish, 2028), (lab, 2029)])
    expect details_for(ann, dish).status == :accepted(2028)
  })
}

test "a prerequisite moves together with the project that needs it, in either order" {
  play(() => {
    (director, ann) = (director_with(10), joined("ann"))
    dish = hand_in(ann, "Dish", [4, 2], 1)
    maps = hand_in(ann, "Maps", [3], 0, needs: dish)
    is_reversed = each(true, false)
    for delay in [0, 3, 1] {
      starts = [(dish, 2027 + delay), (maps, 2029 + delay)]
      accept_together(director, if is_reversed { starts.reversed() } else { starts.list() })
      expect details_for(ann, maps).status == :accepted(2029 + delay)
    }

    expect accept_together(director, [(dish, 2031), (maps, 2032)]) fails e
      and e.message
        == "Dish can't start in 2031. It wouldn't be finished before Maps starts in 2032."
    expect accept_together(director, [(maps, 2032), (dish, 2031)]) fails e
      and e.message.ends_with("It needs Dish, which isn't finished until the end of 2032.")
    plan = plan_for(ann)
    expect plan.years()[..5].map(year => plan.committed(year)) == [0, 4, 2, 4, 1]
  })
}

test "if the clock is set back a year, a start in what's now the eleventh still counts" {
  play(() => {
    _ = director_with(10)
    fleet = hand_in(joined("ann"), "Fleet", List.filled(10, 0), 8)
    wait(24h * 310)
    accept(signed_in("admin"), fleet, 2037)
    move_clock(24h * -30)

    (director, ann) = (signed_in("admin"), signed_in("ann"))
    dish = hand_in(ann, "Dish", [1], 5)
    expect accept(director, dish, 2027) fails e
      and e.message.ends_with("2047 would be $3m over the ceiling that carries on from 2036.")
    expect set_ceilings(director, List.filled(10, 7)) fails e
      and e.message.starts_with("$8m is already committed in 2047")
    expect plan_for(ann).earliest_start(dish) is none
      and plan_for(ann).costliest_later_year() == 2047
  })
}

test "each decision keeps the address that open pages call it by" {
  play(() => {
    (director, seen) = (signed_in("admin"), Seen.of(Version { id: "dish", revision: 1 }))
    paths = [
      director.new_call(Server.decisions.accept(seen, 2027)).path,
      director.new_call(Server.decisions.accept_together([])).path,
      director.new_call(Server.decisions.accept_estimate(seen)).path,
      director.new_call(Server.decisions.decline_estimate(seen, "No.")).path,
      director.new_call(Server.decisions.send_back(seen, "No.")).path,
      director.new_call(Server.decisions.end(seen, "No.")).path,
      director.new_call(Server.decisions.hand_over(seen, "kofi")).path,
    ]
    names = "accept accept_together accept_estimate decline_estimate send_back end hand_over"
    expect paths.list() == names.split(' ').list().map(name => "/_calls/decisions/{name}")
  })
}
