// What the server does when a director accepts an estimate.
import tasks
import server/scenarios { move_clock }
import ../share/project { Choice }
import ./decisions
import ./estimates
import ./main { play }
import ./people
import ./setup/accounts { invited, joined, signed_in }
import ./setup/actions {
  accept, accept_estimate, accept_together, costs, decline_estimate, details_for, director_with,
  estimate, events, hand_in, hand_over, plan_for, proposal, race, revise, seen_by, send_back,
  withdraw_estimate,
}
import ./setup/agencies { a_year_on, play_in_2028, signed_in_again }

with scenarios

const as_before = "5 9.5 8.5 3.5 3.5"

test "an estimate that holds up another project is refused by its name, even if it's too dear" {
  play_in_2028(it => {
    estimate(it.amina, it.station(), each([6, 3, 2], [6, 99, 2]), 1.5)
    before = plan_for(it.kofi)
    expect accept_estimate(it.director, it.station()) fails e
      and e.message
        == "The new estimate for Ground station can't be accepted. It wouldn't be finished before Satellite starts in 2029."
    expect plan_for(it.kofi) == before and events(it.amina, it.station()).size == 3
  })
}

test "a dearer running cost is accepted only if every year has room for it" {
  play_in_2028(it => {
    estimate(it.amina, it.station(), [6, 5], 2.5)
    expect accept_estimate(it.director, it.station()) fails e
      and e.message.ends_with("2029 would be $0.5m over its ceiling.")
    decline_estimate(it.director, it.station())
    expect it.totals() == as_before

    estimate(it.amina, it.station(), [6, 5], 2)
    accept_estimate(it.director, it.station())
    expect it.totals() == "5 10 9 4 4"
    expect events(it.amina, it.station()).last() == some(:estimate_accepted(costs([6, 5], 2)))
    saved = details_for(it.kofi, it.station())
    expect saved.proposal == proposal("Ground station", [6, 5], 2) and saved.estimate is none
  })
}

test "an estimate can't hide its costs beyond the tenth year" {
  play_in_2028(it => {
    accept(it.director, it.lab(), 2037)
    estimate(it.kofi, it.lab(), [4, 7], 0.5)
    expect accept_estimate(it.director, it.lab()) fails e
      and e.message.ends_with("2038 would be $0.5m over the ceiling that carries on from 2037.")
  })
}

test "a project that's finished early frees its room, and nothing moves by itself" {
  play_in_2028(it => {
    estimate(it.amina, it.station(), [6], 1.5)
    accept_estimate(it.director, it.station())
    expect it.totals() == "1.5 9.5 8.5 3.5 3.5"
    expect details_for(it.kofi, it.satellite()).status == :accepted(2029)
    accept(it.director, it.satellite(), 2028)
    expect it.totals() == "9.5 8.5 3.5 3.5 3.5"
  })
}

test "a year that was run keeps its cost, even if the clock is set back to it" {
  play_in_2028(_ => {
    _ = a_year_on()
    it = a_year_on()
    estimate(it.amina, it.station(), [6, 5], 3)
    accept_estimate(it.director, it.station())
    expect it.totals() == "10 5 5 5 5"
    move_clock(24h * -365)
    expect signed_in_again().totals() == "9.5 10 5 5 5"
  })
}

test "a request that's returned keeps its latest figures, and none of its earlier running costs" {
  play_in_2028(first => {
    accept(first.director, first.lab(), 2028)
    _ = a_year_on()
    later = a_year_on()
    estimate(later.kofi, later.lab(), [4], 0.25)
    accept_estimate(later.director, later.lab())

    // Only a clock that's set back lets a project that has run be returned.
    move_clock(24h * -730)
    it = signed_in_again()
    expect it.totals() == "9 10 8.75 3.75 3.75"
    send_back(it.director, it.lab())
    revise(it.kofi, it.lab(), details_for(it.kofi, it.lab()).proposal)
    accept(it.director, it.lab(), 2028)
    expect it.totals() == "9 9.75 8.75 3.75 3.75"
  })
}

test "an estimate that a new year has overtaken can be declined, withdrawn or replaced, but not accepted" {
  play_in_2028(first => {
    estimate(first.amina, first.station(), each([6, 7], [6]), 1.5)
    it = a_year_on()
    expect accept_estimate(it.director, it.station()) fails e
      and e.message.ends_with("2028 has passed, so it stays a year of building, at $5m.")
    match each(0..3) {
      0 => decline_estimate(it.director, it.station())
      1 => withdraw_estimate(it.amina, it.station())
      else => estimate(it.amina, it.station(), [6, 5], 1)
    }
  })
}

test "a new running cost can wait over new years, and counts from the one that it's accepted in" {
  play_in_2028(first => {
    estimate(first.amina, first.station(), [6, 5], 2)
    var it = a_year_on()
    is_later = each(false, true)
    if is_later { it = a_year_on() }
    accept_estimate(it.director, it.station())
    expect [2028, 2029, 2030, 2031].map(year => plan_for(it.kofi).committed(year))
      == [5, if is_later { 9.5 } else { 10 }, 9, 4]
  })
}

test "an estimate and a start race for the same room, and exactly one is saved" {
  play_in_2028(it => {
    estimate(it.amina, it.station(), [6, 7], 1.5)
    deputy = invited("deputy", :director).0
    statuses = race(
      it.director.new_call(Server.decisions.accept_estimate(seen_by(deputy, it.station()))),
      deputy.new_call(Server.decisions.accept(seen_by(deputy, it.lab()), 2028)),
    )
    expect statuses.sorted() == [200, 400]
    expect it.totals() == if statuses[0] == 200 { "7 9.5 8.5 3.5 3.5" } else { "9 10 9 4 4" }
  })
}

// This lets no year pass, so it's short enough to be run in many more orders.
test "two estimates, a trial and a start all race for one year's room, and one of them gets it" {
  play(() => {
    (director, ann) = (director_with(10), joined("ann"))
    ids = ["A", "B", "C", "D"].map(title => hand_in(ann, title, [1], 0))
    for id in ids[..3] {
      accept(director, id, 2027)
      estimate(ann, id, [8], 0)
    }

    seen = ids.map(id => seen_by(director, id))
    trial = [Choice { version: seen[2].value, start: 2027, takes_estimate: true }]
    racing = [
      director.new_call(Server.decisions.accept_estimate(seen[0])),
      director.new_call(Server.decisions.accept_estimate(seen[1])),
      director.new_call(Server.decisions.accept_together(trial)),
      director.new_call(Server.decisions.accept(seen[3], 2027)),
    ]
    statuses = simulate(only: [], () => tasks.map(racing, call => call.send().status()))
    expect statuses.sorted() == [200, 400, 400, 400]
    expect plan_for(ann).committed(2027) == if statuses[3] == 200 { 4 } else { 10 }
  })
}

test "when a replacement races an acceptance, what's accepted is what the director saw" {
  play_in_2028(it => {
    estimate(it.amina, it.station(), [6, 7], 1.5)
    seen = seen_by(it.director, it.station())
    dearer = estimates.Estimate { costs: costs([6, 8], 1.5), reason: "More steel." }
    statuses = race(
      it.director.new_call(Server.decisions.accept_estimate(seen)),
      it.amina.new_call(Server.estimates.hand_in(seen, dearer)),
    )
    expect statuses.count(status => status == 200) == 1
    expect it.totals() == if statuses[0] == 200 { "7 9.5 8.5 3.5 3.5" } else { as_before }
  })
}

test "an estimate is accepted once, even if the server crashes or its disk fails" {
  play_in_2028(it => {
    estimate(it.amina, it.station(), [6, 7], 1.5)
    same_call = it.director.with_header("idempotency-key", "yes")
    accepting = Server.decisions.accept_estimate(seen_by(it.director, it.station()))
    _ = simulate(() => same_call.post_call(accepting))
    same_call.send(accepting)
    expect it.totals() == "7 9.5 8.5 3.5 3.5" and events(it.amina, it.station()).size == 4
  })
}

test "only a director accepts an estimate, and never their own" {
  play_in_2028(it => {
    estimate(it.amina, it.station(), [6, 7], 1.5)
    expect accept_estimate(each(it.amina, it.kofi), it.station()) fails e and e.kind is :forbidden
    _ = it.director.send(Server.people.set_role(it.amina_id, :director))
    expect accept_estimate(signed_in("Amina"), it.station()) fails e
      and e.message.contains("your own request")
  })
}

test "an estimate's years move with its project, whoever leads that by then" {
  play_in_2028(it => {
    estimate(it.kofi, it.satellite(), [8, 8], 2)
    accept(it.director, it.satellite(), 2030)
    hand_over(it.director, it.satellite(), it.amina_id)
    accept_estimate(it.director, it.satellite())
    expect it.totals() == "5 1.5 9.5 9.5 3.5"
  })
}

test "a slip is accepted together with the move that it needs, or not at all" {
  play_in_2028(it => {
    estimate(it.amina, it.station(), [6, 3, 2], 1.5)
    (before, is_reversed) = (plan_for(it.kofi), each(false, true))
    all = [(it.station(), 2027), (it.satellite(), 2030), (it.lab(), 2030)]
    expect accept_together(
      it.director,
      if is_reversed { all.reversed() } else { all.list() },
      estimates: [it.station()],
    ) fails e and e.message.ends_with("2030 would be $3.5m over its ceiling.")
    expect plan_for(it.kofi) == before

    // The lab comes first, and would put 2029 over, but it's the satellite that's named.
    expect accept_together(it.director, [(it.lab(), 2029), (it.station(), 2027)], estimates: [
      it.station(),
    ]) fails e and e.message.ends_with("It wouldn't be finished before Satellite starts in 2029.")

    accept_together(
      it.director,
      if is_reversed { all[..2].reversed() } else { all[..2].list() },
      estimates: [it.station()],
    )
    expect it.totals() == "3 2 9.5 8.5 3.5"
  })
}

test "building can go on into the very year in which it was to be over" {
  play_in_2028(_ => {
    it = a_year_on()
    estimate(it.amina, it.station(), [6, 5, 1], 1.5)
    accept_together(it.director, [(it.station(), 2027), (it.satellite(), 2030)], estimates: [
      it.station(),
    ])
    expect it.totals() == "1 9.5 8.5 3.5 3.5"
  })
}

test "two estimates can pass together, though neither could alone" {
  play_in_2028(it => {
    accept(it.director, it.lab(), 2028)
    estimate(it.amina, it.station(), [6, 7], 0.5)
    estimate(it.kofi, it.lab(), [3], 1.5)
    expect accept_estimate(it.director, each(it.station(), it.lab())) fails e and e.kind is :invalid
    accept_together(it.director, [(it.station(), 2027), (it.lab(), 2028)], estimates: [
      it.station(),
      it.lab(),
    ])
    expect it.totals() == "10 10 9 4 4"
  })
}

test "a project can move and take its estimate in one step, but not once it has begun" {
  play_in_2028(it => {
    estimate(it.amina, it.station(), [6, 4], 1.5)
    expect accept_together(it.director, [(it.station(), each(2026, 2028))], estimates: [
      it.station(),
    ]) fails e and e.message.contains("began in an earlier year")

    estimate(it.kofi, it.satellite(), [8, 8], 2)
    expect accept_together(it.director, [(it.satellite(), each(2027, 2038))], estimates: [
      it.satellite(),
    ]) fails e and e.message == "A start has to be from 2028 to 2037."
    expect accept_together(it.director, [(it.lab(), 2028)], estimates: [it.lab()]) fails e
      and e.message == "No estimate is waiting."
    accept_together(it.director, [(it.satellite(), 2030)], estimates: [it.satellite()])
    expect it.totals() == "5 1.5 9.5 9.5 3.5"
    expect events(it.kofi, it.satellite())[3..]
      == [:estimate_accepted(costs([8, 8], 2)), :moved(2029, 2030)]
  })
}
