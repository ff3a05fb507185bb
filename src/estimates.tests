// What the server does with a new estimate, up to its acceptance.
import server/scenarios { Call }
import ./people
import ./setup/accounts { signed_in }
import ./setup/actions {
  accept, costs, decline_estimate, details_for, end, estimate, events, hand_over, plan_for, revise,
  seen_by, send_back, withdraw_estimate,
}
import ./setup/agencies { a_year_on, play_in_2028 }

with scenarios

test "a waiting estimate changes no total, no start on offer and nothing in the spreadsheet" {
  play_in_2028(it => {
    sheet = copy it.kofi.get("/plan.csv").body
    estimate(it.amina, it.station(), each([6, 7], [6, 99, 99], [6]), 2)
    expect it.totals() == "5 9.5 8.5 3.5 3.5" and it.kofi.get("/plan.csv").body == sheet

    plan = plan_for(it.kofi)
    expect plan.earliest_start(it.lab()) == 2028
    expect plan.obstacle(it.satellite(), 2028) is not none
      and plan.obstacle(it.satellite(), 2029) is none
    expect plan.projects.get(it.station())?.estimate?.running == 2
  })
}

test "an estimate is replaced, withdrawn or declined, and the history has each step" {
  play_in_2028(it => {
    estimate(it.amina, it.station(), [6, 7], 1.5, reason: "Steel.")
    estimate(it.amina, it.station(), [6, 8], 1.5, reason: "More steel.")
    expect details_for(it.kofi, it.station()).estimate == costs([6, 8], 1.5)
    withdraw_estimate(it.amina, it.station())
    estimate(it.amina, it.station(), [6, 5], 2.5, reason: "Power.")
    decline_estimate(it.director, it.station(), "Use the sun.")
    expect events(it.amina, it.station())[2..] == [
      :estimated(costs([6, 7], 1.5), "Steel."),
      :estimate_replaced(costs([6, 8], 1.5), "More steel."),
      :estimate_withdrawn(costs([6, 8], 1.5)),
      :estimated(costs([6, 5], 2.5), "Power."),
      :estimate_declined(costs([6, 5], 2.5), "Use the sun."),
    ]

    expect details_for(it.kofi, it.station()).estimate is none
      and it.totals() == "5 9.5 8.5 3.5 3.5"
    expect withdraw_estimate(it.amina, it.station()) fails e
      and e.message == "No estimate is waiting."
    expect decline_estimate(it.director, it.station()) fails e
      and e.message == "No estimate is waiting."
  })
}

test "an estimate has to change something, leave the past alone and be for an accepted project" {
  play_in_2028(it => {
    expect estimate(it.amina, it.station(), [7, 5], 1.5) fails e
      and e.message == "2027 has passed, so it stays a year of building, at $6m."
    expect estimate(it.amina, it.station(), [6, 5], 1.5) fails e
      and e.message == "This changes none of the present figures."
    expect estimate(it.kofi, it.lab(), [5], 0.5) fails e
      and e.message == "Only an accepted project can have a new estimate."

    _ = a_year_on()
    later = a_year_on()
    expect estimate(later.amina, it.station(), [6, 5, 1.5], 1.5) fails e
      and e.message == "2029 has passed, so it stays a year of running."
    expect estimate(later.amina, it.station(), [6], 5) fails e
      and e.message == "2028 has passed, so it stays a year of building, at $5m."
  })
}

test "an estimate is held to the usual limits, whatever the page sends" {
  play_in_2028(it => {
    sent = Estimate { costs: costs([6, 7], 1.5), reason: "Steel." }
    call = it.amina.new_call(Server.estimates.hand_in(seen_by(it.amina, it.station()), sent))
    (good, bad) = each(
      ("7.00", List.filled(10, "1").join(",")),
      ("6.00,7.00", ""),
      ("7.00", "-1"),
      ("1.50", "1000000.01"),
      ("Steel.", " "),
      ("Steel.", "x".repeat(2_001)),
    )
    expect Call { ..call, body: call.body.replace(good, bad) }.send().status() == 400
    expect call.send().status() == 200
  })
}

test "only its lead hands an estimate in or withdraws it, and only another director declines it" {
  play_in_2028(it => {
    estimate(it.amina, it.station(), [6, 7], 1.5)
    for other in [copy it.kofi, copy it.director] {
      expect estimate(other, it.station(), [6, 8], 1.5) fails e and e.kind is :forbidden
      expect withdraw_estimate(other, it.station()) fails e and e.kind is :forbidden
    }

    expect decline_estimate(each(it.kofi, it.amina), it.station()) fails e and e.kind is :forbidden
    _ = it.director.send(Server.people.set_role(it.amina_id, :director))
    promoted = signed_in("Amina")
    expect decline_estimate(promoted, it.station()) fails e
      and e.message.contains("your own request")
    expect estimate(promoted, it.station(), [6, 8], 1.5) fails e and e.kind is :forbidden
    withdraw_estimate(promoted, it.station())
  })
}

test "an estimate stays through a move and a hand-over, and is then its new lead's" {
  play_in_2028(it => {
    estimate(it.kofi, it.satellite(), [8, 8], 2, reason: "The launch is dearer.")
    accept(it.director, it.satellite(), 2030)
    hand_over(it.director, it.satellite(), it.amina_id)
    expect details_for(it.kofi, it.satellite()).estimate == costs([8, 8], 2)
    expect withdraw_estimate(it.kofi, it.satellite()) fails e and e.kind is :forbidden
    expect events(it.kofi, it.satellite()) fails e and e.kind is :forbidden
    expect events(it.amina, it.satellite())
      .has(:estimated(costs([8, 8], 2), "The launch is dearer."))
    withdraw_estimate(it.amina, it.satellite())
  })
}

test "returning or ending a project drops its estimate for good" {
  play_in_2028(it => {
    estimate(it.kofi, it.satellite(), [8, 8], 2)
    send_back(it.director, it.satellite(), reason: "Not yet.")
    expect events(it.kofi, it.satellite())[3..]
      == [:returned("Not yet."), :estimate_dropped(costs([8, 8], 2))]
    revise(it.kofi, it.satellite(), details_for(it.kofi, it.satellite()).proposal)
    accept(it.director, it.satellite(), 2029)
    expect details_for(it.kofi, it.satellite()).estimate is none
      and it.totals() == "5 9.5 8.5 3.5 3.5"

    estimate(it.amina, it.station(), [6, 7], 1.5)
    end(it.director, it.station())
    expect events(it.amina, it.station()).last() == some(:estimate_dropped(costs([6, 7], 1.5)))
    expect details_for(it.kofi, it.station()).estimate is none
    expect estimate(it.amina, it.station(), [6, 8], 1.5) fails e
      and e.message == "This project has been ended."
  })
}
