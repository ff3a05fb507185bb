import server/access_test { Customer }
import server/scenarios { Reply, TestClient, anonymous, wait }
import server/two_worlds
import ../share/money { Amount }
import ../share/project { Costs }
import ./account
import ./decisions
import ./estimates { Estimate }
import ./history
import ./main { play }
import ./people
import ./setup/accounts { invited, joined, signed_in }
import ./setup/actions {
  accept, accept_estimate, accept_together, decline_estimate, director_with, end, estimate, hand_in,
  hand_over, plan_for, proposal, revise, seen_by, send_back, set_ceilings, withdraw_estimate,
}

// This fails if a user can see or change what's another's, or use what's only for directors. It
// finds each export by itself, so only what's meant to be shared is listed.
test "each route keeps users apart" with scenarios {
  set_time_limit(5m)
  access_test.run(play_a_year_on, set_up_users, [
    :shared("/_calls/account/join"),
    :shared("/_calls/reset/*"),
    :shared("/_calls/budget/current"),
    :shared("GET /plan.csv"),
    :shared("/_calls/requests/details"),

    // A project may wait for another lead's.
    :shared_input("/_calls/requests/hand_in /_calls/requests/revise", "prerequisite"),
  ])
}

// The test above lets a `:shared` route send anything. This one plays a scene twice, changing only
// a secret, and fails if any route then sends an outsider something different.
test "only a director can tell what a lead's email address is" with scenarios {
  set_time_limit(5m)
  two_worlds.run(play, worlds => {
    (admin, (bo, _)) = (director_with(10), invited("bo"))
    _ = worlds.secretly_either(
      owner: admin,
      outsiders: [bo, anonymous()],
      () => admin.post_call(Server.people.invite("Ann", "ann@example.com", :lead)),
      () => admin.post_call(Server.people.invite("Ann", "amy@example.com", :lead)),
    )
  })
}

test "another lead can't tell why a request was returned" with scenarios {
  set_time_limit(5m)
  two_worlds.run(play, worlds => {
    (admin, ann, bo) = (director_with(10), joined("ann"), joined("bo"))
    seen = seen_by(admin, hand_in(ann, "Dish", [4], 1))
    _ = worlds.secretly_either(
      owner: admin,
      outsiders: [bo, anonymous()],
      () => admin.post_call(Server.decisions.send_back(seen, "The quote is padded.")),
      () => admin.post_call(Server.decisions.send_back(seen, "Wait for the grant.")),
    )
  })
}

test "another lead can't tell why an estimate was handed in or declined" with scenarios {
  set_time_limit(5m)
  is_declined = each(true, false)
  two_worlds.run(play, worlds => {
    (admin, ann, bo) = (director_with(10), joined("ann"), joined("bo"))
    dish = hand_in(ann, "Dish", [4], 1)
    accept(admin, dish, 2028)
    estimate(ann, dish, [5], 1)
    _ = worlds.secretly_either(
      owner: if is_declined { admin } else { ann },
      outsiders: [bo, anonymous()],
      () => give_reason(if is_declined { admin } else { ann }, dish, "The quote was padded."),
      () => give_reason(if is_declined { admin } else { ann }, dish, "Steel costs more."),
    )
  })
}

// A director declines the estimate with that reason, and a lead hands in another.
fn give_reason(person: TestClient, id: Str, reason: Str) -> Reply {
  seen = seen_by(person, id)
  if person.send(Server.account.me()).is_director {
    return person.post_call(Server.decisions.decline_estimate(seen, reason))
  }

  costs = Costs { building: [6], running: 1 }
  person.post_call(Server.estimates.hand_in(seen, Estimate { costs, reason }))
}

test "another lead can't tell why a project was ended" with scenarios {
  set_time_limit(5m)
  two_worlds.run(play_a_year_on, worlds => {
    (admin, kofi) = (signed_in("admin"), joined("Kofi"))
    seen = seen_by(admin, plan_for(admin).projects.keys()[0])
    _ = worlds.secretly_either(
      owner: admin,
      outsiders: [kofi, anonymous()],
      () => admin.post_call(Server.decisions.end(seen, "The roof leaks.")),
      () => admin.post_call(Server.decisions.end(seen, "The rent rose.")),
    )
  })
}

test "another lead can't tell why a project was given new figures" with scenarios {
  set_time_limit(5m)
  two_worlds.run(play, worlds => {
    (admin, ann, bo) = (director_with(10), joined("ann"), joined("bo"))
    dish = hand_in(ann, "Dish", [4], 1)
    accept(admin, dish, 2028)
    _ = worlds.secretly_either(
      owner: ann,
      outsiders: [bo, anonymous()],
      () => give_reason(ann, dish, "The quote was padded."),
      () => give_reason(ann, dish, "Steel costs more."),
    )
    accept_estimate(admin, dish)
  })
}

test "another lead can't tell what was said about a request" with scenarios {
  set_time_limit(5m)
  two_worlds.run(play, worlds => {
    (ann, bo) = (joined("ann"), joined("bo"))
    (dish, _) = (hand_in(ann, "Dish", [4], 1), hand_in(bo, "Lab", [2], 1))
    _ = worlds.secretly(
      owner: ann,
      outsiders: [bo, anonymous()],
      () => ann.post_call(Server.history.comment(dish, "The supplier may go under.")),
    )
  })
}

test "a former lead can't tell what has been said about a request since" with scenarios {
  set_time_limit(5m)
  two_worlds.run(play, worlds => {
    (ann, (bo, bo_id)) = (joined("ann"), invited("bo"))
    dish = hand_in(ann, "Dish", [4], 1)
    hand_over(signed_in("admin"), dish, bo_id)
    _ = worlds.secretly(
      owner: bo,
      outsiders: [ann],
      () => bo.post_call(Server.history.comment(dish, "Ann's quote was padded.")),
    )
  })
}

// Only a project that began in an earlier year can be ended, so each user is given one.
fn play_a_year_on(scene: fn()) {
  play(() => {
    director = director_with(1_000)
    for name in access_test.names {
      accept(director, hand_in(joined(name), "Office of {name}", [1], 1), 2027)
    }

    wait(24h * 310)
    scene()
  })
}

// This is called for each of two users, on one server. It makes the calls that the test can't
// work out by itself.
fn set_up_users(name: Str) -> Customer {
  (user, signed_out, admin) = (signed_in(name), joined("old-{name}"), signed_in("admin"))
  expect signed_out.post("/_calls/sign_out", "").status() == 204
  (leaver, leaver_id) = invited("left-{name}", :director)
  (_, heir_id) = invited("heir-{name}")

  set_ceilings(admin, plan_for(admin).ceilings.amounts.map(amount => Amount(amount + 1)))
  (dish, lab) = (hand_in(user, "Dish of {name}", [4], 1), hand_in(user, "Lab of {name}", [2], 1))
  revise(user, lab, proposal("Lab of {name}", [2], 1, needs: dish))
  accept(admin, dish, 2028)
  accept_together(admin, [(dish, 2029)])
  estimate(user, dish, [5], 1)
  withdraw_estimate(user, dish)
  estimate(user, dish, [6], 1)
  decline_estimate(admin, dish, reason: "Too dear, {name}.")
  estimate(user, dish, [6], 2)
  accept_estimate(admin, dish)
  estimate(user, dish, [7], 1, reason: "Steel costs {name} more.")
  send_back(admin, hand_in(user, "Rover of {name}", [9], 1), reason: "Not yet, {name}.")
  hand_over(admin, hand_in(user, "Maps of {name}", [1], 1), heir_id)
  for id, project in plan_for(admin).projects {
    if project.title == "Office of {name}" { end(admin, id) }
  }

  Customer {
    people: [user],
    staff: [copy admin],  // They may see every user's data.
    staff_only: ["/_calls/people/*", "/_calls/budget/set_ceilings", "/_calls/decisions/*"],
    refused: [(signed_out, "/_calls/account/me")],
    leavers: [(leaver, admin.new_call(Server.people.set_disabled(leaver_id, true)))],
  }
}
