import server/scenarios
import ./main { play }
import ./setup/accounts { joined }
import ./setup/actions {
  accept, details_for, director_with, hand_in, proposal, revise, send_back, withdraw,
}

with scenarios

test "a request's history says who did what, in order" {
  play(() => {
    (director, ann) = (director_with(10), joined("ann"))
    (dish, cheaper) = (hand_in(ann, "Dish", [9], 1), proposal("Dish", [4], 1))
    _ = hand_in(ann, "Lab", [1], 1)
    send_back(director, dish, reason: "Too dear.")
    revise(ann, dish, cheaper)
    withdraw(ann, dish)
    revise(ann, dish, cheaper)
    for start in [2028, 2028, 2030] { accept(director, dish, start) }

    expect ann.send(Server.history.lines(dish)).map(line => (line.author, line.event)) == [
      ("ann", :handed_in(proposal("Dish", [9], 1).costs)),
      ("Finance director", :returned("Too dear.")),
      ("ann", :revised(cheaper.costs)),
      ("ann", :withdrawn),
      ("ann", :revised(cheaper.costs)),
      ("Finance director", :accepted(2028)),
      ("Finance director", :moved(2028, 2030)),
    ]
  })
}

test "its lead and the director can discuss a request without changing it, and others can't" {
  play(() => {
    (director, ann, bo) = (director_with(10), joined("ann"), joined("bo"))
    dish = hand_in(ann, "Dish", [9], 1)
    director.send(Server.history.comment(dish, "Is there a quote?"))
    ann.send(Server.history.comment(dish, "Two of them."))
    expect director.send(Server.history.lines(dish)).size == 3
    expect details_for(ann, dish).version.revision == 1

    expect bo.send(Server.history.lines(dish)) fails e and e.kind is :forbidden
    expect bo.send(Server.history.comment(dish, "Me too.")) fails e and e.kind is :forbidden
  })
}
