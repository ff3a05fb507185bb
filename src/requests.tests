import server/scenarios { anonymous, kill, start }
import ../share/project { Costs }
import ./account { joined, signed_in }
import ./main { play }

const dish = Proposal { title: "Dish", costs: Costs { building: [4, 2], running: 1 } }

test "a request is handed in once, even if it's sent again after a crash" with scenarios {
  play(() => {
    same_call = joined("ann").with_header("idempotency-key", "first")
    id = same_call.send(Server.requests.hand_in(dish))
    kill()
    start([])
    expect same_call.send(Server.requests.hand_in(dish)) == id
  })
}

test "neither a visitor nor a director can hand in a request" with scenarios {
  play(() => {
    expect anonymous().send(Server.requests.hand_in(dish)) fails e and e.kind is :signed_out
    expect signed_in("admin").send(Server.requests.hand_in(dish)) fails e and e.kind is :forbidden
  })
}
