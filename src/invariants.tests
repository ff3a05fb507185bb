import ../share/money { Amount }
import ../share/project { BuildingCosts, PastRunning, Status }
import ./setup/actions { proposal }

// Each year's ceiling is 10.
fn state_with(requests: [Request]) -> State {
  var state = State { ceilings: Ceilings { first_year: 2027, amounts: List.filled(10, 10) } }
  for request in requests { state.requests.insert(request.proposal.title, request) }
  state
}

fn request(
  title: Str,
  building: BuildingCosts,
  running: Amount,
  status: Status,
  needs: Text? = none,
) -> Request {
  Request { lead_id: "ann", proposal: proposal(title, building, running, needs), status }
}

test "building and running costs both count toward a ceiling, in any year" {
  dish = request("dish", [4, 2], 3, :accepted(2027))
  expect is_within_ceilings(state_with([dish, request("lab", [8, 7], 7, :accepted(2028))]))
  expect is_within_ceilings(state_with([dish, request("lab", [99], 99, :waiting)]))
  expect not is_within_ceilings(state_with([dish, request("lab", [6.01], 0, :accepted(2027))]))
  expect not is_within_ceilings(state_with([dish, request("lab", [8], 0, :accepted(2029))]))
  expect not is_within_ceilings(state_with([dish, request("lab", [1, 1, 1], 8, :accepted(2036))]))
}

test "an accepted project needs its prerequisite to be accepted and built" {
  lab = request("lab", [1], 1, :accepted(2030), needs: "dish")
  expect is_in_order(state_with([request("dish", [1, 1], 1, :accepted(2028)), lab]))
  expect not is_in_order(state_with([
    request("dish", [1, 1], 1, each(:accepted(2029), :waiting, :returned)),
    lab,
  ]))
  expect not is_in_order(state_with([lab]))
}

test "an ended project counts until its last year, and as a prerequisite only if it was built" {
  dish = request("dish", [4, 4], 3, :ended(2026, 2027))
  expect is_within_ceilings(state_with([dish, request("lab", [6, 10], 10, :accepted(2027))]))
  expect not is_within_ceilings(state_with([dish, request("lab", [7], 0, :accepted(2027))]))

  lab = request("lab", [1], 1, :accepted(2030), needs: "dish")
  expect is_in_order(state_with([dish, lab]))
  expect not is_in_order(state_with([request("dish", [4, 4, 4], 3, :ended(2026, 2027)), lab]))
}

test "each year counts at the running cost that it had, however far off the latest begins" {
  var dish = request("dish", [1], 9, :accepted(2027))
  dish.past_running = PastRunning { before: 2070, amounts: List.filled(42, 1) }
  lab = request("lab", [9, 9], 1, :accepted(2027))
  expect is_within_ceilings(state_with([dish, lab]))
  expect not is_within_ceilings(state_with([dish, request("lab", [1], 1.01, :accepted(2027))]))
}
