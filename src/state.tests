// These tests break each rule in `State.rules` on purpose. The mutations never do, so nothing else
// would notice if a rule were weakened or removed.
import ../share/money { Amount }
import ../share/project { Costs }

const in_2027 = time.parse("2027-03-01T09:00:00Z") else panic("that's a time")

// Returns whether the rules let `user_id` make this edit, starting from a State in which Ann's
// dish is waiting, her lab is accepted for 2028, her office was built from 2020, and each year's
// ceiling is 8.
fn is_allowed(
  user_id: Str,
  role: Int = 0,
  is_recorded: Bool = true,
  make_edit: fn(edit State),
) -> Bool {
  var before = State { ceilings: flat(8) }
  before.requests.insert("dish", request_by("ann"))
  before.requests.insert("lab", request_by("ann").with_status(:accepted(2028)))
  before.requests.insert("office", request_by("ann").with_status(:accepted(2020)))
  record(edit before, "dish", "first")
  var after = copy before, tx = saved_state.fake_tx(user_id, in_2027, role)
  make_edit(edit after)
  if is_recorded {
    for id in after.requests.all().keys() { record(edit after, id, "next") }
  }

  saved_state.run_rules(before, after, edit tx)
  tx.broken_rule is none  // It's an Error, whose text() is the rule's message, or else its name.
}

fn record(edit state: State, id: Str, entry_id: Str) {
  state.history.put((id, entry_id), Private("ann", Entry {
    at: in_2027,
    author_id: "ann",
    event: :withdrawn,
  }))
}

test "only a director can set someone else's name" {
  expect is_allowed("ann", current => current.names.put("ann", "Ann"))
  expect not is_allowed("bo", current => current.names.put("ann", "Ann"))
  expect is_allowed("bo", Role.director.rank(), current => current.names.put("ann", "Ann"))
}

fn request_by(lead_id: Str) -> Request {
  Request {
    lead_id,
    proposal: Proposal { title: "Dish", costs: Costs { building: [4, 2], running: 1 } },
  }
}

test "a request stays in the name of whoever handed it in" {
  expect is_allowed("bo", current => current.requests.put("new", request_by("bo")))
  expect not is_allowed("bo", current => current.requests.put("new", request_by("ann")))
  expect not is_allowed("bo", current => current.requests.put("dish", request_by("bo")))
  expect not is_allowed("ann", current => current.requests.remove("dish"))
}

const director = Role.director.rank()

fn flat(ceiling: Amount) -> Ceilings {
  Ceilings { first_year: 2027, amounts: List.filled(10, ceiling) }
}

test "only a director sets the ceilings" {
  expect is_allowed("di", director, current => { current.ceilings = flat(9) })
  expect not is_allowed("ann", current => { current.ceilings = flat(9) })
}

fn set_status(edit state: State, id: Str, status: Status) {
  _ = state.requests.update(id, request => { request.status = status })
}

fn cut_costs(edit state: State, id: Str) {
  _ = state.requests.update(id, request => { request.proposal.costs.running = 0 })
}

test "only its lead revises a request, withdraws it or hands it in again" {
  expect is_allowed("ann", current => cut_costs(edit current, "dish"))
  expect is_allowed("ann", current => set_status(edit current, "dish", :withdrawn))
  rank = each(0, director)
  expect not is_allowed("bo", rank, current => cut_costs(edit current, "dish"))
  expect not is_allowed("bo", rank, current => set_status(edit current, "dish", :withdrawn))
}

test "nobody alters a request while it stands accepted" {
  (user_id, rank) = each(("ann", 0), ("ann", director), ("di", director))
  expect not is_allowed(user_id, rank, current => cut_costs(edit current, "lab"))
  expect not is_allowed(
    user_id,
    rank,
    current => set_status(edit current, "lab", each(:waiting, :withdrawn)),
  )
}

test "only a director decides, and not on their own request" {
  (id, status) = each(
    ("dish", Status.accepted(2031)),
    ("dish", :returned),
    ("lab", :accepted(2029)),
    ("lab", :returned),
  )
  expect is_allowed("di", director, current => set_status(edit current, id, status))
  expect not is_allowed(each("ann", "bo"), current => set_status(edit current, id, status))
  expect not is_allowed("ann", director, current => set_status(edit current, id, status))
  expect not is_allowed(
    "bo",
    current => current.requests.put("new", request_by("bo").with_status(status)),
  )
}

test "no decision changes a year that has passed" {
  expect is_allowed(
    "di",
    director,
    current => set_status(edit current, "office", :ended(2020, 2027)),
  )
  expect not is_allowed(
    "di",
    director,
    current => set_status(edit current, "office", each(:ended(2020, 2026), :ended(2019, 2027))),
  )
  expect is_allowed("di", director, current => set_status(edit current, "dish", :accepted(2027)))
  expect not is_allowed(
    "di",
    director,
    current => set_status(edit current, "dish", :accepted(2026)),
  )
  expect not is_allowed(
    "di",
    director,
    current => set_status(edit current, "office", each(:accepted(2033), :returned)),
  )
}

test "no change leaves a year over its ceiling, or a project ahead of its prerequisite" {
  expect not is_allowed(
    "di",
    director,
    current => set_status(edit current, "dish", :accepted(2028)),
  )
  expect not is_allowed("di", director, current => { current.ceilings = flat(4.99) })

  var early = request_by("ann").with_status(:accepted(2031))
  early.proposal.prerequisite = "dish"
  var after = State { ceilings: flat(8) }, tx = saved_state.fake_tx("di", in_2027, director)
  after.requests.insert("early", early)
  saved_state.run_rules(after, after, edit tx)
  expect tx.broken_rule?.text() == "no project starts before its prerequisite is finished"
}

test "each change to a request goes in its history, which is never rewritten" {
  expect not is_allowed("ann", is_recorded: false, current => cut_costs(edit current, "dish"))
  expect not is_allowed("di", director, current => current.history.remove(("dish", "first")))
}
