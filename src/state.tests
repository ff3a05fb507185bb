// These tests break each rule in `State.rules` on purpose. The mutations never do, so nothing else
// would notice if a rule were weakened or removed. Each names the rule that it expects to break,
// since an edit that one rule lets through may still be stopped by another.
import server/password_reset
import ../share/money { Amount }
import ../share/project { Costs }

const in_2027 = time.parse("2027-03-01T09:00:00Z") else panic("that's a time")
const director = Role.director.rank()
const allowed = "allowed"
const dearer = Costs { building: [0], running: 0.5 }

// Returns `allowed`, or the first rule that `user_id` breaks by this edit. It starts from a State
// in which Ann's dish is waiting, her lab is accepted for 2028, her office was built from 2020, her
// pad is returned, her rover is withdrawn, and each year's ceiling is 8. Her mast was built from
// 2025, has cost nothing, and has `estimate` waiting.
fn verdict(
  user_id: Str,
  role: Int = 0,
  is_recorded: Bool = true,
  estimate: Costs = dearer,
  make_edit: fn(edit State),
) -> Text {
  var before = State { ceilings: flat(8) }
  before.names.insert("ann", "Ann")
  before.requests.insert("dish", request_by("ann"))
  before.requests.insert("lab", request_by("ann").with_status(:accepted(2028)))
  before.requests.insert("office", request_by("ann").with_status(:accepted(2020)))
  before.requests.insert("pad", request_by("ann").with_status(:returned))
  before.requests.insert("rover", request_by("ann").with_status(:withdrawn))
  before.requests.insert("mast", mast(estimate))
  record(edit before, "dish", "first", "ann")
  var after = copy before, tx = saved_state.fake_tx(user_id, in_2027, role)
  make_edit(edit after)
  for (id, request) in after.requests.all().to_list() {
    if is_recorded and before.requests.get(id) != request {
      record(edit after, id, "next", request.lead_id)
    }
  }

  saved_state.run_rules(before, after, edit tx)
  tx.broken_rule.map(rule => Text(rule.text())) else allowed
}

fn flat(ceiling: Amount) -> Ceilings {
  Ceilings { first_year: 2027, amounts: List.filled(10, ceiling) }
}

fn request_by(lead_id: Str) -> Request {
  Request {
    lead_id,
    proposal: Proposal { title: "Dish", costs: Costs { building: [4, 2], running: 1 } },
  }
}

fn mast(estimate: Costs) -> Request {
  proposal = Proposal { title: "Mast", costs: Costs { building: [0], running: 0 } }
  Request { lead_id: "ann", proposal, status: :accepted(2025), estimate }
}

fn set_estimate(edit state: State, id: Str, estimate: Costs?) {
  _ = state.requests.update(id, request => { request = request.with_estimate(estimate) })
}

fn record(edit state: State, id: Str, entry_id: Str, owner: Str) {
  entry = Entry { at: in_2027, author_id: "ann", event: :withdrawn }
  state.history.put((id, entry_id), Private(owner, entry))
}

fn set_status(edit state: State, id: Str, status: Status) {
  _ = state.requests.update(id, request => { request = request.with_status(status) })
}

fn cut_costs(edit state: State, id: Str) {
  _ = state.requests.update(id, request => {
    request.proposal.costs.running = 0
    request.revision += 1
  })
}

fn give_to_bo(edit state: State, id: Str) {
  _ = state.requests.update(id, request => {
    request.lead_id = "bo"
    request.revision += 1
  })
}

// What the rules say if the director gives that request this status.
fn decided(id: Str, status: Status) -> Text {
  verdict("di", director, state => set_status(edit state, id, status))
}

test "only a director sets or changes a name" {
  rule = "only a director sets or changes a name"
  (user_id, named_id) = (each("ann", "bo"), each("ann", "bo"))
  expect verdict(user_id, state => state.names.put(named_id, "Di")) == rule
  expect verdict(user_id, state => state.names.remove("ann")) == rule
  expect verdict(user_id, director, state => state.names.put(named_id, "Di")) == allowed
}

test "an invitation stands only while its sender is a director" {
  rule = "an invitation stands only while its sender is a director"
  (role, is_disabled) = (each(0, director), each(true, false))
  var after = State {}, tx = saved_state.fake_tx("di", in_2027, director)
  sender = members.add_account(edit tx, "ngozi@example.com", members.no_password(), database)
  guest = password_reset.invite(edit tx, "tunde@example.com", members.allowed_by_app(), database)
  members.set_role(edit tx, sender.id, role, members.allowed_by_app(), database)
  if is_disabled {
    members.disable(edit tx, sender.id, members.allowed_by_app(), database)
  }

  after.senders.put(guest.id, sender.id)
  saved_state.run_rules(State {}, after, edit tx)
  expect (tx.broken_rule.map(it => Text(it.text())) else allowed)
    == if role == director and not is_disabled { allowed } else { rule }
}

test "a request is handed in by its lead, and never deleted" {
  rule = "a request is handed in by its lead, and never deleted"
  expect verdict("bo", state => state.requests.put("new", request_by("bo"))) == allowed
  expect verdict("bo", state => state.requests.put("new", request_by("ann"))) == rule
  expect verdict("ann", state => state.requests.remove("dish")) == rule
}

test "only a director changes a request's lead, and not for their own request" {
  rule = "only a director changes a request's lead, and not for their own request"
  id = each("dish", "lab", "office", "pad", "rover")
  expect verdict("di", director, state => give_to_bo(edit state, id)) == allowed
  expect verdict(each("ann", "bo"), state => give_to_bo(edit state, id)) == rule
  expect verdict("ann", director, state => give_to_bo(edit state, id)) == rule
  expect verdict("bo", state => state.requests.put("dish", request_by("bo"))) == rule
}

test "a hand-over changes only a request's lead" {
  is_cut = each(true, false)
  expect verdict("di", director, state => {
    give_to_bo(edit state, "dish")
    if is_cut { cut_costs(edit state, "dish") } else { set_status(edit state, "dish", :returned) }
  }) == "a hand-over changes only a request's lead"

  expect verdict("di", director, state => {
    give_to_bo(edit state, "mast")
    set_estimate(edit state, "mast", none)
  }) == "a hand-over changes only a request's lead"
}

test "only a director sets the ceilings" {
  expect verdict("di", director, state => { state.ceilings = flat(9) }) == allowed
  expect verdict("ann", state => { state.ceilings = flat(9) })
    == "only a director sets the ceilings"
}

test "only its lead revises a request, withdraws it or hands it in again" {
  (rule, rank) = ("only its lead revises or withdraws a request", each(0, director))
  expect verdict("ann", state => cut_costs(edit state, "dish")) == allowed
  expect verdict("ann", state => set_status(edit state, "dish", :withdrawn)) == allowed
  expect verdict("bo", rank, state => cut_costs(edit state, "dish")) == rule
  expect verdict("bo", rank, state => set_status(edit state, "dish", :withdrawn)) == rule
}

test "nobody alters a request while it stands accepted" {
  (user_id, rank, rule) = each(
    ("ann", 0, "nobody alters a request while it stands accepted"),
    ("ann", director, "nobody alters a request while it stands accepted"),
    ("di", director, "only its lead revises or withdraws a request"),
  )
  status: Status = each(:waiting, :withdrawn)
  expect verdict(user_id, rank, state => cut_costs(edit state, "lab")) == rule
  expect verdict(user_id, rank, state => set_status(edit state, "lab", status)) == rule
}

test "only a director decides, and not on their own request" {
  rule = "only a director decides, and not on their own request"
  (id, status) = each(
    ("dish", Status.accepted(2031)),
    ("dish", :returned),
    ("lab", :accepted(2029)),
    ("lab", :returned),
    ("office", :ended(2020, 2027)),
  )
  expect decided(id, status) == allowed
  expect verdict(each("ann", "bo"), state => set_status(edit state, id, status)) == rule
  expect verdict("ann", director, state => set_status(edit state, id, status)) == rule
  expect verdict("bo", state => state.requests.put("new", request_by("bo").with_status(status)))
    == rule
}

test "only its lead hands in an estimate, and only they or a director take it away" {
  rule = "only its lead hands in an estimate, and only they or a director take it away"
  (id, other) = (each("lab", "mast"), Costs { building: [9], running: 9 })
  expect verdict("ann", state => set_estimate(edit state, id, other)) == allowed
  expect verdict("bo", each(0, director), state => set_estimate(edit state, id, other)) == rule
  expect verdict("ann", director, state => set_estimate(edit state, id, other))
    == "a director doesn't hand in requests"

  expect verdict("ann", state => set_estimate(edit state, "mast", none)) == allowed
  expect verdict("di", director, state => set_estimate(edit state, "mast", none)) == allowed
  expect verdict("bo", state => set_estimate(edit state, "mast", none)) == rule
}

test "only an accepted project has an estimate" {
  rule = "only an accepted project has an estimate"
  id = each("dish", "pad", "rover")
  expect verdict("ann", state => set_estimate(edit state, id, dearer)) == rule
  expect decided("mast", :ended(2025, 2027)) == rule
  expect verdict("ann", state => {
    cut_costs(edit state, id)
    _ = state.requests.update(id, request => { request.past_running.before = 2040 })
  }) == rule
}

// Gives the mast those figures in place of its estimate. It ran in 2026, for `in_2026`.
fn give_costs(edit state: State, costs: Costs, in_2026: Amount = 0) {
  _ = state.requests.update("mast", request => {
    request = request.with_estimate(none)
    request.proposal.costs = costs
    request.past_running = PastRunning { before: 2027, amounts: [in_2026] }
  })
}

test "an accepted project's costs change only when another director accepts its estimate" {
  rule = "an accepted project's costs change only when another director accepts its estimate"
  expect verdict("di", director, state => give_costs(edit state, dearer)) == allowed
  expect verdict("ann", each(0, director), state => give_costs(edit state, dearer)) == rule

  // The new running cost is put off for a year.
  expect verdict("di", director, state => {
    give_costs(edit state, dearer)
    _ = state.requests.update("mast", request => {
      request.past_running = PastRunning { before: 2028, amounts: [0, 0] }
    })
  }) == rule
}

test "an estimate is accepted exactly as it was handed in, and changes nothing but the costs" {
  rule = "only its lead revises or withdraws a request"
  expect verdict("di", director, state => give_costs(edit state, Costs { ..dearer, running: 0.25 }))
    == rule
  expect verdict("di", director, state => {
    give_costs(edit state, dearer)
    _ = state.requests.update("mast", request => { request.proposal.title = "Tower" })
  }) == rule
}

test "a year that has passed keeps its cost, and stays a year of building or of running" {
  (estimate, in_2026) = each(
    (dearer, Amount(0.5)),
    (Costs { ..dearer, building: [1] }, Amount(0)),
    (Costs { ..dearer, building: [0, 0] }, Amount(0)),
  )
  expect verdict(
    "di",
    director,
    estimate: estimate,
    state => give_costs(edit state, estimate, in_2026: in_2026),
  ) == "a year that has passed keeps its cost, and stays a year of building or of running"
}

test "no decision changes a year that has passed" {
  rule = "no decision changes a year that has passed"
  expect decided("office", :ended(2020, 2027)) == allowed
  expect decided("office", each(:ended(2020, 2026), :ended(2019, 2027))) == rule
  expect decided("dish", :accepted(2027)) == allowed
  expect decided("dish", :accepted(2026)) == rule
  expect decided("office", each(:accepted(2033), :returned)) == rule
}

test "no change leaves a year over its ceiling, or a project ahead of its prerequisite" {
  rule = "no year is committed beyond its ceiling"
  expect decided("dish", :accepted(2028)) == rule
  expect verdict("di", director, state => { state.ceilings = flat(4.99) }) == rule

  var early = request_by("ann").with_status(:accepted(2031))
  early.proposal.prerequisite = "dish"
  var after = State { ceilings: flat(8) }, tx = saved_state.fake_tx("di", in_2027, director)
  after.requests.insert("early", early)
  saved_state.run_rules(after, after, edit tx)
  expect tx.broken_rule?.text() == "no project starts before its prerequisite is finished"
}

test "each change to a request goes in its history, which is never rewritten" {
  expect verdict("ann", is_recorded: false, state => cut_costs(edit state, "dish"))
    == "each change to a request goes in its history"
  expect verdict("di", director, state => state.history.remove(("dish", "first")))
    == "a history is never rewritten"
}

test "no start is given after the tenth year" {
  id = each("dish", "lab")
  expect decided(id, :accepted(2036)) == allowed
  expect decided(id, :accepted(2037)) == "no start is given after the tenth year"
}

test "new ceilings begin with this year" {
  elsewhen = Ceilings { ..flat(99), first_year: each(2026, 2028) }
  expect verdict("di", director, state => { state.ceilings = elsewhen })
    == "new ceilings begin with this year"
}

test "a returned or withdrawn request isn't accepted" {
  expect decided(each("pad", "rover"), :accepted(2031))
    == "a returned or withdrawn request isn't accepted"
}

test "a director doesn't hand in requests" {
  rule = "a director doesn't hand in requests"
  expect verdict("di", director, state => state.requests.put("new", request_by("di"))) == rule

  // Ann has been made a director since she handed these in.
  id = each("dish", "pad", "rover")
  expect verdict("ann", director, state => cut_costs(edit state, id)) == rule
  expect verdict("ann", director, state => set_status(edit state, id, :waiting)) == rule
  expect verdict("ann", director, state => set_status(edit state, id, :withdrawn)) == allowed
}

test "each change to a request raises its revision" {
  var cheaper = Request { ..request_by("ann"), revision: each(0, 1) }
  cheaper.proposal.costs.running = 0
  expect verdict("ann", state => state.requests.put("dish", cheaper))
    == "each change to a request raises its revision"
}

test "a history is its lead's, and only they and the directors add to it" {
  rule = "a history is its lead's, and only they and the directors add to it"
  expect verdict("ann", state => record(edit state, "dish", "note", "ann")) == allowed
  expect verdict("di", director, state => record(edit state, "dish", "note", "ann")) == allowed
  expect verdict("bo", state => record(edit state, "dish", "note", each("ann", "bo"))) == rule
  expect verdict("di", director, state => record(edit state, "dish", "note", "bo")) == rule
  expect verdict("ann", state => record(edit state, "nothing", "note", "ann")) == rule
}

test "the year turns at midnight in UTC, and never goes back past the ceilings' first" {
  midnight = time.parse("2028-01-01T00:00:00Z") else panic("that's a time")
  state = State { ceilings: flat(8) }
  expect state.this_year(midnight - 1ms) == 2027 and state.this_year(midnight) == 2028
  expect state.this_year(midnight - 24h * 400) == 2027
}
