// A plain ledger, which shares no code with the app, and the steps that tests take in both. The two
// have to agree on what's refused, on every total, every start that's offered and every reason.
import server/scenarios { TestClient, wait }
import ../share/money { Amount }
import ../share/project { Costs, Proposal, Status }
import ./history
import ./main { play }
import ./reasons
import ./requests
import ./setup/accounts { id_of, joined, signed_in }
import ./setup/actions {
  accept, accept_estimate, accept_together, decline_estimate, director_with, end, estimate,
  hand_over, plan_for, proposal, revise, send_back, set_ceilings, withdraw, withdraw_estimate,
}

type Small = Int where 0 <= it <= 6
type Length = Int where 1 <= it <= 10
type Running = Int where 0 <= it <= 4
type Shift = Int where -2 <= it <= 3
pub type Which = Int where 0 <= it <= 3
pub type Offset = Int where -1 <= it <= 10
pub type Lead = ann | bo

// Building takes the first `length` of the `costs`.
pub data Ask { costs: [Small; 10], length: Length, running: Running, needs: Which? }

pub type Step =
  | accept(Which, Offset)
  | accept_earliest(Which)
  | accept_together([Offset?; 4], is_reversed: Bool)
  // Moves a project together with all that wait for it.
  | slide(Which, Shift)
  | revise(Which, Ask)
  | withdraw(Which)
  | hand_in_again(Which)
  | send_back(Which)
  | end(Which)
  | hand_over(Which, Lead)
  | set_ceiling(Offset, Small)
  | new_year
  // Few random figures would suit a project that has begun, unless they follow what it has built.
  | estimate(Which, Ask, follows_past: Bool)
  | withdraw_estimate(Which)
  | decline_estimate(Which)
  | accept_estimate(Which)
  // Takes those of the estimates that are waiting, with those of the starts whose lines are open.
  | accept_trial(estimates: [Bool; 4], starts: [Offset?; 4])

type Steps = List<Step> where it.size <= 25

// Years are counted from 2027, and the ledger has room for more than any test can reach.
const span = 60

const first_ceiling = 12

type Standing = handed_in | returned | withdrawn

pub data Figures { building: List<Int>, running: Int }

// `built` has what each year that has passed cost to build, or none if it wasn't a year of
// building. `why` is what goes under "Why", and is written down as each step is taken.
pub data Line {
  building: List<Int>,
  running: Int,
  needs: Int?,
  start: Int? = none,
  stop: Int = span,
  standing: Standing = :handed_in,
  estimate: Figures? = none,
  built: List<Int?> = [],
  estimate_reason: Text = "",
  why: Text = "",
}

fn Line.building_in(self, year: Int, building: [Int]) -> Int? { building.get(year - (try @start)) }

fn Line.would_change_past(self, figures: Figures) -> Bool {
  for year, cost in @built {
    if @building_in(year, figures.building) != cost { return true }
  }

  false
}

fn line_for(ask: Ask) -> Line {
  Line {
    building: ask.costs[..ask.length].map(cost => Int(cost)),
    running: ask.running,
    needs: ask.needs.map(which => Int(which)),
  }
}

pub fn Line.status(self) -> Status {
  match (@standing, @start) {
    (:returned, _) => :returned
    (:withdrawn, _) => :withdrawn
    (_, none) => :waiting
    (_, some(start)) if @stop == span => :accepted(2027 + start)
    (_, some(start)) => :ended(2027 + start, 2027 + @stop - 1)
  }
}

pub data Ledger {
  lines: List<Line> = [],
  leads: List<Lead> = List.filled(4, Lead.ann),
  ceilings: List<Int> = List.filled(span, first_ceiling),
  now: Int = 0,
  spent: List<Int> = [],  // in each year that has passed, as it was written down at the time
  step_count: Int = 0,
}

// What's typed with the next step, which no other step has.
fn Ledger.next_reason(self) -> Text { "Reason {@step_count}." }

pub fn Ledger.totals(self) -> List<Int> {
  var totals = List.filled(span, 0)
  for line in @lines {
    start = line.start else continue
    for year in start..line.stop {
      totals[year] += line.building.get(year - start) else line.running
    }
  }

  @spent + totals[@now..]
}

pub fn Ledger.is_sound(self) -> Bool {
  for line in @lines {
    (some(start), some(needs)) = (line.start, line.needs) else continue
    needed = @lines[needs]
    if (needed.start else span) + needed.building.size > min(start, needed.stop) { return false }
  }

  totals = @totals()
  for year in @now..span {
    if totals[year] > @ceilings[year] { return false }
  }

  true
}

fn Ledger.has_begun(self, which: Int) -> Bool {
  @lines[which].start is some(start) and start < @now
}

pub fn Ledger.is_open(self, which: Int) -> Bool {
  not @has_begun(which) and @lines[which].standing is :handed_in
}

fn Ledger.waits_for(self, which: Int, needed: Int) -> Bool {
  which == needed or (@lines[which].needs is some(next) and @waits_for(next, needed))
}

// Each start is a line's number, and how many years from now it is.
pub fn Ledger.with_starts(self, starts: [(Int, Int)]) -> Ledger {
  var next = copy self
  for (which, offset) in starts { next.lines[which].start = @now + offset }
  next
}

pub fn Ledger.with_estimates(self, chosen: [Int]) -> Ledger {
  var next = copy self
  for which in chosen {
    Figures { building, running } = @lines[which].estimate else panic("none is waiting")
    why = @lines[which].estimate_reason
    next.lines[which] = Line { ..@lines[which], building, running, estimate: none, why }
  }

  next
}

pub fn Ledger.may_try_estimate(self, which: Int) -> Bool {
  @lines[which].estimate is some(figures) and not @lines[which].would_change_past(figures)
}

fn Ledger.figures_for(self, which: Int, ask: Ask, follows_past: Bool) -> Figures {
  Line { building, running, .. } = line_for(ask)
  past = @lines[which].built.filter_map(cost => cost)
  if not follows_past or past.is_empty() { return Figures { building, running } }
  whole = past + building[1..]
  Figures { building: whole[..min(whole.size, 10)], running }
}

fn Ledger.estimates_in(self, step: Step) -> List<Int> {
  match step {
    :accept_estimate(which) => [which]
    :accept_trial(is_picked, _) => List
      .filled_by(4, which => which)
      .filter(which => is_picked[which] and @lines[which].estimate is not none)
    else => []
  }
}

// Gives each start on offer as a number of years from now.
pub fn Ledger.offered(self, which: Int) -> List<Int> {
  List.filled_by(10, offset => offset).filter(offset => @with_starts([(which, offset)]).is_sound())
}

// How far each year from now on is over its ceiling, which is negative if it has room.
pub fn Ledger.excesses(self) -> List<Int> {
  totals = @totals()
  List.filled_by(span - @now, offset => totals[@now + offset] - @ceilings[@now + offset])
}

// Whether that start follows the line's prerequisite, and holds up no other line.
pub fn Ledger.is_in_turn(self, which: Int, offset: Int) -> Bool {
  (line, start) = (@lines[which], @now + offset)
  if line.needs is some(needs) {
    needed = @lines[needs]
    if (needed.start else span) + needed.building.size > min(start, needed.stop) { return false }
  }

  @lines.all(other => other.needs != which or (other.start else span) >= start + line.building.size)
}

fn Ledger.starts_in(self, step: Step) -> List<(Int, Int)> {
  all = List.filled_by(4, which => which)
  match step {
    :accept(which, offset) => [(which, offset)]
    :accept_earliest(which) => [(which, @offered(which).first() else 0)]
    :accept_together(offsets, is_reversed) => {
      order = if is_reversed { all.reversed() } else { all }
      order.filter_map(which => (which, Int(try offsets[which])))
    }
    :accept_trial(_, offsets) =>
      all.filter(which => @is_open(which)).filter_map(which => (which, Int(try offsets[which])))
    :slide(needed, shift) => all
      .filter(which => @waits_for(which, needed))
      .filter_map(which => (which, max(-1, (try @lines[which].start) - @now + shift)))
    else => []
  }
}

// Returns none if the step should be refused.
fn Ledger.after(self, step: Step) -> Ledger? {
  starts = @starts_in(step)
  if not starts.all(((which, offset)) => @is_open(which) and 0 <= offset <= 9) { return none }

  estimates = @estimates_in(step)
  if not estimates.all(which => @may_try_estimate(which)) { return none }

  var next = @with_estimates(estimates).with_starts(starts)
  next.step_count += 1
  match step {
    :accept_estimate(_) | :accept_trial(_, _) => {}
    :accept(_, _) | :accept_earliest(_) | :accept_together(_, _) | :slide(_, _) => {}
    :revise(which, ask)
      if @lines[which].start is none
        and @may_need(which, line_for(ask).needs) => next.lines[which] = Line {
          ..line_for(ask),
          built: @lines[which].built,
        }
    :hand_in_again(which)
      if @lines[which].start is none
        and @may_need(which, @lines[which].needs) => next.lines[which] = Line {
          ..@lines[which],
          standing: :handed_in,
          why: "",
        }
    :withdraw(which) if @lines[which].status() is :waiting | :returned => next.lines[which] = Line {
      ..@lines[which],
      standing: :withdrawn,
      why: "",
    }
    :send_back(which) if @is_open(which) => next.lines[which] = Line {
      ..@lines[which],
      start: none,
      standing: :returned,
      estimate: none,
      why: @next_reason(),
    }
    :end(which) if @has_begun(which) and @lines[which].stop == span => next.lines[which] = Line {
      ..@lines[which],
      stop: @now + 1,
      estimate: none,
      why: @next_reason(),
    }
    :hand_over(which, lead) if lead != @leads[which] => next.leads[which] = lead
    :set_ceiling(offset, amount) => {
      year = @now + offset.clamp(0, 9)
      for later in year..(if offset >= 9 { span } else { year + 1 }) {
        next.ceilings[later] = amount * 3
      }
    }
    :new_year => {
      next.spent.push(@totals()[@now])
      for edit line in next.lines { line.built.push(line.building_in(@now, line.building)) }
      next.now += 1
    }
    :estimate(which, ask, follows_past) if @lines[which].status() is :accepted(_) => {
      (line, figures) = (@lines[which], @figures_for(which, ask, follows_past))
      is_same = figures.building == line.building and figures.running == line.running
      if is_same or line.would_change_past(figures) { return none }
      next.lines[which].estimate = figures
      next.lines[which].estimate_reason = @next_reason()
    }
    :withdraw_estimate(which) | :decline_estimate(which) if @lines[which].estimate is not none =>
      next.lines[which].estimate = none
    else => return none
  }

  if next.is_sound() { next } else { none }
}

fn Ledger.may_need(self, which: Int, needs: Int?) -> Bool {
  needed = needs else return true
  @lines[needed].standing is not :withdrawn and not @waits_for(needed, which)
}

// The real server, and the ledger that it should agree with. Line 0 is the request P0, and so on.
pub data Twins { director: TestClient, leads: List<TestClient>, ids: List<Text>, ledger: Ledger }

pub fn twins_with(asks: [Ask]) -> Twins {
  var twins = Twins {
    director: director_with(first_ceiling),
    leads: Lead.all.map(lead => joined(lead.name)),
    ids: [],
    ledger: Ledger {},
  }

  for which, ask in asks {
    // At first, a request can only name one that was handed in before it.
    var line = line_for(ask)
    line.needs = if which > 0 { line.needs.map(needed => needed % which) } else { none }
    handing_in = Server.requests.hand_in(twins.proposal_for(which, line))
    twins.ids.push(twins.lead_of(which).send(handing_in))
    twins.ledger.lines.push(line)
  }

  twins
}

fn Twins.lead_of(self, which: Int) -> TestClient { @leads[Int(@ledger.leads[which])] }

fn Twins.proposal_for(self, which: Int, line: Line) -> Proposal {
  building = line.building.map(cost => Amount(cost))
  proposal("P{which}", building, Amount(line.running), line.needs.map(needed => @ids[needed]))
}

// Takes the step on the server, which has to refuse it just when the ledger does.
pub fn Twins.play(edit self, step: Step) {
  if @ledger.after(step) is some(next) {
    @send(step)
    @ledger = next
  } else {
    expect @send(step) fails e and e.kind is :invalid | :forbidden
  }

  if step is :new_year {
    @director = signed_in("admin")
    @leads = Lead.all.map(lead => signed_in(lead.name))
  }
}

fn Twins.send(self, step: Step) {
  reason = @ledger.next_reason()
  starts =
    @ledger.starts_in(step).map(((which, offset)) => (@ids[which], 2027 + @ledger.now + offset))
  match step {
    :accept(_, _) | :accept_earliest(_) => accept(@director, starts[0].0, starts[0].1)
    :accept_together(_, _) | :slide(_, _) => accept_together(@director, starts)
    :revise(which, ask) => revise(@lead_of(which), @ids[which], @proposal_for(which, line_for(ask)))
    :hand_in_again(which) =>
      revise(@lead_of(which), @ids[which], @proposal_for(which, @ledger.lines[which]))
    :withdraw(which) => withdraw(@lead_of(which), @ids[which])
    :send_back(which) => send_back(@director, @ids[which], reason)
    :end(which) => end(@director, @ids[which], reason)
    :hand_over(which, lead) => hand_over(@director, @ids[which], id_of(@director, lead.name))
    :set_ceiling(offset, amount) => {
      var amounts = copy plan_for(@director).ceilings.amounts
      amounts[offset.clamp(0, 9)] = Amount(amount * 3)
      set_ceilings(@director, amounts)
    }
    :new_year => wait(24h * 365)
    :estimate(which, ask, follows_past) => {
      Figures { building, running } = @ledger.figures_for(which, ask, follows_past)
      amounts = building.map(cost => Amount(cost))
      estimate(@lead_of(which), @ids[which], amounts, Amount(running), reason)
    }
    :withdraw_estimate(which) => withdraw_estimate(@lead_of(which), @ids[which])
    :decline_estimate(which) => decline_estimate(@director, @ids[which], reason)
    :accept_estimate(which) => accept_estimate(@director, @ids[which])
    :accept_trial(_, _) => {
      chosen = @ledger.estimates_in(step)
      unmoved = chosen
        .map(which => (@ids[which], 2027 + (@ledger.lines[which].start else never)))
        .filter(((id, _)) => not starts.any(start => start.0 == id))
      accept_together(@director, starts + unmoved, estimates: chosen.map(which => @ids[which]))
    }
  }
}

pub fn Twins.expect_to_agree(self) {
  (plan, now) = (plan_for(@director), @ledger.now)
  expect plan.this_year() == 2027 + now
  for year, total in @ledger.totals() { expect plan.committed(2027 + year).units == total * 100 }
  for year in now..span {
    expect plan.ceilings.in_year(2027 + year).units == @ledger.ceilings[year] * 100
  }

  found = @director.send(Server.reasons.readable())
  for which, id in @ids {
    expect (found.get(id)?.reason else "") == @ledger.lines[which].why
    expect plan.projects.get(id)?.status == @ledger.lines[which].status()
    expect plan.projects.get(id)?.lead == @ledger.leads[which].name
    expect plan.projects.get(id)?.estimate.map(figures_of) == @ledger.lines[which].estimate
    if not @ledger.is_open(which) { continue }
    offered = @ledger.offered(which).map(offset => 2027 + now + offset)
    expect plan.years().filter(year => plan.obstacle(id, year) is none) == offered
    expect plan.earliest_start(id) == offered.first()
  }
}

fn figures_of(costs: Costs) -> Figures {
  building = costs.building.map(amount => amount.units / 100)
  Figures { building, running: costs.running.units / 100 }
}

// These try to accept each request, so that later steps have a plan to upset.
pub fn openings(starts: [Offset?; 4]) -> List<Step> {
  List.filled_by(4, which => match starts[which] {
    some(offset) => Step.accept(Which(which), offset)
    none => :accept_earliest(Which(which))
  })
}

test "the server decides as a plain ledger does" (
  asks: [Ask; 4],
  starts: [Offset?; 4],
  steps: Steps,
) with scenarios {
  set_time_limit(3m)
  play(() => {
    var twins = twins_with(asks)
    for step in openings(starts) + steps {
      twins.play(step)
      twins.expect_to_agree()
    }

    for which, id in twins.ids {
      for lead in Lead.all {
        status = twins.leads[Int(lead)].post_call(Server.history.lines(id)).status()
        is_theirs = lead == twins.ledger.leads[which]
        expect status == if is_theirs { 200 } else { 403 }
        why = twins.leads[Int(lead)].send(Server.reasons.readable()).get(id)?.reason else ""
        expect why == if is_theirs { twins.ledger.lines[which].why } else { "" }
      }
    }
  })
}

// Among random steps, few estimates last until they're accepted. So in each round, estimates are
// handed in, a year may pass, and the director tries a trial and then each estimate alone.
data Round { asks: [Ask?; 4], waits: Bool, picks: [Bool; 4], starts: [Offset?; 4] }

pub fn estimating(asks: [Ask?; 4]) -> List<Step> {
  List
    .filled_by(4, which => which)
    .filter_map(which => Step.estimate(Which(which), try asks[which], follows_past: true))
}

test "the server decides on years of estimates as a plain ledger does" (
  asks: [Ask; 4],
  starts: [Offset?; 4],
  rounds: [Round; 4],
) with scenarios {
  set_time_limit(3m)
  play(() => {
    var twins = twins_with(asks), steps = openings(starts)
    for round in rounds {
      steps += estimating(round.asks)
      if round.waits { steps.push(:new_year) }
      steps.push(:accept_trial(round.picks, round.starts))
      steps += List.filled_by(4, which => Step.accept_estimate(Which(which)))
      steps.push(:new_year)
    }

    for step in steps {
      twins.play(step)
      twins.expect_to_agree()
    }
  })
}
