// Plays random decisions over several years against the real server and against a plain ledger,
// which shares no code with it. The two have to agree on what's refused and on every total.
import server/scenarios { TestClient, wait }
import ../share/money { Amount }
import ./account { joined, signed_in }
import ./agency { accept, director_with, end, hand_in, plan_for, send_back, set_ceilings }
import ./main { play }

type Small = Int where 0 <= it <= 6
type Which = Int where 0 <= it <= 3
type Offset = Int where -1 <= it <= 10

data Ask { first: Small, second: Small?, running: Small, follows_previous: Bool }

type Step =
  | accept(Which, Offset)
  | send_back(Which)
  | end(Which)
  | set_ceiling(Offset, Small)
  | new_year

type Steps = List<Step> where it.size <= 25

// Years are counted from 2027, and the ledger has room for more than any test can reach.
const span = 60

data Line {
  building: List<Int>,
  running: Int,
  needs: Int?,
  start: Int? = none,
  stop: Int = span,
  is_returned: Bool = false,
}

data Ledger { lines: List<Line> = [], ceilings: List<Int> = List.filled(span, 10), now: Int = 0 }

fn Ledger.totals(self) -> List<Int> {
  var totals = List.filled(span, 0)
  for line in @lines {
    start = line.start else continue
    for year in start..line.stop {
      totals[year] += line.building.get(year - start) else line.running
    }
  }

  totals
}

fn Ledger.is_sound(self) -> Bool {
  for line in @lines {
    (some(start), some(needs)) = (line.start, line.needs) else continue
    needed = @lines[needs]
    if (needed.start else span) + needed.building.size > min(start, needed.stop) { return false }
  }

  totals = @totals()
  for year in @now..span {
    if totals[year] > @ceilings[year] { return false }
  }

  true
}

// Returns none if the step should be refused.
fn Ledger.after(self, step: Step) -> Ledger? {
  var next = copy self
  match step {
    :accept(which, offset) if @is_open(which) and 0 <= offset <= 9 =>
      next.lines[which].start = @now + offset
    :send_back(which) if @is_open(which) => next.lines[which] = Line {
      ..@lines[which],
      start: none,
      is_returned: true,
    }
    :end(which) if @has_begun(which) and @lines[which].stop == span =>
      next.lines[which].stop = @now + 1
    :set_ceiling(offset, amount) => {
      year = @now + offset.clamp(0, 9)
      for later in year..(if offset >= 9 { span } else { year + 1 }) {
        next.ceilings[later] = amount * 3
      }
    }
    :new_year => next.now += 1
    else => return none
  }

  if next.is_sound() { next } else { none }
}

fn Ledger.has_begun(self, which: Which) -> Bool {
  @lines[which].start is some(start) and start < @now
}

fn Ledger.is_open(self, which: Which) -> Bool {
  not @has_begun(which) and not @lines[which].is_returned
}

fn take_step(director: TestClient, ids: [Text], step: Step) {
  plan = plan_for(director)
  match step {
    :accept(which, offset) => accept(director, ids[which], plan.this_year() + offset)
    :send_back(which) => send_back(director, ids[which])
    :end(which) => end(director, ids[which])
    :set_ceiling(offset, amount) => {
      var amounts = copy plan.ceilings.amounts
      amounts[offset.clamp(0, 9)] = Amount(amount * 3)
      set_ceilings(director, amounts)
    }
    :new_year => wait(24h * 365)
  }
}

test "the server decides as a plain ledger does" (asks: [Ask; 4], starts: [Offset; 4], steps: Steps)
    with scenarios {
  set_time_limit(2m)
  play(() => {
    var director = director_with(10), ledger = Ledger {}, ids = List<Text>()
    ann = joined("ann")
    for which, ask in asks {
      building: List<Int> = if ask.second is some(second) {
        [ask.first, second]
      } else {
        [ask.first]
      }

      needs = if ask.follows_previous and which > 0 { some(which - 1) } else { none }
      ledger.lines.push(Line { building, running: ask.running, needs })
      ids.push(
        hand_in(
          ann,
          "P{which}",
          building.map(cost => Amount(cost)),
          Amount(ask.running),
          needs: needs.map(other => ids[other]),
        )
      )
    }

    // It begins by trying to accept each request, so that the later steps have a plan to upset.
    for step in List.filled_by(4, which => Step.accept(Which(which), starts[which])) + steps {
      if ledger.after(step) is some(next) {
        take_step(director, ids, step)
        ledger = next
      } else {
        expect take_step(director, ids, step) fails e and e.kind is :invalid | :forbidden
      }

      if step is :new_year { director = signed_in("admin") }
      plan = plan_for(director)
      expect plan.years().map(year => plan.committed(year).units)
        == ledger.totals()[ledger.now..ledger.now + 10].map(total => total * 100)
    }
  })
}
