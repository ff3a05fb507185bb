// Reads the page back on generated plans, against the plain ledger. The proofs are about the
// source, and the page's build of it has disagreed with the server's before (AGENTS.md).
import test_tabs { BrowserTab, css }
import server/scenarios { becomes_true }
import ../ledger { Ask, Ledger, Offset, Step, Twins, Which, estimating, openings, twins_with }
import ../main { play }
import ./board { earliest_starts, in_lane }
import ./chart { figures }
import ./request { offered }
import ./why { whys }

with scenarios, test_tabs

type Steps = List<Step> where it.size <= 8
type Pick = Int where 0 <= it <= 9

// The estimates are handed in last, and may then wait over a new year.
data Past { asks: [Ask; 4], starts: [Offset?; 4], steps: Steps, estimates: [Ask?; 4], waits: Bool }

fn twins_after(past: Past) -> Twins {
  var twins = twins_with(past.asks)
  for step in openings(past.starts) + past.steps + estimating(past.estimates) { twins.play(step) }
  if past.waits { twins.play(:new_year) }
  twins
}

fn year_of(ledger: Ledger, offset: Int) -> Int { 2027 + ledger.now + offset }

fn earliest(ledger: Ledger, which: Int) -> Int? {
  year_of(ledger, try ledger.offered(which).first())
}

fn waiting(ledger: Ledger) -> List<Int> {
  List.filled_by(4, which => which).filter(which => ledger.lines[which].status() is :waiting)
}

fn expect_chart(tab: BrowserTab, ledger: Ledger) {
  (years, totals) = (List.filled_by(10, offset => ledger.now + offset), ledger.totals())
  expect figures(tab, "committed") == years.map(year => "{totals[year]}").join(" ")
  expect figures(tab, "room").replace("−", "-")
    == years.map(year => "{ledger.ceilings[year] - totals[year]}").join(" ")
}

fn expect_lanes(tab: BrowserTab, ledger: Ledger) {
  for which in 0..4 {
    if not ledger.is_open(which) {
      expect tab.count(css("[data-project='P{which}'] > button")) == 0
      continue
    }

    marked = List.filled_by(10, offset => offset).filter(offset => {
      tab.count(css(".offered[aria-label='Start P{which} in {year_of(ledger, offset)}']")) == 1
    })

    expect marked == ledger.offered(which)
  }
}

// What a waiting lane should say about the ceilings, which is nothing if it has a start on offer or
// the order of the projects rules out all ten.
fn ceilings_reason(ledger: Ledger, which: Int) -> Text {
  if not List.filled_by(10, start => ledger.is_in_turn(which, start)).has(true) { return "" }
  for offset, excess in ledger.excesses() {
    if excess > 0 {
      return "No start is offered while the trial puts {year_of(ledger, offset)} over its ceiling by ${excess}m."
    }
  }

  var misses = List<(Int, Int, Int)>()
  for start in 0..10 {
    if not ledger.is_in_turn(which, start) { continue }
    excesses = ledger.with_starts([(which, start)]).excesses()
    worst = excesses.max() else never
    misses.push((worst, year_of(ledger, start), year_of(ledger, excesses.find(worst) else never)))
  }

  (excess, start, year) = misses.sorted()[0]
  if excess <= 0 { return "" }
  "No start fits the ceilings. The nearest miss is a start in {start}, with {year} over by ${excess}m."
}

fn expect_reasons(tab: BrowserTab, ledger: Ledger) {
  for which in waiting(ledger) {
    said = in_lane(tab, "P{which}", ".no-start")
    expect (if said.contains("ceiling") { said } else { "" }) == ceilings_reason(ledger, which)
  }
}

fn expect_shifts(tab: BrowserTab, before: Ledger, after: Ledger, within: Str) {
  expect tab.texts(css("{within} .shifts li")) == waiting(after).filter_map(which => {
    match (earliest(before, which), earliest(after, which)) {
      (some(_), none) => some("P{which} no longer fits")
      (none, some(now)) => "P{which} can start in {now}"
      (some(was), some(now)) if was < now => "P{which} slips from {was} to {now}"
      (some(was), some(now)) if was > now => "P{which} comes forward from {was} to {now}"
      else => none
    }
  })
}

// A broken order is blamed on a request that breaks it. Otherwise the first year that's over is
// blamed on the whole trial, which only has a name if it's one request.
fn expect_blame(tab: BrowserTab, saved: Ledger, tried: Ledger) {
  said = tab.texts(css(".trial-bar .danger")).join(" ")
  picked = List.filled_by(4, which => which).filter(it => tried.lines[it] != saved.lines[it])
  out_of_turn = picked.filter(it => not tried.is_in_turn(it, start_of(tried, it) - tried.now))
  if not out_of_turn.is_empty() {
    expect out_of_turn.any(which => said.starts_with(refusal_of(saved, tried, which)))
    expect not said.contains("ceiling")
  } else if tried.excesses().find_where(excess => excess > 0) is some(offset) {
    blamed = if picked is [only] {
      refusal_of(saved, tried, only)
    } else {
      "The trial can't be accepted."
    }

    expect said.starts_with(
      "{blamed} {year_of(tried, offset)} would be ${tried.excesses()[offset]}m over"
    )
  } else {
    expect said == ""
  }
}

fn start_of(ledger: Ledger, which: Int) -> Int { ledger.lines[which].start else panic("not tried") }

fn refusal_of(saved: Ledger, tried: Ledger, which: Int) -> Text {
  if tried.lines[which].estimate != saved.lines[which].estimate {
    return "The new estimate for P{which} can't be accepted."
  }

  "P{which} can't start in {2027 + start_of(tried, which)}."
}

fn expect_trial(tab: BrowserTab, saved: Ledger, tried: Ledger) {
  expect_blame(tab, saved, tried)
  expect_chart(tab, tried)
  expect_reasons(tab, tried)
  expect tab.is_disabled("Accept") == not tried.is_sound()
  if tried.is_sound() {
    expect_lanes(tab, tried)
    expect_shifts(tab, saved, tried, ".trial-bar")
  }
}

test "the board and its trials agree with a plain ledger" (
  past: Past,
  picks: [Pick?; 4],
  tries: [Bool; 4],
) {
  set_time_limit(5m)
  play(() => {
    var twins = twins_after(past)
    (saved, tab) = (copy twins.ledger, twins.director.open_tab("/"))
    expect_chart(tab, saved)
    expect_lanes(tab, saved)
    expect_reasons(tab, saved)
    expect earliest_starts(tab) == waiting(saved)
      .map(which => "P{which}: {earliest(saved, which).map(year => "{year}") else ""}")

    var tried = copy saved
    for which, pick in picks {
      try_estimate = "Try the new estimate for P{which}"
      expect tab.is_visible(try_estimate) == saved.may_try_estimate(which)
      if tries[which] and saved.may_try_estimate(which) {
        tab.click(try_estimate)
        tried = tried.with_estimates([which])
        expect_trial(tab, saved, tried)
      }

      offset = pick else continue
      if not saved.is_open(which) or saved.lines[which].start == saved.now + offset { continue }
      tab.click("Start P{which} in {year_of(saved, offset)}")
      tried = tried.with_starts([(which, offset)])
      expect_trial(tab, saved, tried)
    }

    if tried != saved and tried.is_sound() {
      tab.click("Accept")
      tab.click("Confirm")
      twins.ledger = tried
    }

    twins.expect_to_agree()
  })
}

test "a request's screen agrees with a plain ledger" (past: Past, which: Which) {
  set_time_limit(5m)
  play(() => {
    twins = twins_after(past)
    (saved, tab) = (twins.ledger, twins.director.open_tab("/requests/{twins.ids[which]}"))
    if saved.lines[which].estimate is not none {
      may_accept = saved.may_try_estimate(which) and saved.with_estimates([which]).is_sound()
      expect tab.is_enabled("Accept the estimate") == may_accept
      if may_accept {
        expect_shifts(tab, saved, saved.with_estimates([which]), ".estimate-verdict")
      }
    }

    if not saved.is_open(which) {
      expect tab.count(css(".verdict button")) == 0
      return
    }

    expect offered(tab) == saved.offered(which).map(offset => "{year_of(saved, offset)}").join(" ")
    for offset in 0..10 {
      (year, tried) = (year_of(saved, offset), saved.with_starts([(which, offset)]))
      tab.click("Start in {year}")
      expect_chart(tab, tried)
      is_offered = tried != saved and tried.is_sound()
      expect (tab.is_visible("Accept for {year}") or tab.is_visible("Move to {year}")) == is_offered
      if is_offered { expect_shifts(tab, saved, tried, ".outlook") }
    }
  })
}

test "the reasons in an open list agree with a plain ledger" (past: Past, steps: Steps) {
  set_time_limit(5m)
  play(() => {
    var twins = twins_after(past)
    tab = twins.director.open_tab("/requests")

    // A session doesn't last a year, so no year passes while the list is open.
    for step in List.filled_by(4, which => Step.accept_estimate(Which(which))) + steps {
      if step is :new_year { continue }
      twins.play(step)
      expected = twins.ledger.lines.map(line => copy line.why).reversed()
      expect becomes_true(2s, () => whys(tab) == expected)
    }
  })
}
