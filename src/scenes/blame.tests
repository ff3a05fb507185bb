// What a trial that can't be accepted is blamed on, in the page and by the server.
import test_tabs { css }
import server/scenarios { TestClient }
import ../../share/project { Year }
import ../main { play }
import ../setup/accounts { joined }
import ../setup/actions { accept, accept_together, director_with, estimate, hand_in, plan_for }
import ../setup/agencies { three_request_agency }
import ./board { in_lane }

with scenarios, test_tabs

const over_in_2027 = "2027 would be $5m over its ceiling."

// `estimates` has the ids of those among the picks whose estimates are tried, and not their starts.
fn expect_refusal(director: TestClient, picks: [(Text, Year)], why: Str, estimates: [Text] = []) {
  (before, tab) = (plan_for(director), director.open_tab("/"))
  for (id, start) in picks {
    title = before.title_of(id)
    tab.click(
      if estimates.has(id) {
        "Try the new estimate for {title}"
      } else {
        "Start {title} in {start}"
      }
    )
  }

  expect tab.texts(css(".trial-bar .danger")) == [why] and tab.is_disabled("Accept")
  expect accept_together(director, picks, estimates: estimates) fails e and e.message == why
  expect plan_for(director) == before
}

fn in_either_order(first: (Text, Year), second: (Text, Year)) -> List<(Text, Year)> {
  if each(true, false) { [first, second] } else { [second, first] }
}

test "a trial of several requests that's over a ceiling is blamed as a whole, and one by its name" {
  play(() => {
    (director, ann) = (director_with(10), joined("ann"))
    (maps, rocket) = (hand_in(ann, "Maps", [1], 0), hand_in(ann, "Rocket", [15], 0))
    picks = in_either_order((maps, 2035), (rocket, 2027))
    expect_refusal(director, picks, "The trial can't be accepted. {over_in_2027}")
    expect_refusal(director, [(rocket, 2027)], "Rocket can't start in 2027. {over_in_2027}")
  })
}

test "an estimate that saves money isn't blamed for the rest of its trial" {
  play(() => {
    (director, ann) = (director_with(10), joined("ann"))
    (dish, rocket) = (hand_in(ann, "Dish", [4], 0), hand_in(ann, "Rocket", [15], 0))
    accept(director, dish, 2030)
    estimate(ann, dish, [3], 0)
    picks = in_either_order((dish, 2030), (rocket, 2027))
    expect_refusal(director, picks, "The trial can't be accepted. {over_in_2027}", estimates: [
      dish,
    ])
  })
}

test "a trial that's over a ceiling and out of order is refused for its order" {
  play(() => {
    (director, ann) = (director_with(10), joined("ann"))
    satellite = hand_in(ann, "Satellite", [2], 1, needs: hand_in(ann, "Station", [12], 1))
    expect_refusal(
      director,
      in_either_order((satellite, 2036), (hand_in(ann, "Rocket", [15], 0), 2027)),
      "Satellite can't start in 2036. It needs Station, which hasn't been accepted.",
    )
  })
}

test "a trial that's out of order is refused by the first such request that was picked" {
  play(() => {
    it = three_request_agency()
    accept(it.director, it.satellite(), 2029)
    estimate(it.kofi, it.satellite(), [8, 6], 2)
    new_figures = (it.satellite(), 2029)
    delay = (it.station(), 2028)
    expect_refusal(
      it.director,
      [new_figures, delay],
      "The new estimate for Satellite can't be accepted. It needs Ground station, which isn't finished until the end of 2029.",
      estimates: [it.satellite()],
    )
    expect_refusal(
      it.director,
      [delay, new_figures],
      "Ground station can't start in 2028. It wouldn't be finished before Satellite starts in 2029.",
      estimates: [it.satellite()],
    )
  })
}

test "a trial is blamed for a year after the tenth, in its bar and in another's lane" {
  play(() => {
    it = three_request_agency()
    expect_refusal(
      it.director,
      [(it.lab(), 2028), (hand_in(it.kofi, "Relay", [1], 9), 2036)],
      "The trial can't be accepted. 2037 would be $1m over the ceiling that carries on from 2036.",
    )

    tab = it.director.open_tab("/")
    tab.click("Start Test lab in 2028")
    tab.click("Start Relay in 2036")
    expect in_lane(tab, "Satellite", ".no-start")
      == "No start is offered while the trial puts 2037 over its ceiling by $1m."
  })
}
