// What a waiting request's lane says when it has no start on offer.
import test_tabs { BrowserTab, css }
import server/scenarios
import ../agency { accept, hand_in }
import ../main { play }
import ../succession { Cast, new_cast }
import ./board { in_lane }

with scenarios, test_tabs

// The ground station takes 6, 5 and then 1.5 a year, of ceilings of 10.
fn crowded_agency() -> Cast {
  cast = new_cast()
  accept(cast.director, cast.id, 2027)
  _ = hand_in(cast.kofi, "Test lab", [4, 9], 1)
  _ = hand_in(cast.kofi, "Rocket range", [9, 11], 1)
  cast
}

fn reason(tab: BrowserTab, title: Str) -> Text { in_lane(tab, title, ".no-start") }

test "a request that fits no year shows its nearest miss" {
  play(() => {
    cast = crowded_agency()
    _ = hand_in(cast.kofi, "Relay", [1], 9, needs: cast.id)
    tab = cast.kofi.open_tab("/")
    expect ["Test lab", "Rocket range", "Relay"].map(title => reason(tab, title)) == [
      "No start fits the ceilings. The nearest miss is a start in 2028, with 2029 over by $0.5m.",
      "No start fits the ceilings. The nearest miss is a start in 2029, with 2030 over by $2.5m.",
      "No start fits the ceilings. The nearest miss is a start in 2029, with 2030 over by $0.5m.",
    ]
  })
}

test "a trial that's over a ceiling is blamed for the starts that it takes away" {
  play(() => {
    cast = crowded_agency()
    cubesat = hand_in(cast.kofi, "CubeSat", [1], 0)
    _ = hand_in(cast.kofi, "Maps", [1], 0, needs: cubesat)
    tab = cast.director.open_tab("/")
    tab.click("Start Test lab in 2027")
    for title in ["CubeSat", "Rocket range"] {
      expect reason(tab, title)
        == "No start is offered while the trial puts 2028 over its ceiling by $4m."
    }

    expect reason(tab, "Maps") == "It needs CubeSat, which hasn't been accepted."

    tab.click("Clear")
    expect in_lane(tab, "CubeSat", ".earliest") == "2027" and reason(tab, "CubeSat") == ""
  })
}
