// What a waiting request's lane says when it has no start on offer.
import test_tabs { BrowserTab, css }
import server/scenarios
import ../main { play }
import ../setup/accounts { joined }
import ../setup/actions { accept, director_with, end, hand_in }
import ../setup/agencies { Agency, a_year_on, one_request_agency, three_request_agency }
import ./board { in_lane }

with scenarios, test_tabs

// The ground station takes 6, 5 and then 1.5 a year, of ceilings of 10.
fn crowded_agency() -> Agency {
  it = one_request_agency()
  accept(it.director, it.station(), 2027)
  _ = hand_in(it.kofi, "Test lab", [4, 9], 1)
  _ = hand_in(it.kofi, "Rocket range", [9, 11], 1)
  it
}

fn reason(tab: BrowserTab, title: Str) -> Text { in_lane(tab, title, ".no-start") }

test "a request that fits no year shows its nearest miss" {
  play(() => {
    it = crowded_agency()
    _ = hand_in(it.kofi, "Relay", [1], 9, needs: it.station())
    tab = it.kofi.open_tab("/")
    expect ["Test lab", "Rocket range", "Relay"].map(title => reason(tab, title)) == [
      "No start fits the ceilings. The nearest miss is a start in 2028, with 2029 over by $0.5m.",
      "No start fits the ceilings. The nearest miss is a start in 2029, with 2030 over by $2.5m.",
      "No start fits the ceilings. The nearest miss is a start in 2029, with 2030 over by $0.5m.",
    ]
  })
}

test "a trial that's over a ceiling is blamed for the starts that it takes away" {
  play(() => {
    it = crowded_agency()
    cubesat = hand_in(it.kofi, "CubeSat", [1], 0)
    _ = hand_in(it.kofi, "Maps", [1], 0, needs: cubesat)
    tab = it.director.open_tab("/")
    tab.click("Start Test lab in 2027")
    for title in ["CubeSat", "Rocket range"] {
      expect reason(tab, title)
        == "No start is offered while the trial puts 2028 over its ceiling by $4m."
    }

    expect reason(tab, "Maps") == "It needs CubeSat, which hasn't been accepted."

    tab.click("Clear")
    expect in_lane(tab, "CubeSat", ".earliest") == "2027" and reason(tab, "CubeSat") == ""
  })
}

test "a trial is blamed for its first year that's over, even one after the tenth" {
  play(() => {
    it = crowded_agency()
    _ = hand_in(it.kofi, "Launch site", [1, 9, 50], 1)
    tab = it.kofi.open_tab("/")
    tab.click("Start Launch site in 2036")
    expect reason(tab, "Test lab")
      == "No start is offered while the trial puts 2037 over its ceiling by $0.5m."
  })
}

test "a lane blames the order only when that rules out all ten starts" {
  play(() => {
    (director, ann) = (director_with(10), joined("ann"))
    _ = hand_in(ann, "Satellite", [2], 1, needs: hand_in(ann, "Station", [12], 1))
    _ = hand_in(ann, "Rocket", [15], 0)
    tab = director.open_tab("/")
    tab.click("Start Satellite in {each(2036, 2028)}")
    expect reason(tab, "Station")
      == "No start fits the ceilings. The nearest miss is a start in 2027, with 2027 over by $2m."

    tab.click("Start Rocket in 2027")
    expect reason(tab, "Station")
      == "No start is offered while the trial puts 2027 over its ceiling by $5m."

    tab.click("Clear")
    tab.click("Start Satellite in 2027")
    expect reason(tab, "Station") == "It wouldn't be finished before Satellite starts in 2027."
  })
}

test "a request whose prerequisite was ended unfinished says so, and has no earliest start" {
  play(() => {
    first = three_request_agency()
    range = hand_in(first.kofi, "Range", [1, 1, 1], 0)
    accept(first.director, range, 2027)
    rocket = hand_in(first.kofi, "Rocket", [2], 0, needs: range)
    it = a_year_on()
    end(it.director, range)

    tab = it.kofi.open_tab("/")
    expect reason(tab, "Rocket") == "It needs Range, which was ended unfinished."
    tab.visit("/requests/{rocket}")
    expect tab.texts(css(".stats > :first-child > *"))
      == ["Earliest start", "None", "in these ten years"]
    expect tab.texts(css(".stats > :last-child dd")) == ["Range", "Not in the plan"]
    tab.visit("/requests/{range}")
    expect tab.texts(css(".stats > :first-child > *"))
      == ["Last year paid for", "2028", "Began in 2027"]
  })
}

test "the reason stays inside its lane at any width, and on a phone hides none of the years" {
  set_time_limit(2m)
  play(() => {
    (_, ann) = (director_with(10), joined("ann"))
    _ = hand_in(ann, "Dish", [999_999.75], 1)
    tab = ann.open_tab("/")
    for width in [320, 390, 800, 1280] {
      tab.resize(width, 800)
      (lane, text) = (tab.bounding_box(css(".project")), tab.bounding_box(css(".no-start")))
      expect lane.y <= text.y and text.y + text.height <= lane.y + lane.height
      expect lane.x <= text.x and text.x + text.width <= lane.x + lane.width + 0.5
      expect not text.overlaps(tab.bounding_box(css(".project .label")))
      expect width > 390 or not tab.bounding_boxes(css(".cell")).any(cell => cell.overlaps(text))
    }
  })
}
