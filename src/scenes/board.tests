import test_tabs { BrowserTab, css }
import server/scenarios { becomes_true, wait }
import ../main { play }
import ../setup/actions { accept, plan_for, proposal, revise }
import ../setup/agencies { sample_agency }
import ./chart { figures }

with scenarios, test_tabs

// Gives the texts of whatever matches `part` in a project's lane.
pub fn in_lane(tab: BrowserTab, title: Str, part: Str) -> Text {
  tab.texts(css("[data-project='{title}'] {part}")).join(" ")
}

pub fn earliest_starts(tab: BrowserTab) -> List<Text> {
  tab.texts(css("[aria-label=Waiting] a"))
    .map(title => "{title}: {in_lane(tab, title, ".earliest")}")
}

test "the board has each waiting request's earliest start, and each accepted project's costs" {
  play(() => {
    sample = sample_agency()
    tab = sample.kofi.open_tab("/")
    expect earliest_starts(tab) == [
      "Schools CubeSat: 2027",
      "Drought warnings: 2032",
      "Rocket range: 2030",
      "Relay satellite: 2031",
      "Launch site: ",
    ]
    expect tab.count(css("[data-project='Rocket range'] .offered")) == 7
    expect in_lane(tab, "Launch site", ".warning")
      == "No start fits the ceilings. The nearest miss is a start in 2034, with 2035 over by $10m."
    expect tab.texts(css("[aria-label=Accepted] a"))
      == ["Ground station", "Engineer training", "Test lab", "Baobab-1 satellite"]
    expect in_lane(tab, "Baobab-1 satellite", ".block") == "9 14 8 3 3 3 3 3"
    expect in_lane(tab, "Baobab-1 satellite", ".running") == "3 3 3 3 3"
    expect in_lane(tab, "Baobab-1 satellite", "small") == "$31m + $3m a year, after Ground station"

    accept(sample.director, sample.id_of("Relay satellite"), 2031)
    expect becomes_true(5s, () => in_lane(tab, "Rocket range", ".earliest") == "2033")
  })
}

test "anyone can try several starts together, and send the link, without saving anything" {
  play(() => {
    sample = sample_agency()
    (before, tab) = (plan_for(sample.kofi), sample.kofi.open_tab("/"))
    tab.click("Start Rocket range in 2028")
    expect figures(tab, "room") == "5 0 −1.5 −1 10 17 19 19 21 21"
    expect tab.is_visible("Rocket range can't start in 2028. 2029 would be $1.5m over its ceiling.")

    tab.click("Start Baobab-1 satellite in 2031")
    colleague = sample.amina.open_tab(tab.address())
    expect colleague.is_visible("Trying Rocket range in 2028, Baobab-1 satellite in 2031.")
    expect figures(colleague, "room") == "5 0 7.5 13 9 6 14 19 21 21"
    expect earliest_starts(colleague) == [
      "Schools CubeSat: 2029",
      "Drought warnings: 2034",
      "Rocket range: ",
      "Relay satellite: 2033",
      "Launch site: ",
    ]
    expect plan_for(sample.kofi) == before and not tab.is_visible("Accept")

    tab.click("Start Relay satellite in 2036")
    expect tab.is_visible("After 2036, spending peaks at $29m in 2037, against a ceiling of $32m.")
    expect tab.texts(css(".stats dd")) == [
      "$156.5m",
      "of $262m",
      "$11m",
      "34% of its ceiling",
      "2028",
      "$0m of room",
      "3",
      "2 with a start on offer",
    ]

    tab.click("Clear")
    expect figures(tab, "room") == "5 6 7.5 6 14 21 23 23 25 25" and tab.address() == "/"
  })
}

test "the director delays one project to let another in, in one step" {
  play(() => {
    sample = sample_agency()
    tab = sample.director.open_tab("/")
    tab.click("Start Rocket range in 2028")
    expect tab.is_disabled("Accept")
    tab.click("Start Baobab-1 satellite in 2031")
    tab.click("Accept")
    tab.click("Confirm")
    expect tab.address() == "/" and not tab.is_visible("Clear")
    expect figures(sample.kofi.open_tab("/"), "room") == "5 0 7.5 13 9 6 14 19 21 21"
  })
}

test "a trial isn't accepted if its request is revised while the director is confirming" {
  play(() => {
    sample = sample_agency()
    tab = sample.director.open_tab("/")
    tab.click("Start Schools CubeSat in 2027")
    tab.click("Start Relay satellite in 2032")
    tab.click("Accept")
    revise(sample.kofi, sample.id_of("Schools CubeSat"), proposal("Schools CubeSat", [4], 1))
    wait(each(0s, 5s))
    tab.click("Confirm")
    expect tab.has_text(css("body"), "changed since")
      and plan_for(sample.kofi).waiting_ids().size == 5
  })
}

test "a delay that would hold up another project is refused, until that one moves too" {
  play(() => {
    sample = sample_agency()
    tab = sample.director.open_tab("/")
    reason = "It wouldn't be finished before Baobab-1 satellite starts in 2029."
    expect tab.count(css("[data-project='Ground station'] .offered")) == 1
    expect tab.attribute("Start Ground station in 2028", "aria-description") == reason

    tab.click("Start Ground station in 2028")
    expect tab.is_visible("Ground station can't start in 2028. {reason}")
      and tab.is_disabled("Accept")

    tab.click("Start Baobab-1 satellite in 2030")
    expect tab.texts(css(".shifts li")).has("Drought warnings slips from 2032 to 2033")
    tab.click("Accept")
    tab.click("Confirm")
    expect figures(sample.kofi.open_tab("/"), "room") == "11 5 13 11 8 16 23 23 25 25"
  })
}
