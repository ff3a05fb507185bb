import test_tabs { BrowserTab, css }
import server/scenarios { TestClient }
import ../main { play }
import ../setup/agencies { Agency, sample_agency }
import ./chart { figures }

with scenarios, test_tabs

pub fn open_request(sample: Agency, person: TestClient, title: Str) -> BrowserTab {
  person.open_tab("/requests/{sample.id_of(title)}")
}

pub fn offered(tab: BrowserTab) -> Text { tab.texts(css(".starts .offered")).join(" ") }

test "a waiting request opens at its earliest start, with what that would do to the others" {
  play(() => {
    sample = sample_agency()
    tab = open_request(sample, sample.amina, "Rocket range")
    expect tab.texts(css(".stats dd")) == [
      "2030",
      "Would run from 2033",
      "$22m",
      "over 3 years",
      "$4m",
      "in every year after that",
      "No other project",
    ]
    expect tab.texts(css(".costs .number")) == ["$6m", "$9m", "$7m", "$4m"]
    expect offered(tab) == "2030 2031 2032 2033 2034 2035 2036"
    expect figures(tab, "room") == "5 6 7.5 0 5 14 19 19 21 21"
    expect tab.texts(css(".shifts li"))
      == ["Schools CubeSat slips from 2027 to 2031", "Relay satellite slips from 2031 to 2032"]

    tab.click("Start in 2029")
    expect tab.is_visible("2029 isn't on offer. 2030 would be $3m over its ceiling.")
    expect figures(tab, "room") == "5 6 1.5 −3 7 17 19 19 21 21"
    expect tab.attribute(css(".column.over"), "data-year") == "2030"
  })
}

test "a request says what it waits for, or that no year can afford it" {
  play(() => {
    sample = sample_agency()
    tab = open_request(sample, sample.kofi, "Drought warnings")
    expect tab.is_visible("Finished at the end of 2031")
      and offered(tab) == "2032 2033 2034 2035 2036"
    tab.click("Start in 2031")
    expect tab.has_text(
      css(".verdict"),
      "It needs Baobab-1 satellite, which isn't finished until the end of 2031.",
    )

    tab.visit("/requests/{sample.id_of("Launch site")}")
    expect tab.texts(css(".stats dd"))[0] == "None" and offered(tab) == ""
    tab.click("Start in 2036")
    expect tab.has_text(
      css(".verdict"),
      "2037 would be $10m over the ceiling that carries on from 2036.",
    )

    tab.visit("/requests/nothing")
    expect tab.is_visible("There's no such request.")
  })
}

test "delaying an accepted project shows what slips, and what comes forward" {
  play(() => {
    sample = sample_agency()
    tab = open_request(sample, sample.director, "Baobab-1 satellite")
    expect figures(tab, "room") == "5 6 7.5 6 14 21 23 23 25 25"
    expect tab.texts(css(".stats dd"))[..2] == ["2029", "Runs from 2032"]
    expect tab.texts(css(".column .block:not(.color-0)")).join(" ") == "9 14 8 3 3 3 3 3"
    tab.click("Start in 2032")
    expect figures(tab, "room") == "5 6 16.5 20 22 15 12 18 25 25"
    expect tab.texts(css(".shifts li")) == [
      "Drought warnings slips from 2032 to 2035",
      "Rocket range comes forward from 2030 to 2028",
      "Relay satellite comes forward from 2031 to 2029",
    ]
  })
}

test "a project that another needs can't be delayed past that one's start" {
  play(() => {
    sample = sample_agency()
    tab = open_request(sample, sample.director, "Ground station")
    expect offered(tab) == "2027"
    tab.click("Start in 2028")
    expect tab.is_visible(
      "2028 isn't on offer. It wouldn't be finished before Baobab-1 satellite starts in 2029."
    )
    expect not tab.is_visible("Move to 2028")
  })
}
