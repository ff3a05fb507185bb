import test_tabs { BrowserTab, css }
import server/scenarios
import ../main { play }
import ../setup/accounts { joined, signed_in }
import ../setup/actions { accept, director_with, hand_in }
import ../setup/agencies { sample_agency }

with scenarios, test_tabs

pub fn figures(tab: BrowserTab, row: Str) -> Text {
  tab.texts(css(".figures.{row} > span")).join(" ")
}

test "the chart's figures and the headlines leave out what's waiting or returned" {
  play(() => {
    tab = sample_agency().kofi.open_tab("/")
    expect tab.texts(css(".years b")).join(" ")
      == "2027 2028 2029 2030 2031 2032 2033 2034 2035 2036"
    expect tab.texts(css(".ceiling")).join(" ") == "18 20 22 24 26 28 30 30 32 32"
    expect figures(tab, "committed") == "13 14 14.5 18 12 7 7 7 7 7"
    expect figures(tab, "room") == "5 6 7.5 6 14 21 23 23 25 25"
    expect tab.texts(css(".stats dd")) == [
      "$106.5m",
      "of $262m",
      "$7m",
      "22% of its ceiling",
      "2027",
      "$5m of room",
      "5",
      "4 with a start on offer",
    ]
  })
}

test "a year's blocks are stacked with running costs lowest, and drawn to its ceiling's scale" {
  play(() => {
    tab = sample_agency().kofi.open_tab("/")
    tips = [1, 2, 3, 4].map(
      n => tab.attribute(css("[data-year='2029'] > :nth-child({n + 1})"), "data-tip") else ""
    )
    expect tips == [
      "Ground station: $1.5m to run",
      "Test lab: $2m to run",
      "Engineer training: $2m to build",
      "Baobab-1 satellite: $9m to build",
    ]

    // A million is a 32nd of the chart's height, since the highest ceiling is 32.
    column = tab.bounding_box(css("[data-year='2029']"))
    tops = tab.bounding_boxes(css("[data-year='2029'] > div"))
      .map(box => (32.0 * (column.y + column.height - box.y) / column.height * 2.0).round() / 2.0)
    expect tops == [22.0, 1.5, 3.5, 5.5, 14.5, 22.0]
  })
}

test "a new agency's chart is empty" {
  play(() => {
    tab = signed_in("admin").open_tab("/")
    expect figures(tab, "room") == "0 0 0 0 0 0 0 0 0 0" and tab.count(css(".column .block")) == 0
  })
}

test "a tried start is hatched, in its lane's color, and stays on the chart above a ceiling" {
  play(() => {
    tab = sample_agency().kofi.open_tab("/")
    tab.set_reduced_motion(true)
    tab.click("Start Launch site in 2031")
    expect tab.texts(css(".column .tried.color-9")) == ["20", "35", "30", "12", "12", "12"]
    expect tab.count(css(".column .tried")) == 6
    expect tab.attribute(css(".project.color-9"), "data-project") == "Launch site"

    // 2032 has the most, with 42, so its stack is as high as the chart.
    (column, top) = (
      tab.bounding_box(css("[data-year='2032']")),
      tab.bounding_box(css("[data-year='2032'] .tried")),
    )
    expect (top.y - column.y).abs() < 1.0
  })
}

test "on a phone, no figure runs into the next, and no name widens the page" {
  set_time_limit(2m)
  play(() => {
    (director, ann) = (director_with(2_400.55), joined("ann"))
    (first, second) = (
      hand_in(ann, "W".repeat(80), [112.25, 1_300.75], 10.25),
      hand_in(ann, "M".repeat(80), [2_300], 1),
    )
    accept(director, first, 2027)
    third = hand_in(ann, "N".repeat(80), [1], 1, needs: second)
    tab = director.open_tab(
      each(
        "/",
        "/?trying={second}.1.2028",
        "/?trying={second}.1.2029",
        "/requests/{second}",
        "/requests/{third}",
        "/ceilings",
      )
    )

    tab.resize(390, 800)
    expect not tab.overflows_horizontally(css("html"))
    expect not tab.overflows_horizontally(css(".figures > span, .ceiling, .cell .block"))
  })
}
