// A waiting estimate, on its project's screen.
import test_tabs { BrowserTab, css }
import server/scenarios { becomes_true, wait }
import ../setup/actions { accept_estimate, estimate }
import ../setup/agencies { a_year_on, play_in_2028 }
import ./chart { figures }

with scenarios, test_tabs

// Gives each year's row of present and new figures.
pub fn compared(tab: BrowserTab) -> List<Text> {
  tab.texts(css(".comparison td")).chunks(3).map(cells => cells.join("|"))
}

pub fn verdict(tab: BrowserTab) -> Text {
  tab.texts(css(".estimate-verdict p, .estimate-verdict li")).join(" ")
}

test "everyone sees the figures side by side, and only the lead and the director see why" {
  play_in_2028(it => {
    estimate(it.amina, it.station(), [6, 3, 2], 1, reason: "The dish is late.")
    address = "/requests/{it.station()}"
    (kofis, aminas, office) =
      (it.kofi.open_tab(address), it.amina.open_tab(address), it.director.open_tab(address))
    expect compared(kofis) == [
      "2027|$6m to build|$6m to build",
      "2028|$5m to build|$3m to build",
      "2029|$1.5m to run|$2m to build",
      "2030 on|$1.5m to run|$1m to run",
    ]
    expect kofis.texts(css(".comparison strong")) == ["$3m to build", "$2m to build", "$1m to run"]
    expect verdict(kofis)
      == "It holds up another project. It wouldn't be finished before Satellite starts in 2029. It fits the ceilings."
    expect figures(kofis, "committed").starts_with("5 9.5 8.5 3.5")
    expect not kofis.received_text().contains("is late") and kofis.count(css("main button")) == 0

    expect aminas.is_visible("Amina gave this reason: “The dish is late.”")
    expect office.is_visible("Amina gave this reason: “The dish is late.”")
    expect office.is_disabled("Accept the estimate") and not aminas.is_visible("Decline")

    aminas.click("Withdraw the estimate")
    aminas.click("Withdraw it")
    expect becomes_true(5s, () => not kofis.is_visible("A new estimate is waiting"))
    expect aminas.texts(css(".event"))[3]
      == "Amina withdrew the estimate of $6m + $3m + $2m to build and $1m a year"
  })
}

test "the director declines an estimate that doesn't fit, and accepts the next" {
  play_in_2028(it => {
    estimate(it.amina, it.station(), [6, 5], 2.5, reason: "Power costs more.")
    tab = it.director.open_tab("/requests/{it.station()}")
    expect verdict(tab) == "It doesn't fit the ceilings. 2029 would be $0.5m over its ceiling."
    expect tab.is_disabled("Accept the estimate")
    tab.click("Decline")
    tab.type("Why", "Find a cheaper tariff.")
    tab.click("Decline it")
    expect figures(tab, "committed").starts_with("5 9.5 8.5 3.5")

    estimate(it.amina, it.station(), [6, 5], 2, reason: "We found one.")
    wait(5s)
    expect verdict(tab) == "It fits the ceilings. Test lab slips from 2028 to 2031"
    expect tab.count(css("dialog[open]")) == 0
    tab.click("Accept the estimate")
    expect tab.is_visible("Its figures become $6m + $5m to build and $2m a year. No project moves.")
    tab.click("Confirm")
    expect figures(tab, "committed").starts_with("5 10 9 4")
    expect tab.texts(css(".costs .number")) == ["$6m", "$5m", "$2m"]
    expect tab.texts(css(".event"))[2..] == [
      "Amina handed in a new estimate of $6m + $5m to build and $2.5m a year",
      "Finance director declined the estimate of $6m + $5m to build and $2.5m a year",
      "Amina handed in a new estimate of $6m + $5m to build and $2m a year",
      "Finance director accepted the estimate of $6m + $5m to build and $2m a year",
    ]
    expect tab.texts(css(".remark"))
      == ["Power costs more.", "Find a cheaper tariff.", "We found one."]
  })
}

test "an estimate that's replaced while the director has it open isn't accepted" {
  play_in_2028(it => {
    estimate(it.amina, it.station(), [6, 7], 1.5)
    (tab, is_confirming) = (it.director.open_tab("/requests/{it.station()}"), each(true, false))
    if is_confirming { tab.click("Accept the estimate") }
    estimate(it.amina, it.station(), [6, 8], 1.5)
    wait(each(0s, 5s))
    if not is_confirming { tab.click("Accept the estimate") }
    tab.click("Confirm")
    expect becomes_true(5s, () => tab.has_text(css("body"), "changed since"))
    expect it.totals() == "5 9.5 8.5 3.5 3.5"
  })
}

test "the director's own moves and hand-overs don't stop their next press" {
  play_in_2028(it => {
    estimate(it.kofi, it.satellite(), [8, 8], 2)
    tab = it.director.open_tab("/requests/{it.satellite()}")
    for label in ["Start in 2030", "Move to 2030", "Confirm", "Hand over"] { tab.click(label) }
    tab.type("New lead", "Amina (amina@example.com)")
    tab.click("Hand it over")
    expect compared(tab)[1] == "2031|$7m to build|$8m to build"

    for label in ["Accept the estimate", "Confirm"] { tab.click(label) }
    expect it.totals() == "5 1.5 9.5 9.5 3.5"
    for label in ["Start in 2029", "Move to 2029", "Confirm"] { tab.click(label) }
    expect it.totals() == "5 9.5 9.5 3.5 3.5"
  })
}

test "an estimate that a new year has overtaken says why it can't be accepted" {
  play_in_2028(first => {
    estimate(first.amina, first.station(), [6, 7], 1.5)
    tab = a_year_on().director.open_tab("/requests/{first.station()}")
    expect tab.is_visible(
      "The new estimate for Ground station is out of date, and can't be tried or accepted. 2028 has passed, so it stays a year of building, at $5m."
    )
    expect tab.is_disabled("Accept the estimate") and tab.is_enabled("Decline")
    expect not tab.is_visible("Try it on the plan")
  })
}

test "a project that has run shows which years keep the old running cost" {
  play_in_2028(_ => {
    _ = a_year_on()
    it = a_year_on()
    estimate(it.amina, it.station(), [6, 5], 3)
    tab = it.kofi.open_tab("/requests/{it.station()}")
    expect compared(tab)[2..]
      == ["2029|$1.5m to run|$1.5m to run", "2030 on|$1.5m to run|$3m to run"]

    accept_estimate(it.director, it.station())
    expect becomes_true(5s, () => figures(tab, "committed").starts_with("10 5 5"))
    expect tab.texts(css(".stats dd"))[4..6] == ["$3m", "in every year from 2030"]
    expect tab.texts(css(".costs div"))[2..] == ["Running, in 2029", "Running, each later year"]
    expect tab.texts(css(".costs .number")) == ["$6m", "$5m", "$1.5m", "$3m"]
  })
}

test "the director is told that returning or ending a project drops its estimate, and it does" {
  play_in_2028(it => {
    estimate(it.kofi, it.satellite(), [6, 7], 2)
    estimate(it.amina, it.station(), [6, 7], 2)
    (id, button, verb) = each(
      (it.satellite(), "Return to its lead", "Return it"),
      (it.station(), "End this project", "End it"),
    )
    tab = it.director.open_tab("/requests/{id}")
    tab.click(button)
    expect tab.has_text(css("dialog"), "Its new estimate is dropped.")
    tab.type("Why", "We can't go on.")
    tab.click(verb)
    expect not tab.is_visible("A new estimate is waiting")
    expect tab.texts(css(".event"))[4]
      == "Finance director thereby dropped the estimate of $6m + $7m to build and $2m a year"
  })
}

test "on a phone, the present and new figures are side by side, even the longest" {
  play_in_2028(it => {
    estimate(it.kofi, it.satellite(), List.filled(10, 999_999.99), 999_999.99)
    tab = it.amina.open_tab("/requests/{it.satellite()}")
    tab.resize(360, 800)
    cells = tab.bounding_boxes(css(".comparison td"))
    expect cells.size == 33 and cells.all(cell => cell.x >= 0.0 and cell.x + cell.width <= 360.0)
    expect cells[1].y == cells[2].y and not tab.overflows_horizontally(css("html, .comparison td"))
  })
}
