// Estimates on the plan, where anyone can try them and a director can accept them with starts.
import test_tabs { css }
import server/scenarios { TestClient, wait }
import ../setup/actions { estimate }
import ../setup/agencies { a_year_on, play_in_2028 }
import ../setup/old_stores { play_in_2028_new_or_old }
import ./board { in_lane }
import ./chart { figures }
import ./estimate_card { compared }

with scenarios, test_tabs

const try_station = "Try the new estimate for Ground station"

fn sheet_totals(person: TestClient) -> Text {
  Text(person.get("/plan.csv").body.replace("\"", "").lines()[3])
}

test "an overrun goes from its lead, by a colleague's trial, into the plan, in old data too" {
  play_in_2028_new_or_old(it => {
    aminas = it.amina.open_tab("/requests/{it.station()}")
    aminas.click("New estimate")
    aminas.type("2028", "7")
    aminas.type("Why", "Steel costs more.")
    aminas.click("Hand in")
    expect sheet_totals(it.kofi).starts_with("Committed,,5.00,9.50,8.50,3.50,")

    kofis = it.kofi.open_tab("/")
    expect figures(kofis, "committed").starts_with("5 9.5 8.5 3.5")
    expect in_lane(kofis, "Ground station", ".badge") == "New estimate"
      and kofis.count(css(".project .badge")) == 1
    kofis.click("Requests")
    expect kofis.texts(css("tbody td")).chunks(8).map(cells => cells[1])
      == ["Waiting", "Accepted", "Accepted New estimate"]
    kofis.click("Ground station")
    expect compared(kofis)[1] == "2028|$5m to build|$7m to build"
    kofis.click("Try it on the plan")
    expect kofis.is_visible("Trying Ground station at its new estimate.")
    expect kofis.texts(css(".shifts li")) == ["Test lab slips from 2028 to 2031"]
    expect in_lane(kofis, "Ground station", ".tried").starts_with("7 1.5 1.5")
    expect not kofis.received_text().contains("Steel") and not kofis.is_visible("Accept")

    office = it.director.open_tab(kofis.address())
    office.click("Accept")
    office.click("Confirm")
    expect office.address() == "/" and office.count(css(".project .badge")) == 0
    expect figures(office, "committed").starts_with("7 9.5 8.5 3.5")
    expect sheet_totals(it.kofi).starts_with("Committed,,7.00,9.50,8.50,3.50,")
    wait(5s)
    expect aminas.texts(css(".event"))[2..] == [
      "Amina handed in a new estimate of $6m + $7m to build and $1.5m a year",
      "Finance director accepted the estimate of $6m + $7m to build and $1.5m a year",
    ]
  })
}

test "the director fits a slip in by moving the project that it holds up" {
  play_in_2028(it => {
    estimate(it.amina, it.station(), [6, 3, 2], 1.5)
    tab = it.director.open_tab("/")
    tab.click(try_station)
    expect tab.has_text(
      css(".trial-bar"),
      "It wouldn't be finished before Satellite starts in 2029.",
    ) and tab.is_disabled("Accept")

    tab.click("Start Satellite in 2030")
    tab.click("Start Test lab in 2030")
    expect tab.has_text(css(".trial-bar"), "2030 would be $3.5m over its ceiling.")
      and tab.is_disabled("Accept")

    tab.click("Start Test lab in 2030")
    tab.click("Accept")
    expect tab.is_visible("Ground station at its new estimate, Satellite in 2030.")
    tab.click("Confirm")
    expect figures(it.kofi.open_tab("/"), "committed").starts_with("3 2 9.5 8.5 3.5")
  })
}

test "one project's estimate is tried along with another start for it, and can be taken off again" {
  play_in_2028(it => {
    estimate(it.kofi, it.satellite(), [8, 8], 2)
    tab = it.amina.open_tab("/")
    tab.click("Start Satellite in 2030")
    tab.click("Try the new estimate for Satellite")
    expect tab.is_visible("Trying Satellite in 2030 at its new estimate.")
    expect figures(tab, "committed").starts_with("5 1.5 9.5 9.5 3.5")
    tab.click("Try the new estimate for Satellite")
    expect figures(tab, "committed").starts_with("5 1.5 9.5 8.5 3.5")
  })
}

test "a trial isn't accepted if its estimate is replaced while the director is confirming" {
  play_in_2028(it => {
    estimate(it.amina, it.station(), [6, 7], 1.5)
    tab = it.director.open_tab("/")
    tab.click(try_station)
    tab.click("Start Test lab in 2031")
    tab.click("Accept")
    estimate(it.amina, it.station(), [6, 8], 1.5)
    wait(each(0s, 5s))
    tab.click("Confirm")
    expect tab.has_text(css("body"), "changed since") and it.totals() == "5 9.5 8.5 3.5 3.5"
  })
}

test "an estimate that a new year has overtaken can't be tried, even by an address from before" {
  play_in_2028(it => {
    estimate(it.amina, it.station(), [6, 7], 1.5)
    earlier = it.director.open_tab("/")
    earlier.click(try_station)
    address = earlier.address()
    earlier.close()

    tab = a_year_on().director.open_tab(address)
    expect in_lane(tab, "Ground station", ".estimate-mark > *") == "New estimate Out of date"
    expect not tab.is_visible(try_station) and tab.count(css(".trial-bar")) == 0
  })
}
