// The "Why" column of the list, beside the spreadsheet's.
import test_tabs { BrowserTab, becomes_true, css }
import server/scenarios { wait }
import ../history
import ../setup/accounts { id_of }
import ../setup/actions {
  accept, accept_estimate, accept_together, decline_estimate, details_for, end, estimate, hand_over,
  revise, send_back, withdraw,
}
import ../setup/agencies { Agency, play_in_2028 }
import ../setup/old_stores { play_before_reasons }
import ../spreadsheet { longest_reason, why_in_sheet }

with scenarios, test_tabs

// The last cell of each row, with the newest request first.
pub fn whys(tab: BrowserTab) -> List<Text> {
  tab.texts(css("tbody td")).chunks(8).map(cells => Text(cells[7]))
}

fn expect_whys(tab: BrowserTab, lab: Str = "", satellite: Str = "", station: Str = "") {
  wait(2s)
  expect whys(tab) == [lab, satellite, station]
}

fn hand_in_again(it: Agency, id: Str) { revise(it.kofi, id, details_for(it.kofi, id).proposal) }

test "a returned request has its latest reason, in lists that are open, until its lead acts" {
  play_in_2028(it => {
    (tab, kofis) = (it.director.open_tab("/requests"), it.kofi.open_tab("/requests"))
    expect tab.texts(css("thead th"))
      == ["Project", "Status", "Lead", "Has to follow", "To build", "To run a year", "Start", "Why"]
    expect_whys(tab)

    send_back(it.director, it.lab(), reason: "Get a second quote.")
    expect_whys(tab, lab: "Get a second quote.")
    expect_whys(kofis, lab: "Get a second quote.")
    tab.type("Search", "quote")
    wait(1s)
    expect tab.texts(css(".row-link")) == ["Test lab"]
    tab.type("Search", "")
    expect why_in_sheet(it.director, "Test lab") is none

    hand_in_again(it, it.lab())
    expect_whys(tab)
    send_back(it.director, it.lab(), reason: "Still too dear.")
    expect_whys(tab, lab: "Still too dear.")
    withdraw(it.kofi, it.lab())
    expect_whys(tab)
  })
}

fn expect_for_station(it: Agency, tab: BrowserTab, reason: Str) {
  expect_whys(tab, station: reason)
  expect why_in_sheet(it.director, "Ground station") == reason
}

test "an estimate's reason is shown once it's accepted, until another is or the project ends" {
  play_in_2028(it => {
    tab = it.director.open_tab("/requests")
    estimate(it.amina, it.station(), [6, 7], 1.5, reason: "Steel costs more.")
    expect_for_station(it, tab, "")
    accept_estimate(it.director, it.station())
    expect_for_station(it, tab, "Steel costs more.")
    expect_whys(it.amina.open_tab("/requests"), station: "Steel costs more.")

    it.amina.send(Server.history.comment(it.station(), "Thank you."))
    expect_for_station(it, tab, "Steel costs more.")
    estimate(it.amina, it.station(), [6, 8], 1.5, reason: "Freight.")
    expect_for_station(it, tab, "Steel costs more.")
    decline_estimate(it.director, it.station(), reason: "Too dear.")
    expect_for_station(it, tab, "Steel costs more.")
    estimate(it.amina, it.station(), [6, 9], 1.5, reason: "Customs.")
    expect_for_station(it, tab, "Steel costs more.")
    estimate(it.amina, it.station(), [6, 6], 1.5, reason: "Found a cheaper dish.")
    expect_for_station(it, tab, "Steel costs more.")

    accept_estimate(it.director, it.station())
    expect_for_station(it, tab, "Found a cheaper dish.")
    end(it.director, it.station(), reason: "Sold to the university.")
    expect_for_station(it, tab, "Sold to the university.")
  })
}

fn expect_for_satellite(it: Agency, tab: BrowserTab, reason: Str) {
  expect_whys(tab, satellite: reason)
  expect why_in_sheet(it.director, "Satellite") == reason
}

test "an estimate's reason lasts through moves, but not once the request is handed in again" {
  play_in_2028(it => {
    tab = it.director.open_tab("/requests")
    estimate(it.kofi, it.satellite(), [8, 8], 2, reason: "The launch is dearer.")
    accept_together(it.director, [(it.satellite(), 2030)], estimates: [it.satellite()])
    expect_for_satellite(it, tab, "The launch is dearer.")
    accept(it.director, it.satellite(), 2031)
    expect_for_satellite(it, tab, "The launch is dearer.")

    send_back(it.director, it.satellite(), reason: "Wait for our partner.")
    expect_whys(tab, satellite: "Wait for our partner.")
    hand_in_again(it, it.satellite())
    accept(it.director, it.satellite(), 2030)
    expect_for_satellite(it, tab, "")
  })
}

test "another lead's list has no reason to show or to find, unless the request becomes theirs" {
  play_in_2028(it => {
    send_back(it.director, it.lab(), reason: "Get a second quote.")
    (aminas, kofis) = (it.amina.open_tab("/requests"), it.kofi.open_tab("/requests"))
    expect_whys(aminas)
    aminas.type("Search", "quote")
    wait(1s)
    expect aminas.count(css(".row-link")) == 0
    expect not aminas.received_text().contains("second quote")
    aminas.type("Search", "")

    hand_over(it.director, it.lab(), id_of(it.director, "amina"))
    expect_whys(aminas, lab: "Get a second quote.")
    expect_whys(kofis)
  })
}

test "the longest reason takes two lines, on a phone too, and its last word is found" {
  play_in_2028(it => {
    reason = each(longest_reason(), "{"x".repeat(1_994)}baobab", "{"So.\n".repeat(498)}A\nbaobab")
    end(it.director, it.station(), reason: reason)
    send_back(it.director, it.lab(), reason: "No.")
    tab = it.director.open_tab("/requests")
    for width in [1280, 390] {
      tab.resize(width, 800)
      [one_line, long] = tab.bounding_boxes(css(".why")) else panic("two rows have a reason")
      expect (long.height - 2.0 * one_line.height).abs() < 1.0
      expect long.x + long.width <= F64(width)
      expect not tab.overflows_horizontally(css("html, main, :has(> table), tbody td"))
    }

    tab.type("Search", "baobab")
    expect becomes_true(2s, () => tab.texts(css(".row-link")) == ["Ground station"])
  })
}

test "the list has the reasons that the last release saved" {
  play_before_reasons(it => {
    tab = it.director.open_tab("/requests")
    expect_whys(tab, lab: "Get a second quote.", station: "Steel costs more.")
  })
}
