import test_tabs { css }
import server/scenarios
import ../main { play }
import ../setup/accounts { joined }
import ../setup/agencies { sample_agency }

with scenarios, test_tabs

test "every request is listed, newest first, with its accepted or earliest start" {
  play(() => {
    tab = sample_agency().kofi.open_tab("/requests")
    rows = tab.texts(css("tbody td")).chunks(8).map(cells => cells.join("|"))
    expect rows.size == 10
    expect rows[0] == "Lunar rover|Returned|Amina||$8m|$1m||"
    expect rows[1] == "Launch site|Waiting|Kofi||$85m|$12m|None on offer|"
    expect rows[4] == "Drought warnings|Waiting|Amina|Baobab-1 satellite|$5m|$1.5m|Earliest 2032|"
    expect rows[6] == "Baobab-1 satellite|Accepted|Amina|Ground station|$31m|$3m|2029|"
  })
}

test "the list says when there are no requests" {
  play(() => {
    expect joined("ann")
      .open_tab("/requests")
      .has_text(css("main"), "No request has been handed in yet.")
  })
}

test "the plan tells a lead which of their own requests have been returned" {
  play(() => {
    sample = sample_agency()
    expect sample.amina.open_tab("/").texts(css(".alert"))
      == ["Lunar rover has been returned to you."]
    expect sample.kofi.open_tab("/").count(css(".alert")) == 0
  })
}
