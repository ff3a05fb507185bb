import test_tabs { css }
import server/scenarios { wait }
import ../account { joined, signed_in }
import ../agency { director_with, plan_for }
import ../main { play }
import ./chart { figures }
import ./sample { sample_agency }

with scenarios, test_tabs

test "a new agency's director is led to set its ceilings, and a lead can't" {
  play(() => {
    (director, leads) = (signed_in("admin"), joined("ann").open_tab("/"))
    expect leads.is_visible("No start can be offered until the finance director sets the ceilings.")
    leads.visit("/ceilings")
    expect not leads.is_visible("Save ceilings")

    tab = director.open_tab("/")
    tab.click("Set the ceilings")
    tab.type("2027", "12.5")
    tab.click("Use 2027's for every year")
    tab.type("2036", "20")
    tab.click("Save ceilings")
    tab.click("Plan")
    expect figures(tab, "room") == "12.5 12.5 12.5 12.5 12.5 12.5 12.5 12.5 12.5 20"
    expect not tab.is_visible("Set the ceilings")
  })
}

test "new ceilings show whom they'd let in, and can't undercut what's committed" {
  play(() => {
    director = sample_agency().director
    tab = director.open_tab("/ceilings")
    tab.type("2030", "27")
    expect tab.texts(css(".shifts li")) == ["Rocket range comes forward from 2030 to 2029"]

    tab.type("2030", "17")
    expect tab.has_text(css(".effect"), "2030 would be $1m short of what's committed.")
    tab.click("Save ceilings")
    expect tab.texts(css(".fields .field-error"))
      == ["$18m is already committed in 2030, so this can't be less."]
    expect plan_for(director).ceilings.in_year(2030) == 24
  })
}

test "ceilings that are half typed last through a reload, or a look at the plan" {
  play(() => {
    director = director_with(10)
    tab = director.open_tab("/ceilings")
    tab.type("2027", "12")
    tab.click("Use 2027's for every year")
    tab.type("2036", "20")
    if each(true, false) {
      tab.reload()
    } else {
      tab.click("Plan")
      tab.click("Ceilings")
    }

    tab.click("Save ceilings")
    expect plan_for(director).ceilings.amounts == [12, 12, 12, 12, 12, 12, 12, 12, 12, 20]
  })
}

test "ceilings that were typed last year aren't put back under other years" {
  play(() => {
    _ = director_with(10)
    wait(24h * 305 + 14h)  // An hour before the new year.
    director = signed_in("admin")
    tab = director.open_tab("/ceilings")
    tab.type("2030", "99")
    tab.click("Plan")
    wait(2h)
    tab.visit("/ceilings")
    for year in 2028..=2037 { expect tab.value("{year}") == "10.00" }
  })
}

test "only a first ceiling that reads as an amount is copied to the other years" {
  play(() => {
    tab = sample_agency().director.open_tab("/ceilings")
    tab.type("2027", each("40,5", "", "-1", "1.005", "5000000"))
    expect tab.is_disabled("Use 2027's for every year")
    tab.type("2027", "40.5")
    tab.click("Use 2027's for every year")
    expect figures(tab, "room") == "27.5 26.5 26 22.5 28.5 33.5 33.5 33.5 33.5 33.5"
  })
}
