import test_tabs { css }
import server/scenarios { becomes_true, wait }
import ../../share/project { Proposal }
import ../main { play }
import ../setup/accounts { joined }
import ../setup/actions { accept, details_for, plan_for, proposal, send_back }
import ../setup/agencies { sample_agency }
import ./request { offered }

with scenarios, test_tabs

test "a lead sees the earliest start as they type, and hands the request in once" {
  play(() => {
    sample = sample_agency()
    tab = sample.kofi.open_tab("/")
    tab.click("New request")
    tab.type("Project", "Telescope")
    tab.type("Year 1", "5.5")
    for _ in 0..2 { tab.click("Add a year") }
    tab.click("Remove the last")
    tab.type("Year 2", "7")
    tab.type("Cost to run each year, in millions", "1")
    expect tab.is_visible("$12.5m in all")
      and offered(tab) == "2028 2030 2031 2032 2033 2034 2035 2036"
    tab.type("Has to follow", "Test lab")
    expect tab.is_visible("2030 is on offer.")

    tab.set_network(each(:ok, :lost_reply(1)))
    tab.click("Hand in")
    wait(45s)
    id = sample.id_of("Telescope")
    expect tab.address() == "/requests/{id}" and plan_for(sample.kofi).projects.size == 11
    expect details_for(sample.kofi, id).proposal
      == proposal("Telescope", [5.5, 7], 1, needs: sample.id_of("Test lab"))
  })
}

test "a wrong amount is explained, and what was typed stays" {
  play(() => {
    tab = sample_agency().kofi.open_tab("/new")
    tab.type("Project", "Telescope")
    tab.type("Year 1", each("-1", "5000000"))
    tab.type("Cost to run each year, in millions", "1")
    tab.click("Hand in")
    expect tab.is_visible("Enter an amount in millions, from 0 to 1,000,000.")
    expect tab.value("Project") == "Telescope"
  })
}

test "a lead revises a returned request, which then waits again" {
  play(() => {
    sample = sample_agency()
    tab = sample.amina.open_tab("/requests/{sample.id_of("Lunar rover")}")
    tab.click("Revise")
    tab.type("Year 2", "2")
    tab.click("Hand in again")
    expect tab.is_visible("Waiting") and tab.texts(css(".costs .number")) == ["$4m", "$2m", "$1m"]
  })
}

test "a request that's accepted while its lead types is locked, and they're told" {
  play(() => {
    sample = sample_agency()
    id = sample.id_of("Schools CubeSat")
    tab = sample.kofi.open_tab("/requests/{id}/revise")
    tab.type("Year 1", "4")
    accept(sample.director, id, 2027)
    expect becomes_true(
      5s,
      () => tab.is_visible("This request has been accepted, so it can't be changed."),
    )
    expect tab.is_disabled("Hand in again") and tab.value("Year 1") == "4"
  })
}

test "a request that's returned while its lead types isn't handed in again until they've seen why" {
  play(() => {
    sample = sample_agency()
    id = sample.id_of("Rocket range")
    tab = sample.kofi.open_tab("/requests/{id}/revise")
    tab.type("Year 1", "5")
    send_back(sample.director, id, reason: "Find a partner first.")
    wait(each(0s, 5s))
    tab.click("Hand in again")
    wait(5s)
    expect details_for(sample.kofi, id).status is :returned
    expect tab.is_visible("Finance director returned this: “Find a partner first.”")

    tab.click("Hand in again")
    expect tab.is_visible("Waiting")
      and details_for(sample.kofi, id).proposal == proposal("Rocket range", [5, 9, 7], 4)
  })
}

test "a request that's half written lasts through a reload, or a look at the plan" {
  play(() => {
    sample = sample_agency()
    address = each("/new", "/requests/{sample.id_of("Schools CubeSat")}/revise")
    tab = sample.kofi.open_tab(address)
    tab.type("Project", "Telescope")
    tab.type("What it's for", "To track debris.")
    tab.type("Has to follow", "Test lab")
    for _ in 0..(if address == "/new" { 2 } else { 1 }) { tab.click("Add a year") }
    for year in 1..=3 { tab.type("Year {year}", "{year}.5") }
    tab.type("Cost to run each year, in millions", "1")
    if each(true, false) {
      tab.reload()
    } else {
      tab.click("Plan")
      tab.back()
    }

    expect tab.value("Project") == "Telescope" and tab.is_visible("$7.5m in all")
    tab.click(if address == "/new" { "Hand in" } else { "Hand in again" })
    expect details_for(sample.kofi, sample.id_of("Telescope")).proposal == Proposal {
      ..proposal("Telescope", [1.5, 2.5, 3.5], 1, needs: sample.id_of("Test lab")),
      purpose: "To track debris.",
    }

    tab.visit("/new")
    expect tab.value("Project") == ""
  })
}

test "a request that's cancelled doesn't come back" {
  play(() => {
    tab = joined("ann").open_tab("/new")
    tab.type("Project", "Telescope")
    tab.click("Cancel")
    tab.click("New request")
    expect tab.value("Project") == ""
  })
}
