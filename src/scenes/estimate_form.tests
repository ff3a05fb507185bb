// A lead writes a new estimate.
import test_tabs { css }
import server/scenarios { wait }
import ../setup/actions { costs, details_for, end, events }
import ../setup/agencies { a_year_on, play_in_2028 }
import ./chart { figures }
import ./estimate_card { compared, verdict }

with scenarios, test_tabs

const running = "Cost to run each year, in millions"

test "the form opens with the present figures, and says as the lead types whether new ones fit" {
  play_in_2028(it => {
    tab = it.amina.open_tab("/requests/{it.station()}")
    tab.click("New estimate")
    expect ["2027", "2028", running].map(field => tab.value(field).to_float()) == [6.0, 5.0, 1.5]

    tab.type("2028", "7")
    expect verdict(tab) == "It fits the ceilings. Test lab slips from 2028 to 2031"
    tab.click("Add a year")
    tab.type("2029", "2.25")
    expect verdict(tab)
      == "It holds up another project. It wouldn't be finished before Satellite starts in 2029. It doesn't fit the ceilings. 2029 would be $0.25m over its ceiling."
    expect figures(tab, "committed").starts_with("7 10.25 8.5 3.5")
    expect compared(tab)[2] == "2029|$1.5m to run|$2.25m to build"

    tab.type("Why", "The dish is late.")
    if each(true, false) { tab.reload() } else { tab.set_network(:lost_reply(1)) }
    tab.click("Hand in")
    wait(45s)
    expect tab.address() == "/requests/{it.station()}"
      and tab.is_visible("A new estimate is waiting")
    expect events(it.amina, it.station())[2..]
      == [:estimated(costs([6, 7, 2.25], 1.5), "The dish is late.")]
  })
}

test "the form refuses no change, a past year, a blank reason or an eleventh year, but not an early end" {
  play_in_2028(it => {
    tab = it.amina.open_tab("/requests/{it.station()}/estimate")
    tab.type("Why", "Just in case.")
    tab.click("Hand in")
    expect tab.has_text(css("form"), "This changes none of the present figures.")

    tab.type("2027", "7")
    tab.click("Hand in")
    expect tab.has_text(css("form"), "2027 has passed, so it stays a year of building, at $6m.")

    tab.type("2027", "6")
    for _ in 0..8 { tab.click("Add a year") }
    expect tab.is_visible("2036") and tab.is_disabled("Add a year")
    for _ in 0..9 { tab.click("Remove the last") }
    expect tab.is_disabled("Remove the last")
    tab.type("Why", "  ")
    tab.click("Hand in")
    expect details_for(it.amina, it.station()).estimate is none

    tab.type("Why", "It was finished early.")
    tab.click("Hand in")
    expect details_for(it.amina, it.station()).estimate == costs([6], 1.5)
  })
}

test "the form says at once that a year which was run can't become a year of building" {
  play_in_2028(_ => {
    _ = a_year_on()
    it = a_year_on()
    tab = it.amina.open_tab("/requests/{it.station()}/estimate")
    tab.click("Add a year")
    tab.type("2029", "1.5")
    expect tab.is_visible("2029 has passed, so it stays a year of running.")
  })
}

test "a replacement begins from the present figures, and not from the last estimate's" {
  play_in_2028(it => {
    tab = it.kofi.open_tab("/requests/{it.satellite()}")
    for field in ["2029", "2030"] {
      tab.click("New estimate")
      expect tab.is_visible("This will replace the estimate that's waiting.") == (field == "2030")
      tab.type(field, "9")
      tab.type("Why", "The launch is dearer.")
      tab.click("Hand in")
    }

    expect tab.texts(css(".event"))[3]
      == "Kofi replaced the estimate with one of $8m + $9m to build and $2m a year"
  })
}

test "only the lead of an accepted project that isn't ended is offered the form" {
  play_in_2028(it => {
    (person, id) = each(
      (it.kofi, it.station()),
      (it.director, it.satellite()),
      (it.kofi, it.lab()),
      (it.amina, it.station()),
    )
    if person == it.amina { end(it.director, it.station()) }
    tab = person.open_tab("/requests/{id}")
    expect not tab.is_visible("New estimate")
    tab.visit("/requests/{id}/estimate")
    expect tab.is_disabled("Hand in") and tab.count(css(".alert.warning")) == 1
  })
}
