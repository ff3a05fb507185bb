// A director gives a request to another lead, from its screen.
import test_tabs { BrowserTab, css }
import server/scenarios
import ../agency { details_for, director_with, hand_in, plan_for, send_back }
import ../main { play }
import ../people { invited }

with scenarios, test_tabs

fn hand_to(tab: BrowserTab, name: Str) {
  tab.click("Hand over")
  tab.type("New lead", "{name} ({name.lower_ascii()}@example.com)")
  tab.click("Hand it over")
}

test "a returned request goes on under another lead when its own has left" {
  play(() => {
    (director, (amina, amina_id), (kofi, _)) =
      (director_with(10), invited("Amina"), invited("Kofi"))
    id = hand_in(amina, "Ground station", [6, 5], 1.5)
    send_back(director, id, reason: "Too dear.")
    director.send(Server.people.set_disabled(amina_id, true))

    office = director.open_tab("/requests/{id}")
    hand_to(office, "Kofi")
    expect office.texts(css("main > header p")) == ["Returned Led by Kofi"]

    tab = kofi.open_tab("/")
    expect tab.is_visible("Ground station has been returned to you.")
    tab.click("Ground station")
    expect tab.is_visible("Finance director returned this: “Too dear.”")
    expect tab.texts(css(".event")) == [
      "Amina handed it in, at $11m and then $1.5m a year",
      "Finance director returned it",
      "Finance director handed it from Amina to Kofi",
    ]

    tab.click("Revise")
    tab.type("Year 1", "5")
    tab.type("Year 2", "4")
    tab.click("Hand in again")
    office.reload()
    office.click("Accept for 2027")
    office.click("Confirm")
    expect details_for(kofi, id).status == :accepted(2027)
    expect [2027, 2028, 2029].map(year => plan_for(kofi).committed(year)) == [5, 4, 1.5]
  })
}
