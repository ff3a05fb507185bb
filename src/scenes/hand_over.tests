// A director gives a request to another lead, from its screen.
import test_tabs { BrowserTab, css }
import server/scenarios { TestClient, wait }
import ../history
import ../main { play }
import ../people
import ../requests { Details }
import ../setup/accounts { invited, signed_in }
import ../setup/actions {
  accept, details_for, end, hand_over, plan_for, revise, proposal, send_back, withdraw,
}
import ../setup/agencies { one_request_agency }
import ../setup/old_stores { play_before_hand_overs }

with scenarios, test_tabs

fn hand_to(tab: BrowserTab, name: Str) {
  tab.click("Hand over")
  tab.type("New lead", "{name} ({name.lower_ascii()}@example.com)")
  tab.click("Hand it over")
}

// Amina's ground station has been returned as too dear, and she has been disabled.
fn finish_under_kofi(director: TestClient, kofi: TestClient, id: Str) {
  office = director.open_tab("/requests/{id}")
  hand_to(office, "Kofi")
  expect office.texts(css("main > header p")) == ["Returned Led by Kofi"]

  tab = kofi.open_tab("/")
  expect tab.is_visible("Ground station has been returned to you.")
  tab.click("Ground station")
  expect tab.is_visible("Finance director returned this: “Too dear.”")
  expect tab.texts(css(".event")) == [
    "Amina handed it in, at $11m and then $1.5m a year",
    "Finance director returned it",
    "Finance director handed it from Amina to Kofi",
  ]

  tab.click("Revise")
  tab.type("Year 1", "5")
  tab.type("Year 2", "4")
  tab.click("Hand in again")
  office.reload()
  office.click("Accept for 2027")
  office.click("Confirm")
  expect details_for(kofi, id).status == :accepted(2027)
  expect [2027, 2028, 2029].map(year => plan_for(kofi).committed(year)) == [5, 4, 1.5]
}

test "a returned request goes on under another lead when its own has left" {
  play(() => {
    it = one_request_agency()
    send_back(it.director, it.station(), reason: "Too dear.")
    _ = it.director.send(Server.people.set_disabled(it.amina_id, true))
    finish_under_kofi(it.director, it.kofi, it.station())
  })
}

test "so does one that was stranded before there were hand-overs" {
  play_before_hand_overs((director, kofi, id) => finish_under_kofi(director, kofi, id))
}

type Stage = waiting | returned | withdrawn | accepted | under_way | ended
type Departure = stays | disabled | made_director

test "whatever becomes of a request and its lead, another can take it up where they left off" {
  set_time_limit(5m)
  play(() => {
    first = one_request_agency()
    (id, amina_id, stage) = (first.station(), first.amina_id, each(Stage.all))
    if stage is :returned { send_back(first.director, id) }
    if stage is :withdrawn { withdraw(first.amina, id) }
    if stage is :accepted | :under_way | :ended { accept(first.director, id, 2027) }
    if stage is :under_way | :ended { wait(24h * 310) }
    (director, lead, kofi) = (signed_in("admin"), signed_in("Amina"), signed_in("Kofi"))
    if stage is :ended { end(director, id) }

    (left, lines) = (details_for(lead, id), lead.send(Server.history.lines(id)))
    match each(Departure.all) {
      :stays => {}
      :disabled => _ = director.send(Server.people.set_disabled(amina_id, true))
      :made_director => _ = director.send(Server.people.set_role(amina_id, :director))
    }

    hand_to(director.open_tab("/requests/{id}"), "Kofi")
    taken = details_for(kofi, id)
    expect taken == Details { ..left, lead: "Kofi", version: taken.version }
    expect kofi.send(Server.history.lines(id)).starts_with(lines)
  })
}

test "the director picks from the other leads who can sign in, by name and address" {
  play(() => {
    it = one_request_agency()
    _ = invited("deputy", :director)
    it.director.send(Server.people.invite("New", "new@example.com", :lead))
    _ = it.director.send(Server.people.set_disabled(it.kofi_id, true))
    tab = it.director.open_tab("/requests/{it.station()}")
    tab.click("Hand over")
    expect tab.texts(css("option")) == ["Choose a project lead"]
    expect tab.is_visible("No other project lead can take it. Invite one.")

    tab.click("Cancel")
    _ = invited("bo")
    _ = it.director.send(Server.people.set_disabled(it.kofi_id, false))
    tab.click("Hand over")
    expect tab.texts(css("option"))
      == ["Choose a project lead", "bo (bo@example.com)", "Kofi (kofi@example.com)"]
    tab.click("Hand it over")
    expect details_for(it.director, it.station()).lead == "Amina"

    expect not it.amina.open_tab("/requests/{it.station()}").is_visible("Hand over")
    expect it.amina.send(Server.people.successors(it.station())) fails e and e.kind is :forbidden
  })
}

test "a hand-over is stopped if the request is revised while the director is choosing" {
  play(() => {
    it = one_request_agency()
    tab = it.director.open_tab("/requests/{it.station()}")
    tab.click("Hand over")
    tab.type("New lead", "Kofi (kofi@example.com)")
    revise(it.amina, it.station(), proposal("Ground station", [5, 4], 1.5))
    wait(each(0s, 5s))
    tab.click("Hand it over")
    expect tab.has_text(css("body"), "changed")
      and details_for(it.director, it.station()).lead == "Amina"
  })
}

test "a former lead's open tabs become like any other lead's" {
  play(() => {
    it = one_request_agency()
    send_back(it.director, it.station(), reason: "Too dear.")
    addresses = ["/", "/requests/{it.station()}", "/requests/{it.station()}/revise"]
    tabs = addresses.map(address => it.amina.open_tab(address))
    expect tabs[1].has_text(css("main"), "Too dear.") and tabs[2].has_text(css("main"), "Too dear.")

    hand_over(it.director, it.station(), it.kofi_id)
    it.kofi.send(Server.history.comment(it.station(), "The quote was padded."))
    wait(10s)
    other = invited("Other").0
    for index, tab in tabs {
      expect tab.texts(css("main")) == other.open_tab(addresses[index]).texts(css("main"))
      expect not tab.received_text().contains("padded") and tab.count(css(".toast")) == 0
    }

    expect tabs[1].texts(css("main > header p")) == ["Returned Led by Kofi"]
    expect tabs[2].is_disabled("Hand in again")
  })
}
