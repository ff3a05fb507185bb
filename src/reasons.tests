// Which reason the server gives for each request, and to whom.
import server/scenarios { TestClient }
import ./history
import ./people
import ./setup/accounts { id_of, signed_in }
import ./setup/actions {
  accept_estimate, decline_estimate, end, estimate, hand_over, send_back, withdraw_estimate,
}
import ./setup/agencies { Agency, play_in_2028 }

with scenarios

// For the station, the satellite and the lab.
fn reasons_for(person: TestClient, agency: Agency) -> List<Text> {
  found = person.send(Server.reasons.readable())
  [agency.station(), agency.satellite(), agency.lab()].map(
    id => Text(found.get(id)?.reason else "")
  )
}

fn give_each_a_reason(it: Agency) {
  end(it.director, it.station(), reason: "Sold.")
  estimate(it.kofi, it.satellite(), [8, 8], 2, reason: "The launch is dearer.")
  accept_estimate(it.director, it.satellite())
  send_back(it.director, it.lab(), reason: "Get a second quote.")
}

test "a director is given every reason, and a lead only those of their own requests" {
  play_in_2028(it => {
    expect it.director.send(Server.reasons.readable()).is_empty()
    give_each_a_reason(it)
    expect reasons_for(it.director, it) == ["Sold.", "The launch is dearer.", "Get a second quote."]
    expect reasons_for(it.amina, it) == ["Sold.", "", ""]
    expect reasons_for(it.kofi, it) == ["", "The launch is dearer.", "Get a second quote."]
  })
}

test "a hand-over leaves the reason as it is, for the new lead and not the former" {
  play_in_2028(it => {
    give_each_a_reason(it)
    hand_over(it.director, it.station(), id_of(it.director, "kofi"))
    for id in [it.satellite(), it.lab()] { hand_over(it.director, id, id_of(it.director, "amina")) }
    expect reasons_for(it.director, it) == ["Sold.", "The launch is dearer.", "Get a second quote."]
    expect reasons_for(it.amina, it) == ["", "The launch is dearer.", "Get a second quote."]
    expect reasons_for(it.kofi, it) == ["Sold.", "", ""]
  })
}

test "a lead is given others' reasons only while they're a director" {
  play_in_2028(it => {
    give_each_a_reason(it)
    _ = it.director.send(Server.people.set_role(id_of(it.director, "amina"), :director))
    expect reasons_for(signed_in("Amina"), it)[2] == "Get a second quote."
    _ = it.director.send(Server.people.set_role(id_of(it.director, "amina"), :lead))
    expect reasons_for(signed_in("Amina"), it) == ["Sold.", "", ""]
  })
}

test "of estimates with the same figures, only the accepted one's reason is given" {
  play_in_2028(it => {
    estimate(it.amina, it.station(), [6, 7], 1.5, reason: "Withdrawn.")
    withdraw_estimate(it.amina, it.station())
    estimate(it.amina, it.station(), [6, 7], 1.5, reason: "Declined.")
    decline_estimate(it.director, it.station())
    estimate(it.amina, it.station(), [6, 7], 1.5, reason: "Replaced.")
    estimate(it.amina, it.station(), [6, 7], 1.5, reason: "Accepted.")
    it.director.send(Server.history.comment(it.station(), "That's better."))
    expect reasons_for(it.director, it) == ["", "", ""]

    accept_estimate(it.director, it.station())
    estimate(it.amina, it.station(), [6, 8], 1.5, reason: "Withdrawn later.")
    withdraw_estimate(it.amina, it.station())
    expect reasons_for(it.director, it) == ["Accepted.", "", ""]
  })
}

test "returning or ending a project gives that reason, and not its dropped estimate's" {
  play_in_2028(it => {
    estimate(it.amina, it.station(), [6, 7], 1.5)
    estimate(it.kofi, it.satellite(), [8, 8], 2)
    send_back(it.director, it.satellite(), reason: "Wait.")
    end(it.director, it.station(), reason: "Sold.")
    expect reasons_for(it.director, it) == ["Sold.", "Wait.", ""]
  })
}
