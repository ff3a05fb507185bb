// What the server does when a director gives a request to another lead.
import calls { Edit }
import server/scenarios { TestClient, stored_rows }
import ./decisions
import ./history
import ./main { play }
import ./people
import ./requests
import ./setup/accounts { id_of, invited }
import ./setup/actions { accept, details_for, hand_over, plan_for, proposal, race, revise, seen_by }
import ./setup/agencies { one_request_agency }

with scenarios

fn expect_shut_out(lead: TestClient, id: Str) {
  expect details_for(lead, id).allowed == [:see]
  expect lead.send(Server.history.lines(id)) fails e and e.kind is :forbidden
  expect lead.send(Server.history.comment(id, "Me too.")) fails e and e.kind is :forbidden
}

test "an accepted request changes hands and comes back, and its history goes with it" {
  play(() => {
    it = one_request_agency()
    accept(it.director, it.station(), 2027)
    hand_over(it.director, it.station(), it.kofi_id)
    plan = plan_for(it.amina)
    expect plan.years()[..4].map(year => plan.committed(year)) == [6, 5, 1.5, 1.5]
    expect plan.projects.get(it.station())?.lead == "Kofi"
    expect it.amina.get("/plan.csv").contains("Ground station,Kofi,")

    it.kofi.send(Server.history.comment(it.station(), "I've seen the site."))
    expect revise(it.kofi, it.station(), proposal("Ground station", [5], 1)) fails e
      and e.message.contains("stands accepted")
    expect_shut_out(it.amina, it.station())

    hand_over(it.director, it.station(), it.amina_id)
    expect it.amina.send(Server.history.lines(it.station())).map(line => (line.author, line.event))
      == [
        ("Amina", :handed_in(proposal("Ground station", [6, 5], 1.5).costs)),
        ("Finance director", :accepted(2027)),
        ("Finance director", :handed_over("Amina", "Kofi")),
        ("Kofi", :commented("I've seen the site.")),
        ("Finance director", :handed_over("Kofi", "Amina")),
      ]
    expect_shut_out(it.kofi, it.station())
  })
}

test "a lead can't hand a request over, and only another lead who can sign in can be given it" {
  play(() => {
    it = one_request_agency()
    ((_, deputy_id), (_, gone_id)) = (invited("deputy", :director), invited("gone"))
    _ = it.director.send(Server.people.set_disabled(gone_id, true))
    it.director.send(Server.people.invite("New", "new@example.com", :lead))
    before = (stored_rows("requests"), stored_rows("history"))
    expect before.0.size == 1 and before.1.size == 1

    for lead in [it.amina, it.kofi] {
      expect hand_over(lead, it.station(), it.kofi_id) fails e and e.kind is :forbidden
    }

    own_id = id_of(it.director, "admin")
    for to in [it.amina_id, own_id, deputy_id, gone_id, id_of(it.director, "new"), "nobody", ""] {
      expect hand_over(it.director, it.station(), to) fails e
        and e.message == "Choose another project lead, who has joined and isn't disabled."
    }

    expect (stored_rows("requests"), stored_rows("history")) == before
  })
}

test "a director can't hand over a request of their own, but another director can" {
  play(() => {
    it = one_request_agency()
    _ = it.director.send(Server.people.set_role(it.amina_id, :director))
    expect hand_over(it.amina, it.station(), it.kofi_id) fails e
      and e.message == "Another director has to hand over your own request."
    expect details_for(it.amina, it.station()).lead == "Amina"
    hand_over(it.director, it.station(), it.kofi_id)
    expect details_for(it.amina, it.station()).lead == "Kofi"
  })
}

test "a hand-over and a revision are each only for the request that was seen" {
  play(() => {
    it = one_request_agency()
    (opened, cheaper) =
      (seen_by(it.director, it.station()), proposal("Ground station", [5, 4], 1.5))
    revise(it.amina, it.station(), cheaper)
    expect it.director.send(Server.decisions.hand_over(opened, it.kofi_id)) fails e
      and e.code == "changed_elsewhere"

    late = Server.requests.revise(
      seen_by(it.amina, it.station()),
      Edit.of(cheaper, proposal("Palace", [9], 1)),
    )
    hand_over(it.director, it.station(), it.kofi_id)
    expect it.amina.send(late) fails e and e.message == "Only its own lead can change a request."
    hand_over(it.director, it.station(), it.amina_id)
    expect it.amina.send(late) fails e and e.code == "changed_elsewhere"
    expect details_for(it.amina, it.station()).proposal == cheaper
  })
}

test "a hand-over races another, or its lead's withdrawal, and only one is saved" {
  play(() => {
    it = one_request_agency()
    ((deputy, _), (_, zola_id)) = (invited("deputy", :director), invited("Zola"))
    seen = seen_by(it.director, it.station())
    (rival, if_it_wins) = if each(true, false) {
      (deputy.new_call(Server.decisions.hand_over(seen, zola_id)), "Zola")
    } else {
      (it.amina.new_call(Server.requests.withdraw(seen)), "Amina")
    }

    statuses = race(it.director.new_call(Server.decisions.hand_over(seen, it.kofi_id)), rival)
    expect statuses.count(status => status == 200) == 1
    expect details_for(it.director, it.station()).lead
      == if statuses[0] == 200 { "Kofi" } else { if_it_wins }
    expect it.director.send(Server.history.lines(it.station())).size == 2
  })
}
