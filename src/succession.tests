// What the server does when a director gives a request to another lead.
import calls { Edit }
import server/scenarios { TestClient, stored_rows }
import ./decisions
import ./history
import ./main { play }
import ./people
import ./requests
import ./setup/accounts { id_of, invited }
import ./setup/actions {
  accept, details_for, director_with, hand_in, hand_over, plan_for, proposal, race, revise, seen_by,
}

with scenarios

// `id` is Amina's ground station, which is waiting.
pub data Cast {
  director: TestClient,
  amina: TestClient,
  amina_id: Text,
  kofi: TestClient,
  kofi_id: Text,
  id: Text,
}

pub fn new_cast() -> Cast {
  (director, (amina, amina_id), (kofi, kofi_id)) =
    (director_with(10), invited("Amina"), invited("Kofi"))
  id = hand_in(amina, "Ground station", [6, 5], 1.5)
  Cast { director, amina, amina_id, kofi, kofi_id, id }
}

fn expect_shut_out(lead: TestClient, id: Str) {
  expect details_for(lead, id).allowed == [:see]
  expect lead.send(Server.history.lines(id)) fails e and e.kind is :forbidden
  expect lead.send(Server.history.comment(id, "Me too.")) fails e and e.kind is :forbidden
}

test "an accepted request changes hands and comes back, and its history goes with it" {
  play(() => {
    Cast { director, amina, amina_id, kofi, kofi_id, id } = new_cast()
    accept(director, id, 2027)
    hand_over(director, id, kofi_id)
    plan = plan_for(amina)
    expect plan.years()[..4].map(year => plan.committed(year)) == [6, 5, 1.5, 1.5]
    expect plan.projects.get(id)?.lead == "Kofi"
    expect amina.get("/plan.csv").contains("Ground station,Kofi,")

    kofi.send(Server.history.comment(id, "I've seen the site."))
    expect revise(kofi, id, proposal("Ground station", [5], 1)) fails e
      and e.message.contains("stands accepted")
    expect_shut_out(amina, id)

    hand_over(director, id, amina_id)
    expect amina.send(Server.history.lines(id)).map(line => (line.author, line.event)) == [
      ("Amina", :handed_in(proposal("Ground station", [6, 5], 1.5).costs)),
      ("Finance director", :accepted(2027)),
      ("Finance director", :handed_over("Amina", "Kofi")),
      ("Kofi", :commented("I've seen the site.")),
      ("Finance director", :handed_over("Kofi", "Amina")),
    ]
    expect_shut_out(kofi, id)
  })
}

test "a lead can't hand a request over, and only another lead who can sign in can be given it" {
  play(() => {
    Cast { director, amina, amina_id, kofi, kofi_id, id } = new_cast()
    ((_, deputy_id), (_, gone_id)) = (invited("deputy", :director), invited("gone"))
    _ = director.send(Server.people.set_disabled(gone_id, true))
    director.send(Server.people.invite("New", "new@example.com", :lead))
    before = (stored_rows("requests"), stored_rows("history"))
    expect before.0.size == 1 and before.1.size == 1

    for lead in [amina, kofi] {
      expect hand_over(lead, id, kofi_id) fails e and e.kind is :forbidden
    }

    own_id = id_of(director, "admin")
    for to in [amina_id, own_id, deputy_id, gone_id, id_of(director, "new"), "nobody", ""] {
      expect hand_over(director, id, to) fails e
        and e.message == "Choose another project lead, who has joined and isn't disabled."
    }

    expect (stored_rows("requests"), stored_rows("history")) == before
  })
}

test "a director can't hand over a request of their own, but another director can" {
  play(() => {
    Cast { director, amina, amina_id, kofi_id, id, .. } = new_cast()
    _ = director.send(Server.people.set_role(amina_id, :director))
    expect hand_over(amina, id, kofi_id) fails e
      and e.message == "Another director has to hand over your own request."
    expect details_for(amina, id).lead == "Amina"
    hand_over(director, id, kofi_id)
    expect details_for(amina, id).lead == "Kofi"
  })
}

test "a hand-over and a revision are each only for the request that was seen" {
  play(() => {
    Cast { director, amina, amina_id, kofi_id, id, .. } = new_cast()
    (opened, cheaper) = (seen_by(director, id), proposal("Ground station", [5, 4], 1.5))
    revise(amina, id, cheaper)
    expect director.send(Server.decisions.hand_over(opened, kofi_id)) fails e
      and e.code == "changed_elsewhere"

    late = Server.requests.revise(seen_by(amina, id), Edit.of(cheaper, proposal("Palace", [9], 1)))
    hand_over(director, id, kofi_id)
    expect amina.send(late) fails e and e.message == "Only its own lead can change a request."
    hand_over(director, id, amina_id)
    expect amina.send(late) fails e and e.code == "changed_elsewhere"
    expect details_for(amina, id).proposal == cheaper
  })
}

test "a hand-over races another, or its lead's withdrawal, and only one is saved" {
  play(() => {
    Cast { director, amina, kofi_id, id, .. } = new_cast()
    ((deputy, _), (_, zola_id)) = (invited("deputy", :director), invited("Zola"))
    seen = seen_by(director, id)
    (rival, if_it_wins) = if each(true, false) {
      (deputy.new_call(Server.decisions.hand_over(seen, zola_id)), "Zola")
    } else {
      (amina.new_call(Server.requests.withdraw(seen)), "Amina")
    }

    statuses = race(director.new_call(Server.decisions.hand_over(seen, kofi_id)), rival)
    expect statuses.count(status => status == 200) == 1
    expect details_for(director, id).lead == if statuses[0] == 200 { "Kofi" } else { if_it_wins }
    expect director.send(Server.history.lines(id)).size == 2
  })
}
