// What people do in a scene, each as the call that their page would send.
import calls { Edit, Seen }
import tasks
import server/scenarios { Call, TestClient }
import ../../share/ceilings { Ceilings, TenAmounts, TypedCeiling, TypedCeilings }
import ../../share/events { Event }
import ../../share/money { Amount }
import ../../share/plan { Plan }
import ../../share/project { BuildingCosts, Choice, Costs, Proposal, Version, Year }
import ../budget
import ../decisions
import ../estimates { Estimate }
import ../history
import ../requests { Details }
import ./accounts { signed_in }

pub fn plan_for(person: TestClient) -> Plan { person.send(Server.budget.current()) }

// What a form sends if it showed `saved`, and now has those amounts.
pub fn ceilings_form(saved: Ceilings, amounts: TenAmounts) -> TypedCeilings {
  var typed = saved.untouched()
  for index, amount in amounts {
    shown = saved.amounts[index]
    if amount != shown {
      typed.years[index] = TypedCeiling { amount, typed_over: shown }
    }
  }

  typed
}

pub fn set_ceilings(director: TestClient, amounts: TenAmounts) {
  director.send(Server.budget.set_ceilings(ceilings_form(plan_for(director).ceilings, amounts)))
}

// Signs the director in, and has them give each year the same ceiling.
pub fn director_with(ceiling: Amount) -> TestClient {
  director = signed_in("admin")
  set_ceilings(director, List.filled(10, ceiling))
  director
}

pub fn costs(building: BuildingCosts, running: Amount) -> Costs { Costs { building, running } }

pub fn proposal(
  title: Str,
  building: BuildingCosts,
  running: Amount,
  needs: Text? = none,
) -> Proposal {
  Proposal { title, costs: costs(building, running), prerequisite: needs }
}

// Returns the request's id.
pub fn hand_in(
  lead: TestClient,
  title: Str,
  building: BuildingCosts,
  running: Amount,
  needs: Text? = none,
) -> Text {
  lead.send(Server.requests.hand_in(proposal(title, building, running, needs)))
}

pub fn details_for(person: TestClient, id: Str) -> Details {
  person.send(Server.requests.details(id))
}

// The request as that person's screen would show it now.
pub fn seen_by(person: TestClient, id: Str) -> Seen<Version> {
  Seen.of(details_for(person, id).version)
}

pub fn revise(lead: TestClient, id: Str, revised: Proposal) {
  saved = details_for(lead, id)
  _ = lead.send(Server.requests.revise(Seen.of(saved.version), Edit.of(saved.proposal, revised)))
}

pub fn withdraw(lead: TestClient, id: Str) {
  lead.send(Server.requests.withdraw(seen_by(lead, id)))
}

pub fn accept(director: TestClient, id: Str, start: Year) {
  director.send(Server.decisions.accept(seen_by(director, id), start))
}

// `estimates` has the ids of those among them whose estimates are accepted too.
pub fn accept_together(director: TestClient, starts: [(Text, Year)], estimates: [Text] = []) {
  choices = starts.map(((id, start)) => Choice {
    version: details_for(director, id).version,
    start,
    takes_estimate: estimates.has(id),
  })

  director.send(Server.decisions.accept_together(choices))
}

pub fn end(director: TestClient, id: Str, reason: Str = "It has done its job.") {
  director.send(Server.decisions.end(seen_by(director, id), reason))
}

pub fn send_back(director: TestClient, id: Str, reason: Str = "Not yet.") {
  director.send(Server.decisions.send_back(seen_by(director, id), reason))
}

pub fn hand_over(director: TestClient, id: Str, lead_id: Str) {
  director.send(Server.decisions.hand_over(seen_by(director, id), lead_id))
}

pub fn estimate(
  lead: TestClient,
  id: Str,
  building: BuildingCosts,
  running: Amount,
  reason: Str = "Steel costs more.",
) {
  sent = Estimate { costs: costs(building, running), reason }
  lead.send(Server.estimates.hand_in(seen_by(lead, id), sent))
}

pub fn withdraw_estimate(lead: TestClient, id: Str) {
  lead.send(Server.estimates.withdraw(seen_by(lead, id)))
}

pub fn decline_estimate(director: TestClient, id: Str, reason: Str = "Too dear.") {
  director.send(Server.decisions.decline_estimate(seen_by(director, id), reason))
}

pub fn accept_estimate(director: TestClient, id: Str) {
  director.send(Server.decisions.accept_estimate(seen_by(director, id)))
}

pub fn events(person: TestClient, id: Str) -> List<Event> {
  person.send(Server.history.lines(id)).map(line => line.event)
}

// Sends both calls at the same time, and returns their statuses.
pub fn race(first: Call, second: Call) -> List<Int> {
  simulate(only: [], () => tasks.map([copy first, copy second], call => call.send().status()))
}
