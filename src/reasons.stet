// Why each request stands as it does, for the list and the spreadsheet. A reason is read from the
// request's history, so it's only for those who may read that.
import server/backend { User }
import ../share/events { Event, Remark }
import ../share/project { Status }
import ./access
import ./roles { Role }
import ./state { State }

// `revision` is the request's, so that the page can tell if its plan is from another moment.
pub data Why { revision: Int, reason: Remark }

// By the request's id. It leaves out those that have no reason, or none that this user may read.
export query readable(user: User, db: State) -> Map<Text, Why> {
  claim succeeds and every id: Text { result.get(id) == why(db, user, id) }

  var found = Map<Text, Why>()
  for id in db.requests.all().keys() {
    if why(db, user, id) is some(it) { found[id] = it }
  }

  found
}

pub fn why(db: State, user: User, id: Text) -> Why? {
  // It's for this request as it stands, and only for its present lead or a director.
  claim if result is some(found) {
    db.requests.row(id) is some(saved)
      and found.revision == saved.revision
      and saved.status is not :waiting | :withdrawn
      and (saved.lead_id == user.id or user.role >= Role.director.rank())
  }

  claim if result is some(found) {
    any entry_id: Text {
      access.entry(db, user, id, entry_id)?.event.remark() == found.reason
    }
  }

  request = try db.requests.get(id)
  if not access.may_read_history(user, request) { return none }
  events = db.history.all().under(id).keys().map(((_, entry_id)) => {
    access.entry(db, user, id, entry_id)?.event else panic("this user may read the history")
  })

  Why { revision: request.revision, reason: try reason_for(request.status, events) }
}

// `events` is the request's history, with the oldest first.
fn reason_for(status: Status, events: [Event]) -> Remark? {
  claim every reason: Text { (result == reason) == is_reason_for(status, events, reason) }

  // Nobody is told that figures were changed for a reason that was turned down, or is still
  // waiting.
  claim if status is :accepted(_) and result is some(reason) {
    any at in 0..events.size {
      events[at] is :estimate_accepted(_) and was_waiting_with(events, at, reason)
    }
  }

  match status {
    :waiting | :withdrawn => none
    :returned => events.last_where(event => event is :returned(_))?.remark()
    :ended(_, _) => events.last_where(event => event is :ended(_, _))?.remark()
    :accepted(_) => accepted_estimates_reason(events)
  }
}

// An acceptance has no reason of its own, so this takes it from the step with that estimate before.
fn accepted_estimates_reason(events: [Event]) -> Remark? {
  at = try events.find_last_where(event => event is :estimate_accepted(_) | :revised(_))
  if events[at] is :revised(_) { return none }
  step = try events[..at].last_where(event => is_about_an_estimate(event))
  if step is :estimated(_, reason) | :estimate_replaced(_, reason) { reason } else { none }
}

fn is_about_an_estimate(event: Event) -> Bool {
  match event {
    :estimated(_, _) | :estimate_replaced(_, _) | :estimate_accepted(_) => true
    :estimate_withdrawn(_) | :estimate_declined(_, _) | :estimate_dropped(_) => true
    else => false
  }
}

spec fn is_reason_for(status: Status, events: [Event], reason: Text) -> Bool {
  any at in 0..events.size {
    match (status, events[at]) {
      (:returned, :returned(given)) => given == reason
        and every later in at + 1..events.size { events[later] is not :returned(_) }
      (:ended(_, _), :ended(_, given)) => given == reason
        and every later in at + 1..events.size { events[later] is not :ended(_, _) }
      (:accepted(_), :estimate_accepted(_)) => was_waiting_with(events, at, reason)
        and every later in at + 1..events.size {
          events[later] is not :estimate_accepted(_) | :revised(_)
        }
      else => false
    }
  }
}

// An estimate came with that reason, and nothing had been done with it by the event at `until`.
spec fn was_waiting_with(events: [Event], until: Int, reason: Text) -> Bool {
  any at in 0..until {
    events[at] is :estimated(_, given) | :estimate_replaced(_, given)
      and given == reason
      and every between in at + 1..until { not touches_an_estimate(events[between]) }
  }
}

spec fn touches_an_estimate(event: Event) -> Bool {
  event is :estimated(_, _) | :estimate_replaced(_, _) | :estimate_accepted(_)
    or event is :estimate_withdrawn(_) | :estimate_declined(_, _) | :estimate_dropped(_)
}
