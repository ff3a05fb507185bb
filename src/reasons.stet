// Why each request stands as it does, for the list and the spreadsheet. A reason is read from the
// request's history, so it's only for those who may read that.
import server/backend { User }
import ../share/events { Event, Remark }
import ../share/project { Status }
import ./access
import ./state { State }

// `revision` is the request's, so that the page can tell if its plan is from another moment.
pub data Why { revision: Int, reason: Remark }

// By the request's id. It leaves out those that have no reason, or none that this user may read.
export query readable(user: User, db: State) -> Map<Text, Why> {
  var found = Map<Text, Why>()
  for id in db.requests.all().keys() {
    if why(db, user, id) is some(it) { found[id] = it }
  }

  found
}

pub fn why(db: State, user: User, id: Text) -> Why? {
  request = try db.requests.get(id)
  if not access.may_read_history(user, request) { return none }
  events = db.history.all().under(id).keys().map(((_, entry_id)) => {
    access.entry(db, user, id, entry_id)?.event else panic("this user may read the history")
  })

  Why { revision: request.revision, reason: try reason_for(request.status, events) }
}

// `events` is the request's history, with the oldest first.
fn reason_for(status: Status, events: [Event]) -> Remark? {
  match status {
    :waiting | :withdrawn => none
    :returned => events.last_where(event => event is :returned(_))?.remark()
    :ended(_, _) => events.last_where(event => event is :ended(_, _))?.remark()
    :accepted(_) => accepted_estimates_reason(events)
  }
}

// An acceptance has no reason of its own. It takes the estimate that was handed in last before it.
fn accepted_estimates_reason(events: [Event]) -> Remark? {
  at = try events.find_last_where(event => event is :estimate_accepted(_) | :revised(_))
  if events[at] is :revised(_) { return none }
  events[..at].last_where(event => event is :estimated(_, _) | :estimate_replaced(_, _))?.remark()
}
