// Who may see and do what. Queries and mutations ask here, and don't test the user themselves.
import calls
import server/backend { User }
import server/members { Member }
import server/private_rows
import ../share/project { Status, Year }
import ../share/wording { directors_dont_hand_in }
import ./roles
import ./state { Entry, Request, State }

pub fn is_director(user: User) -> Bool { roles.with_rank(user.role) is :director }

pub fn is_own(user: User, request: Request) -> Bool { request.lead_id == user.id }

pub fn may_read_history(user: User, request: Request) -> Bool {
  is_own(user, request) or is_director(user)
}

pub fn check_may_hand_in(user: User) {
  if is_director(user) { fail calls.forbidden(directors_dont_hand_in) }
}

pub type Action =
  | see
  | discuss
  | revise
  | withdraw
  | accept
  | send_back
  | end
  | hand_over
  | estimate
  | withdraw_estimate
  | decide_estimate

// Returns why `user` may not do `action` to this request, or none if they may. The page is sent the
// same answers, so it offers only what the server would allow.
pub fn refusal(user: User, request: Request, action: Action, this_year: Year) -> Str? {
  claim if action is :revise | :withdraw and result is none {
    request.lead_id == user.id and request.status.start() is none
  }

  match action {
    :see => none
    :discuss if may_read_history(user, request) => none
    :discuss => "A request's history is only for its lead and the finance director."
    // A lead who has been made a director can still withdraw what they handed in before.
    :revise | :estimate if is_own(user, request) and is_director(user) => directors_dont_hand_in
    :revise | :withdraw => lead_refusal(is_own(user, request), request.status, action)
    :estimate | :withdraw_estimate if not is_own(user, request) =>
      "Only its own lead can hand in or withdraw a project's estimate."
    :accept | :send_back | :end | :decide_estimate if not is_director(user) =>
      "Only a finance director can decide that."
    :accept | :send_back | :end | :decide_estimate if is_own(user, request) =>
      "Another director has to decide on your own request."
    :accept | :send_back | :end => decision_refusal(request.status, action, this_year)
    :estimate => estimate_refusal(request.status)
    :withdraw_estimate | :decide_estimate if request.estimate is none => "No estimate is waiting."
    :withdraw_estimate | :decide_estimate => none
    :hand_over if not is_director(user) => "Only a finance director can hand a request over."
    :hand_over if is_own(user, request) => "Another director has to hand over your own request."
    :hand_over => none
  }
}

fn decision_refusal(status: Status, action: Action, this_year: Year) -> Str? {
  is_under_way = status.start() is some(start) and start < this_year
  match (status, action) {
    (:returned, _) => "This request is with its lead, who has to hand it in again."
    (:withdrawn, _) => "This request has been withdrawn."
    (:ended(_, _), _) => "This project has been ended."
    (_, :end) if is_under_way => none
    (_, :end) => "Only a project that began in an earlier year is ended. Return this one instead."
    _ if is_under_way => "This project began in an earlier year, so it can't be moved or returned."
    else => none
  }
}

// The first row that matches wins.
table lead_refusal(is_own: Bool, status: Status, action: Action) -> Str? {
  false | _            | _         => "Only its own lead can change a request."
  _     | :accepted(_) | _         => "This request stands accepted, so it can't be changed unless the director returns it."
  _     | :ended(_, _) | _         => "This project has been ended."
  _     | :withdrawn   | :withdraw => "This request has already been withdrawn."
  _     | _            | _         => none
}

table estimate_refusal(status: Status) -> Str? {
  :accepted(_) => none
  :ended(_, _) => "This project has been ended."
  _            => "Only an accepted project can have a new estimate."
}

// Returns the request if `user` may do `action` to it. Otherwise the page shows why they may not.
pub fn request(db: State, user: User, now: Moment, id: Str, action: Action) -> Request {
  saved = db.requests.get(id) else fail calls.not_found("There's no such request.")
  if refusal(user, saved, action, db.this_year(now)) is some(reason) {
    fail calls.forbidden(reason)
  }

  saved
}

pub fn may_take_over(member: Member, request: Request) -> Bool {
  is_active = not member.invited and not member.disabled
  is_active and roles.with_rank(member.role) is :lead and member.id != request.lead_id
}

// Someone who is only invited as a director has never been able to invite anyone.
pub fn may_have_invited(member: Member) -> Bool {
  roles.with_rank(member.role) is :director and not member.invited
}

// This is the only way to look inside a request's history. It goes by who leads the request now,
// and not by who did when the entry was added.
pub fn entry(db: State, user: User, id: Text, entry_id: Text) -> Entry? {
  claim if result is not none {
    db.requests.row(id)?.lead_id == user.id or user.role >= roles.Role.director.rank()
  }

  if not may_read_history(user, try db.requests.get(id)) { return none }
  stored = try db.history.get((id, entry_id))
  stored.read(private_rows.read_as(stored.owner))
}
