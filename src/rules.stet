// How a request may change, for `State.rules`. `was` is none for one that's being added, and `now`
// is none for one that's being removed.
import ../share/project { Year }
import ./state { Request }

pub fn is_added_by_lead_and_kept(was: Request?, now: Request?, user_id: Str) -> Bool {
  request = now else return false
  was is not none or request.lead_id == user_id
}

pub fn is_handed_over_only_by_director(
  was: Request?,
  now: Request?,
  user_id: Str,
  is_director: Bool,
) -> Bool {
  (some(earlier), some(request)) = (was, now) else return true
  request.lead_id == earlier.lead_id or (is_director and earlier.lead_id != user_id)
}

pub fn is_unaltered_by_hand_over(was: Request?, now: Request?) -> Bool {
  (some(earlier), some(request)) = (was, now) else return true
  request.lead_id == earlier.lead_id
    or request == Request { ..earlier, lead_id: request.lead_id, revision: request.revision }
}

pub fn is_revised_only_by_lead(was: Request?, now: Request?, user_id: Str) -> Bool {
  (some(earlier), some(request)) = (was, now) else return true
  is_leads_move = request.proposal != earlier.proposal
    or (request.status != earlier.status and request.status is :waiting | :withdrawn)
  not is_leads_move or earlier.lead_id == user_id
}

// Whether the change writes a proposal or an estimate, or puts one before the directors. Handing
// over a request that's already waiting does neither.
pub fn asks_for_something(was: Request?, now: Request?) -> Bool {
  request = now else return false
  earlier = was else return true
  is_hand_over = request.lead_id != earlier.lead_id and request.status == earlier.status
  request.proposal != earlier.proposal
    or (request.status is :waiting and not is_hand_over)
    or (request.estimate is not none and request.estimate != earlier.estimate)
}

pub fn is_unaltered_while_accepted(was: Request?, now: Request?) -> Bool {
  (some(earlier), some(request)) = (was, now) else return true
  earlier.status.start() is none
    or (request.proposal == earlier.proposal and request.status is not :waiting | :withdrawn)
}

pub fn is_decided_only_by_director(
  was: Request?,
  now: Request?,
  user_id: Str,
  is_director: Bool,
) -> Bool {
  request = now else return true
  is_decision = request.status != was?.status and request.status is not :waiting | :withdrawn
  not is_decision or (is_director and request.lead_id != user_id)
}

pub fn is_estimated_only_by_lead(
  was: Request?,
  now: Request?,
  user_id: Str,
  is_director: Bool,
) -> Bool {
  (some(earlier), some(request)) = (was, now) else return true
  request.estimate == earlier.estimate
    or earlier.lead_id == user_id
    or (is_director and request.estimate is none)
}

pub fn has_estimate_only_while_accepted(now: Request?) -> Bool {
  request = now else return true
  request.estimate is none or request.status is :accepted(_)
}

pub fn leaves_the_past_alone(was: Request?, now: Request?, this_year: Year) -> Bool {
  (old_status, new_status) = (was?.status else :waiting, now?.status else :waiting)
  match (old_status, new_status) {
    _ if old_status == new_status => true
    (:ended(_, _), _) => false
    (_, :ended(start, last_year)) => old_status.start() == start and last_year >= this_year
    else => min(old_status.start() else this_year, new_status.start() else this_year) >= this_year
  }
}

pub fn is_started_by_tenth_year(was: Request?, now: Request?, this_year: Year) -> Bool {
  start = now?.status.start() else return true
  was?.status.start() == start or start <= this_year + 9
}

pub fn is_accepted_only_if_handed_in(was: Request?, now: Request?) -> Bool {
  now?.status.start() is none or was?.status is some(:waiting | :accepted(_) | :ended(_, _))
}

pub fn has_new_revision(was: Request?, now: Request?) -> Bool {
  (some(earlier), some(request)) = (was, now) else return true
  request.revision > earlier.revision
}
