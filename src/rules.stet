// How a request may change, for `State.rules`. `was` is none for one that's being added, and `now`
// is none for one that's being removed. The last rule is about invitations.
import server/members { Member }
import ../share/project { PastRunning, Proposal, Year }
import ./invariants { spending }
import ./roles { Role }
import ./solvency { has_same_past }
import ./state { Request }

pub fn is_added_by_lead_and_kept(was: Request?, now: Request?, user_id: Str) -> Bool {
  request = now else return false
  was is not none or request.lead_id == user_id
}

pub fn is_handed_over_only_by_director(
  was: Request?,
  now: Request?,
  user_id: Str,
  is_director: Bool,
) -> Bool {
  (some(earlier), some(request)) = (was, now) else return true
  request.lead_id == earlier.lead_id or (is_director and earlier.lead_id != user_id)
}

pub fn is_unaltered_by_hand_over(was: Request?, now: Request?) -> Bool {
  (some(earlier), some(request)) = (was, now) else return true
  request.lead_id == earlier.lead_id
    or request == Request { ..earlier, lead_id: request.lead_id, revision: request.revision }
}

pub fn is_revised_only_by_lead(was: Request?, now: Request?, user_id: Str) -> Bool {
  (some(earlier), some(request)) = (was, now) else return true
  is_leads_move = is_rewritten(earlier, request)
    or (request.status != earlier.status and request.status is :waiting | :withdrawn)
  not is_leads_move or earlier.lead_id == user_id
}

// Whether the change writes a proposal or an estimate, or puts one before the directors. Handing
// over a request that's already waiting does neither.
pub fn asks_for_something(was: Request?, now: Request?) -> Bool {
  request = now else return false
  earlier = was else return true
  is_hand_over = request.lead_id != earlier.lead_id and request.status == earlier.status
  is_rewritten(earlier, request)
    or (request.status is :waiting and not is_hand_over)
    or (request.estimate is not none and request.estimate != earlier.estimate)
}

pub fn is_unaltered_while_accepted(was: Request?, now: Request?) -> Bool {
  (some(earlier), some(request)) = (was, now) else return true
  earlier.status.start() is none
    or (not is_rewritten(earlier, request) and request.status is not :waiting | :withdrawn)
}

// Whether its proposal has changed, other than by taking its estimate.
fn is_rewritten(earlier: Request, request: Request) -> Bool {
  request.proposal != earlier.proposal and not takes_its_estimate(earlier, request)
}

// The proposal now has the figures that were waiting, exactly, and nothing else in it has changed.
fn takes_its_estimate(earlier: Request, request: Request) -> Bool {
  earlier.estimate is some(costs)
    and request.proposal == Proposal { ..earlier.proposal, costs }
    and request.estimate is none
    and request.status is :accepted(_)
}

pub fn has_new_costs_only_by_accepted_estimate(
  was: Request?,
  now: Request?,
  user_id: Str,
  is_director: Bool,
  this_year: Year,
) -> Bool {
  (some(earlier), some(request)) = (was, now) else return true
  if earlier.status.start() is none or request.status.start() is none { return true }
  if request.proposal == earlier.proposal and request.past_running == earlier.past_running {
    return true
  }

  // From this year on, no earlier running cost stands in for the estimate's.
  takes_its_estimate(earlier, request)
    and request.past_running.before == this_year
    and is_director
    and earlier.lead_id != user_id
}

pub fn is_decided_only_by_director(
  was: Request?,
  now: Request?,
  user_id: Str,
  is_director: Bool,
) -> Bool {
  request = now else return true
  is_decision = request.status != was?.status and request.status is not :waiting | :withdrawn
  not is_decision or (is_director and request.lead_id != user_id)
}

pub fn is_estimated_only_by_lead(
  was: Request?,
  now: Request?,
  user_id: Str,
  is_director: Bool,
) -> Bool {
  (some(earlier), some(request)) = (was, now) else return true
  request.estimate == earlier.estimate
    or earlier.lead_id == user_id
    or (is_director and request.estimate is none)
}

// No request has ever had one, but a proof about a single change can't know that.
pub fn gains_no_stray_estimate(was: Request?, now: Request?) -> Bool {
  has_stray_estimate(was) or not has_stray_estimate(now)
}

// Whether it has a waiting estimate, or what an accepted one leaves, without being in the plan.
fn has_stray_estimate(row: Request?) -> Bool {
  request = row else return false
  (request.estimate is not none and request.status is not :accepted(_))
    or (request.past_running != PastRunning {} and request.status.start() is none)
}

pub fn leaves_the_past_alone(was: Request?, now: Request?, this_year: Year) -> Bool {
  (old_status, new_status) = (was?.status else :waiting, now?.status else :waiting)
  match (old_status, new_status) {
    _ if old_status == new_status => true
    (:ended(_, _), _) => false
    (_, :ended(start, last_year)) => old_status.start() == start and last_year >= this_year
    else => min(old_status.start() else this_year, new_status.start() else this_year) >= this_year
  }
}

pub fn keeps_past_costs(was: Request?, now: Request?, this_year: Year) -> Bool {
  claim if was is some(a) and now is some(b) { result == has_same_past(a, b, this_year) }

  (some(earlier), some(request)) = (was, now) else return true
  start = earlier.status.start() else return true
  for year in start..this_year {
    was_building = year - start < earlier.proposal.costs.building.size
    is_building = year - start < request.proposal.costs.building.size
    if is_building != was_building or spending(request, year) != spending(earlier, year) {
      return false
    }
  }

  true
}

pub fn is_started_by_tenth_year(was: Request?, now: Request?, this_year: Year) -> Bool {
  start = now?.status.start() else return true
  was?.status.start() == start or start <= this_year + 9
}

pub fn is_accepted_only_if_handed_in(was: Request?, now: Request?) -> Bool {
  now?.status.start() is none or was?.status is some(:waiting | :accepted(_) | :ended(_, _))
}

pub fn has_new_revision(was: Request?, now: Request?) -> Bool {
  (some(earlier), some(request)) = (was, now) else return true
  request.revision > earlier.revision
}

pub fn is_vouched_for(guest: Member?, sender: Member?) -> Bool {
  guest?.invited != true
    or (sender is some(it) and it.role >= Role.director.rank() and not it.disabled)
}
