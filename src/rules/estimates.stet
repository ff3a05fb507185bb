// The rules about new estimates.
part of rules

pub fn check_estimates(before: State, after: State, edit tx: Tx) {
  is_director = is_by_director(tx)
  this_year = before.this_year(tx.now)

  only_lead_estimates = after.requests.all_changes(
    before.requests,
    (_, was, now) => is_estimated_only_by_lead(was, now, tx.user_id, is_director),
  )
  kept_only_lead_estimates = tx.keeps_rule(
    "only its lead hands in an estimate, and only they or a director take it away",
    only_lead_estimates,
  )
  proved require kept_only_lead_estimates

  only_if_accepted =
    after.requests.all_changes(before.requests, (_, was, now) => gains_no_stray_estimate(was, now))
  kept_only_if_accepted =
    tx.keeps_rule("only an accepted project has an estimate", only_if_accepted)
  proved require kept_only_if_accepted

  only_by_estimate = after.requests.all_changes(
    before.requests,
    (_, was, now) => has_new_costs_only_by_accepted_estimate(
      was, now, tx.user_id, is_director, this_year,
    ),
  )
  kept_only_by_estimate = tx.keeps_rule(
    "an accepted project's costs change only when another director accepts its estimate",
    only_by_estimate,
  )
  proved require kept_only_by_estimate
}

fn is_estimated_only_by_lead(
  was: Request?,
  now: Request?,
  user_id: Str,
  is_director: Bool,
) -> Bool {
  (some(earlier), some(request)) = (was, now) else return true
  request.estimate == earlier.estimate
    or earlier.lead_id == user_id
    or (is_director and request.estimate is none)
}

// No request has ever had one, but a proof about a single change can't know that.
fn gains_no_stray_estimate(was: Request?, now: Request?) -> Bool {
  has_stray_estimate(was) or not has_stray_estimate(now)
}

// Whether it has a waiting estimate, or what an accepted one leaves, without being in the plan.
fn has_stray_estimate(row: Request?) -> Bool {
  request = row else return false
  (request.estimate is not none and request.status is not :accepted(_))
    or (request.past_running != PastRunning {} and request.status.start() is none)
}

fn has_new_costs_only_by_accepted_estimate(
  was: Request?,
  now: Request?,
  user_id: Str,
  is_director: Bool,
  this_year: Year,
) -> Bool {
  (some(earlier), some(request)) = (was, now) else return true
  if earlier.status.start() is none or request.status.start() is none { return true }
  if request.proposal == earlier.proposal and request.past_running == earlier.past_running {
    return true
  }

  // From this year on, no earlier running cost stands in for the estimate's.
  takes_its_estimate(earlier, request)
    and request.past_running.before == this_year
    and is_director
    and earlier.lead_id != user_id
}

// The proposal now has the figures that were waiting, exactly, and nothing else in it has changed.
fn takes_its_estimate(earlier: Request, request: Request) -> Bool {
  earlier.estimate is some(costs)
    and request.proposal == Proposal { ..earlier.proposal, costs }
    and request.estimate is none
    and request.status is :accepted(_)
}
