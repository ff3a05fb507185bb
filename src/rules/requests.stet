// The rules about handing in, revising and withdrawing a request.
part of rules

pub fn check_requests(before: State, after: State, edit tx: Tx) {
  added_by_lead = after.requests.all_changes(
    before.requests,
    (_, was, now) => is_added_by_lead_and_kept(was, now, tx.user_id),
  )
  kept_added_by_lead =
    tx.keeps_rule("a request is handed in by its lead, and never deleted", added_by_lead)
  proved require kept_added_by_lead

  only_lead_revises = after.requests.all_changes(
    before.requests,
    (_, was, now) => is_revised_only_by_lead(was, now, tx.user_id),
  )
  kept_only_lead_revises =
    tx.keeps_rule("only its lead revises or withdraws a request", only_lead_revises)
  proved require kept_only_lead_revises

  accepted_is_fixed = after.requests.all_changes(
    before.requests,
    (_, was, now) => is_unaltered_while_accepted(was, now),
  )
  kept_accepted_is_fixed =
    tx.keeps_rule("nobody alters a request while it stands accepted", accepted_is_fixed)
  proved require kept_accepted_is_fixed

  // A decision names the revision that was seen, so a change that kept it would go unnoticed.
  revision_rises =
    after.requests.all_changes(before.requests, (_, was, now) => has_new_revision(was, now))
  kept_revision_rises =
    tx.keeps_rule("each change to a request raises its revision", revision_rises)
  proved require kept_revision_rises
}

fn is_added_by_lead_and_kept(was: Request?, now: Request?, user_id: Str) -> Bool {
  request = now else return false
  was is not none or request.lead_id == user_id
}

fn is_revised_only_by_lead(was: Request?, now: Request?, user_id: Str) -> Bool {
  (some(earlier), some(request)) = (was, now) else return true
  is_leads_move = is_rewritten(earlier, request)
    or (request.status != earlier.status and request.status is :waiting | :withdrawn)
  not is_leads_move or earlier.lead_id == user_id
}

fn is_unaltered_while_accepted(was: Request?, now: Request?) -> Bool {
  (some(earlier), some(request)) = (was, now) else return true
  earlier.status.start() is none
    or (not is_rewritten(earlier, request) and request.status is not :waiting | :withdrawn)
}

// Whether its proposal has changed, other than by taking its estimate.
fn is_rewritten(earlier: Request, request: Request) -> Bool {
  request.proposal != earlier.proposal and not takes_its_estimate(earlier, request)
}

fn has_new_revision(was: Request?, now: Request?) -> Bool {
  (some(earlier), some(request)) = (was, now) else return true
  request.revision > earlier.revision
}
