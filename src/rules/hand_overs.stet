// The rules about who leads a request.
part of rules

pub fn check_hand_overs(before: State, after: State, edit tx: Tx) {
  is_director = is_by_director(tx)

  by_director = after.requests.all_changes(
    before.requests,
    (_, was, now) => is_handed_over_only_by_director(was, now, tx.user_id, is_director),
  )
  kept_by_director = tx.keeps_rule(
    "only a director changes a request's lead, and not for their own request",
    by_director,
  )
  proved require kept_by_director

  only_lead_changes = after.requests.all_changes(
    before.requests,
    (_, was, now) => is_unaltered_by_hand_over(was, now),
  )
  kept_only_lead_changes =
    tx.keeps_rule("a hand-over changes only a request's lead", only_lead_changes)
  proved require kept_only_lead_changes
}

fn is_handed_over_only_by_director(
  was: Request?,
  now: Request?,
  user_id: Str,
  is_director: Bool,
) -> Bool {
  (some(earlier), some(request)) = (was, now) else return true
  request.lead_id == earlier.lead_id or (is_director and earlier.lead_id != user_id)
}

fn is_unaltered_by_hand_over(was: Request?, now: Request?) -> Bool {
  (some(earlier), some(request)) = (was, now) else return true
  request.lead_id == earlier.lead_id
    or request == Request { ..earlier, lead_id: request.lead_id, revision: request.revision }
}
