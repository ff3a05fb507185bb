// The rules about who decides on a request, and what they may decide.
part of rules

pub fn check_decisions(before: State, after: State, edit tx: Tx) {
  is_director = is_by_director(tx)
  this_year = before.this_year(tx.now)

  only_director_decides = after.requests.all_changes(
    before.requests,
    (_, was, now) => is_decided_only_by_director(was, now, tx.user_id, is_director),
  )
  kept_only_director_decides =
    tx.keeps_rule("only a director decides, and not on their own request", only_director_decides)
  proved require kept_only_director_decides

  only_leads_hand_in = after.requests.all_changes(
    before.requests,
    (_, was, now) => not (is_director and asks_for_something(was, now)),
  )
  kept_only_leads_hand_in = tx.keeps_rule("a director doesn't hand in requests", only_leads_hand_in)
  proved require kept_only_leads_hand_in

  starts_in_plan = after.requests.all_changes(
    before.requests,
    (_, was, now) => is_started_by_tenth_year(was, now, this_year),
  )
  kept_starts_in_plan = tx.keeps_rule("no start is given after the tenth year", starts_in_plan)
  proved require kept_starts_in_plan

  only_if_handed_in = after.requests.all_changes(
    before.requests,
    (_, was, now) => is_accepted_only_if_handed_in(was, now),
  )
  kept_only_if_handed_in =
    tx.keeps_rule("a returned or withdrawn request isn't accepted", only_if_handed_in)
  proved require kept_only_if_handed_in
}

fn is_decided_only_by_director(
  was: Request?,
  now: Request?,
  user_id: Str,
  is_director: Bool,
) -> Bool {
  request = now else return true
  is_decision = request.status != was?.status and request.status is not :waiting | :withdrawn
  not is_decision or (is_director and request.lead_id != user_id)
}

// Whether the change writes a proposal or an estimate, or puts one before the directors. Handing
// over a request that's already waiting does neither.
fn asks_for_something(was: Request?, now: Request?) -> Bool {
  request = now else return false
  earlier = was else return true
  is_hand_over = request.lead_id != earlier.lead_id and request.status == earlier.status
  is_rewritten(earlier, request)
    or (request.status is :waiting and not is_hand_over)
    or (request.estimate is not none and request.estimate != earlier.estimate)
}

fn is_started_by_tenth_year(was: Request?, now: Request?, this_year: Year) -> Bool {
  start = now?.status.start() else return true
  was?.status.start() == start or start <= this_year + 9
}

fn is_accepted_only_if_handed_in(was: Request?, now: Request?) -> Bool {
  now?.status.start() is none or was?.status is some(:waiting | :accepted(_) | :ended(_, _))
}
