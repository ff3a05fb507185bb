// The rules about a request's history.
part of rules

pub fn check_histories(before: State, after: State, edit tx: Tx) {
  is_director = is_by_director(tx)

  is_recorded = after.requests.all_changes(
    before.requests,
    (id, _, _) => after.history.count_under(id) > before.history.count_under(id),
  )
  kept_is_recorded = tx.keeps_rule("each change to a request goes in its history", is_recorded)
  proved require kept_is_recorded

  is_fixed = after.history.all_old_rows(before.history, _ => false)
  kept_is_fixed = tx.keeps_rule("a history is never rewritten", is_fixed)
  proved require kept_is_fixed

  is_leads = after.history.all_changes(before.history, ((id, _), _, entry) => {
    entry is not some(added)
      or (after.requests.get(id) is some(request)
        and added.owner == request.lead_id
        and (request.lead_id == tx.user_id or is_director))
  })

  kept_is_leads =
    tx.keeps_rule("a history is its lead's, and only they and the directors add to it", is_leads)
  proved require kept_is_leads
}
