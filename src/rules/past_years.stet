// The rules about years that have passed.
part of rules

pub fn check_past_years(before: State, after: State, edit tx: Tx) {
  this_year = before.this_year(tx.now)

  starts_and_ends_stay = after.requests.all_changes(
    before.requests,
    (_, was, now) => moves_no_past_start_or_end(was, now, this_year),
  )
  kept_starts_and_ends_stay =
    tx.keeps_rule("no decision changes a year that has passed", starts_and_ends_stay)
  proved require kept_starts_and_ends_stay

  costs_stay = after.requests.all_changes(
    before.requests,
    (_, was, now) => keeps_past_costs(was, now, this_year),
  )
  kept_costs_stay = tx.keeps_rule(
    "a year that has passed keeps its cost, and stays a year of building or of running",
    costs_stay,
  )
  proved require kept_costs_stay
}

// This is about a request's status. No start or end is put in a year that has passed, or taken out
// of one, and an ending is final.
fn moves_no_past_start_or_end(was: Request?, now: Request?, this_year: Year) -> Bool {
  (old_status, new_status) = (was?.status else :waiting, now?.status else :waiting)
  match (old_status, new_status) {
    _ if old_status == new_status => true
    (:ended(_, _), _) => false
    (_, :ended(start, last_year)) => old_status.start() == start and last_year >= this_year
    else => min(old_status.start() else this_year, new_status.start() else this_year) >= this_year
  }
}

// This is about its figures, which an estimate can change while its status stays.
fn keeps_past_costs(was: Request?, now: Request?, this_year: Year) -> Bool {
  claim if was is some(a) and now is some(b) { result == has_same_past(a, b, this_year) }

  (some(earlier), some(request)) = (was, now) else return true
  start = earlier.status.start() else return true
  for year in start..this_year {
    was_building = year - start < earlier.proposal.costs.building.size
    is_building = year - start < request.proposal.costs.building.size
    if is_building != was_building or spending(request, year) != spending(earlier, year) {
      return false
    }
  }

  true
}
