// The rules about setting ceilings. That no year goes over its own is in `State.invariants`.
part of rules

pub fn check_ceilings(before: State, after: State, edit tx: Tx) {
  is_director = is_by_director(tx)
  are_unchanged = after.ceilings == before.ceilings

  may_set = are_unchanged or is_director
  kept_may_set = tx.keeps_rule("only a director sets the ceilings", may_set)
  proved require kept_may_set

  // Years before the first have no ceiling, so a later first year would leave this one unchecked.
  begin_now = are_unchanged or after.ceilings.first_year == before.this_year(tx.now)
  kept_begin_now = tx.keeps_rule("new ceilings begin with this year", begin_now)
  proved require kept_begin_now
}
