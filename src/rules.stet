// The rules that every saved change has to follow, in a file for each subject. `State.rules` runs
// them all, and state.tests breaks each of them on purpose.
//
// `tx.keeps_rule` checks a rule on every save. The `proved require` after it never runs, but has
// `stet prove` show that no mutation or job can break the rule, even one that's added later. A rule
// that says `tx.guard_rule` is only checked.
//
// A rule about requests tests each one that has changed. `was` is none for one that's being added,
// and `now` is none for one that's being removed.
part rules/people, rules/hand_overs, rules/requests, rules/estimates
part rules/decisions, rules/past_years, rules/histories, rules/ceilings

import server/members { Member }
import server/saved_state { Tx }
import ../share/project { PastRunning, Proposal, Year }
import ./invariants { spending }
import ./roles { Role }
import ./solvency { has_same_past }
import ./state { Request, State }

fn is_by_director(tx: Tx) -> Bool { tx.role >= Role.director.rank() }
