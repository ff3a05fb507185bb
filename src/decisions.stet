// What a finance director decides. Changes are saved one at a time, so each decision is tested
// against all the earlier ones, whatever the director's screen showed.
//
// Each kind of decision has a file in decisions/. Those are parts of this module, so every call's
// address is /_calls/decisions/NAME, which open pages rely on.
part decisions/starts, decisions/trials, decisions/estimates
part decisions/returns_and_endings, decisions/hand_overs, decisions/specs

import calls { Seen }
import server/backend { Tx, User }
import server/members { Member }
import ../share/ceilings { plan_years }
import ../share/events { Event, Remark }
import ../share/names { isolated }
import ../share/plan { Plan }
import ../share/project { Choice, PastRunning, Proposal, Status, Version, Year }
import ../share/soundness { may_start }
import ../share/together { names_each_once }
import ../share/wording
import ./access { Action }
import ./budget
import ./history
import ./requests
import ./requests { is_as_seen }
import ./roles { Role }
import ./solvency
import ./state { Request, State }

fn check_offered(plan: Plan, choices: [Choice]) {
  if wording.first_problem(plan, choices) is some(problem) { fail calls.invalid(problem) }
}
