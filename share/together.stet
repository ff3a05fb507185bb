// Proves that several starts and estimates can be judged by asking about each, in the plan that
// already has them all. That plan may be out of order. None of this is built into the program.
import ./plan { Plan }
import ./project { Choice, Project, Year }
import ./soundness {
  is_affordable, is_built_before, is_in_order, is_in_ten_years, is_in_turn, may_start,
}
import ./wording

// The trial bar finds no problem exactly when every start is in the ten years, and together they
// leave the plan affordable and in order.
pub proof fn offers_just_the_sound_trials(plan: Plan, choices: [Choice]) {
  require is_in_order(plan) and not choices.is_empty() and names_each_once(choices)

  claim if plan.with_choices(choices) returns tried
      and wording.first_problem(tried, choices) returns problem {
    (problem is none)
      == (are_in_ten_years(plan, choices) and is_affordable(tried) and is_in_order(tried))
  }

  if plan.with_choices(choices) returns tried {
    prove is_in_order_apart_from(tried, choices)
    passing_starts_are_sound(tried, choices)
    sound_starts_pass(tried, choices)
  }
}

pub spec fn may_all_start(plan: Plan, choices: [Choice]) -> Bool {
  every choice in choices {
    if choice.takes_estimate {
      is_in_turn(plan, choice.version.id, choice.start) and is_affordable(plan)
    } else {
      may_start(plan, choice.version.id, choice.start)
    }
  }
}

// A project that takes its estimate may have begun already.
pub spec fn are_in_ten_years(plan: Plan, choices: [Choice]) -> Bool {
  every choice in choices { choice.takes_estimate or is_in_ten_years(plan, choice.start) }
}

// Nothing but the ceilings could rule the choice out.
pub spec fn is_timely(plan: Plan, choice: Choice) -> Bool {
  (choice.takes_estimate or is_in_ten_years(plan, choice.start))
    and is_in_turn(plan, choice.version.id, choice.start)
}

pub spec fn names_each_once(choices: [Choice]) -> Bool {
  every i, a in choices {
    every j, b in choices { i == j or a.version.id != b.version.id }
  }
}

pub spec fn stands_in(plan: Plan, choice: Choice) -> Bool {
  plan.projects.get(choice.version.id) is some(project)
    and project.status == :accepted(choice.start)
}

// The plan gives that project a start which is among the choices.
pub spec fn is_chosen(plan: Plan, choices: [Choice], id: Str) -> Bool {
  any choice in choices { choice.version.id == id and stands_in(plan, choice) }
}

// `after` is `before` with those starts and estimates, and nothing else has changed.
pub spec fn has_choices(before: Plan, after: Plan, choices: [Choice]) -> Bool {
  after.ceilings == before.ceilings
    and (not names_each_once(choices) or every choice in choices { stands_in(after, choice) })
    and every id: Text {
      (after.projects.get(id) == before.projects.get(id) and not is_estimate_taken(choices, id))
        or (is_chosen(after, choices, id)
          and before.projects.get(id) is some(was)
          and after.projects.get(id) is some(now)
          and if is_estimate_taken(choices, id) {
            has_its_estimate(was, now, before.ceilings.first_year)
          } else {
            now == Project { ..was, status: now.status }
          })
    }
}

pub spec fn is_estimate_taken(choices: [Choice], id: Str) -> Bool {
  any choice in choices { choice.version.id == id and choice.takes_estimate }
}

spec fn has_its_estimate(was: Project, now: Project, this_year: Year) -> Bool {
  was.estimate is some(costs)
    and now == Project {
      ..was,
      status: now.status,
      costs,
      estimate: none,
      past_running: now.past_running,
    }
    and now.past_running.before == this_year
}

// Wherever a project is ahead of its prerequisite, one of the two is among the choices.
pub spec fn is_in_order_apart_from(plan: Plan, choices: [Choice]) -> Bool {
  every id, project in plan.projects {
    if project.status is :accepted(start) | :ended(start, _)
        and project.prerequisite is some(needed) {
      is_built_before(plan, needed, start)
        or is_chosen(plan, choices, id)
        or is_chosen(plan, choices, needed)
    }
  }
}

pub proof fn passing_starts_are_sound(plan: Plan, choices: [Choice]) {
  require is_in_order_apart_from(plan, choices)

  claim if may_all_start(plan, choices) { is_in_order(plan) }
  claim every choice in choices {
    if stands_in(plan, choice) and may_all_start(plan, choices) { is_affordable(plan) }
  }
}

pub proof fn sound_starts_pass(plan: Plan, choices: [Choice]) {
  require every choice in choices { stands_in(plan, choice) }

  claim if are_in_ten_years(plan, choices) and is_affordable(plan) and is_in_order(plan) {
    may_all_start(plan, choices)
  }
}
