// What the server saves, and the rules that it follows. Rows are held in memory, and each change is
// synced to a log on disk before the reply is sent.
import time
import server/members
import server/private_rows { Private }
import server/saved_state
import server/store
import ../share/ceilings { Ceilings, FirstYear }
import ../share/events { Event }
import ../share/project { Costs, PastRunning, Proposal, Status }
import ./invariants
import ./roles { Role }
import ./rules
import ./solvency

// A form shows the message that follows each `where`.
pub type UserName = Text
  where not it.is_blank() and it.char_count() <= 100, "Enter a name of up to 100 characters."

// `estimate` has any new figures that are waiting for a decision.
pub data Request {
  lead_id: Text,
  proposal: Proposal,
  status: Status = :waiting,
  revision: Int = 1,
  estimate: Costs? = none,
  past_running: PastRunning = PastRunning {},
}

pub fn Request.with_status(self, status: Status) -> Request {
  Request { ..self, status, revision: @revision + 1 }
}

// For a caller whom access.stet has allowed to withdraw or decide on it.
pub fn Request.waiting_estimate(self) -> Costs {
  if @status is :accepted(_) and @estimate is some(costs) { return costs }
  panic("an estimate is waiting, and only an accepted project has one")
}

pub fn Request.with_estimate(self, estimate: Costs?) -> Request {
  Request { ..self, estimate, revision: @revision + 1 }
}

pub data Entry { at: Moment, author_id: Text, event: Event }

pub type State {
  // By user id. Show these to others, and not email addresses.
  pub names: store.Table<Text, UserName> = store.Table(),
  pub requests: store.Table<Text, Request> = store.Table(),  // by id
  pub ceilings: Ceilings = Ceilings {},

  // By the request's id and then the entry's. An entry's owner is whoever led the request when it
  // was added, but access.entry says who may read it.
  pub history: store.Table<(Text, Text), Private<Entry>> = store.Table(),

  // The id of whoever last sent each unused invitation, by the id of the person invited. One that
  // an earlier release sent has no row.
  pub senders: store.Table<Text, Text> = store.Table(),
}

pub State is store.Tables

// A clock that's set back can't bring back a year that the ceilings have left behind.
pub fn State.this_year(self, now: Moment) -> FirstYear {
  FirstYear(max(Int(time.date(now).year), @ceilings.first_year))
}

pub const database = saved_state.Database<State>.new()

// Users sign in with an email address that they've shown is theirs. Their session is in a cookie.
pub const store_options: saved_state.Options = saved_state.Options {
  members: members.Options {
    token_transport: :cookie,
    names: :confirmed_emails,
    // So that a director who leaves can be disabled by another.
    top_role: Role.director.rank(),
  },
}

pub State is saved_state.Stored {
  keeps_members = true
  keeps_jobs = true
  staff_role = Role.director.rank()  // The lowest rank for an export that takes `Staff`.

  // This runs after every change, whichever mutation or job made it. If a rule is broken,
  // nothing is saved. state.tests breaks each of them on purpose.
  fn rules(before: State, after: State, edit tx: saved_state.Tx) {
    State { names, requests, ceilings, history, senders } = after
    is_director = tx.role >= Role.director.rank()

    may_name = names.all_changes(before.names, (_, _, _) => is_director)
    kept_may_name = tx.keeps_rule("only a director sets or changes a name", may_name)
    proved require kept_may_name

    // No table shows a change of role, so this reads every row. It isn't proved.
    senders_direct = senders.all()
      .to_list()
      .all(((id, sender_id)) => rules.is_vouched_for(tx.members.get(id), tx.members.get(sender_id)))
    tx.guard_rule("an invitation stands only while its sender is a director", senders_direct)

    added_by_lead = requests.all_changes(
      before.requests,
      (_, was, now) => rules.is_added_by_lead_and_kept(was, now, tx.user_id),
    )
    kept_added_by_lead =
      tx.keeps_rule("a request is handed in by its lead, and never deleted", added_by_lead)
    proved require kept_added_by_lead

    only_director_hands_over = requests.all_changes(
      before.requests,
      (_, was, now) => rules.is_handed_over_only_by_director(was, now, tx.user_id, is_director),
    )
    kept_only_director_hands_over = tx.keeps_rule(
      "only a director changes a request's lead, and not for their own request",
      only_director_hands_over,
    )
    proved require kept_only_director_hands_over

    only_lead_changes = requests.all_changes(
      before.requests,
      (_, was, now) => rules.is_unaltered_by_hand_over(was, now),
    )
    kept_only_lead_changes =
      tx.keeps_rule("a hand-over changes only a request's lead", only_lead_changes)
    proved require kept_only_lead_changes

    only_lead_revises = requests.all_changes(
      before.requests,
      (_, was, now) => rules.is_revised_only_by_lead(was, now, tx.user_id),
    )
    kept_only_lead_revises =
      tx.keeps_rule("only its lead revises or withdraws a request", only_lead_revises)
    proved require kept_only_lead_revises

    accepted_is_fixed = requests.all_changes(
      before.requests,
      (_, was, now) => rules.is_unaltered_while_accepted(was, now),
    )
    kept_accepted_is_fixed =
      tx.keeps_rule("nobody alters a request while it stands accepted", accepted_is_fixed)
    proved require kept_accepted_is_fixed

    only_director_decides = requests.all_changes(
      before.requests,
      (_, was, now) => rules.is_decided_only_by_director(was, now, tx.user_id, is_director),
    )
    kept_only_director_decides =
      tx.keeps_rule("only a director decides, and not on their own request", only_director_decides)
    proved require kept_only_director_decides

    only_lead_estimates = requests.all_changes(
      before.requests,
      (_, was, now) => rules.is_estimated_only_by_lead(was, now, tx.user_id, is_director),
    )
    kept_only_lead_estimates = tx.keeps_rule(
      "only its lead hands in an estimate, and only they or a director take it away",
      only_lead_estimates,
    )
    proved require kept_only_lead_estimates

    only_accepted_has_estimate = requests.all_changes(
      before.requests,
      (_, was, now) => rules.gains_no_stray_estimate(was, now),
    )
    kept_only_accepted_has_estimate =
      tx.keeps_rule("only an accepted project has an estimate", only_accepted_has_estimate)
    proved require kept_only_accepted_has_estimate

    past_is_fixed = requests.all_changes(
      before.requests,
      (_, was, now) => rules.leaves_the_past_alone(was, now, before.this_year(tx.now)),
    )
    kept_past_is_fixed = tx.keeps_rule("no decision changes a year that has passed", past_is_fixed)
    proved require kept_past_is_fixed

    past_costs_stay = requests.all_changes(
      before.requests,
      (_, was, now) => rules.keeps_past_costs(was, now, before.this_year(tx.now)),
    )
    kept_past_costs_stay = tx.keeps_rule(
      "a year that has passed keeps its cost, and stays a year of building or of running",
      past_costs_stay,
    )
    proved require kept_past_costs_stay

    only_estimate_changes_costs = requests.all_changes(before.requests, (_, was, now) => {
      this_year = before.this_year(tx.now)
      rules.has_new_costs_only_by_accepted_estimate(was, now, tx.user_id, is_director, this_year)
    })

    kept_only_estimate_changes_costs = tx.keeps_rule(
      "an accepted project's costs change only when another director accepts its estimate",
      only_estimate_changes_costs,
    )
    proved require kept_only_estimate_changes_costs

    starts_in_plan = requests.all_changes(
      before.requests,
      (_, was, now) => rules.is_started_by_tenth_year(was, now, before.this_year(tx.now)),
    )
    kept_starts_in_plan = tx.keeps_rule("no start is given after the tenth year", starts_in_plan)
    proved require kept_starts_in_plan

    only_live_is_accepted = requests.all_changes(
      before.requests,
      (_, was, now) => rules.is_accepted_only_if_handed_in(was, now),
    )
    kept_only_live_is_accepted =
      tx.keeps_rule("a returned or withdrawn request isn't accepted", only_live_is_accepted)
    proved require kept_only_live_is_accepted

    only_leads_hand_in = requests.all_changes(
      before.requests,
      (_, was, now) => not (is_director and rules.asks_for_something(was, now)),
    )
    kept_only_leads_hand_in =
      tx.keeps_rule("a director doesn't hand in requests", only_leads_hand_in)
    proved require kept_only_leads_hand_in

    // A decision names the revision that was seen, so a change that kept it would go unnoticed.
    revision_rises =
      requests.all_changes(before.requests, (_, was, now) => rules.has_new_revision(was, now))
    kept_revision_rises =
      tx.keeps_rule("each change to a request raises its revision", revision_rises)
    proved require kept_revision_rises

    is_recorded = requests.all_changes(
      before.requests,
      (id, _, _) => history.count_under(id) > before.history.count_under(id),
    )
    kept_is_recorded = tx.keeps_rule("each change to a request goes in its history", is_recorded)
    proved require kept_is_recorded

    history_is_fixed = history.all_old_rows(before.history, _ => false)
    kept_history_is_fixed = tx.keeps_rule("a history is never rewritten", history_is_fixed)
    proved require kept_history_is_fixed

    history_is_leads = history.all_changes(before.history, ((id, _), _, entry) => {
      entry is not some(added)
        or (requests.get(id) is some(request)
          and added.owner == request.lead_id
          and (request.lead_id == tx.user_id or is_director))
    })

    kept_history_is_leads = tx.keeps_rule(
      "a history is its lead's, and only they and the directors add to it",
      history_is_leads,
    )
    proved require kept_history_is_leads

    only_director_sets = is_director or ceilings == before.ceilings
    kept_only_director_sets = tx.keeps_rule("only a director sets the ceilings", only_director_sets)
    proved require kept_only_director_sets

    // Years before the first have no ceiling, so a later first year would leave this one unchecked.
    ceilings_begin_now =
      ceilings == before.ceilings or ceilings.first_year == before.this_year(tx.now)
    kept_ceilings_begin_now = tx.keeps_rule("new ceilings begin with this year", ceilings_begin_now)
    proved require kept_ceilings_begin_now

    // No mutation needs `invariants` to stop it. Each keeps the ceilings and the order by itself.
    if not tx.skips_proof {
      proved require if solvency.is_sound(before) { solvency.is_sound(after) }
    }
  }

  fn invariants(_before: State, after: State, edit checks: saved_state.Checks) {
    checks.guard_rule(
      "no year is committed beyond its ceiling",
      invariants.is_within_ceilings(after),
    )
    checks.guard_rule(
      "no project starts before its prerequisite is finished",
      invariants.is_in_order(after),
    )
  }
}
