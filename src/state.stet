// What the server saves, and the rules that it follows. Rows are held in memory, and each change is
// synced to a log on disk before the reply is sent.
import time
import server/members
import server/private_rows { Private }
import server/saved_state
import server/store
import ../share/ceilings { Ceilings, FirstYear }
import ../share/events { Event }
import ../share/project { Costs, PastRunning, Proposal, Status }
import ./invariants
import ./roles { Role }
import ./rules
import ./solvency

// A form shows the message that follows each `where`.
pub type UserName = Text
  where not it.is_blank() and it.char_count() <= 100, "Enter a name of up to 100 characters."

// `estimate` has any new figures that are waiting for a decision.
pub data Request {
  lead_id: Text,
  proposal: Proposal,
  status: Status = :waiting,
  revision: Int = 1,
  estimate: Costs? = none,
  past_running: PastRunning = PastRunning {},
}

pub fn Request.with_status(self, status: Status) -> Request {
  Request { ..self, status, revision: @revision + 1 }
}

// For a caller whom access.stet has allowed to withdraw or decide on it.
pub fn Request.waiting_estimate(self) -> Costs {
  if @status is :accepted(_) and @estimate is some(costs) { return costs }
  panic("an estimate is waiting, and only an accepted project has one")
}

pub fn Request.with_estimate(self, estimate: Costs?) -> Request {
  Request { ..self, estimate, revision: @revision + 1 }
}

pub data Entry { at: Moment, author_id: Text, event: Event }

pub type State {
  // By user id. Show these to others, and not email addresses.
  pub names: store.Table<Text, UserName> = store.Table(),
  pub requests: store.Table<Text, Request> = store.Table(),  // by id
  pub ceilings: Ceilings = Ceilings {},

  // By the request's id and then the entry's. An entry's owner is whoever led the request when it
  // was added, but access.entry says who may read it.
  pub history: store.Table<(Text, Text), Private<Entry>> = store.Table(),

  // The id of whoever last sent each unused invitation, by the id of the person invited. One that
  // an earlier release sent has no row.
  pub senders: store.Table<Text, Text> = store.Table(),
}

pub State is store.Tables

// A clock that's set back can't bring back a year that the ceilings have left behind.
pub fn State.this_year(self, now: Moment) -> FirstYear {
  FirstYear(max(Int(time.date(now).year), @ceilings.first_year))
}

pub const database = saved_state.Database<State>.new()

// Users sign in with an email address that they've shown is theirs. Their session is in a cookie.
pub const store_options: saved_state.Options = saved_state.Options {
  members: members.Options {
    token_transport: :cookie,
    names: :confirmed_emails,
    // So that a director who leaves can be disabled by another.
    top_role: Role.director.rank(),
  },
}

pub State is saved_state.Stored {
  keeps_members = true
  keeps_jobs = true
  staff_role = Role.director.rank()  // The lowest rank for an export that takes `Staff`.

  // This runs after every change, whichever mutation or job made it. If a rule is broken, nothing
  // is saved, and the log names the first such rule. Each subject has a file in rules/.
  fn rules(before: State, after: State, edit tx: saved_state.Tx) {
    // A new table won't compile until it's listed here, as a reminder to give it rules.
    State { names: _, requests: _, ceilings: _, history: _, senders: _ } = after

    rules.check_people(before, after, edit tx)
    rules.check_hand_overs(before, after, edit tx)
    rules.check_requests(before, after, edit tx)
    rules.check_estimates(before, after, edit tx)
    rules.check_decisions(before, after, edit tx)
    rules.check_past_years(before, after, edit tx)
    rules.check_histories(before, after, edit tx)
    rules.check_ceilings(before, after, edit tx)

    // This proves that no mutation needs `invariants` to stop it. Each keeps the ceilings and the
    // order by itself.
    if not tx.skips_proof {
      proved require if solvency.is_sound(before) { solvency.is_sound(after) }
    }
  }

  fn invariants(_before: State, after: State, edit checks: saved_state.Checks) {
    checks.guard_rule(
      "no year is committed beyond its ceiling",
      invariants.is_within_ceilings(after),
    )
    checks.guard_rule(
      "no project starts before its prerequisite is finished",
      invariants.is_in_order(after),
    )
  }
}
