// Reading a request, and what its lead does with it.
import calls { Edit, Seen }
import unicode
import server/backend { Now, Tx, User }
import ../share/names { changes_direction, isolated }
import ../share/project { Costs, Proposal, Status, Version }
import ./access { Action }
import ./account
import ./history
import ./state { Request, State }

// `allowed` is what this user may do with the request now.
pub data Details {
  version: Version,
  lead: Text,
  proposal: Proposal,
  status: Status,
  estimate: Costs?,
  allowed: List<Action>,
}

export query details(user: User, db: State, now: Now, id: Text) -> Details {
  request = access.request(db, user, now, id, :see)
  Details {
    version: Version { id, revision: request.revision },
    lead: account.name_of(db, request.lead_id),
    proposal: request.proposal,
    status: request.status,
    estimate: request.estimate,
    allowed: Action.all.filter(
      action => access.refusal(user, request, action, db.this_year(now)) is none
    ),
  }
}

// Gives the ids of the user's own requests that the director has returned.
export query returned(user: User, db: State) -> List<Text> {
  rows = db.requests.all().to_list()
  rows.filter_map(
    ((id, request)) => if request.status is :returned and access.is_own(user, request) {
      id
    } else {
      none
    }
  )
}

// Returns the new request's id.
export mutation hand_in(user: User, edit db: State, edit tx: Tx, proposal: Proposal) -> Text {
  access.check_may_hand_in(user)
  id = tx.new_id()
  check_title(db, id, proposal.title)
  check_prerequisite(db, id, proposal)
  db.requests.insert(id, Request { lead_id: user.id, proposal })
  history.record(edit db, edit tx, id, :handed_in(proposal.costs))
  id
}

// This also hands in again a request that was returned or withdrawn. Neither changes the proposal,
// so it takes `seen` to notice one that the lead hasn't been shown.
export mutation revise(
  user: User,
  edit db: State,
  edit tx: Tx,
  seen: Seen<Version>,
  change: Edit<Proposal>,
) -> Proposal {
  claim if succeeds { is_as_seen(old db, seen.value) }

  id = seen.value.id
  saved = as_seen(db, user, tx.now, seen, :revise)
  proposal = change.over(saved.proposal)
  check_title(db, id, proposal.title)
  check_prerequisite(db, id, proposal)
  if proposal != saved.proposal or saved.status != :waiting {
    db.requests.put(id, Request { ..saved.with_status(:waiting), proposal })
    history.record(edit db, edit tx, id, :revised(proposal.costs))
  }

  proposal
}

export mutation withdraw(user: User, edit db: State, edit tx: Tx, seen: Seen<Version>) {
  claim if succeeds { is_as_seen(old db, seen.value) }

  saved = as_seen(db, user, tx.now, seen, :withdraw)
  db.requests.put(seen.value.id, saved.with_status(:withdrawn))
  history.record(edit db, edit tx, seen.value.id, :withdrawn)
}

// Returns the request, if `user` may do `action` to it and it's still as their screen showed it.
pub fn as_seen(db: State, user: User, now: Moment, seen: Seen<Version>, action: Action) -> Request {
  id = seen.value.id
  saved = access.request(db, user, now, id, action)
  seen.check_unchanged(Version { id, revision: saved.revision })
  saved
}

// A saved rule raises a request's revision with each change, so the same one means no change.
pub spec fn is_as_seen(db: State, version: Version) -> Bool {
  db.requests.row(version.id)?.revision == version.revision
}

// People pick a prerequisite by its name, so two live requests can't share one.
fn check_title(db: State, id: Str, title: Str) {
  for char in title.chars {
    if changes_direction(char) {
      fail calls.invalid(
        "That name has a hidden character that changes the direction of text. Type it again without it.",
        field: "title",
      )
    }
  }

  name = visible_name(title)
  if name.is_empty() { fail calls.invalid("Name the project.", field: "title") }

  // An earlier release may have saved its double, which shouldn't stop it from being revised.
  if db.requests.get(id) is some(own)
      and own.status is not :withdrawn
      and own.proposal.title == title {
    return
  }

  for (other_id, other) in db.requests.all().to_list() {
    is_rival = other_id != id and other.status is not :withdrawn
    if is_rival and visible_name(other.proposal.title) == name {
      fail calls.invalid("Another request has that name.", field: "title")
    }
  }
}

// A key for what a reader sees of a name, since a browser draws any run of spaces as one.
fn visible_name(title: Str) -> Text {
  var visible = ""
  for char in title.chars {
    if is_invisible(char) { continue }
    if not char.is_space() {
      visible.push_char(char)
    } else if not visible.ends_with(" ") {
      visible.push(' ')
    }
  }

  unicode.name_key(visible)
}

// Unicode's list leaves out the blank Braille pattern, and the marks for annotations and pictures.
fn is_invisible(char: Char) -> Bool {
  unicode.is_default_ignorable(char) or char is '\u{2800}' | '\u{fff9}'..='\u{fffc}'
}

fn check_prerequisite(db: State, id: Str, proposal: Proposal) {
  needed_id = proposal.prerequisite else return
  needed = db.requests.get(needed_id) else fail bad_prerequisite("There's no such request.")
  if needed.status is :withdrawn {
    fail bad_prerequisite(
      "{isolated(needed.proposal.title)} has been withdrawn, so it won't be finished."
    )
  }

  if leads_back_to(db, needed_id, id) {
    fail bad_prerequisite(
      "{isolated(needed.proposal.title)} waits for this project, so neither could ever start."
    )
  }
}

fn bad_prerequisite(message: Str) -> calls.CallError {
  calls.invalid(message, field: "prerequisite")
}

// Follows the chain of prerequisites from `first`, which can't be longer than the table.
fn leads_back_to(db: State, first: Str, id: Str) -> Bool {
  var link = Text(first)
  for _ in 0..db.requests.size() {
    if link == id { return true }
    link = db.requests.get(link)?.proposal.prerequisite else return false
  }

  false
}
