// The terms that the decisions' claims are stated in. They don't ask access.stet, which they check.
// None of this is built into the program.
part of decisions

// A director may give a start to someone else's request or return it, as they saw it, if it's
// waiting or hasn't begun in an earlier year.
spec fn may_decide(user: User, db: State, version: Version, this_year: Year) -> Bool {
  user.role >= Role.director.rank()
    and is_as_seen(db, version)
    and db.requests.row(version.id) is some(request)
    and request.lead_id != user.id
    and is_open(request, this_year)
}

// A director may decide on the estimate that's waiting for someone else's project, as they saw it.
spec fn may_decide_estimate(user: User, db: State, version: Version) -> Bool {
  user.role >= Role.director.rank()
    and is_as_seen(db, version)
    and db.requests.row(version.id) is some(request)
    and request.lead_id != user.id
    and request.estimate is not none
}

// A director may hand someone else's request, as they saw it, to another project lead who has
// joined and isn't disabled.
spec fn may_hand_over(user: User, db: State, version: Version, to: Member?) -> Bool {
  user.role >= Role.director.rank()
    and is_as_seen(db, version)
    and db.requests.row(version.id) is some(request)
    and request.lead_id != user.id
    and to is some(member)
    and member.id != request.lead_id
    and member.role < Role.director.rank()
    and not (member.invited or member.disabled)
}

spec fn is_open(request: Request, this_year: Year) -> Bool {
  request.status is :waiting or (request.status is :accepted(start) and start >= this_year)
}

spec fn is_unneeded(db: State, id: Str) -> Bool {
  every other_id: Text {
    if db.requests.row(other_id) is some(other) and other.proposal.prerequisite == id {
      other.status.start() is none
    }
  }
}

spec fn status_of(db: State, id: Text) -> Status? { db.requests.row(id)?.status }

spec fn is_same_but_for(before: State, after: State, id: Text) -> Bool {
  every other: Text {
    other == id or identical(after.requests.row(other), before.requests.row(other))
  }
}

spec fn are_saved_as_seen(before: State, after: State, choices: [Choice]) -> Bool {
  every choice in choices {
    is_as_seen(before, choice.version)
      and before.requests.row(choice.version.id) is some(was)
      and after.requests.row(choice.version.id) is some(now)
      and now.status == :accepted(choice.start)
      and if choice.takes_estimate {
        was.estimate == now.proposal.costs
      } else {
        solvency.has_same_figures(was, now)
      }
  }
}

spec fn has_only_acceptances(user: User, before: State, after: State, this_year: Year) -> Bool {
  every id: Text {
    is_kept_or_accepted(user, before.requests.row(id), after.requests.row(id), this_year)
  }
}

// All that any number of a director's choices can do to one request.
spec fn is_kept_or_accepted(
  user: User,
  before: Request?,
  after: Request?,
  this_year: Year,
) -> Bool {
  identical(after, before)
    or (before is some(was)
      and after is some(now)
      and user.role >= Role.director.rank()
      and was.lead_id != user.id
      and now.lead_id == was.lead_id
      and now.revision > was.revision
      and solvency.has_same_past(was, now, this_year)
      and now.status is :accepted(start)
      and (now.status == was.status
        or (is_open(was, this_year) and this_year <= start < this_year + 10))
      and (solvency.has_same_figures(was, now) or solvency.has_taken_estimate(was, now, this_year)))
}
