// Changing a request's lead.
part of decisions

// Gives a request to another lead, whatever its status.
export mutation hand_over(
  user: User,
  edit db: State,
  edit tx: Tx,
  seen: Seen<Version>,
  lead_id: Text,
) {
  claim succeeds == may_hand_over(user, old db, seen.value, (old tx.members).get(lead_id))
  claim if succeeds {
    (old db).requests.row(seen.value.id) is some(was)
      and db.requests.row(seen.value.id) == Request { ..was, lead_id, revision: was.revision + 1 }
      and is_same_but_for(old db, db, seen.value.id)
  }

  // It changes nothing in the budget.
  claim db.ceilings == (old db).ceilings
  claim every year: Year {
    solvency.committed(db, year) == solvency.committed(old db, year)
  }

  id = seen.value.id
  saved = requests.as_seen(db, user, tx.now, seen, :hand_over)
  if not (tx.members.get(lead_id) is some(member) and access.may_take_over(member, saved)) {
    fail calls.invalid(
      "Choose another project lead, who has joined and isn't disabled.",
      field: "lead_id",
    )
  }

  db.requests.put(id, Request { ..saved, lead_id, revision: saved.revision + 1 })
  history.record(edit db, edit tx, id, :handed_over(saved.lead_id, lead_id))
}
