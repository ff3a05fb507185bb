// The rules about names and invitations.
part of rules

pub fn check_people(before: State, after: State, edit tx: Tx) {
  is_director = is_by_director(tx)

  may_name = after.names.all_changes(before.names, (_, _, _) => is_director)
  kept_may_name = tx.keeps_rule("only a director sets or changes a name", may_name)
  proved require kept_may_name

  // No table shows a change of role, so this reads every row. It's the one rule that isn't proved.
  senders_direct = after.senders.all()
    .to_list()
    .all(((id, sender_id)) => is_vouched_for(tx.members.get(id), tx.members.get(sender_id)))
  tx.guard_rule("an invitation stands only while its sender is a director", senders_direct)
}

fn is_vouched_for(guest: Member?, sender: Member?) -> Bool {
  guest?.invited != true
    or (sender is some(it) and it.role >= Role.director.rank() and not it.disabled)
}
