// What a finance director does to people's accounts, including other directors'. Nobody can change
// their own role or disable themselves, so a director is always left.
//
// Nothing here sets a password or an address, since whoever can do that can sign in as anyone, and
// read what's private to them. People choose their own passwords, by a link that's mailed to them.
import calls { Edit }
import fields
import unicode
import server/backend { After, Staff, Tx }
import server/members
import server/password_reset
import ./access
import ./account
import ./account { UserName }
import ./account_mail
import ./roles
import ./roles { Role }
import ./state { database, State }

// If the role went to whoever joined first, a stranger could take over a new server. If no director
// can sign in, a new ADMIN_EMAIL adds another, who can then disable the old ones.
pub fn add_first_director() {
  members.add_admin_from_env_with(
    "ADMIN_EMAIL",
    "ADMIN_PASSWORD",
    database,
    Role.director.rank(),
    (draft, director) => {
      // The proof that only directors set names isn't told this by the library.
      if draft.tx.role < Role.director.rank() { panic("this change is the new director's own") }
      draft.state.names.insert(director.id, "Finance director")
    },
  )
}

pub data Person {
  key id: Text,
  name: Text,
  email: Text,
  role: Role,
  is_invited: Bool,
  is_disabled: Bool,
  may_change: Bool,
}

pub Person is fields.Fields

export query list(staff: Staff) -> List<Person> {
  database.members().list().items.map(member => Person {
    id: member.id,
    name: account.name_of(database.state(), member.id),
    email: member.name,
    role: roles.with_rank(member.role),
    is_invited: member.invited,
    is_disabled: member.disabled,
    may_change: member.id != staff.id,
  })
}

pub data Successor { key id: Text, name: Text, email: Text }

// The leads to whom that request could be handed, by name.
export query successors(_: Staff, id: Text) -> List<Successor> {
  db = database.state()
  request = db.requests.get(id) else fail calls.not_found("There's no such request.")
  database.members()
    .list().items
    .filter(member => access.may_take_over(member, request))
    .map(member => Successor {
      id: member.id,
      name: account.name_of(db, member.id),
      email: member.name,
    })
    .sorted_by(lead => (unicode.name_key(lead.name), lead.email[..]))
}

// Adds a member, and mails them a link. Until they've used it, inviting them again sends a new one.
// Checking the mail settings needs a port, which a transaction can't use. So this returns `After`,
// and Invitation's `save` is the transaction.
export mutation invite(_: Staff, name: UserName, email: Text, role: Role) -> After<Invitation, ()> {
  account_mail.check_can_send()
  After(Invitation { name, email, role })
}

data Invitation { name: UserName, email: Text, role: Role }

Invitation is backend.Change {
  fn save(self, staff: Staff, edit db: State, edit tx: Tx) {
    member = password_reset.invite(edit tx, @email, members.as_staff(staff), database)
    members.set_role(edit tx, member.id, @role.rank(), members.as_staff(staff), database)
    db.names.put(member.id, @name)
    db.senders.put(member.id, staff.id)
  }
}

// A name is all that tells a reader who wrote a line, so a lead can't choose their own.
export mutation rename(_: Staff, edit db: State, id: Text, change: Edit<UserName>) -> UserName {
  name = change.over(db.names.get(id) else fail calls.not_found("There's no such person."))
  db.names.put(id, name)
  name
}

// Removes someone who hasn't accepted, which ends their link and frees their address.
export mutation withdraw(staff: Staff, edit db: State, edit tx: Tx, id: Text) {
  members.withdraw_invitation(edit tx, id, members.as_staff(staff), database)
  db.names.remove(id)
  db.senders.remove(id)
}

// This and `set_disabled` return the addresses whose invitations were withdrawn.
export mutation set_role(
  staff: Staff,
  edit db: State,
  edit tx: Tx,
  id: Text,
  role: Role,
) -> List<Text> {
  withdrawn = if role is :director { [] } else { withdraw_sent_by(staff, edit db, edit tx, id) }
  members.set_role(edit tx, id, role.rank(), members.as_staff(staff), database)
  withdrawn
}

// For someone who has left. They're signed out and can't sign in, and their rows stay.
export mutation set_disabled(
  staff: Staff,
  edit db: State,
  edit tx: Tx,
  id: Text,
  is_disabled: Bool,
) -> List<Text> {
  if not is_disabled {
    members.enable(edit tx, id, members.as_staff(staff), database)
    return []
  }

  members.disable(edit tx, id, members.as_staff(staff), database)
  withdraw_sent_by(staff, edit db, edit tx, id)
}

// An invitation whose sender isn't known may be any director's, so it goes too.
fn withdraw_sent_by(staff: Staff, edit db: State, edit tx: Tx, id: Text) -> List<Text> {
  if not (tx.members.get(id) is some(leaver) and access.may_have_invited(leaver)) { return [] }
  guests = tx.members.list().items
    .filter(member => member.invited and (db.senders.get(member.id) else id) == id)
  for guest in guests { withdraw(staff, edit db, edit tx, guest.id) }
  guests.map(guest => guest.name)
}
