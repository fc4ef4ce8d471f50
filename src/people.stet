// What an owner does to other people's accounts. Owners can demote or disable each other, but
// nobody can change their own account, so one is always left.
//
// Nothing here sets a password or an address, since whoever can do that can sign in as anyone, and
// read what's private to them. People choose their own passwords, by a link that's mailed to them.
import calls
import server/backend { After, Staff, Tx }
import server/members
import server/password_reset
import ./account
import ./account { UserName }
import ./account_mail
import ./roles
import ./roles { Role }
import ./state { database, State }

// If the role went to whoever joined first, a stranger could take over a new server. If no owner
// can sign in, a new ADMIN_EMAIL adds another, who can then disable the old ones.
pub fn add_first_owner() {
  members.add_admin_from_env_with(
    "ADMIN_EMAIL",
    "ADMIN_PASSWORD",
    database,
    Role.owner.rank(),
    (draft, owner) => {
      draft.state.names.insert(owner.id, new_owners_name(draft.state, owner.id))
    },
  )
}

fn new_owners_name(db: State, id: Str) -> UserName {
  claim account.why_not_name(db, id, result) is none

  var name: Text = "Owner", number = 1
  while account.why_not_name(db, id, name) is not none {
    number += 1
    name = "Owner {number}"
  }

  name
}

pub data Person {
  key id: Text,
  name: Text,
  email: Text,
  role: Role,
  is_invited: Bool,
  is_stopped: Bool,  // They can't join until they're invited again.
  is_disabled: Bool,
  may_change: Bool,
}

export query list(staff: Staff) -> List<Person> {
  database.members().list().items.map(member => Person {
    id: member.id,
    name: account.name_of(database.state(), member.id),
    email: member.name,
    role: roles.with_rank(member.role),
    is_invited: member.invited,
    is_stopped: database.state().stopped_invitations.has(member.id),
    is_disabled: member.disabled,
    may_change: member.id != staff.id,
  })
}

// Adds a member, and mails them a link. Until they've used it, inviting them again sends a new one.
// Checking the mail settings needs a port, which a transaction can't use. So this returns `After`,
// and Invitation's `save` is the transaction.
export mutation invite(_: Staff, name: UserName, email: Text, role: Role) -> After<Invitation, ()> {
  account_mail.check_can_send()
  After(Invitation { name, email, role })
}

data Invitation { name: UserName, email: Text, role: Role }

Invitation is backend.Change {
  fn save(self, staff: Staff, edit db: State, edit tx: Tx) {
    member = password_reset.invite(edit tx, @email, members.as_staff(staff), database)
    members.set_role(edit tx, member.id, @role.rank(), members.as_staff(staff), database)
    account.set_name(edit db, member.id, @name)
    db.stopped_invitations.remove(member.id)
  }
}

// Removes someone who hasn't accepted, which ends their link and frees their name and address.
export mutation withdraw(staff: Staff, edit db: State, edit tx: Tx, id: Text) {
  // All that a week shows is worked out from these.
  claim every anyone: Text {
    account.name_of(db, anyone) == account.name_of(old db, anyone)
  }

  claim identical(db, State {
    ..old db,
    names: db.names,
    former_names: db.former_names,
    stopped_invitations: db.stopped_invitations,
  })

  week = db.shop.this_week(tx.now)
  if db.chairs.all().values().any(chair => chair.regulars.has_from(week, id)) {
    fail calls.invalid("They've been given a chair. Empty it in Setup first.")
  }

  members.withdraw_invitation(edit tx, id, members.as_staff(staff), database)
  if db.names.get(id) is some(name) { db.former_names.put(id, name) }
  db.names.remove(id)
  db.stopped_invitations.remove(id)
}

export mutation set_role(staff: Staff, edit db: State, edit tx: Tx, id: Text, role: Role) {
  if role is not :owner and is_joined_owner(tx, id) { stop_invitations(edit db, tx) }
  members.set_role(edit tx, id, role.rank(), members.as_staff(staff), database)
}

// For someone who has left. They're signed out and can't sign in, and their rows stay.
export mutation set_disabled(
  staff: Staff,
  edit db: State,
  edit tx: Tx,
  id: Text,
  is_disabled: Bool,
) {
  if is_disabled {
    if is_joined_owner(tx, id) and tx.members.get(id)?.disabled == false {
      stop_invitations(edit db, tx)
    }

    members.disable(edit tx, id, members.as_staff(staff), database)
  } else {
    members.enable(edit tx, id, members.as_staff(staff), database)
  }
}

fn is_joined_owner(tx: Tx, id: Str) -> Bool {
  tx.members.get(id) is some(member) and not member.invited and roles.is_owner(member.role)
}

// An owner can change the role of anyone who is invited, so it isn't enough to stop those that they
// sent. Nor is it enough to end their codes, since a mail that's still waiting gets a new one.
fn stop_invitations(edit db: State, tx: Tx) {
  for member in tx.members.list().items {
    if member.invited { db.stopped_invitations.put(member.id, ()) }
  }
}
