// What staff and admins do to other people's accounts. Each can change those of a lower rank, and
// admins can also demote or disable each other. Nobody can change their own, so an admin is always
// left.
//
// Nothing here sets a password or an address, since whoever can do that can sign in as anyone, and
// read what's private to them. People choose their own passwords, by a link that's mailed to them.
import calls
import server/backend { After, Staff, Tx }
import server/members
import server/password_reset
import ../share/roles
import ../share/roles { Role }
import ./account
import ./account { UserName }
import ./account_mail
import ./state { database, State }

// If the role went to whoever joined first, a stranger could take over a new server. If no admin
// can sign in, a new ADMIN_EMAIL adds another, who can then disable the old ones.
pub fn add_first_admin() {
  members.add_admin_from_env_with(
    "ADMIN_EMAIL",
    "ADMIN_PASSWORD",
    database,
    Role.admin.rank(),
    (draft, admin) => { draft.state.names.insert(admin.id, "Admin") },
  )
}

pub data Person {
  key id: Text,
  name: Text,
  email: Text,
  role: Role,
  is_invited: Bool,
  is_disabled: Bool,
  may_change: Bool,
}

export query list(staff: Staff) -> List<Person> {
  database.members().list().items.map(member => Person {
    id: member.id,
    name: account.name_of(database.state(), member.id),
    email: member.name,
    role: roles.with_rank(member.role),
    is_invited: member.invited,
    is_disabled: member.disabled,
    may_change: member.role < staff.role
      or (member.role == staff.role and staff.role >= Role.admin.rank() and member.id != staff.id),
  })
}

// Adds a member, and mails them a link. Until they've used it, inviting them again sends a new one.
// Checking the mail settings needs a port, which a transaction can't use. So this returns `After`,
// and Invitation's `save` is the transaction.
export mutation invite(_: Staff, name: UserName, email: Text, role: Role) -> After<Invitation, ()> {
  account_mail.check_can_send()
  After(Invitation { name, email, role })
}

data Invitation { name: UserName, email: Text, role: Role }

Invitation is backend.Change {
  fn save(self, staff: Staff, edit db: State, edit tx: Tx) {
    _ = add_invitation(staff, edit db, edit tx, @name, @email, @role)
  }
}

// Returns the invitee's id.
pub fn add_invitation(
  staff: Staff,
  edit db: State,
  edit tx: Tx,
  name: UserName,
  email: Str,
  role: Role,
) -> Text {
  if role is not :trainee { roles.check_at_least(staff.role, :admin) }
  member = password_reset.invite(edit tx, email, members.as_staff(staff), database)

  // The mail goes to the account's own spelling of the address. Failing undoes the invitation.
  if not account_mail.can_mail_to(member.name) {
    fail calls.invalid("This site can't send mail to that address.", field: "email")
  }

  give_role(staff, edit db, edit tx, member.id, role)
  db.names.put(member.id, name)
  member.id
}

// Removes someone who hasn't accepted, from their classes too. That ends their link and frees their
// address.
export mutation withdraw(staff: Staff, edit db: State, edit tx: Tx, id: Text) {
  members.withdraw_invitation(edit tx, id, members.as_staff(staff), database)
  db.names.remove(id)
  db.sponsors.remove(id)
  db.remove_enrolments(db.enrolments.all_with_key(it => it.member, id).keys())
}

// An invitation that went because an admin was disabled or demoted.
pub data Withdrawn { name: Text, email: Text }

export mutation set_role(
  staff: Staff,
  edit db: State,
  edit tx: Tx,
  id: Text,
  role: Role,
) -> List<Withdrawn> {
  roles.check_at_least(staff.role, :admin)
  is_demotion = is_admin(tx, id) and role is not :admin
  give_role(staff, edit db, edit tx, id, role)
  if is_demotion { withdraw_resting_on(staff, edit db, edit tx, id) } else { [] }
}

// For someone who has left. They're signed out and can't sign in, and their rows stay.
export mutation set_disabled(
  staff: Staff,
  edit db: State,
  edit tx: Tx,
  id: Text,
  is_disabled: Bool,
) -> List<Withdrawn> {
  if is_disabled {
    members.disable(edit tx, id, members.as_staff(staff), database)
  } else {
    members.enable(edit tx, id, members.as_staff(staff), database)
  }

  if is_disabled and is_admin(tx, id) {
    withdraw_resting_on(staff, edit db, edit tx, id)
  } else {
    []
  }
}

// ## Whom an invitation to be staff rests on

fn give_role(staff: Staff, edit db: State, edit tx: Tx, id: Str, role: Role) {
  members.set_role(edit tx, id, role.rank(), members.as_staff(staff), database)
  if role is not :trainee and tx.members.get(id)?.invited == true {
    db.sponsors.put(id, tx.user_id)
  } else {
    db.sponsors.remove(id)
  }
}

// Someone who has only been invited isn't an admin yet, and can't have invited anyone.
fn is_admin(tx: Tx, id: Str) -> Bool {
  tx.members.get(id) is some(member) and member.role >= Role.admin.rank() and not member.invited
}

// An invitation with no sponsor may have been this admin's, so it goes too.
fn withdraw_resting_on(
  staff: Staff,
  edit db: State,
  edit tx: Tx,
  admin_id: Str,
) -> List<Withdrawn> {
  var withdrawn = List<Withdrawn>()
  for member in tx.members.list().items {
    invariant every key: (Text, Text) {
      db.enrolments.row(key) is none or (old db.enrolments).row(key) is not none
    }

    if not member.invited or member.role < Role.instructor.rank() { continue }
    if db.sponsors.get(member.id) is some(sponsor_id) and sponsor_id != admin_id { continue }
    withdrawn.push(Withdrawn { name: account.name_of(db, member.id), email: member.name })
    withdraw(staff, edit db, edit tx, member.id)
  }

  withdrawn
}
