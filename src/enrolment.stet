// Who is in a class.
import fields
import server/backend { After, Request, Staff, Tx, User }
import server/members { Members }
import ./access
import ./account
import ./account_mail
import ./people
import ./roster
import ./state { database, State }

pub data ClassMember { key id: Text, name: Text, email: Text, is_invited: Bool, is_disabled: Bool }

pub ClassMember is fields.Fields

// A query that takes `db` can't read the accounts.
export query list(user: User, request: Request, id: Text) -> List<ClassMember> {
  accounts = database.members()
  database.read(request, db => members_of(db, accounts, user, id))
}

pub fn members_of(db: State, accounts: Members, user: User, id: Str) -> List<ClassMember> {
  access.class_members(db, accounts, user, id).map(member => {
    ClassMember {
      id: member.id,
      name: account.name_of(db, member.id),
      email: member.name,
      is_invited: member.invited,
      is_disabled: member.disabled,
    }
  })
}

// Each address that was pasted is counted in just one of these.
pub data Tally { invited: Int = 0, enrolled: Int = 0, already_members: Int = 0 }

// Enrols everyone in a pasted list, and invites those who are new.
export mutation add(_: Staff, id: Text, text: Text) -> After<Paste, Tally> {
  After(Paste { id, text, can_send_mail: account_mail.can_send() })
}

data Paste { id: Text, text: Text, can_send_mail: Bool }

Paste is backend.Change {
  fn save(self, staff: Staff, edit db: State, edit tx: Tx) -> Tally {
    access.check_runs(db, tx, @id)
    var tally = Tally {}, counted = Set<Text>()
    for entry in roster.read(@text) {
      invariant every key: (Text, Text) {
        key.0 == @id or db.enrolments.row(key) == (old db.enrolments).row(key)
      }

      // The accounts say which addresses are the same, including one that an earlier line invited.
      known_id = tx.members.by_name(entry.email)?.id
      if known_id is none and not @can_send_mail { fail account_mail.cannot_send() }
      member_id = known_id
        else people.add_invitation(staff, edit db, edit tx, entry.name, entry.email, :trainee)
      if counted.has(member_id) { continue }
      counted.add(member_id)

      if db.enrolments.has((@id, member_id)) {
        tally.already_members += 1
      } else {
        db.enrolments.insert((@id, member_id), ())
        if known_id is none { tally.invited += 1 } else { tally.enrolled += 1 }
      }
    }

    tally
  }
}

// Their account, runs and feedback stay.
export mutation remove(user: User, edit db: State, id: Text, member_id: Text) {
  _ = access.class(db, user, id)
  db.enrolments.remove((id, member_id))
}
