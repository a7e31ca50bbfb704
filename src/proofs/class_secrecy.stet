// Proofs that a class is secret from those who don't run it, and that running one reveals nothing
// of other people's scenarios.
part of secrecy

import ../classes
import ../classes { ClassName, ShownClass }
import ../enrolment
import ../gradebook

spec fn runs(db: State, user: User, id: Text) -> Bool {
  db.classes.row(id) is some(stored)
    and (user.role >= Role.admin.rank()
      or (user.role >= Role.instructor.rank() and user.id == stored.owner))
}

// ## Those who don't run it

// Every export that's about one class, apart from the paste. Add a case for a new one.
pub type ClassCall =
  | one
  | rename(change: Edit<ClassName>)
  | delete(seen: Seen<ShownClass>)
  | members(accounts: Members)
  | remove(member_id: Text)
  | gradebook(accounts: Members)
  | standings(accounts: Members, scenario_id: Text)
  | set_open(seen: Seen<ShownScenario>, is_open: Bool)

fn make_class_call(edit db: State, user: User, id: Text, call: ClassCall) {
  match call {
    :one => _ = classes.one(user, db, id)
    :rename(change) => _ = classes.rename(user, edit db, id, change)
    :delete(seen) => classes.delete(user, edit db, seen)
    :members(accounts) => _ = enrolment.members_of(db, accounts, user, id)
    :remove(member_id) => enrolment.remove(user, edit db, id, member_id)
    :gradebook(accounts) => _ = gradebook.gradebook_of(db, accounts, user, id)
    :standings(accounts, scenario_id) => _ = review.narrowed(db, accounts, user, scenario_id, id)
    :set_open(seen, is_open) => teaching.set_open_to_class(user, edit db, seen, id, is_open)
  }
}

// Whoever doesn't run a class is refused, just as if there were no such class.
pub fn outsiders_are_refused(
  edit db: State,
  edit other: State,
  user: User,
  id: Text,
  call: ClassCall,
) -> ProofOnly<Bool> fails nothing {
  claim result

  if call is :delete(seen) and seen.value.id != id { return proof_only(true) }
  spec is_outsider = not runs(db, user, id)
    and not runs(other, user, id)
    and identical(db.scenarios, other.scenarios)
  first = reply(() => make_class_call(edit db, user, id, call))
  second = reply(() => make_class_call(edit other, user, id, call))
  proof_only(if is_outsider { first is :refused(_) and identical(first, second) })
}

pub fn just_their_classes_are_listed(db: State, user: User, id: Text) -> ProofOnly<Bool>
    fails nothing {
  claim result

  listed = classes.list(user, db) catch _ { return proof_only(user.role < Role.instructor.rank()) }
  spec ids = db.classes.all().reversed().keys()
  prove if runs(db, user, id) { ids.has(id) and classes.find(db, user, id)?.id == id }

  proof_only((any class in listed { class.id == id }) == runs(db, user, id))
}

// A scenario's screen has it as it's saved, with the ids of the open classes that the user runs and
// a count of the rest. The proofs of what's saved take this to be what the user saw.
pub fn other_classes_are_only_counted(db: State, user: User, id: Text) -> ProofOnly<Bool>
    fails nothing {
  claim result

  shown = teaching.one(user, db, id) catch _ { return proof_only(not teaches(db, user, id)) }
  spec open_classes = db.openings.row(id) else []
  spec saved = contents(db.scenarios.row(id))
  proof_only(
    shown.id == id
      and saved?.plan == shown.plan
      and shown.audience.class_ids == open_classes.filter(it => runs(db, user, it))
      and shown.audience.other_classes == open_classes.count(it => not runs(db, user, it))
      and shown.audience.has_everyone == (saved?.for_everyone == :open)
      and if open_classes.size > 0 {
        shown.status is :open
      } else {
        saved?.for_everyone.name == shown.status.name
      }
  )
}

// ## Those who do

// Whether two States agree on this scenario and its runs, if the user teaches it in either.
spec fn agree_on_results(db: State, other: State, user: User, id: Text) -> Bool {
  if not teaches(db, user, id) and not teaches(other, user, id) { return true }
  identical(db.scenarios.row(id), other.scenarios.row(id)) and every member_id: Text {
    identical(db.runs.row((id, member_id)), other.runs.row((id, member_id)))
      and identical(db.feedback.row((id, member_id)), other.feedback.row((id, member_id)))
  }
}

// The scenarios that have been opened to a class, of those that the user teaches.
spec fn taught_to(db: State, user: User, class_id: Text) -> [Text] {
  (contents(db.classes.row(class_id))?.scenario_ids else []).filter(id => teaches(db, user, id))
}

// A gradebook doesn't depend on any scenario that the user doesn't teach, on its runs, or on
// whether it was ever opened to the class.
pub fn gradebook_keeps_secrets(
  db: State,
  other: State,
  accounts: Members,
  user: User,
  id: Text,
) -> ProofOnly<Bool> fails nothing {
  claim result

  spec agree = db.classes.row(id)?.owner == other.classes.row(id)?.owner
    and identical(db.names, other.names)
    and identical(db.enrolments, other.enrolments)
    and taught_to(db, user, id) == taught_to(other, user, id)
    and every key: Text { agree_on_results(db, other, user, key) }
  first = reply(() => gradebook.gradebook_of(db, accounts, user, id))
  second = reply(() => gradebook.gradebook_of(other, accounts, user, id))
  found = access.class(db, user, id) catch _ {
    return proof_only(if agree { identical(first, second) })
  }

  other_found = access.class(other, user, id) catch _ { return proof_only(not agree) }
  members = access.class_members(db, accounts, user, id) catch _ { return proof_only(false) }
  other_members = access.class_members(other, accounts, user, id) catch _ {
    return proof_only(false)
  }

  scenarios = found.class.scenario_ids.filter_map(key => access.find_scenario(db, user, key))
  other_scenarios =
    other_found.class.scenario_ids.filter_map(key => access.find_scenario(other, user, key))
  prove if agree { identical(scenarios, other_scenarios) } by {
    only_taught_are_found(db, user, found.class.scenario_ids)
    only_taught_are_found(other, user, other_found.class.scenario_ids)
    same_scenarios(db, other, user, taught_to(db, user, id))
  }

  prove if agree { identical(members, other_members) }
  prove every taught in scenarios { teaches(db, user, taught.id) }
  rows = members.map(member => gradebook.row_of(db, user, scenarios, member))
  other_rows = members.map(member => gradebook.row_of(other, user, scenarios, member))
  prove every i in 0..members.size {
    if agree { identical(rows[i], other_rows[i]) }
  } by {
    same_row(db, other, user, scenarios, members[i])
  }

  proof_only(if agree { identical(first, second) })
}

proof fn only_taught_are_found(db: State, user: User, ids: [Text]) {
  claim identical(
    ids.filter_map(id => access.find_scenario(db, user, id)),
    ids.filter(id => teaches(db, user, id)).filter_map(id => access.find_scenario(db, user, id)),
  )

  if ids.size > 0 { only_taught_are_found(db, user, ids[..ids.size - 1]) }
}

proof fn same_scenarios(db: State, other: State, user: User, ids: [Text]) {
  claim if every key: Text { agree_on_results(db, other, user, key) } {
    identical(
      ids.filter_map(id => access.find_scenario(db, user, id)),
      ids.filter_map(id => access.find_scenario(other, user, id)),
    )
  }

  if ids.size > 0 { same_scenarios(db, other, user, ids[..ids.size - 1]) }
}

proof fn same_row(
  db: State,
  other: State,
  user: User,
  scenarios: [access.TaughtScenario],
  member: Member,
) {
  spec agree = identical(db.names, other.names) and every taught in scenarios {
    teaches(db, user, taught.id) and agree_on_results(db, other, user, taught.id)
  }

  claim if agree {
    if gradebook.row_of(db, user, scenarios, member) returns first {
      if gradebook.row_of(other, user, scenarios, member) returns second {
        identical(first, second)
      }
    }
  }
}
