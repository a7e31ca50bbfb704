// Proofs that a call about a class is accepted just when it's fair, is saved as it was sent, and
// changes nothing else, such as a run or its feedback. Nothing calls these.
import calls { Edit, Seen }
import server/backend { Tx, User }
import server/private_rows { Private }
import ../../share/roles { Role }
import ../classes
import ../classes { ClassName, ShownClass }
import ../enrolment
import ../state { Class, Scenario, State }
import ../teaching
import ../teaching { ShownScenario }
import ./saved_rows { SavedClass, SavedScenario }

// Whether the class with this id is now `row`, and every other class is as it was.
spec fn has_class(before: State, after: State, id: Text, row: Private<Class>?) -> Bool {
  every key: Text {
    after.classes.row(key) == if key == id { row } else { before.classes.row(key) }
  }
}

spec fn is_open_to(db: State, scenario_id: Text, class_id: Text) -> Bool {
  (db.openings.row(scenario_id) else []).has(class_id)
}

pub fn new_class_is_saved(
  edit db: State,
  edit tx: Tx,
  user: User,
  name: ClassName,
) -> ProofOnly<Bool> fails nothing {
  claim result

  is_fair = user.role >= Role.instructor.rank()
  spec before = db
  id = classes.add(user, edit db, edit tx, name) catch _ { return proof_only(not is_fair) }
  added = Private(user.id, Class { name, scenario_ids: [] })
  proof_only(
    is_fair
      and before.classes.row(id) is none
      and has_class(before, db, id, added)
      and identical(db, State { ..before, classes: db.classes })
  )
}

pub fn new_name_is_saved(
  edit db: State,
  user: User,
  saved: SavedClass,
  change: Edit<ClassName>,
) -> ProofOnly<Bool> fails nothing {
  claim result

  if not saved.is_run_in(db, user) { return proof_only(true) }
  typed: ClassName? = change.over(saved.class.name) catch _ { none }
  spec before = db
  _ = classes.rename(user, edit db, saved.id, change) catch _ { return proof_only(typed is none) }
  renamed = typed.map(name => Private(saved.creator_id, Class { ..saved.class, name }))
  proof_only(
    has_class(before, db, saved.id, renamed)
      and identical(db, State { ..before, classes: db.classes })
  )
}

// Its members and its openings go with it, and no other class's do.
pub fn class_deletion_is_saved(
  edit db: State,
  user: User,
  saved: SavedClass,
  seen: Seen<ShownClass>,
) -> ProofOnly<Bool> fails nothing {
  claim result

  if not (saved.is_run_in(db, user) and seen.value.id == saved.id) { return proof_only(true) }
  shown = ShownClass {
    id: saved.id,
    name: saved.class.name,
    creator: db.names.get(saved.creator_id) else "",
  }

  is_fair = {
    seen.check_unchanged(shown)
    true
  } catch _ {
    false
  }

  spec before = db
  classes.delete(user, edit db, seen) catch _ { return proof_only(not is_fair) }
  spec has_lost_members = every key: (Text, Text) {
    db.enrolments.row(key) == if key.0 == saved.id { none } else { before.enrolments.row(key) }
  }

  spec has_lost_openings = every key: (Text, Text) {
    is_open_to(db, key.0, key.1) == (key.1 != saved.id and is_open_to(before, key.0, key.1))
  }

  proof_only(
    is_fair
      and has_class(before, db, saved.id, none)
      and has_lost_members
      and has_lost_openings
      and identical(db, State {
        ..before,
        classes: db.classes,
        enrolments: db.enrolments,
        openings: db.openings,
      })
  )
}

pub fn removal_is_saved(
  edit db: State,
  user: User,
  saved: SavedClass,
  member_id: Text,
) -> ProofOnly<Bool> fails nothing {
  claim result

  if not saved.is_run_in(db, user) { return proof_only(true) }
  spec before = db
  enrolment.remove(user, edit db, saved.id, member_id) catch _ { return proof_only(false) }
  proof_only(
    identical(db, State { ..before, enrolments: db.enrolments }) and every key: (Text, Text) {
      db.enrolments.row(key)
        == if key == (saved.id, member_id) { none } else { before.enrolments.row(key) }
    }
  )
}

// It's opened or closed for that class alone. A first opening ends a draft, and adds the last
// column to the class's gradebook.
pub fn class_opening_is_saved(
  edit db: State,
  user: User,
  saved_scenario: SavedScenario,
  saved_class: SavedClass,
  seen: Seen<ShownScenario>,
  is_open: Bool,
) -> ProofOnly<Bool> fails nothing {
  claim result

  if not (saved_scenario.is_taught_in(db, user)
      and saved_class.is_run_in(db, user)
      and seen.value.id == saved_scenario.id) {
    return proof_only(true)
  }

  is_fair = saved_scenario.is_seen_as(db, user, seen)
  spec before = db
  teaching.set_open_to_class(user, edit db, seen, saved_class.id, is_open) catch _ {
    return proof_only(not is_fair)
  }

  var scenario = copy saved_scenario.scenario, class = copy saved_class.class
  if is_open and scenario.for_everyone is :draft { scenario.for_everyone = :closed }
  if is_open and not class.scenario_ids.has(saved_scenario.id) {
    class.scenario_ids.push(saved_scenario.id)
  }

  (scenario_row, class_row) =
    (Private(saved_scenario.author_id, scenario), Private(saved_class.creator_id, class))
  spec has_scenario = every key: Text {
    db.scenarios.row(key)
      == if key == saved_scenario.id { some(scenario_row) } else { before.scenarios.row(key) }
  }

  spec has_opening = every key: (Text, Text) {
    is_open_to(db, key.0, key.1)
      == if key == (saved_scenario.id, saved_class.id) {
        is_open
      } else {
        is_open_to(before, key.0, key.1)
      }
  }

  proof_only(
    is_fair
      and has_scenario
      and has_opening
      and has_class(before, db, saved_class.id, class_row)
      and identical(db, State {
        ..before,
        scenarios: db.scenarios,
        classes: db.classes,
        openings: db.openings,
      })
  )
}
