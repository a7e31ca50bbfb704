// The classes that staff run.
import calls { Edit, Seen }
import server/backend { Tx, User }
import server/private_rows { Private }
import ./access
import ./access { ManagedClass }
import ./account
import ./state { Class, State }

pub type ClassName = state.ClassName

// A class as someone who runs it saw it. The page passes this back when they delete it.
pub data ShownClass { key id: Text, name: ClassName, creator: Text }

fn shown(db: State, found: ManagedClass) -> ShownClass {
  ShownClass {
    id: found.id,
    name: found.class.name,
    creator: account.name_of(db, found.creator_id),
  }
}

// Gives the classes that the user runs, newest first.
export query list(user: User, db: State) -> List<ShownClass> {
  access.check_is_instructor(user)
  db.classes.all().reversed().keys().filter_map(id => find(db, user, id))
}

pub fn find(db: State, user: User, id: Str) -> ShownClass? {
  access.find_class(db, user, id).map(found => shown(db, found))
}

export query one(user: User, db: State, id: Text) -> ShownClass {
  shown(db, access.class(db, user, id))
}

// Returns the new class's id.
export mutation add(user: User, edit db: State, edit tx: Tx, name: ClassName) -> Text {
  access.check_is_instructor(user)
  id = tx.new_id()
  db.classes.insert(id, Private(user.id, Class { name }))
  id
}

export mutation rename(user: User, edit db: State, id: Text, change: Edit<ClassName>) -> ClassName {
  ManagedClass { creator_id, class, .. } = access.class(db, user, id)
  name = change.over(class.name)
  db.classes.put(id, Private(creator_id, Class { ..class, name }))
  name
}

// Closes its scenarios to it. Every account, run and feedback stays.
export mutation delete(user: User, edit db: State, seen: Seen<ShownClass>) {
  id = seen.value.id
  seen.check_unchanged(shown(db, access.class(db, user, id)))
  db.classes.remove(id)
  db.remove_enrolments(db.enrolments.keys_in(:under(id)))
  close_to(edit db, id)
}

fn close_to(edit db: State, id: Str) {
  claim identical(db, State { ..old db, openings: db.openings })
  claim every key: Text {
    has_lost_only(db.openings.row(key), (old db.openings).row(key), id)
  }

  claim every key: Text { not (db.openings.row(key) else []).has(id) }

  scenario_ids = db.openings.all().keys()
  for scenario_id in scenario_ids {
    class_ids = db.open_classes(scenario_id)
    if class_ids.has(id) {
      db.openings.put(scenario_id, class_ids.filter(it => it != id))
    }
  }
}

spec fn has_lost_only(now: List<Text>?, was: List<Text>?, id: Str) -> Bool {
  (every it in now else [] { (was else []).has(it) })
    and every it in was else [] { it == id or (now else []).has(it) }
}
