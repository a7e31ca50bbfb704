// The classes that staff run.
import calls { Edit, Seen }
import server/backend { Tx, User }
import server/private_rows { Private }
import ./access
import ./access { ManagedClass }
import ./account
import ./state { Class, State }

pub type ClassName = state.ClassName

// A class as someone who runs it saw it. The page passes this back when they delete it.
pub data ShownClass { key id: Text, name: ClassName, creator: Text }

fn shown(db: State, found: ManagedClass) -> ShownClass {
  ShownClass {
    id: found.id,
    name: found.class.name,
    creator: account.name_of(db, found.creator_id),
  }
}

// Gives the classes that the user runs, newest first.
export query list(user: User, db: State) -> List<ShownClass> {
  access.check_is_instructor(user)
  db.classes.all().reversed().keys().filter_map(id => find(db, user, id))
}

pub fn find(db: State, user: User, id: Str) -> ShownClass? {
  access.find_class(db, user, id).map(found => shown(db, found))
}

export query one(user: User, db: State, id: Text) -> ShownClass {
  shown(db, access.class(db, user, id))
}

// Returns the new class's id.
export mutation add(user: User, edit db: State, edit tx: Tx, name: ClassName) -> Text {
  access.check_is_instructor(user)
  id = tx.new_id()
  db.classes.insert(id, Private(user.id, Class { name }))
  id
}

export mutation rename(user: User, edit db: State, id: Text, change: Edit<ClassName>) -> ClassName {
  ManagedClass { creator_id, class, .. } = access.class(db, user, id)
  name = change.over(class.name)
  db.classes.put(id, Private(creator_id, Class { ..class, name }))
  name
}

// Closes its scenarios to it. Every account, run and feedback stays.
export mutation delete(user: User, edit db: State, seen: Seen<ShownClass>) {
  id = seen.value.id
  seen.check_unchanged(shown(db, access.class(db, user, id)))
  db.classes.remove(id)
  for key in db.enrolments.keys_in(:under(id)) { db.enrolments.remove(key) }
  for key in db.openings.all().keys() {
    if key.1 == id { db.openings.remove(key) }
  }
}
