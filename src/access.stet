// Who may see and do what. Queries and mutations get their rows from these functions, and don't
// test the user themselves.
import calls
import server/backend { User }
import server/private_rows { Private }
import ./roles { Role }
import ./state { Scenario, State }

pub fn check_is_instructor(user: User) {
  if user.role < Role.instructor.rank() { fail calls.forbidden("That's only for instructors.") }
}

// An admin teaches every scenario, and an instructor teaches their own.
fn teaches(user: User, author_id: Str) -> Bool {
  user.role >= Role.admin.rank() or (user.role >= Role.instructor.rank() and user.id == author_id)
}

// Returns the whole scenario, with its hidden weeks, or none if the user doesn't teach it.
pub fn taught(user: User, stored: Private<Scenario>) -> Scenario? {
  claim if user.role < Role.instructor.rank() { result is none }
  claim if user.role < Role.admin.rank() and user.id != stored.owner { result is none }

  if not teaches(user, stored.owner) { return none }
  stored.read(private_rows.read_as(stored.owner))
}

pub data TaughtScenario { author_id: Text, scenario: Scenario }

// Someone else's scenario gets the same answer as one that doesn't exist.
pub fn scenario(db: State, user: User, id: Str) -> TaughtScenario {
  check_is_instructor(user)
  stored = db.scenarios.get(id) else fail no_such_scenario()
  found = taught(user, stored) else fail no_such_scenario()
  TaughtScenario { author_id: stored.owner, scenario: found }
}

fn no_such_scenario() -> calls.CallError {
  calls.not_found("That scenario has been deleted, or isn't available to you.")
}
