// Who may see and do what. Queries and mutations get their rows from these functions, and don't
// test the user themselves.
import calls
import server/backend { User }
import server/private_rows { Private }
import ../share/plan { Status }
import ../share/revealed { Revealed }
import ../share/run { Run }
import ./roles { Role }
import ./state { Scenario, State }

// ## Teaching

pub fn check_is_instructor(user: User) {
  if user.role < Role.instructor.rank() { fail calls.forbidden("That's only for instructors.") }
}

// An admin teaches every scenario, and an instructor teaches their own.
fn teaches(user: User, author_id: Str) -> Bool {
  user.role >= Role.admin.rank() or (user.role >= Role.instructor.rank() and user.id == author_id)
}

// Returns the whole scenario, with its hidden weeks, or none if the user doesn't teach it.
pub fn taught(user: User, stored: Private<Scenario>) -> Scenario? {
  claim if user.role < Role.instructor.rank() { result is none }
  claim if user.role < Role.admin.rank() and user.id != stored.owner { result is none }

  if not teaches(user, stored.owner) { return none }
  stored.read(private_rows.read_as(stored.owner))
}

pub data TaughtScenario { author_id: Text, scenario: Scenario }

// Someone else's scenario gets the same answer as one that doesn't exist.
pub fn scenario(db: State, user: User, id: Str) -> TaughtScenario {
  check_is_instructor(user)
  stored = db.scenarios.get(id) else fail no_such_scenario()
  found = taught(user, stored) else fail no_such_scenario()
  TaughtScenario { author_id: stored.owner, scenario: found }
}

// ## Playing

// A trainee's place in a scenario: their own run, and as much of the scenario as that has reached.
pub data Seat { status: Status, revealed: Revealed, run: Run? }

// Returns none if the scenario isn't one that the user can play or has played.
pub fn find_seat(db: State, user: User, id: Str) -> Seat? {
  claim if result?.run is not none { db.runs.row((id, user.id))?.owner == user.id }
  claim if result is some(seat) {
    seat.revealed.demand.size == (seat.run?.first_orders.size else 0)
      and (seat.status is :open or seat.run is not none)
  }

  stored = try db.scenarios.get(id)

  // An author knows the demand, even if they're no longer an instructor.
  if teaches(user, stored.owner) or user.id == stored.owner { return none }

  Scenario { plan, status } = try stored.read(private_rows.read_as(stored.owner))
  run: Run? = if db.runs.get((id, user.id)) is some(own) {
    own.read(private_rows.read_as(user.id))
  } else {
    none
  }

  if status is not :open and run is none { return none }
  Seat { status, revealed: Revealed.of(plan, run), run }
}

pub fn seat(db: State, user: User, id: Str) -> Seat {
  find_seat(db, user, id) else fail no_such_scenario()
}

fn no_such_scenario() -> calls.CallError {
  calls.not_found("That scenario isn't available to you. It may have been closed or deleted.")
}
