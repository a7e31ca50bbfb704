// Who may see and do what. Queries and mutations get their rows from these functions, and don't
// test the user themselves.
import calls
import server/backend { Tx, User }
import server/members { Member, Members }
import server/private_rows { Private }
import ../share/plan { Passage }
import ../share/revealed { Revealed }
import ../share/roles { Role }
import ../share/run { Run }
import ../share/status { TraineeStatus }
import ./state { Class, Scenario, State }

// ## Teaching

pub fn check_is_instructor(user: User) {
  if user.role < Role.instructor.rank() { fail calls.forbidden("That's only for instructors.") }
}

// An admin teaches every scenario, and an instructor teaches their own.
fn teaches(user: User, author_id: Str) -> Bool {
  user.role >= Role.admin.rank() or (user.role >= Role.instructor.rank() and user.id == author_id)
}

// Returns the whole scenario, with its hidden weeks, or none if the user doesn't teach it.
pub fn taught(user: User, stored: Private<Scenario>) -> Scenario? {
  claim if user.role < Role.instructor.rank() { result is none }
  claim if user.role < Role.admin.rank() and user.id != stored.owner { result is none }

  if not teaches(user, stored.owner) { return none }
  stored.read(private_rows.read_as(stored.owner))
}

pub data TaughtScenario { id: Text, author_id: Text, scenario: Scenario }

// Returns none unless the user teaches the scenario.
pub fn find_scenario(db: State, user: User, id: Str) -> TaughtScenario? {
  stored = try db.scenarios.get(id)
  found = try taught(user, stored)
  TaughtScenario { id, author_id: stored.owner, scenario: found }
}

// Someone else's scenario gets the same answer as one that doesn't exist.
pub fn scenario(db: State, user: User, id: Str) -> TaughtScenario {
  check_is_instructor(user)
  find_scenario(db, user, id) else fail no_such_scenario()
}

// ## Classes

pub data ManagedClass { id: Text, creator_id: Text, class: Class }

// An admin runs every class, and an instructor runs their own.
fn runs(user_id: Str, role: Int, creator_id: Str) -> Bool {
  role >= Role.admin.rank() or (role >= Role.instructor.rank() and user_id == creator_id)
}

// Returns none unless the user runs the class.
pub fn find_class(db: State, user: User, id: Str) -> ManagedClass? {
  claim if result is some(found) {
    found.id == id
      and db.classes.row(id)?.owner == found.creator_id
      and (user.role >= Role.admin.rank()
        or (user.role >= Role.instructor.rank() and user.id == found.creator_id))
  }

  stored = try db.classes.get(id)
  if not runs(user.id, user.role, stored.owner) { return none }
  class = try stored.read(private_rows.read_as(stored.owner))
  ManagedClass { id, creator_id: stored.owner, class }
}

// Someone else's class gets the same answer as one that doesn't exist.
pub fn class(db: State, user: User, id: Str) -> ManagedClass {
  check_is_instructor(user)
  find_class(db, user, id) else fail no_such_class()
}

// The same test of whoever is making a change, for one that takes `Staff` in place of `User`.
pub fn check_runs(db: State, tx: Tx, id: Str) {
  creator_id = db.classes.get(id)?.owner else fail no_such_class()
  if not runs(tx.user_id, tx.role, creator_id) { fail no_such_class() }
}

fn no_such_class() -> calls.CallError {
  calls.not_found("That class isn't available to you. It may have been deleted.")
}

// `accounts` may be a moment older than `db`, so someone who has only just been invited is left for
// the next read.
pub fn class_members(db: State, accounts: Members, user: User, id: Str) -> List<Member> {
  _ = class(db, user, id)
  db.enrolments.all().under(id).keys().filter_map(((_, member_id)) => accounts.get(member_id))
}

// ## Runs

// A trainee's run and the feedback on it, which is empty if there's none yet.
pub data Work { trainee_id: Text, run: Run, feedback: Passage }

// Returns none unless it's the user's own work, or they teach the scenario.
pub fn find_work(db: State, user: User, id: Str, trainee_id: Str) -> Work? {
  claim if result is some(found) { found.trainee_id == trainee_id }
  claim if result is not none and trainee_id != user.id {
    user.role >= Role.admin.rank()
      or (user.role >= Role.instructor.rank() and db.scenarios.row(id)?.owner == user.id)
  }

  author_id = try db.scenarios.get(id)?.owner
  if trainee_id != user.id and not teaches(user, author_id) { return none }

  reader = private_rows.read_as(trainee_id)
  run = try (try db.runs.get((id, trainee_id))).read(reader)
  feedback: Passage = if db.feedback.get((id, trainee_id)) is some(stored) {
    stored.read(reader) else ""
  } else {
    ""
  }

  Work { trainee_id, run, feedback }
}

pub fn work(db: State, user: User, id: Str, trainee_id: Str) -> Work {
  find_work(db, user, id, trainee_id)
    else fail calls.not_found("They haven't started this scenario.")
}

// Gives the work of everyone who has started the scenario, as far as the user may see it.
pub fn all_work(db: State, user: User, id: Str) -> List<Work> {
  db.runs.all()
    .under(id)
    .keys()
    .filter_map(((_, trainee_id)) => find_work(db, user, id, trainee_id))
}

// ## Playing

// A trainee's place in a scenario: whether it's open to them, their own run, and as much of the
// scenario as that has reached.
pub data Seat { status: TraineeStatus, revealed: Revealed, run: Run?, feedback: Text }

// Returns none if the scenario isn't one that the user can play or has played.
pub fn find_seat(db: State, user: User, id: Str) -> Seat? {
  claim if result?.run is not none { db.runs.row((id, user.id))?.owner == user.id }
  claim if result is some(seat) {
    seat.revealed.demand.size == (seat.run?.first_orders.size else 0)
      and (seat.status is :open or seat.run is not none)
  }

  stored = try db.scenarios.get(id)

  // An author knows the demand, even if they're no longer an instructor.
  if teaches(user, stored.owner) or user.id == stored.owner { return none }

  Scenario { plan, for_everyone } = try stored.read(private_rows.read_as(stored.owner))
  own = find_work(db, user, id, user.id)
  run = own?.run
  is_open = for_everyone is :open
    or db.open_classes(id).any(class_id => db.enrolments.has((class_id, user.id)))
  if not is_open and run is none { return none }
  Seat {
    status: if is_open { :open } else { :closed },
    revealed: Revealed.of(plan, run),
    run,
    feedback: own?.feedback else "",
  }
}

// Whether this member is kept from playing a scenario because they teach it or wrote it.
pub fn knows_demand(member: Member, author_id: Str) -> Bool {
  member.role >= Role.admin.rank() or member.id == author_id
}

pub fn seat(db: State, user: User, id: Str) -> Seat {
  find_seat(db, user, id) else fail no_such_scenario()
}

fn no_such_scenario() -> calls.CallError {
  calls.not_found("That scenario isn't available to you. It may have been closed or deleted.")
}
