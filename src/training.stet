// A trainee's side of a scenario: starting it, ordering, and choosing whether to rewind.
import calls
import server/backend { User }
import server/private_rows { Private }
import ../share/exercise { Exercise }
import ../share/plan { Quantity }
import ../share/run { Explanation, Run, Turn, WeekNumber }
import ./access
import ./access { Seat }
import ./state { State }

fn shown(id: Str, seat: Seat) -> Exercise {
  Exercise.of(id, seat.status, seat.revealed, seat.run, seat.feedback)
}

// Gives the scenarios that the user can play or has played, newest first.
export query list(user: User, db: State) -> List<Exercise> {
  ids = db.scenarios.all().reversed().keys()
  ids.filter_map(id => find(db, user, id))
}

pub fn find(db: State, user: User, id: Str) -> Exercise? {
  access.find_seat(db, user, id).map(seat => shown(id, seat))
}

export query one(user: User, db: State, id: Text) -> Exercise {
  shown(id, access.seat(db, user, id))
}

// Starting again, as from a second tab, changes nothing.
export mutation start(user: User, edit db: State, id: Text) {
  _ = open_seat(db, user, id)
  if not db.runs.has((id, user.id)) { db.runs.insert((id, user.id), Private(user.id, Run {})) }
}

export mutation order(user: User, edit db: State, id: Text, turn: Turn, quantity: Quantity) {
  seat = open_seat(db, user, id)
  run = started_run(seat).after_order(seat.revealed.week_count, turn, quantity)
  db.runs.put((id, user.id), Private(user.id, run))
}

// Rewinds to the start of `week`, or keeps the first run if that's none.
export mutation choose(
  user: User,
  edit db: State,
  id: Text,
  week: WeekNumber?,
  explanation: Explanation,
) {
  seat = open_seat(db, user, id)
  run = started_run(seat).after_choice(seat.revealed.week_count, week, explanation)
  db.runs.put((id, user.id), Private(user.id, run))
}

fn open_seat(db: State, user: User, id: Str) -> Seat {
  seat = access.seat(db, user, id)
  if seat.status is not :open {
    fail calls.forbidden("Your instructor has closed this scenario, so that wasn't saved.")
  }

  seat
}

fn started_run(seat: Seat) -> Run {
  seat.run else fail calls.invalid("Start the scenario first.")
}
